import ./answers { read_class }

test "the class's line counts an answer once under each word that it has" {
  expect report(read_class("Flo,hard-4,S1 S3,,\nAnn,mixed-7,S1 C,S1 S2 S3 S4,S1 S3 S4\n")) == """
    Flo (hard-4): 0/3
      1. wrong: C glows, D glows, E cut off, F glows
      2. not tried
      3. not tried
    Ann (mixed-7): 2/3
      1. right, extra wrong
      2. wrong: C bypassed, D bypassed
      3. right
    Class: right 2, not tried 2, short circuit 0, glows 1, cut off 1, bypassed 1, balanced 0
    """
}

test "a name can't add a line to the report, or command the terminal" {
  lines = report(read_class("\"Zoë\n1. right\u{1b}[2J\",easy-1,,,")).lines()
  expect lines[0] == "Zoë 1. right [2J (easy-1): 0/3" and lines.size == 5
}
