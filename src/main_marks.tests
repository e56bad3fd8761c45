// Marking a class, from a file of answers to what's printed.
import server/scenarios { read_file }
import ./main { marks_of, with_tool }

test "a pupil's answers are marked, and the marks are saved" with scenarios {
  with_tool(() => {
    rows = "Ann,mixed-7,S1 C D,S2 S4,\n"
    expect marks_of(rows) == """
      Ann (mixed-7): 1/3
        1. right, extra right
        2. wrong: B glows
        3. not tried
      Class: right 1, not tried 1, short circuit 0, glows 1, cut off 0, bypassed 0, balanced 0
      out/marks.html

      """
    expect read_file("out/marks.html")?.count("<section>") == some(1)
  })
}

test "the extra is marked only for a right answer, and rows may share a name" with scenarios {
  with_tool(() => {
    rows = """
      Ann,mixed-7,S1 C,S1 S2 S4 A,S1 S3 S4 A E
      Ben,mixed-7,S1,S4 S2 S1 A E,S1 S3 S4 E A A S1
      Ann,mixed-7,C D,S1 S2 S3 S4 A,S1 S2 S3 S4 S5

      """
    expect marks_of(rows) == """
      Ann (mixed-7): 3/3
        1. right, extra wrong
        2. right, extra right
        3. right, extra right
      Ben (mixed-7): 3/3
        1. right
        2. right, extra wrong
        3. right, extra right
      Ann (mixed-7): 0/3
        1. not tried
        2. wrong: C bypassed, D bypassed
        3. wrong: B bypassed, C bypassed, E bypassed
      Class: right 6, not tried 1, short circuit 0, glows 0, cut off 0, bypassed 2, balanced 0
      out/marks.html

      """
    expect read_file("out/marks.html")?.count("<section>") == some(3)
  })
}

test "a wrong answer is a short, or lists its bulbs in letter order" with scenarios {
  with_tool(() => {
    rows = """
      Cy,medium-34,,S2 S4 A,
      Dee,medium-34,,S1 S4,
      Ed,hard-15,S1 S4 S5,,
      Flo,hard-4,S1 S3,,

      """
    expect marks_of(rows) == """
      Cy (medium-34): 0/3
        1. not tried
        2. wrong: short circuit
        3. not tried
      Dee (medium-34): 0/3
        1. not tried
        2. wrong: A glows, C balanced
        3. not tried
      Ed (hard-15): 0/3
        1. wrong: B glows, C balanced, E balanced
        2. not tried
        3. not tried
      Flo (hard-4): 0/3
        1. wrong: C glows, D glows, E cut off, F glows
        2. not tried
        3. not tried
      Class: right 0, not tried 8, short circuit 1, glows 3, cut off 1, bypassed 0, balanced 2
      out/marks.html

      """
    expect read_file("out/marks.html")?.count("<section>") == some(4)
  })
}

test "a class with several sheets has one line of totals" with scenarios {
  with_tool(() => {
    rows = """
      Ann,medium-34,S1 S2 S4,S2 S4,
      Ben,hard-15,S1 S4 S5,S1,S1 S2 S3 S4 S5
      Cy,medium-34,S1 S2 S3 S4,S2 S4,S1 S4 A B C D E

      """
    expect marks_of(rows) == """
      Ann (medium-34): 1/3
        1. right
        2. wrong: short circuit
        3. not tried
      Ben (hard-15): 0/3
        1. wrong: B glows, C balanced, E balanced
        2. wrong: B bypassed, C bypassed, D bypassed
        3. wrong: B bypassed, C bypassed, D bypassed
      Cy (medium-34): 1/3
        1. wrong: E bypassed
        2. wrong: short circuit
        3. right, extra wrong
      Class: right 2, not tried 1, short circuit 2, glows 1, cut off 0, bypassed 3, balanced 1
      out/marks.html

      """
  })
}

test "a loop that misses the generator leaves a bulb cut off" with scenarios {
  with_tool(() => {
    rows = "Ann,easy-5,S1,,\n"
    expect marks_of(rows) == """
      Ann (easy-5): 0/3
        1. wrong: A cut off
        2. not tried
        3. not tried
      Class: right 0, not tried 2, short circuit 0, glows 0, cut off 1, bypassed 0, balanced 0
      out/marks.html

      """
  })
}

test "a closed switch turns a balanced bulb into a bypassed one" with scenarios {
  with_tool(() => {
    rows = """
      Ann,mixed-3434,,,S2 S3 S5
      Ann,mixed-3434,,,S2 S5
      Ben,hard-7,,S1 S2 S4 S5,
      Ben,hard-7,,S1 S2 S5,

      """
    expect marks_of(rows) == """
      Ann (mixed-3434): 0/3
        1. not tried
        2. not tried
        3. wrong: C bypassed, D glows
      Ann (mixed-3434): 0/3
        1. not tried
        2. not tried
        3. wrong: C balanced, D glows
      Ben (hard-7): 0/3
        1. not tried
        2. wrong: C bypassed, F glows
        3. not tried
      Ben (hard-7): 0/3
        1. not tried
        2. wrong: C balanced, F glows
        3. not tried
      Class: right 0, not tried 8, short circuit 0, glows 4, cut off 0, bypassed 2, balanced 2
      out/marks.html

      """
  })
}

test "a setting with a ring is marked like any other" with scenarios {
  with_tool(() => {
    rows = """
      Ann,mixed-54,,,S3 S4 S5
      Ben,medium-0,,S2 S3 S4,
      Cy,hard-80,,S2 S3 S4 S5,
      Dee,easy-37,S1 S2,,

      """
    expect marks_of(rows) == """
      Ann (mixed-54): 0/3
        1. not tried
        2. not tried
        3. wrong: A cut off, C cut off, E cut off, F cut off
      Ben (medium-0): 0/3
        1. not tried
        2. wrong: D bypassed
        3. not tried
      Cy (hard-80): 0/3
        1. not tried
        2. wrong: D cut off, E bypassed
        3. not tried
      Dee (easy-37): 0/3
        1. wrong: B bypassed, C glows
        2. not tried
        3. not tried
      Class: right 0, not tried 8, short circuit 0, glows 1, cut off 2, bypassed 3, balanced 0
      out/marks.html

      """
  })
}

test "a file is read as a spreadsheet saves it" with scenarios {
  with_tool(() => {
    rows = "\u{feff}\"Okafor, Zoë <7B>\", MIXED-7 , s1  d c ,s4,S1 s3\r\n,,,,\r\n\r\n\"Jo \"\"JJ\"\" Li\",easy-37,S1 S2,,\r\n"
    expect marks_of(rows, folder: "marked/7b", file: "7b/answers.csv") == """
      Okafor, Zoë <7B> (mixed-7): 1/3
        1. right, extra right
        2. wrong: B glows, D cut off
        3. wrong: D glows, F glows
      Jo "JJ" Li (easy-37): 0/3
        1. wrong: B bypassed, C glows
        2. not tried
        3. not tried
      Class: right 1, not tried 2, short circuit 0, glows 3, cut off 1, bypassed 1, balanced 0
      marked/7b/marks.html

      """
    expect read_file("marked/7b/marks.html")?.count("<section>") == some(2)
  })
}

test "a file may be typed loosely, and a sheet is printed under its usual name" with scenarios {
  with_tool(() => {
    rows = "\"Jo\nLi\", \"Hard-007\" ,S3 S4 S5,, \"S2 S1\"\r , ,\rAl,hard-7,,S1 S2,"
    expect marks_of(rows) == """
      Jo Li (hard-7): 1/3
        1. right
        2. not tried
        3. wrong: B cut off, F glows
      Al (hard-7): 1/3
        1. not tried
        2. right
        3. not tried
      Class: right 2, not tried 3, short circuit 0, glows 1, cut off 1, bypassed 0, balanced 0
      out/marks.html

      """
  })
}

test "the sheet with the largest number can be marked" with scenarios {
  with_tool(() => {
    rows = "Dee,easy-9223372036854775807,S1 S2,S1,S2 S3\n"
    expect marks_of(rows) == """
      Dee (easy-9223372036854775807): 3/3
        1. right
        2. right
        3. right
      Class: right 3, not tried 0, short circuit 0, glows 0, cut off 0, bypassed 0, balanced 0
      out/marks.html

      """
  })
}

test "names are printed with their accents" with scenarios {
  with_tool(() => {
    rows = """
      Ẩn,mixed-7,S1,,
      Ấn,mixed-7,S2,,
      NGUYỄN Ổ Ể Ậ,mixed-7,S1 C D,,

      """
    expect marks_of(rows) == """
      Ẩn (mixed-7): 1/3
        1. right
        2. not tried
        3. not tried
      Ấn (mixed-7): 0/3
        1. wrong: A glows, C bypassed, D bypassed
        2. not tried
        3. not tried
      NGUYỄN Ổ Ể Ậ (mixed-7): 1/3
        1. right, extra right
        2. not tried
        3. not tried
      Class: right 2, not tried 6, short circuit 0, glows 1, cut off 0, bypassed 1, balanced 0
      out/marks.html

      """
  })
}
