// These tests run the real main on a simulated machine.
import server/scenarios { CommandResult, read_file, run_command, write_file }

fn with_tool(scene: fn()) {
  scenarios.run(main, autostart: false, files: [("taken", "")], scene)
}

fn saved(name: Str) -> Text {
  "out/{name}-sheet.svg\nout/{name}-key.svg\nout/{name}-currents.txt\n"
}

// Marks these rows, checks that it succeeds with no errors, and returns what's printed.
fn marks_of(rows: Str, folder: Str = "out", file: Str = "answers.csv") -> Text {
  write_file(file, rows)
  result = run_command("{folder} --mark {file}")
  expect result.exit_code == 0 and result.stderr == ""
  result.stdout
}

test "each sheet is saved under its level and its number" with scenarios {
  with_tool(() => {
    expect run_command("out --seed 7") == CommandResult { stdout: saved("mixed-7") }
    expect run_command("out --seed 4294967295 --level easy --sheets 2")
      == CommandResult { stdout: saved("easy-4294967295") + saved("easy-4294967296") }
  })
}

test "a sheet is the same whether it's made alone or among others" with scenarios {
  with_tool(() => {
    expect run_command("one --seed 8").exit_code == 0
    expect run_command("many --seed 7 --sheets 2").exit_code == 0
    expect read_file("one/mixed-8-currents.txt") is not none
    expect read_file("one/mixed-8-currents.txt") == read_file("many/mixed-8-currents.txt")
    expect read_file("many/mixed-7-currents.txt") != read_file("many/mixed-8-currents.txt")
  })
}

test "a sheet that a run counted up to can be made again from its own number" with scenarios {
  with_tool(() => {
    expect run_command("many --level easy --seed 4294967295 --sheets 2").exit_code == 0
    expect run_command("out --level easy --seed 4294967296")
      == CommandResult { stdout: saved("easy-4294967296") }
    expect read_file("out/easy-4294967296-key.svg") == read_file("many/easy-4294967296-key.svg")
  })
}

test "a run may count up to the largest seed, but saves nothing if it would pass it"
    with scenarios {
  with_tool(() => {
    (first, last) = (Int.max_value() - 1, Int.max_value())
    refused = run_command("out --level easy --seed {first} --sheets {each(3, 4294967295)}")
    expect refused.exit_code == 2 and refused.stdout == ""
    expect refused.stderr.contains("past the largest --seed")
    expect read_file("out/easy-{first}-sheet.svg") is none
    expect run_command("out --level easy --seed {first} --sheets 2")
      == CommandResult { stdout: saved("easy-{first}") + saved("easy-{last}") }
    expect run_command("out --level easy --seed {last}")
      == CommandResult { stdout: saved("easy-{last}") }
  })
}

test "without a seed, the file's name says which was used" with scenarios {
  with_tool(() => {
    first = run_command("out").stdout
    seed = first.split('-').get(1) else panic("nothing was saved")
    expect run_command("out --seed {seed}").stdout == first
  })
}

test "runs without a seed don't all make the same sheet" with scenarios {
  with_tool(() => {
    expect Set.of(List.filled_by(3, _ => run_command("out --level easy").stdout)).size > 1
  })
}

// A teacher may print a sheet now and its key much later, so a number has to keep its meaning.
test "a level and a number give the puzzles that they always have" with scenarios {
  with_tool(() => {
    expect run_command("out --seed 7").exit_code == 0
    table = read_file("out/mixed-7-currents.txt") else panic("the table wasn't saved")
    answers = table.lines().filter(line => line.ends_with("<- answer"))
    expect answers.map(line => line.words().list().join(" ")) == [
      "closed open open 0 0 1/2 1/2 <- answer",
      "closed closed open closed 1 0 1/3 1/3 2/3 <- answer",
      "closed open closed closed open 2/5 1/5 1/5 0 2/5 0 <- answer",
    ]
  })
}

test "a file of the same name is replaced, and others are left alone" with scenarios {
  with_tool(() => {
    expect run_command("fresh --seed 7").exit_code == 0
    name = "mixed-7-{each("sheet.svg", "key.svg", "currents.txt")}"
    write_file("out/{name}", "stale")
    write_file("out/register.txt", "mine")
    expect run_command("out --seed 7") == CommandResult { stdout: saved("mixed-7") }
    expect read_file("out/{name}") == read_file("fresh/{name}")
    expect read_file("out/register.txt") == some("mine")
  })
}

test "a wrong command line exits with 2" with scenarios {
  with_tool(() => {
    result = run_command(
      each(
        "",
        "out --sheets 0",
        "out --seed -1",
        "out --seed 9223372036854775808",
        "out --level silly",
      )
    )
    expect result.exit_code == 2 and result.stdout == ""
  })
}

test "a folder that can't be made exits with 1" with scenarios {
  with_tool(() => {
    result = run_command("taken")
    expect result.exit_code == 1 and result.stderr.starts_with("bulbs: ") and result.stdout == ""
  })
}

test "a file that can't be saved exits with 1, and isn't listed" with scenarios {
  with_tool(() => {
    write_file("out/mixed-7-key.svg/in-the-way", "")
    result = run_command("out --seed 7")
    expect result.exit_code == 1 and result.stderr.starts_with("bulbs: ")
    expect result.stdout == "out/mixed-7-sheet.svg\n"
  })
}

test "a sheet's hints are printed after its paths, and it's marked like any other" with scenarios {
  with_tool(() => {
    hints = """
        1. Hint: close 2 of the 3 switches, including S1.
        2. Hint: close 3 of the 4 switches, including S2.
        3. Hint: close 2 of the 5 switches, including S2.

      """
    expect run_command("out --seed 6") == CommandResult { stdout: saved("mixed-6") }
    expect run_command("out --seed 6 --hints") == CommandResult { stdout: saved("mixed-6") + hints }

    rows = "Ann,mixed-6,S1 S3,S2 S3 S4,S2 S4\n"
    expect marks_of(rows) == """
      Ann (mixed-6): 2/3
        1. right
        2. right
        3. wrong: C cut off, E bypassed, F cut off
      Class: right 2, not tried 0, short circuit 0, glows 0, cut off 1, bypassed 1, balanced 0
      out/marks.html

      """
  })
}

test "--hints goes with --level, --seed and --sheets" with scenarios {
  with_tool(() => {
    hard = """
      7b/help/hard-4-sheet.svg
      7b/help/hard-4-key.svg
      7b/help/hard-4-currents.txt
        1. Hint: close 2 of the 5 switches, including S2.
        2. Hint: close 4 of the 5 switches, including S1.
        3. Hint: close 3 of the 5 switches, including S1.
      7b/help/hard-5-sheet.svg
      7b/help/hard-5-key.svg
      7b/help/hard-5-currents.txt
        1. Hint: close 3 of the 5 switches, including S3.
        2. Hint: close 2 of the 5 switches, including S1.
        3. Hint: close 3 of the 5 switches, including S1.

      """
    expect run_command("7b/help --hints --level hard --seed 4 --sheets 2")
      == CommandResult { stdout: hard }
    easy = """
        1. Hint: close 2 of the 3 switches, including S2.
        2. Hint: close 2 of the 3 switches, including S1.
        3. Hint: close 2 of the 3 switches, including S2.

      """
    expect run_command("out --level easy --hints --seed 5")
      == CommandResult { stdout: saved("easy-5") + easy }
    medium = """
        1. Hint: close 2 of the 4 switches, including S3.
        2. Hint: close 2 of the 4 switches, including S1.
        3. Hint: close 3 of the 4 switches, including S2.

      """
    expect run_command("out --level medium --seed 1 --hints")
      == CommandResult { stdout: saved("medium-1") + medium }
  })
}

test "a sheet that can't be saved whole has no hints printed" with scenarios {
  with_tool(() => {
    write_file("out/mixed-6-currents.txt/in-the-way", "")
    result = run_command("out --seed 6 --hints")
    expect result.exit_code == 1
    expect result.stdout == "out/mixed-6-sheet.svg\nout/mixed-6-key.svg\n"
  })
}

test "a pupil's answers are marked, and the marks are saved" with scenarios {
  with_tool(() => {
    rows = "Ann,mixed-7,S1 C D,S2 S4,\n"
    expect marks_of(rows) == """
      Ann (mixed-7): 1/3
        1. right, extra right
        2. wrong: B glows
        3. not tried
      Class: right 1, not tried 1, short circuit 0, glows 1, cut off 0, bypassed 0, balanced 0
      out/marks.html

      """
    expect read_file("out/marks.html")?.count("<section>") == some(1)
  })
}

test "the extra is marked only for a right answer, and rows may share a name" with scenarios {
  with_tool(() => {
    rows = """
      Ann,mixed-7,S1 C,S1 S2 S4 A,S1 S3 S4 A E
      Ben,mixed-7,S1,S4 S2 S1 A E,S1 S3 S4 E A A S1
      Ann,mixed-7,C D,S1 S2 S3 S4 A,S1 S2 S3 S4 S5

      """
    expect marks_of(rows) == """
      Ann (mixed-7): 3/3
        1. right, extra wrong
        2. right, extra right
        3. right, extra right
      Ben (mixed-7): 3/3
        1. right
        2. right, extra wrong
        3. right, extra right
      Ann (mixed-7): 0/3
        1. not tried
        2. wrong: C bypassed, D bypassed
        3. wrong: B bypassed, C bypassed, E bypassed
      Class: right 6, not tried 1, short circuit 0, glows 0, cut off 0, bypassed 2, balanced 0
      out/marks.html

      """
    expect read_file("out/marks.html")?.count("<section>") == some(3)
  })
}

test "a wrong answer is a short, or lists its bulbs in letter order" with scenarios {
  with_tool(() => {
    rows = """
      Cy,medium-34,,S2 S4 A,
      Dee,medium-34,,S1 S4,
      Ed,hard-15,S1 S4 S5,,
      Flo,hard-4,S1 S3,,

      """
    expect marks_of(rows) == """
      Cy (medium-34): 0/3
        1. not tried
        2. wrong: short circuit
        3. not tried
      Dee (medium-34): 0/3
        1. not tried
        2. wrong: A glows, C balanced
        3. not tried
      Ed (hard-15): 0/3
        1. wrong: B glows, C balanced, E balanced
        2. not tried
        3. not tried
      Flo (hard-4): 0/3
        1. wrong: C glows, D glows, E cut off, F glows
        2. not tried
        3. not tried
      Class: right 0, not tried 8, short circuit 1, glows 3, cut off 1, bypassed 0, balanced 2
      out/marks.html

      """
    expect read_file("out/marks.html")?.count("<section>") == some(4)
  })
}

test "a file is read as a spreadsheet saves it" with scenarios {
  with_tool(() => {
    rows = "\u{feff}\"Okafor, Zoë <7B>\", MIXED-7 , s1  d c ,s4,S1 s3\r\n,,,,\r\n\r\n\"Jo \"\"JJ\"\" Li\",easy-37,S1 S2,,\r\n"
    expect marks_of(rows, folder: "marked/7b", file: "7b/answers.csv") == """
      Okafor, Zoë <7B> (mixed-7): 1/3
        1. right, extra right
        2. wrong: B glows, D cut off
        3. wrong: D glows, F glows
      Jo "JJ" Li (easy-37): 0/3
        1. wrong: B bypassed, C glows
        2. not tried
        3. not tried
      Class: right 1, not tried 2, short circuit 0, glows 3, cut off 1, bypassed 1, balanced 0
      marked/7b/marks.html

      """
    expect read_file("marked/7b/marks.html")?.count("<section>") == some(2)
  })
}

test "a loop that misses the generator leaves a bulb cut off" with scenarios {
  with_tool(() => {
    rows = "Ann,easy-5,S1,,\n"
    expect marks_of(rows) == """
      Ann (easy-5): 0/3
        1. wrong: A cut off
        2. not tried
        3. not tried
      Class: right 0, not tried 2, short circuit 0, glows 0, cut off 1, bypassed 0, balanced 0
      out/marks.html

      """
  })
}

test "a closed switch turns a balanced bulb into a bypassed one" with scenarios {
  with_tool(() => {
    rows = """
      Ann,mixed-3434,,,S2 S3 S5
      Ann,mixed-3434,,,S2 S5
      Ben,hard-7,,S1 S2 S4 S5,
      Ben,hard-7,,S1 S2 S5,

      """
    expect marks_of(rows) == """
      Ann (mixed-3434): 0/3
        1. not tried
        2. not tried
        3. wrong: C bypassed, D glows
      Ann (mixed-3434): 0/3
        1. not tried
        2. not tried
        3. wrong: C balanced, D glows
      Ben (hard-7): 0/3
        1. not tried
        2. wrong: C bypassed, F glows
        3. not tried
      Ben (hard-7): 0/3
        1. not tried
        2. wrong: C balanced, F glows
        3. not tried
      Class: right 0, not tried 8, short circuit 0, glows 4, cut off 0, bypassed 2, balanced 2
      out/marks.html

      """
  })
}

test "names are printed with their accents" with scenarios {
  with_tool(() => {
    rows = """
      Ẩn,mixed-7,S1,,
      Ấn,mixed-7,S2,,
      NGUYỄN Ổ Ể Ậ,mixed-7,S1 C D,,

      """
    expect marks_of(rows) == """
      Ẩn (mixed-7): 1/3
        1. right
        2. not tried
        3. not tried
      Ấn (mixed-7): 0/3
        1. wrong: A glows, C bypassed, D bypassed
        2. not tried
        3. not tried
      NGUYỄN Ổ Ể Ậ (mixed-7): 1/3
        1. right, extra right
        2. not tried
        3. not tried
      Class: right 2, not tried 6, short circuit 0, glows 1, cut off 0, bypassed 1, balanced 0
      out/marks.html

      """
  })
}

test "a setting with a ring is marked like any other" with scenarios {
  with_tool(() => {
    rows = """
      Ann,mixed-54,,,S3 S4 S5
      Ben,medium-0,,S2 S3 S4,
      Cy,hard-80,,S2 S3 S4 S5,
      Dee,easy-37,S1 S2,,

      """
    expect marks_of(rows) == """
      Ann (mixed-54): 0/3
        1. not tried
        2. not tried
        3. wrong: A cut off, C cut off, E cut off, F cut off
      Ben (medium-0): 0/3
        1. not tried
        2. wrong: D bypassed
        3. not tried
      Cy (hard-80): 0/3
        1. not tried
        2. wrong: D cut off, E bypassed
        3. not tried
      Dee (easy-37): 0/3
        1. wrong: B bypassed, C glows
        2. not tried
        3. not tried
      Class: right 0, not tried 8, short circuit 0, glows 1, cut off 2, bypassed 3, balanced 0
      out/marks.html

      """
  })
}

// Checks that marking these rows prints and saves nothing and exits with 2, and returns the errors.
fn refusal_of(rows: Str, options: Str = "") -> Text {
  write_file("answers.csv", rows)
  write_file("out/marks.html", "earlier")
  result = run_command("out --mark answers.csv{options}")
  expect result.exit_code == 2 and result.stdout == ""
  expect read_file("out/marks.html") == some("earlier")
  result.stderr
}

test "each bad row is reported on a line of its own, and nothing is marked" with scenarios {
  with_tool(() => {
    expect refusal_of("Ann,mixed-7,S1,S4,S5\n\nBen,mixed-7,S4,S4,S5\n")
      == "bulbs: answers.csv: line 3: puzzle 1 has no switch or bulb \"S4\"\n"
    rows = "Ann,mixed-7,S1,S4\nBen,mixed-7,S1,S4,S5\nCy,easy-9223372036854775808,S1,S1,S1\n"
    expect refusal_of(rows) == """
      bulbs: answers.csv: line 1: it has 4 cells, and needs 5: name, sheet and three answers
      bulbs: answers.csv: line 3: there's no sheet "easy-9223372036854775808" (a sheet has a name like mixed-7)

      """
    expect refusal_of("Ann,\"mixed\n7\",,,").lines().size == 1
    expect refusal_of(",,,,\r\n") == "bulbs: answers.csv: there are no pupils\n"
  })
}

test "--mark goes with none of the options for making sheets, even at their defaults"
    with scenarios {
  with_tool(() => {
    option = each(" --level mixed", " --seed 0", " --sheets 1")
    expect refusal_of("Ann,mixed-7,S1,S4,S5\n", option).contains("--mark can't go with")
  })
}

test "--mark with --hints is refused by that name, whatever else is given" with scenarios {
  with_tool(() => {
    options = each(" --hints", " --seed 6 --hints")
    expect refusal_of("Ann,mixed-6,S1 S3,S2 S3 S4,S2 S4\n", options)
      .contains("--mark can't go with --hints")
  })
}

test "an option that's given twice is refused by name, even with the same value" with scenarios {
  with_tool(() => {
    write_file("7a.csv", "Ann,mixed-7,S1,,\n")
    write_file("7b.csv", "Ben,mixed-7,S2,,\n")
    (name, options) = each(
      ("--mark", "--mark 7a.csv --mark 7b.csv"),
      ("--mark", "--mark 7a.csv --mark 7a.csv"),
      ("--seed", "--seed 1 --seed 2"),
      ("--seed", "--seed=1 --seed 1"),
      ("--level", "--level easy --seed 5 --level easy"),
      ("--sheets", "--sheets 1 --sheets=1"),
    )
    result = run_command("out {options}")
    expect result.exit_code == 2 and result.stdout == ""
    expect result.stderr.contains("{name} was given twice")
    expect not scenarios.main_host().edit_disk(disk => disk.is_folder("out"))
  })
}

test "--hints given twice is the same as once" with scenarios {
  with_tool(() => {
    hints = """
        1. Hint: close 1 of the 3 switches.
        2. Hint: close 3 of the 4 switches, including S1.
        3. Hint: close 3 of the 5 switches, including S1.

      """
    expect run_command("out --seed 7 {each("--hints", "--hints --hints")}")
      == CommandResult { stdout: saved("mixed-7") + hints }
  })
}

test "answers that can't be read exit with 1" with scenarios {
  with_tool(() => {
    write_file("latin.csv", concat(["Zo", [u8(0xeb)], ",mixed-7,,,\n"]))
    file = each("missing.csv", "latin.csv")
    result = run_command("out --mark {file}")
    expect result.exit_code == 1 and result.stdout == "" and result.stderr.contains(file)
    expect read_file("out/marks.html") is none
  })
}

test "marks that can't be saved exit with 1, and aren't printed" with scenarios {
  with_tool(() => {
    write_file("answers.csv", "Ann,mixed-7,S1,,\n")
    write_file("out/marks.html/in-the-way", "")
    result = run_command("{each("out", "taken")} --mark answers.csv")
    expect result.exit_code == 1 and result.stdout == "" and result.stderr.starts_with("bulbs: ")
  })
}
