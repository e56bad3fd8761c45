// Making sheets with --hints, from the command line to what's printed.
import server/scenarios { CommandResult, run_command, write_file }
import ./main { marks_of, refusal_of, saved, with_tool }

test "a sheet's hints are printed after its paths, and it's marked like any other" with scenarios {
  with_tool(() => {
    hints = """
        1. Hint: close 2 of the 3 switches, including S1.
        2. Hint: close 3 of the 4 switches, including S2.
        3. Hint: close 2 of the 5 switches, including S2.

      """
    expect run_command("out --seed 6") == CommandResult { stdout: saved("mixed-6") }
    expect run_command("out --seed 6 --hints") == CommandResult { stdout: saved("mixed-6") + hints }

    rows = "Ann,mixed-6,S1 S3,S2 S3 S4,S2 S4\n"
    expect marks_of(rows) == """
      Ann (mixed-6): 2/3
        1. right
        2. right
        3. wrong: C cut off, E bypassed, F cut off
      Class: right 2, not tried 0, short circuit 0, glows 0, cut off 1, bypassed 1, balanced 0
      out/marks.html

      """
  })
}

test "--hints goes with --level, --seed and --sheets" with scenarios {
  with_tool(() => {
    hard = """
      7b/help/hard-4-sheet.svg
      7b/help/hard-4-key.svg
      7b/help/hard-4-currents.txt
        1. Hint: close 2 of the 5 switches, including S2.
        2. Hint: close 4 of the 5 switches, including S1.
        3. Hint: close 3 of the 5 switches, including S1.
      7b/help/hard-5-sheet.svg
      7b/help/hard-5-key.svg
      7b/help/hard-5-currents.txt
        1. Hint: close 3 of the 5 switches, including S3.
        2. Hint: close 2 of the 5 switches, including S1.
        3. Hint: close 3 of the 5 switches, including S1.

      """
    expect run_command("7b/help --hints --level hard --seed 4 --sheets 2")
      == CommandResult { stdout: hard }
    easy = """
        1. Hint: close 2 of the 3 switches, including S2.
        2. Hint: close 2 of the 3 switches, including S1.
        3. Hint: close 2 of the 3 switches, including S2.

      """
    expect run_command("out --level easy --hints --seed 5")
      == CommandResult { stdout: saved("easy-5") + easy }
    medium = """
        1. Hint: close 2 of the 4 switches, including S3.
        2. Hint: close 2 of the 4 switches, including S1.
        3. Hint: close 3 of the 4 switches, including S2.

      """
    expect run_command("out --level medium --seed 1 --hints")
      == CommandResult { stdout: saved("medium-1") + medium }
  })
}

test "the sheets with the largest numbers have their hints" with scenarios {
  with_tool(() => {
    stdout = """
      out/easy-9223372036854775806-sheet.svg
      out/easy-9223372036854775806-key.svg
      out/easy-9223372036854775806-currents.txt
        1. Hint: close 2 of the 3 switches, including S1.
        2. Hint: close 2 of the 3 switches, including S1.
        3. Hint: close 2 of the 3 switches, including S1.
      out/easy-9223372036854775807-sheet.svg
      out/easy-9223372036854775807-key.svg
      out/easy-9223372036854775807-currents.txt
        1. Hint: close 2 of the 3 switches, including S1.
        2. Hint: close 1 of the 3 switches.
        3. Hint: close 2 of the 3 switches, including S2.

      """
    expect run_command("out --level easy --seed 9223372036854775806 --sheets 2 --hints --hints")
      == CommandResult { stdout }
  })
}

test "--hints given twice is the same as once" with scenarios {
  with_tool(() => {
    hints = """
        1. Hint: close 1 of the 3 switches.
        2. Hint: close 3 of the 4 switches, including S1.
        3. Hint: close 3 of the 5 switches, including S1.

      """
    expect run_command("out --seed 7 {each("--hints", "--hints --hints")}")
      == CommandResult { stdout: saved("mixed-7") + hints }
  })
}

test "--mark with --hints is refused by that name, whatever else is given" with scenarios {
  with_tool(() => {
    options = each(" --hints", " --seed 6 --hints")
    expect refusal_of("Ann,mixed-6,S1 S3,S2 S3 S4,S2 S4\n", options)
      .contains("--mark can't go with --hints")
  })
}

test "a sheet that can't be saved whole has no hints printed" with scenarios {
  with_tool(() => {
    (file, stdout) = each(
      ("mixed-6-key.svg", "out/mixed-6-sheet.svg\n"),
      ("mixed-6-currents.txt", "out/mixed-6-sheet.svg\nout/mixed-6-key.svg\n"),
    )
    write_file("out/{file}/in-the-way", "")
    result = run_command("out --seed 6 --hints")
    expect result.exit_code == 1 and result.stderr.contains(file)
    expect result.stdout == stdout
  })
}
