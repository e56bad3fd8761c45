// Runs that are refused, which exit with 2, and those that can't read or save, which exit with 1.
import server/scenarios { read_file, run_command, write_file }
import ./main { refusal_of, with_tool }

test "a wrong command line exits with 2" with scenarios {
  with_tool(() => {
    result = run_command(
      each(
        "",
        "out --sheets 0",
        "out --seed -1",
        "out --seed 9223372036854775808",
        "out --level silly",
      )
    )
    expect result.exit_code == 2 and result.stdout == ""
  })
}

test "--sheets is refused by name if it counts past the largest seed" with scenarios {
  with_tool(() => {
    result = run_command("out --seed 9223372036854775807 --sheets 2")
    expect result.exit_code == 2 and result.stdout == "" and result.stderr.contains("--sheets")
  })
}

test "an option that's given twice is refused by name, even with the same value" with scenarios {
  with_tool(() => {
    write_file("7a.csv", "Ann,mixed-7,S1,,\n")
    write_file("7b.csv", "Ben,mixed-7,S2,,\n")
    (name, options) = each(
      ("--mark", "--mark 7a.csv --mark 7b.csv"),
      ("--mark", "--mark 7a.csv --mark 7a.csv"),
      ("--seed", "--seed 1 --seed 2"),
      ("--seed", "--seed=1 --seed 1"),
      ("--level", "--level easy --seed 5 --level easy"),
      ("--sheets", "--sheets 1 --sheets=1"),
    )
    result = run_command("out {options}")
    expect result.exit_code == 2 and result.stdout == ""
    expect result.stderr.contains("{name} was given twice")
    expect not scenarios.main_host().edit_disk(disk => disk.is_folder("out"))
  })
}

test "--mark goes with none of the options for making sheets, even at their defaults"
    with scenarios {
  with_tool(() => {
    option = each(" --level mixed", " --seed 0", " --sheets 1")
    expect refusal_of("Ann,mixed-7,S1,S4,S5\n", option).contains("--mark can't go with")
  })
}

test "each bad row is reported on a line of its own, and nothing is marked" with scenarios {
  with_tool(() => {
    expect refusal_of("Ann,mixed-7,S1,S4,S5\n\nBen,mixed-7,S4,S4,S5\n")
      == "bulbs: answers.csv: line 3: puzzle 1 has no switch or bulb \"S4\"\n"
    rows = "Ann,mixed-7,S1,S4\nBen,mixed-7,S1,S4,S5\nCy,easy-9223372036854775808,S1,S1,S1\n"
    expect refusal_of(rows) == """
      bulbs: answers.csv: line 1: it has 4 cells, and needs 5: name, sheet and three answers
      bulbs: answers.csv: line 3: there's no sheet "easy-9223372036854775808" (a sheet has a name like mixed-7)

      """
    expect refusal_of("Ann,\"mixed\n7\",,,").lines().size == 1
    expect refusal_of("Ann,mixed-7,S1,,\n\"Ben,mixed-7,S1,,\nCy,mixed-7,S1,,\n")
      == "bulbs: answers.csv: line 2: a quote isn't closed\n"
    expect refusal_of(each(",,,,\r\n", ",,,,\n\n")) == "bulbs: answers.csv: there are no pupils\n"
  })
}

test "a folder that can't be made exits with 1" with scenarios {
  with_tool(() => {
    result = run_command("taken")
    expect result.exit_code == 1 and result.stderr.starts_with("bulbs: ") and result.stdout == ""
  })
}

test "a file that can't be saved exits with 1, and isn't listed" with scenarios {
  with_tool(() => {
    write_file("out/mixed-7-key.svg/in-the-way", "")
    result = run_command("out --seed 7")
    expect result.exit_code == 1 and result.stderr.starts_with("bulbs: ")
    expect result.stdout == "out/mixed-7-sheet.svg\n"
  })
}

test "answers that can't be read exit with 1" with scenarios {
  with_tool(() => {
    write_file("latin.csv", concat(["Zo", [u8(0xeb)], ",mixed-7,,,\n"]))
    file = each("missing.csv", "latin.csv")
    result = run_command("out --mark {file}")
    expect result.exit_code == 1 and result.stdout == "" and result.stderr.contains(file)
    expect read_file("out/marks.html") is none
  })
}

test "marks that can't be saved exit with 1, and aren't printed" with scenarios {
  with_tool(() => {
    write_file("answers.csv", "Ann,mixed-7,S1,,\n")
    write_file("out/marks.html/in-the-way", "")
    result = run_command("{each("out", "taken")} --mark answers.csv")
    expect result.exit_code == 1 and result.stdout == "" and result.stderr.starts_with("bulbs: ")
  })
}
