// Making sheets, from the command line to the saved files.
import server/scenarios { CommandResult, read_file, run_command, write_file }
import ./main { saved, with_tool }

test "each sheet is saved under its level and its number" with scenarios {
  with_tool(() => {
    expect run_command("out --seed 7") == CommandResult { stdout: saved("mixed-7") }
    expect run_command("out --seed 4294967295 --level easy --sheets 2")
      == CommandResult { stdout: saved("easy-4294967295") + saved("easy-4294967296") }
  })
}

test "a sheet is the same whether it's made alone or among others" with scenarios {
  with_tool(() => {
    expect run_command("one --seed 8").exit_code == 0
    expect run_command("many --seed 7 --sheets 2").exit_code == 0
    expect read_file("one/mixed-8-currents.txt") is not none
    expect read_file("one/mixed-8-currents.txt") == read_file("many/mixed-8-currents.txt")
    expect read_file("many/mixed-7-currents.txt") != read_file("many/mixed-8-currents.txt")
  })
}

test "a sheet that a run counted up to can be made again from its own number" with scenarios {
  with_tool(() => {
    expect run_command("many --level easy --seed 4294967295 --sheets 2").exit_code == 0
    expect run_command("out --level easy --seed 4294967296")
      == CommandResult { stdout: saved("easy-4294967296") }
    expect read_file("out/easy-4294967296-key.svg") == read_file("many/easy-4294967296-key.svg")
  })
}

test "a run may count up to the largest seed, but saves nothing if it would pass it"
    with scenarios {
  with_tool(() => {
    (first, last) = (Int.max_value() - 1, Int.max_value())
    refused = run_command("out --level easy --seed {first} --sheets {each(3, 4294967295)}")
    expect refused.exit_code == 2 and refused.stdout == ""
    expect refused.stderr.contains("past the largest --seed")
    expect read_file("out/easy-{first}-sheet.svg") is none
    expect run_command("out --level easy --seed {first} --sheets 2")
      == CommandResult { stdout: saved("easy-{first}") + saved("easy-{last}") }
    expect run_command("out --level easy --seed {last}")
      == CommandResult { stdout: saved("easy-{last}") }
  })
}

test "without a seed, the file's name says which was used" with scenarios {
  with_tool(() => {
    first = run_command("out").stdout
    seed = first.split('-').get(1) else panic("nothing was saved")
    expect run_command("out --seed {seed}").stdout == first
  })
}

test "runs without a seed don't all make the same sheet" with scenarios {
  with_tool(() => {
    expect Set.of(List.filled_by(3, _ => run_command("out --level easy").stdout)).size > 1
  })
}

// A teacher may print a sheet now and its key much later, so a number has to keep its meaning.
test "a level and a number give the puzzles that they always have" with scenarios {
  with_tool(() => {
    expect run_command("out --seed 7").exit_code == 0
    table = read_file("out/mixed-7-currents.txt") else panic("the table wasn't saved")
    answers = table.lines().filter(line => line.ends_with("<- answer"))
    expect answers.map(line => line.words().list().join(" ")) == [
      "closed open open 0 0 1/2 1/2 <- answer",
      "closed closed open closed 1 0 1/3 1/3 2/3 <- answer",
      "closed open closed closed open 2/5 1/5 1/5 0 2/5 0 <- answer",
    ]
  })
}

test "a file of the same name is replaced, and others are left alone" with scenarios {
  with_tool(() => {
    expect run_command("fresh --seed 7").exit_code == 0
    name = "mixed-7-{each("sheet.svg", "key.svg", "currents.txt")}"
    write_file("out/{name}", "stale")
    write_file("out/register.txt", "mine")
    expect run_command("out --seed 7") == CommandResult { stdout: saved("mixed-7") }
    expect read_file("out/{name}") == read_file("fresh/{name}")
    expect read_file("out/register.txt") == some("mine")
  })
}
