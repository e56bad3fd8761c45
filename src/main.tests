// These tests run the real main on a simulated machine.
import server/scenarios { CommandResult, read_file, run_command }

fn with_tool(scene: fn()) {
  scenarios.run(main, autostart: false, files: [("taken", "")], scene)
}

fn saved(name: Str) -> Text {
  "out/{name}-sheet.svg\nout/{name}-key.svg\nout/{name}-currents.txt\n"
}

test "each sheet is saved under its level and its number" with scenarios {
  with_tool(() => {
    expect run_command("out --seed 7") == CommandResult { stdout: saved("mixed-7") }
    expect run_command("out --seed 4294967295 --level easy --sheets 2")
      == CommandResult { stdout: saved("easy-4294967295") + saved("easy-4294967296") }
  })
}

test "a sheet is the same whether it's made alone or among others" with scenarios {
  with_tool(() => {
    expect run_command("one --seed 8").exit_code == 0
    expect run_command("many --seed 7 --sheets 2").exit_code == 0
    expect read_file("one/mixed-8-currents.txt") is not none
    expect read_file("one/mixed-8-currents.txt") == read_file("many/mixed-8-currents.txt")
    expect read_file("many/mixed-7-currents.txt") != read_file("many/mixed-8-currents.txt")
  })
}

test "without a seed, the file's name says which was used" with scenarios {
  with_tool(() => {
    first = run_command("out").stdout
    seed = first.split('-').get(1) else panic("nothing was saved")
    expect run_command("out --seed {seed}").stdout == first
  })
}

test "a wrong command line exits with 2" with scenarios {
  with_tool(() => {
    result = run_command(each("", "out --sheets 0", "out --seed -1", "out --level silly"))
    expect result.exit_code == 2 and result.stdout == ""
  })
}

test "a folder that can't be made exits with 1" with scenarios {
  with_tool(() => {
    result = run_command("taken")
    expect result.exit_code == 1 and result.stderr.starts_with("bulbs: ") and result.stdout == ""
  })
}
