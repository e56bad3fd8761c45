// Helpers for the main_*.tests files, which run the real main on a simulated machine.
import server/scenarios { read_file, run_command, write_file }

pub fn with_tool(scene: fn()) {
  scenarios.run(main, autostart: false, files: [("taken", "")], scene)
}

// What's printed when this sheet is saved in the folder `out`.
pub fn saved(name: Str) -> Text {
  "out/{name}-sheet.svg\nout/{name}-key.svg\nout/{name}-currents.txt\n"
}

// Marks these rows, checks that it succeeds with no errors, and returns what's printed.
pub fn marks_of(rows: Str, folder: Str = "out", file: Str = "answers.csv") -> Text {
  write_file(file, rows)
  result = run_command("{folder} --mark {file}")
  expect result.exit_code == 0 and result.stderr == ""
  result.stdout
}

// Checks that marking these rows prints and saves nothing and exits with 2, and returns the errors.
pub fn refusal_of(rows: Str, options: Str = "") -> Text {
  write_file("answers.csv", rows)
  write_file("out/marks.html", "earlier")
  result = run_command("out --mark answers.csv{options}")
  expect result.exit_code == 2 and result.stdout == ""
  expect read_file("out/marks.html") == some("earlier")
  result.stderr
}
