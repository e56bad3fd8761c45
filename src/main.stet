// Saves sheets of wiring puzzles, each with its key and its table of currents, or marks a class's
// answers to them.
import cli
import io
import ./answers { Refusal, read_class }
import ./hint { hint }
import ./key { key }
import ./listing { listing }
import ./maker { Difficulty, is_good_sheet, make_exercises }
import ./marks { marks }
import ./report { one_line, report }
import ./sheet { sheet }
import ./sheet_name { SheetName }

// Makes printable puzzles that ask which switches to close so that the right bulbs glow.
data Options {
  folder: cli.File,    // where to save the files
  level: Difficulty?,  // how hard the puzzles are, which is mixed if left out
  seed: Seed?,         // the first sheet's number, which is random if left out
  // how many sheets to make, with three puzzles on each, which is 1 if left out
  sheets: SheetCount?,
  hints: Bool,      // give each puzzle a hint in place of its story, and print the hints
  mark: cli.File?,  // mark a CSV file's rows of name, sheet and three answers, and make no sheets
}
  where mark is none or not hints, "--mark can't go with --hints",
    mark is none or (level is none and seed is none and sheets is none),
    "--mark can't go with --level, --seed or --sheets",
    (seed else 0) <= Int.max_value() - ((sheets else 1) - 1),
    "--sheets counts past the largest --seed"

type Seed = Int where it >= 0, "can't be negative"
type SheetCount = u32 where it >= 1, "must be at least 1"

Options is cli.Cli { folder as "FOLDER", level as "--level" }

// No sheet is drawn unless every goal on it depends on a bypassed bulb or a shared path.
claim before sheet(_, exercises, _) { is_good_sheet(exercises) }

// Every sheet's number is one that --seed accepts, so that its key can be made again.
claim before save_sheet(_, sheet_name, _) { Seed.of(sheet_name.seed) is not none }

// A sheet's name decides its puzzles, so a later run can't leave a sheet with another's key.
fn save_sheet(folder: Path, sheet_name: SheetName, has_hints: Bool) {
  name = "{sheet_name}"
  exercises = make_exercises(sheet_name.level, sheet_name.seed)
  save(folder, "{name}-sheet.svg", sheet(name, exercises, has_hints))
  save(folder, "{name}-key.svg", key(name, exercises))
  save(folder, "{name}-currents.txt", listing(name, exercises))
  if has_hints {
    for at, exercise in exercises {
      Console.print("  {at + 1}. {hint(exercise.puzzle).sentence()}")
    }
  }
}

fn save(folder: Path, file_name: Str, contents: Str) {
  path: Path = "{folder}/{file_name}"
  io.save(path, contents)
  Console.print("{path}")
}

fn save_sheets(options: Options) {
  // A random seed has few digits, so that it's easy to type again.
  first_seed = options.seed else Random.below(1_000_000)
  io.make_folders(options.folder.path())
  for at in 0..(options.sheets else 1) {
    name = SheetName { level: options.level else :mixed, seed: first_seed + at }
    save_sheet(options.folder.path(), name, options.hints)
  }
}

fn mark_class(folder: Path, file: Path) {
  // A file with a bad row saves and prints nothing, and marks are only printed once they're saved.
  claim before io.make_folders(_) { read_class returned _ }
  claim before io.save(_, _) { read_class returned _ }
  claim before Console.print(_) { io.save returned _ }

  pupils = read_class(io.read_text(file))
  path: Path = "{folder}/marks.html"
  io.make_folders(folder)
  io.save(path, marks(pupils))
  Console.print(report(pupils))
  Console.print("{path}")
}

fn run(options: Options) -> u8 {
  file = options.mark else {
    save_sheets(options)
    return 0
  }

  mark_class(options.folder.path(), file.path()) catch Refusal(refusal) {
    for problem in problems(refusal) { io.print_error(one_line("bulbs: {file.text()}: {problem}")) }
    return 2
  }

  0
}

fn problems(refusal: Refusal) -> List<Text> {
  match refusal {
    :no_pupils => ["there are no pupils"]
    :bad_rows(rows) => rows.map(row => "line {row.line}: {row.problems.join("; ")}")
  }
}

fn main() -> u8 {
  options = cli.read<Options>("bulbs", reject_repeats: true) catch e { return cli.report(e) }
  run(options) catch e { io.report(1, "bulbs: {e}") }
}
