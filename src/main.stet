// Saves sheets of wiring puzzles, each with its key and its table of currents.
import cli
import io
import ./key { key }
import ./listing { listing }
import ./maker { Difficulty, is_good_sheet, make_exercises }
import ./sheet { sheet }

// Makes printable puzzles that ask which switches to close so that the right bulbs glow.
data Options {
  folder: cli.File,            // where to save the files
  level: Difficulty = :mixed,  // how hard the puzzles are
  seed: Seed?,                 // the first sheet's number, which is random if left out
  sheets: SheetCount = 1,      // how many sheets to make, with three puzzles on each
} where (seed else 0) <= Int.max_value() - (sheets - 1), "--sheets counts past the largest --seed"

type Seed = Int where it >= 0, "can't be negative"
type SheetCount = u32 where it >= 1, "must be at least 1"

Options is cli.Cli { folder as "FOLDER", level as "--level" }

// No sheet is drawn unless every goal on it depends on a bypassed bulb or a shared path.
claim before sheet(_, exercises) { is_good_sheet(exercises) }

// Every sheet's number is one that --seed accepts, so that its key can be made again.
claim before save_sheet(_, _, seed) { Seed.of(seed) is not none }

// A sheet's name decides all that's on it, so a later run can't leave a sheet with another's key.
fn save_sheet(folder: Path, level: Difficulty, seed: Int) {
  name = "{level.name}-{seed}"
  exercises = make_exercises(level, seed)
  save(folder, "{name}-sheet.svg", sheet(name, exercises))
  save(folder, "{name}-key.svg", key(name, exercises))
  save(folder, "{name}-currents.txt", listing(name, exercises))
}

fn save(folder: Path, file_name: Str, contents: Str) {
  path: Path = "{folder}/{file_name}"
  io.save(path, contents)
  Console.print("{path}")
}

fn run(options: Options) {
  // A random seed has few digits, so that it's easy to type again.
  first_seed = options.seed else Random.below(1_000_000)
  io.make_folders(options.folder.path())
  for at in 0..options.sheets {
    save_sheet(options.folder.path(), options.level, first_seed + at)
  }
}

fn main() -> u8 {
  options = cli.read<Options>("bulbs") catch e { return cli.report(e) }
  run(options) catch e { return io.report(1, "bulbs: {e}") }
  0
}
