// Reads a class's answers from a spreadsheet's rows, and makes their sheets again from the names.
import csv
import unicode
import ./circuit { Circuit, is_closed }
import ./labels { bulb_label, switch_label }
import ./maker { Exercise, make_exercises }
import ./marking { Answer, Verdict, mark }
import ./sheet_name { SheetName }

pub data Pupil { name: Text, sheet: SheetName, attempts: List<Attempt> }

pub data Attempt { exercise: Exercise, answer: Answer }

pub fn Attempt.verdict(self) -> Verdict { mark(@exercise.puzzle, @answer) }

// `line` is where the row starts.
pub data BadRow { line: Size, problems: List<Text> }

pub type Refusal = no_pupils | bad_rows(List<BadRow>)

// Fails unless every row is good, so that no pupil is left out unnoticed.
pub fn read_class(text: Str) -> List<Pupil> {
  tidied = csv.repair(text, ',', csv.Leniency { trim_around_quotes: true, allow_lone_cr: true })
  var reader = csv.reader(tidied, ','), sheets = Sheets()
  var pupils = List<Pupil>(), bad_rows = List<BadRow>()
  loop {
    has_row = reader.next() catch e {
      bad_rows.push(BadRow { line: reader.line, problems: ["{e.kind.message()}"] })
      false
    }

    if not has_row { break }
    cells = reader.row.map(cell => unicode.trim(cell))
    if cells.all(cell => cell.is_empty()) { continue }
    pupils.push(read_row(reader.line, cells, edit sheets)) catch row { bad_rows.push(row) }
  }

  if not bad_rows.is_empty() { fail Refusal.bad_rows(bad_rows) }
  if pupils.is_empty() { fail Refusal.no_pupils }
  pupils
}

// The sheets that have been made so far, by name, since a whole class may share one.
type Sheets = Map<SheetName, List<Exercise>>

fn read_row(line: Size, cells: [Str], edit sheets: Sheets) -> Pupil {
  if cells.size != 5 {
    found = cells.size.with_noun("cell", "cells")
    fail BadRow { line, problems: ["it has {found}, and needs 5: name, sheet and three answers"] }
  }

  var problems = List<Text>()
  if cells[0].is_empty() { problems.push("there's no name") }
  sheet = SheetName.parse(cells[1]) else {
    problems.push("there's no sheet \"{cells[1]}\" (a sheet has a name like mixed-7)")
    fail BadRow { line, problems }
  }

  exercises = sheets.get_or_insert_by(sheet, () => make_exercises(sheet.level, sheet.seed))
  var attempts = List<Attempt>()
  for at, exercise in exercises {
    (answer, unknown) = read_answer(exercise.puzzle.circuit(), cells[2 + at])
    for word in unknown {
      problems.push("puzzle {at + 1} has no switch or bulb \"{word}\"")
    }

    attempts.push(Attempt { exercise, answer })
  }

  if not problems.is_empty() { fail BadRow { line, problems } }
  Pupil { name: cells[0], sheet, attempts }
}

// Also returns the words that name none of the circuit's switches or bulbs.
fn read_answer(circuit: Circuit, cell: Str) -> (Answer, List<Text>) {
  switches = List.filled_by(circuit.switch_count, switch => switch_label(switch))
  var answer = Answer { setting: 0 }, unknown = Set<Text>()
  for word in unicode.words(cell) {
    label = word.upper_ascii()
    if switches.find(label) is some(switch) {
      if not is_closed(answer.setting, switch) { answer.setting += 1 << switch }
    } else if circuit.bulbs().first_where(bulb => bulb_label(circuit, bulb) == label)
        is some(bulb) {
      answer.brightest.push_unique(bulb)
    } else {
      unknown.add(word)
    }
  }

  (answer, unknown.keys())
}
