import ./maker { Difficulty }
import ./samples { both_ideas }

// Returns each pupil with their three settings, or else what's wrong with the file.
fn summary(text: Str) -> List<Text> {
  pupils = read_class(text) catch refusal {
    :bad_rows(rows) = refusal else return ["no pupils"]
    return rows.map(row => "{row.line}: {row.problems.join("; ")}")
  }

  pupils.map(pupil => "{pupil.name}|{pupil.sheet}|{pupil.attempts.map(one => one.answer.setting)}")
}

test "an answer's words may repeat, in any order and either case" {
  expect read_answer(both_ideas(), "d s2  B\u{a0}S1\tS2 b")
    == (Answer { setting: 3, brightest: [3, 1] }, List<Text>())
  expect read_answer(both_ideas(), "S1 S1").0 == Answer { setting: 1 }
}

test "a word has to be just one of the circuit's labels" {
  word = each("S0", "S3", "S01", "S", "1", "E", "G", "AB", "S1,S2", "ſ1")
  expect read_answer(both_ideas(), "A {word} S1 {word}").1 == [word]
}

test "rows are read as a spreadsheet saves them, and may share a name or a sheet" {
  end = each("\n", "\r\n", "\r")
  rows = [
    "\u{feff}\"Li, \"\"Jo\"\"\", EASY-07 ,S1, \"s2 S3\" ,",
    ",,,,",
    "",
    " , ",
    "Al,easy-7,,,S3",
    "Al,easy-8,,,",
  ]
  expect summary(rows.join(end))
    == ["Li, \"Jo\"|easy-7|[1, 6, 0]", "Al|easy-7|[0, 0, 4]", "Al|easy-8|[0, 0, 0]"]
}

test "each pupil gets the puzzles of their own sheet" {
  pupils = read_class("A,easy-7,,,\nB,mixed-7,,,\nC,easy-8,,,\nD,easy-7,,,")
  for at, (level, seed) in [(Difficulty.easy, 7), (:mixed, 7), (:easy, 8), (:easy, 7)] {
    expect pupils[at].attempts.map(attempt => attempt.exercise) == make_exercises(level, seed)
  }
}

test "every bad row is reported with all its problems, under the line where it starts" {
  text = "\"Two\nlines\",easy-7,,,\n\nAl\nAl,easy-7,,,,\n ,easy-7,S4 x,A,E\n,easy,,,\nOk,easy-7,,,"
  expect summary(text) == [
    "4: it has 1 cell, and needs 5: name, sheet and three answers",
    "5: it has 6 cells, and needs 5: name, sheet and three answers",
    "6: there's no name; puzzle 1 has no switch or bulb \"S4\"; puzzle 1 has no switch or bulb \"x\"; puzzle 3 has no switch or bulb \"E\"",
    "7: there's no name; there's no sheet \"easy\" (a sheet has a name like mixed-7)",
  ]
}

test "a broken quote ends the list, and keeps the problems before it" {
  (name, problem) = each(
    ("\"Al", "there's text after a cell's closing quote"),
    ("\"Al\"x", "there's text after a cell's closing quote"),
    ("A\"l", "an unquoted cell contains a quote"),
  )
  expect summary(",easy-7,,,\n{name},easy-7,,,\n\"Bo\",easy-7,,,\n")
    == ["1: there's no name", "2: {problem}"]
  expect summary("Al,easy-7,,,\n\"Bo,easy-7,,,\nCy,easy-7,,,\n") == ["2: a quote isn't closed"]
}

test "a file with no pupils is refused" {
  expect summary(each("", "\u{feff}", "\r\n,,,,\r\n \n")) == ["no pupils"]
}

test "any name that a spreadsheet quotes comes back as typed" (name: Text) {
  trimmed = unicode.trim(name)
  expect summary("\"{name.replace("\"", "\"\"")}\",easy-7,S2,,\r\n")
    == [if trimmed.is_empty() { "1: there's no name" } else { "{trimmed}|easy-7|[2, 0, 0]" }]
}

test "any text is read or refused" (text: Text) { expect not summary(text).is_empty() }
