import ./key { key }
import ./maker { Difficulty, make_exercises }
import ./puzzle { Puzzle }

test "the sheet states its assumptions and every goal, and shows no current" {
  exercises = make_exercises(each(Difficulty.all), each(0..3))
  drawn = sheet("test", exercises)
  expect drawn.contains("Wires are ideal") and drawn.contains("equal fixed resistances")
  expect drawn.contains("dark only when its current is exactly zero")
  expect drawn.contains("Never short the generator")
  expect drawn.count("must glow") == exercises.sum(one => one.puzzle.glowing_bulbs().size)
  expect drawn.count("must be dark") == exercises.sum(one => one.puzzle.dark_bulbs().size)
  expect drawn.count("'tick'") == exercises.sum(one => one.level.plan.switches)
  expect not drawn.contains("'arrow'") and not drawn.contains("live'")
}

test "a sheet has a line for the pupil's name, and its key doesn't" {
  expect sheet("test", []).contains(">Name:</text>\n<line class='blank'")
  expect not key("test", []).contains("Name:")
}

test "hints take the place of the stories, and change nothing else" {
  exercises = make_exercises(each(Difficulty.all), each(6, 7))
  var expected = sheet("test", exercises)
  expect not expected.contains("Hint")
  for exercise in exercises {
    story: Html = "{exercise.scene.story}"
    expect expected.count(story.text()) == 1
    expected = expected.replace(story.text(), hint(exercise.puzzle).sentence())
  }

  expect sheet("test", exercises, has_hints: true) == expected
}

// Returns the page's lines apart from the list of goals, and then each row of that list.
fn split_wishes(drawn: Str) -> (List<Text>, List<Text>) {
  var rest = List<Text>(), wishes = List<Text>(), is_in_wish = false
  for line in drawn.lines() {
    if line.contains("'wish'") {
      is_in_wish = true
      wishes.push("")
    }

    if is_in_wish { wishes[wishes.size - 1].add(line) } else { rest.push(line) }
    if line == "</g>" { is_in_wish = false }
  }

  (rest, wishes)
}

test "a goal's small bulb, its words and its lamp all ask for what the answer does" {
  exercise = make_exercises(:mixed, each(0..3))[each(0..3)]
  bulbs = exercise.puzzle.circuit().bulbs()
  (_, wishes) = split_wishes(sheet("test", [exercise]))
  expect wishes.size == bulbs.size
  for at, wish in wishes {
    glows = exercise.puzzle.flow().currents[bulbs[at]] != 0
    expect wish.contains(">{"ABCDEF"[at..at + 1]}<")
    expect wish.contains(if glows { "'bulb glowing'" } else { "'bulb'" })
    expect wish.contains(if glows { ">must glow<" } else { ">must be dark<" })
    expect wish.contains(">{exercise.scene.lamp(exercise.puzzle, bulbs[at])}<")
  }
}

test "apart from the goal, the whole sheet is the same whatever the answer is" {
  var compared = 0
  for exercise in [0, 1, 2].flat_map(seed => make_exercises(:mixed, seed)) {
    (expected, _) = split_wishes(sheet("test", [exercise]))
    for answer in 0..exercise.puzzle.survey.flows.size {
      puzzle = Puzzle.with_answer(exercise.puzzle.survey, answer) else continue

      // The scenes only have lamps for the goals that a sheet can have.
      if puzzle.glowing_bulbs().size < 2 or puzzle.dark_bulbs().is_empty() { continue }
      expect split_wishes(sheet("test", [Exercise { ..exercise, puzzle }])).0 == expected
      if answer != exercise.puzzle.answer { compared += 1 }
    }
  }

  expect compared >= 9
}
