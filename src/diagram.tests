import ./maker { make_exercises }
import ./puzzle { Puzzle }

const origin = Spot { x: 0, y: 0 }

test "an arrow points the way that the current runs" {
  to = Spot { x: 0, y: 100 }
  expect Html.join(Stretch { from: origin, to, current: 2 }.arrow(0)).text().contains("'0,55 ")
  expect Html.join(Stretch { from: origin, to, current: -2 }.arrow(0)).text().contains("'0,45 ")
  expect Stretch { from: origin, to, current: 0 }.arrow(0).is_empty()
}

test "the solved view lights the goal's bulbs" {
  for exercise in make_exercises(:mixed, each(0..3)) {
    drawn = diagram(exercise, :solved, origin)
    expect drawn.text().count("bulb glowing") == exercise.puzzle.glowing_bulbs().size
    expect drawn.text().count("'filament'") == 2 * exercise.level.plan.bulbs
    expect drawn.text().count("'lever") == exercise.level.plan.switches
  }
}

test "the unsolved view is the same whatever the answer is" {
  for exercise in make_exercises(:mixed, 1) {
    for answer in 0..exercise.puzzle.survey.flows.size {
      puzzle = Puzzle.with_answer(exercise.puzzle.survey, answer) else continue
      other = Exercise { ..exercise, puzzle }
      expect diagram(other, :unsolved, origin).text() == diagram(exercise, :unsolved, origin).text()
    }
  }
}
