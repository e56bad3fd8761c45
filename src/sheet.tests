import ./maker { Difficulty, make_exercises }

test "the sheet states its assumptions and every goal, and shows no current" {
  exercises = make_exercises(each(Difficulty.all), each(0..3))
  drawn = sheet("test", exercises)
  expect drawn.contains("Wires are ideal") and drawn.contains("equal fixed resistances")
  expect drawn.contains("dark only when its current is exactly zero")
  expect drawn.count("must glow") == exercises.sum(one => one.puzzle.glowing_bulbs().size)
  expect drawn.count("must be dark") == exercises.sum(one => one.puzzle.dark_bulbs().size)
  expect drawn.count("'tick'") == exercises.sum(one => one.level.plan.switches)
  expect not drawn.contains("'arrow'") and not drawn.contains("live'")
}
