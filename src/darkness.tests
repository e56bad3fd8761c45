import ./puzzle { Puzzle, Survey }
import ./samples { AnyPart, any_circuit, bridge, bulb, circuit_of, switch }

test "the middle of a bridge is balanced" {
  expect why_dark(circuit_of(bridge()), 0, 4) == :balanced
}

test "a bulb's reason follows the setting" {
  circuit = circuit_of([switch(0, 0, 2), bulb(2, 3), bulb(3, 1), switch(1, 3, 1)])
  expect why_dark(circuit, each(0, 2), 2) == :cut_off and why_dark(circuit, 3, 2) == :bypassed
}

test "a glowing bulb is never taken for one that's cut off or bypassed" (
  sketch: List<AnyPart>,
  pick: u8,
) {
  survey = Survey(any_circuit(sketch.first_items(9)))
  puzzle = Puzzle.with_answer(survey, Int(pick) % survey.flows.size) else return
  expect puzzle.glowing_bulbs()
    .all(bulb => why_dark(puzzle.circuit(), puzzle.answer, bulb) is :balanced)
}
