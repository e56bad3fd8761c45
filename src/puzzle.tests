import ./circuit { Part }
import ./samples { AnyPart, any_circuit, bridge, bulb, bypass, circuit_of, switch }

fn goal_of(parts: [Part], answer: Setting) -> Lights? {
  Puzzle.with_answer(Survey(circuit_of(parts)), answer)?.goal
}

test "a goal is the bulbs that its answer lights" {
  expect goal_of(bypass().parts, 0) == some([true, true, false])
  expect goal_of(bypass().parts, 1) == some([true, false, false])
}

test "a setting that shorts the generator is no answer, though nothing else lights no bulb" {
  expect goal_of([bulb(0, 1), switch(0, 0, 1)], 1) is none
}

test "a goal that two settings meet is refused, even if they differ in brightness" {
  parts = [bulb(0, 2), bulb(2, 3), bulb(3, 1), switch(0, 0, 4), switch(1, 2, 4), switch(2, 4, 1)]
  expect goal_of(parts, 0) is none
  expect goal_of([bulb(0, 2), switch(0, 2, 1), switch(1, 2, 1)], 1) is none
  expect goal_of(
    [bulb(0, 2), bulb(2, 3), bulb(3, 1), bulb(0, 4), switch(0, 4, 3), switch(1, 4, 2)],
    1,
  ) is none
}

test "a faint bulb glows, and a balanced one doesn't" {
  parts = bridge() + [bulb(0, 4), switch(0, 4, 2)]
  expect goal_of(parts, 0) == some([true, true, true, true, false, false, false])
  expect goal_of(parts, 1) == some([true, true, true, true, true, true, false])
}

test "bulbs are ranked by the size of their currents, whichever way those run" {
  survey = Survey(circuit_of([bulb(2, 1), bulb(3, 1), bulb(2, 0), bulb(1, 2)]))
  expect survey.ranking(0) == [2, 0, 3, 1]
  expect survey.ranking(0).map(bulb => survey.rank(0, bulb)) == [1, 2, 2, 4]
}

test "every safe setting whose lights are its own makes a puzzle" (
  sketch: List<AnyPart>,
  pick: u8,
) {
  survey = Survey(any_circuit(sketch.first_items(9)))
  answer = Int(pick) % survey.flows.size
  glows = survey.flows.map(flow => survey.circuit.bulbs().filter(bulb => flow.currents[bulb] != 0))
  is_fair = glows.count(other => other == glows[answer]) == 1 and survey.flows[answer].drive() > 0
  expect (Puzzle.with_answer(survey, answer) is not none) == is_fair
}
