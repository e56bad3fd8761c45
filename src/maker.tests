import ./circuit { Part }
import ./samples { bulb, circuit_of, switch, wire }

fn survey_of(parts: [Part]) -> Survey { Survey(circuit_of(parts)) }

fn board_of(parts: [Part]) -> Board { Board { circuit: circuit_of(parts), points: [] } }

test "every sheet has three different puzzles, and teaches both lessons" {
  made = make_exercises(each(Difficulty.all), each(0..5))
  expect made.size == 3
  expect made.any(exercise => not ideas.bypasses(exercise.puzzle).is_empty())
  expect made.any(exercise => not ideas.shared_paths(exercise.puzzle).is_empty())
  expect Set.of(made.map(exercise => fingerprint(exercise.puzzle.survey))).size == 3
  for exercise in made {
    puzzle = exercise.puzzle
    expect ideas.bypasses(puzzle).size + ideas.shared_paths(puzzle).size > 0
    expect puzzle.circuit().bulbs().size == exercise.level.plan.bulbs
    expect 0 < puzzle.answer < puzzle.circuit().setting_count() - 1
  }
}

test "a seed repeats its puzzles, and another seed doesn't" {
  expect make_exercises(:easy, 1) == make_exercises(:easy, 1)
  expect make_exercises(:easy, 1) != make_exercises(:easy, 2)
}

fn different_currents(puzzle: Puzzle) -> Int {
  sizes = puzzle.circuit().bulbs().map(bulb => puzzle.flow().currents[bulb].abs())
  Set.of(sizes.filter(size => size != 0)).size
}

test "of a circuit's suitable goals, one with the most different brightnesses is chosen" {
  var duller_count = 0
  for seed in 0..8 {
    for at, exercise in make_exercises(:medium, seed) {
      chosen = exercise.puzzle
      for answer in 1..chosen.survey.flows.size - 1 {
        rival = Puzzle.with_answer(chosen.survey, answer) else continue
        if not is_good_goal(rival, lineup(:medium)[at].1) { continue }
        expect different_currents(rival) <= different_currents(chosen)
        if different_currents(rival) < different_currents(chosen) { duller_count += 1 }
      }
    }
  }

  // Some circuit has to offer a choice, or the test shows nothing.
  expect duller_count > 0
}

test "plain wires may not make a loop, or join the terminals or the ends of a part" {
  tidy = [bulb(0, 2), wire(2, 3), bulb(3, 1), switch(0, 2, 1)]
  expect not has_idle_wiring(board_of(tidy))
  expect has_idle_wiring(
    board_of(tidy + [each(wire(3, 2), wire(0, 1), wire(0, 3), bulb(2, 3), switch(1, 2, 3))])
  )
}

// The laws don't say how a current divides round a ring of ideal wires, so no key could show it.
test "in an answer, wires and closed switches never make a ring" {
  for exercise in make_exercises(each(Difficulty.all), each(0..12)) {
    (circuit, answer) = (exercise.puzzle.circuit(), exercise.puzzle.answer)

    // With no ring, each conductor joins two islands into one.
    island_count = Set.of(solver.joined_nodes(circuit, answer)).size
    expect circuit.parts.count(part => part.role(answer) is :conductor)
      == circuit.node_count - island_count
  }
}

test "dull circuits are turned down" {
  lively = [bulb(0, 2), bulb(2, 1), switch(0, 2, 1)]
  expect is_lively(survey_of(lively))
  expect not is_lively(survey_of(lively + [bulb(2, 3)]))          // It never glows.
  expect not is_lively(survey_of(lively + [bulb(2, 1)]))          // It copies another.
  expect not is_lively(survey_of(lively + [switch(1, 0, 1)]))     // It only shorts the generator.
  expect not is_lively(survey_of([switch(0, 0, 2), bulb(2, 1)]))  // It only turns all on and off.
}

test "one circuit is alike to itself with other labels" {
  first = survey_of([bulb(0, 2), bulb(2, 1), switch(0, 2, 1)])
  expect is_alike(first, survey_of([switch(0, 0, 2), bulb(0, 2), wire(2, 3), bulb(3, 1)]))
  expect not is_alike(first, survey_of([bulb(0, 1), bulb(2, 1), switch(0, 0, 2)]))
}
