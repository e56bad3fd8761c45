import ./samples { both_ideas, bridge, bulb, circuit_of, puzzle_of, switch }

test "the extra is right only if it names all the brightest bulbs and no others" {
  // With both switches closed, only B and C glow.
  puzzle = puzzle_of(both_ideas(), 3)
  expect mark(puzzle, Answer { setting: 3 }) == :right(:not_tried)
  expect mark(puzzle, Answer { setting: 3, brightest: [2, 1, 2] }) == :right(:right)
  expect mark(puzzle, Answer { setting: 3, brightest: [1] }) == :right(:wrong)
  expect mark(puzzle, Answer { setting: 3, brightest: [0, 1, 2] }) == :right(:wrong)
}

test "an answer with no switch isn't tried, even if it names the brightest bulb" {
  puzzle = puzzle_of(both_ideas(), 1)
  expect mark(puzzle, Answer { setting: 0, brightest: [0] }) == :not_tried
}

test "a wrong answer lists each bulb that misses its goal, and what it does instead" {
  expect mark(puzzle_of(both_ideas(), 1), Answer { setting: 2, brightest: [0] })
    == :wrong([Miss { bulb: 0, fault: :dark(:bypassed) }, Miss { bulb: 3, fault: :glows }])

  // S1 unbalances the bridge, and S2 lights one more bulb.
  parts = bridge() + [bulb(0, 4), switch(0, 4, 2), bulb(0, 5), switch(1, 5, 1)]
  expect mark(puzzle_of(circuit_of(parts), 1), Answer { setting: 2 }) == :wrong([
    Miss { bulb: 4, fault: :dark(:balanced) },
    Miss { bulb: 5, fault: :dark(:cut_off) },
    Miss { bulb: 7, fault: :glows },
  ])
}

test "a short circuit blames no bulb" {
  circuit = circuit_of([bulb(0, 2), bulb(2, 1), switch(0, 0, 2), switch(1, 2, 1)])
  expect mark(puzzle_of(circuit, 1), Answer { setting: 3 }) == :short_circuit
}
