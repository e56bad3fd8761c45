import ./maker { make_exercises }
import ./samples { both_ideas, bulb, circuit_of, puzzle_of, wire }

test "the key gives the answer and explains both ideas" {
  puzzle = puzzle_of(both_ideas(), 1)
  expect answer_sentence(puzzle) == "Close only S1."
  expect things_to_notice(puzzle) == [
    "Bypass: D is on a loop, but the current skips it. If S1 were open, D would glow.",
    "Shared path: A carries 1/3 + 1/3 = 2/3 for B and C. If A were unscrewed, they would go dark.",
  ]
}

test "the note on a shared path is true even if its branches are on another loop" {
  // A and B share C, but there's also a loop out through A, back through B and on through D.
  circuit = circuit_of([bulb(0, 2), wire(0, 3), bulb(3, 2), bulb(2, 1), bulb(3, 1)])
  expect things_to_notice(puzzle_of(circuit)) == [
    "Shared path: C carries 1/3 + 1/3 = 2/3 for A and B. If C were unscrewed, they would go dark.",
  ]
}

test "the key says how to read its arrows, numbers, ranks and reasons" {
  expect key("test", []).contains(
    each(
      "follows the arrows from + to −",
      "would have a current of 1 and a brightness of 1",
      "which is its current squared",
      "Equally bright bulbs share a rank",
      "cut off if no complete loop passes through both the bulb and the generator",
      "bypassed if it is not cut off, and wires and closed switches join its two ends",
      "balanced only if it is neither cut off nor bypassed",
    )
  )
}

test "bulbs on a loop that misses the generator are cut off" {
  // In the second puzzle, C, D and F make a complete loop.
  drawn = key("hard-701844", make_exercises(:hard, 701844)[1..2])
  expect drawn.count(">cut off<") == 3
}
