import ./samples { bridge, bulb, bypass, circuit_of, puzzle_of, switch, wire }

test "a closed switch bypasses one bulb, or two in a row" {
  expect bypasses(puzzle_of(bypass(), 1)) == [Bypass { bulb: 1, switch: 0 }]
  expect bypasses(puzzle_of(bypass(), 0)).is_empty()
  two = puzzle_of(circuit_of([bulb(0, 2), bulb(2, 3), bulb(3, 1), wire(2, 4), switch(0, 4, 1)]), 1)
  expect bypasses(two) == [Bypass { bulb: 1, switch: 0 }, Bypass { bulb: 2, switch: 0 }]
}

test "a bulb behind an open switch is cut off, even if a wire joins its ends" {
  puzzle = puzzle_of(circuit_of([bulb(0, 1), switch(0, 0, 2), bulb(2, 3), wire(2, 3), bulb(3, 1)]))
  expect why_dark(puzzle.circuit(), puzzle.answer, 2) == :cut_off
    and why_dark(puzzle.circuit(), puzzle.answer, 4) == :cut_off
  expect bypasses(puzzle).is_empty()
}

test "a bulb that no switch could light is bypassed, but isn't the puzzle's idea" {
  puzzle = puzzle_of(circuit_of([bulb(0, 2), bulb(2, 1), wire(2, 1)]))
  expect why_dark(puzzle.circuit(), puzzle.answer, 1) == :bypassed and bypasses(puzzle).is_empty()
}

test "a path is shared before a fork or after one" {
  shared = [SharedPath { trunk: 0, branches: [1, 2] }]
  expect shared_paths(puzzle_of(circuit_of([bulb(0, 2), bulb(2, 1), bulb(1, 3), wire(2, 3)])))
    == shared
  expect shared_paths(puzzle_of(circuit_of([bulb(2, 1), bulb(0, 2), bulb(0, 2)]))) == shared
}

test "bulbs in series or in parallel share nothing, and nor do those with another way round" {
  expect shared_paths(puzzle_of(circuit_of([bulb(0, 2), bulb(2, 3), bulb(3, 1)]))).is_empty()
  expect shared_paths(puzzle_of(circuit_of([bulb(0, 1), bulb(0, 1), bulb(0, 1)]))).is_empty()
  expect shared_paths(puzzle_of(circuit_of(bridge() + [bulb(0, 2)]))).is_empty()
}
