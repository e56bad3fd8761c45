import ./samples { bulb, circuit_of, puzzle_of, switch }

test "every setting has a row, with its currents or its short circuit" {
  circuit = circuit_of([bulb(0, 2), bulb(2, 1), switch(0, 2, 1), switch(1, 0, 2)])
  expect settings_table(puzzle_of(circuit, 1)).lines() == [
    "S1      S2      A       B",
    "open    open    1/2     1/2",
    "closed  open    1       0       <- answer",
    "open    closed  0       1",
    "closed  closed  short circuit",
  ]
}
