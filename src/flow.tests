import ./samples { bypass, circuit_of, wire }

test "the check accepts the true currents, at any scale" {
  expect Flow { volts: [2, 0, 1], currents: [1, 1, 0], supply: 1 }.solves(bypass(), 0)
  expect Flow { volts: [6, 0, 3], currents: [3, 3, 0], supply: 3 }.solves(bypass(), 0)
  expect Flow { volts: [1, 0, 0], currents: [1, 0, 1], supply: 1 }.solves(bypass(), 1)
}

test "the check rejects a flow that breaks any one law" {
  // Current crosses the open switch.
  expect not Flow { volts: [1, 0, 0], currents: [1, 0, 1], supply: 1 }.solves(bypass(), 0)

  // There's a voltage across the closed switch.
  expect not Flow { volts: [2, 0, 1], currents: [1, 1, 0], supply: 1 }.solves(bypass(), 1)

  // The bulbs break Ohm's law.
  expect not Flow { volts: [2, 0, 1], currents: [2, 2, 0], supply: 2 }.solves(bypass(), 0)

  // Current is lost between the bulbs.
  expect not Flow { volts: [3, 0, 1], currents: [2, 1, 0], supply: 2 }.solves(bypass(), 0)

  // Nobody is pedaling.
  expect not Flow { volts: [0, 0, 0], currents: [0, 0, 0], supply: 0 }.solves(bypass(), 0)
}

test "a short circuit has to be shown by a way round with no bulb on it" {
  expect Flow { volts: [0, 0], currents: [1], supply: 1 }.solves(circuit_of([wire(0, 1)]), 0)
  expect not Flow { volts: [0, 0, 0], currents: [1, 0, 1], supply: 1 }.solves(bypass(), 1)
}
