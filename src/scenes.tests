import ./samples { bulb, circuit_of, puzzle_of }

test "each bulb gets a lamp of its own, which the scene wants lit just if the goal does" {
  // The second and the fourth are dead ends.
  circuit = circuit_of([bulb(0, 1), bulb(0, 2), bulb(0, 1), bulb(0, 3)])
  puzzle = puzzle_of(circuit)
  expect circuit.bulbs().map(at => Scene.film.lamp(puzzle, at))
    == ["Projector", "House lights", "Exit sign", "Spotlight"]
}
