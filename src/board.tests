const plan = Plan { width: 4, height: 3, rooms: 6, bulbs: 6, switches: 5 }

test "a board has the plan's parts on a grid, with no overlaps or loose ends" (seed: u32) {
  var rng = random.new(seed)
  board = random_board(plan, edit rng) else panic("the frame alone has room for these parts")
  parts = board.circuit.parts
  expect board.circuit.bulbs().size == 6
  expect parts.filter_map(part => if part.kind is :switch(n) { some(n) } else { none })
    == [0, 1, 2, 3, 4]
  expect Set.of(board.points).size == board.circuit.node_count
  expect Set.of(parts.map(part => (part.from, part.to))).size == parts.size

  // By Euler's formula, counting the generator as one more edge.
  expect parts.size + 1 - board.points.size + 1 == plan.rooms
  for part in parts {
    (from, to) = (board.points[part.from], board.points[part.to])
    expect (to.column - from.column, to.row - from.row) is (1, 0) | (0, 1)
  }

  for node, point in board.points {
    meeting = parts.count(part => part.from == node or part.to == node)
    expect 0 <= point.column <= 4 and 0 <= point.row <= 3
    expect if node < 2 { meeting == 1 } else { meeting >= 2 and point.column > 0 }
  }
}

test "a plan with more parts than walls gives no board" {
  var rng = random.new(1)
  expect random_board(Plan { width: 1, height: 1, rooms: 1, bulbs: 3, switches: 1 }, edit rng)
    is none
}
