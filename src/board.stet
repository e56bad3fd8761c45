// Makes random circuits that are tidy from the start. Like a floor plan, a board is a rectangle
// that's split into rooms. The generator is its left wall, and each unit length of the others is
// one part.
import random
import ./circuit { Circuit, Kind, Part, SwitchCount }

// Columns count from the left, and rows from the top.
pub data Point { column: Int, row: Int }

// Each node is at a point of the grid, and each part runs one step to the right or one step down.
pub data Board { circuit: Circuit, points: List<Point> }

pub data Plan { width: Int, height: Int, rooms: Int, bulbs: Size, switches: SwitchCount }

// Returns none if the rooms that were drawn have too few walls for the plan's bulbs and switches.
pub fn random_board(plan: Plan, edit rng: random.Rng) -> Board? {
  steps = wall_steps(random_rooms(plan, edit rng))
  if steps.size < plan.bulbs + plan.switches { return none }
  var order = List<Size>.filled_by(steps.size, at => at)
  rng.shuffle(edit order)

  var points: List<Point> = [Point { column: 0, row: 0 }, Point { column: 0, row: plan.height }]
  var parts = List<Part>(), switch_count = 0
  for at, step in steps {
    var kind = Kind.wire
    if order[at] < plan.bulbs {
      kind = :bulb
    } else if order[at] < plan.bulbs + plan.switches {
      kind = :switch(switch_count)
      switch_count += 1
    }

    from = node_at(edit points, step.from)
    parts.push(Part { from, to: node_at(edit points, step.to), kind })
  }

  circuit = Circuit { node_count: points.size, switch_count, parts }
  Board { circuit, points }
}

fn node_at(edit points: List<Point>, point: Point) -> Size {
  if points.find(point) is some(node) { return node }
  points.push(point)
  points.size - 1
}

data Room { left: Int, top: Int, right: Int, bottom: Int }

fn random_rooms(plan: Plan, edit rng: random.Rng) -> List<Room> {
  var rooms: List<Room> = [Room { left: 0, top: 0, right: plan.width, bottom: plan.height }]
  while rooms.size < plan.rooms {
    var choices = List<(Int, Room, Room)>()
    for at, room in rooms {
      for (first, second) in room.splits() { choices.push((at, first, second)) }
    }

    (at, first, second) = rng.choice(choices) else panic("the plan has more rooms than fit")
    rooms[at] = first
    rooms.push(second)
  }

  rooms
}

// Returns each pair of rooms that one more wall could make of this one.
fn Room.splits(self) -> List<(Room, Room)> {
  var pairs = List<(Room, Room)>()
  for column in @left + 1..@right {
    pairs.push((Room { ..self, right: column }, Room { ..self, left: column }))
  }

  // No wall may run into the generator.
  if @left == 0 { return pairs }
  for row in @top + 1..@bottom {
    pairs.push((Room { ..self, bottom: row }, Room { ..self, top: row }))
  }

  pairs
}

data Step { from: Point, to: Point }

// Returns the unit lengths of wall in reading order, which is then the order of the parts' labels.
fn wall_steps(rooms: [Room]) -> List<Step> {
  var steps = List<Step>()
  for room in rooms {
    for column in room.left..room.right {
      for row in [room.top, room.bottom] {
        steps.push_unique(Step {
          from: Point { column, row },
          to: Point { column: column + 1, row },
        })
      }
    }

    // A room's left wall is either the generator or the right wall of others.
    for row in room.top..room.bottom {
      column = room.right
      steps.push(Step { from: Point { column, row }, to: Point { column, row: row + 1 } })
    }
  }

  steps.sorted_by(step => (step.from.row + step.to.row, step.from.column))
}
