// Finds what a pupil has to notice in a puzzle's answer, and why each dark bulb is dark.
import ./circuit { Circuit, Setting, is_closed, minus, plus }
import ./flow { Flow }
import ./puzzle { Puzzle }
import ./solver

pub type Darkness =
  | cut_off   // No loop through the generator passes through it.
  | bypassed  // It's on such a loop, but conductors carry the current past it.
  | balanced  // It bridges two paths, at points that have the same voltage.

pub fn why_dark(puzzle: Puzzle, bulb: Size) -> Darkness {
  circuit = puzzle.circuit()
  separate_nodes = List<Size>.filled_by(circuit.node_count, node => node)
  if not is_on_loop(puzzle, bulb, separate_nodes) { return :cut_off }
  if is_on_loop(puzzle, bulb, solver.joined_nodes(circuit, puzzle.answer)) {
    :balanced
  } else {
    :bypassed
  }
}

// Whether a way from plus to minus passes through the bulb, and visits no place twice. Nodes with
// the same number in `place` count as one place.
fn is_on_loop(puzzle: Puzzle, bulb: Size, place: [Size]) -> Bool {
  var visited: List<Size> = [plus]
  reaches_minus(puzzle, some(bulb), place, edit visited)
}

// Whether the way in `visited` can go on to the minus terminal, through the bulb that's still
// needed.
fn reaches_minus(puzzle: Puzzle, needed: Size?, place: [Size], edit visited: List<Size>) -> Bool {
  here = visited[visited.size - 1]
  if here == minus { return needed is none }
  for at, part in puzzle.circuit().parts {
    if part.role(puzzle.answer) is :gap { continue }
    next = if place[part.from] == here { place[part.to] } else { place[part.from] }
    if (place[part.from] != here and place[part.to] != here) or visited.has(next) { continue }
    visited.push(next)
    if reaches_minus(puzzle, if needed == at { none } else { needed }, place, edit visited) {
      return true
    }

    _ = visited.pop()
  }

  false
}

// A bulb that the goal wants dark, and that only a closed switch keeps dark.
pub data Bypass { bulb: Size, switch: Size }

pub fn find_bypass(puzzle: Puzzle, bulb: Size) -> Bypass? {
  if puzzle.goal[bulb] or why_dark(puzzle, bulb) is not :bypassed { return none }
  for switch in 0..puzzle.circuit().switch_count {
    if not is_closed(puzzle.answer, switch) { continue }
    opened = puzzle.answer - (1 << switch)
    if puzzle.survey.flows[opened].carries(bulb) { return Bypass { bulb, switch } }
  }

  none
}

pub fn bypasses(puzzle: Puzzle) -> List<Bypass> {
  puzzle.dark_bulbs().filter_map(bulb => find_bypass(puzzle, bulb))
}

// A glowing bulb that carries the currents of two or more others, which would go dark without it.
pub data SharedPath { trunk: Size, branches: List<Size> }

pub fn shared_paths(puzzle: Puzzle) -> List<SharedPath> {
  circuit = puzzle.circuit()
  island = solver.joined_nodes(circuit, puzzle.answer)
  var found = List<SharedPath>()
  for trunk in puzzle.glowing_bulbs() {
    for end in [circuit.parts[trunk].from, circuit.parts[trunk].to] {
      fork = island[end]
      if fork == plus or fork == minus { continue }
      branches = puzzle.glowing_bulbs()
        .filter(bulb => bulb != trunk and touches(circuit, island, bulb, fork))

      // These add up only if every branch runs the opposite way to the trunk, in or out of the
      // fork.
      currents = puzzle.flow().currents
      is_split =
        branches.size >= 2 and branches.sum(bulb => currents[bulb].abs()) == currents[trunk].abs()
      if not is_split { continue }
      unscrewed = flow_without(circuit, puzzle.answer, trunk)
      if branches.all(bulb => not unscrewed.carries(bulb)) {
        found.push(SharedPath { trunk, branches })
      }
    }
  }

  found
}

fn touches(circuit: Circuit, island: [Size], bulb: Size, fork: Size) -> Bool {
  island[circuit.parts[bulb].from] == fork or island[circuit.parts[bulb].to] == fork
}

// Unscrews a bulb by putting both its ends on one node, so that the other parts keep their
// positions.
fn flow_without(circuit: Circuit, setting: Setting, bulb: Size) -> Flow {
  var parts = circuit.parts
  parts[bulb].to = parts[bulb].from
  solver.solve(Circuit { ..circuit, parts }, setting)
}
