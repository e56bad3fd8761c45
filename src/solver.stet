// Works out the exact current in every part of a circuit, for one setting of its switches.
import ./circuit { Circuit, Setting, minus, plus }
import ./flow { Flow, is_solution }

pub fn solve(circuit: Circuit, setting: Setting) -> Flow {
  claim is_solution(circuit, setting, result)

  islands = find_islands(circuit, setting)
  is_short = islands.root[minus] == plus
  volts = if is_short {
    List.filled(circuit.node_count, 0)
  } else {
    node_volts(circuit, islands.root)
  }

  flow = find_currents(circuit, islands, volts, is_short)
  if not flow.solves(circuit, setting) { panic("the solver's currents break the circuit laws") }
  flow
}

// Returns a number for each node, which is the same for nodes that wires and closed switches join.
// It's the lowest of those nodes, so each terminal keeps its own unless the generator is shorted.
pub fn joined_nodes(circuit: Circuit, setting: Setting) -> List<Size> {
  find_islands(circuit, setting).root
}

// An island is a set of nodes that wires and closed switches join, so it has one voltage. Each is
// spanned by a tree, which grows from its lowest node.
data Islands { root: List<Size>, branches: List<Branch> }

// The part by which a tree grew from `parent` to `child`.
data Branch { part: Size, parent: Size, child: Size }

fn find_islands(circuit: Circuit, setting: Setting) -> Islands {
  var root = List<Size>.filled_by(circuit.node_count, node => node)
  var is_seen = List.filled(circuit.node_count, false), branches = List<Branch>()
  for start in 0..circuit.node_count {
    if is_seen[start] { continue }
    is_seen[start] = true
    var waiting: List<Size> = [start]
    while waiting.pop() is some(parent) {
      for at, part in circuit.parts {
        child = part.other_end(parent) else continue
        if is_seen[child] or part.role(setting) is not :conductor { continue }
        is_seen[child] = true
        root[child] = start
        branches.push(Branch { part: at, parent, child })
        waiting.push(child)
      }
    }
  }

  Islands { root, branches }
}

// Returns each node's voltage, as a numerator over the plus terminal's. This is nodal analysis:
// there's an equation for each island, which says that its bulbs' currents add up to nothing.
fn node_volts(circuit: Circuit, root: [Size]) -> List<Int> {
  links =
    circuit.bulbs().map(bulb => (root[circuit.parts[bulb].from], root[circuit.parts[bulb].to]))
  unknowns = linked_islands(links)
  size = unknowns.size
  var rows = List.filled(size, List.filled(size + 1, 0))
  for (from, to) in links {
    for (here, there) in [(from, to), (to, from)] {
      row = unknowns.find(here) else continue
      rows[row][row] += 1
      if unknowns.find(there) is some(column) { rows[row][column] -= 1 }
      if there == plus { rows[row][size] += 1 }
    }
  }

  denominator = eliminate(edit rows)
  root.map(island => {
    if island == plus { return denominator }
    if unknowns.find(island) is some(row) { rows[row][size] } else { 0 }
  })
}

// Returns the islands that bulbs link to the terminals, without the terminals' own. The rest are
// adrift, and carry no current at any voltage.
fn linked_islands(links: [(Size, Size)]) -> List<Size> {
  var found: List<Size> = [plus, minus], done = 0
  while done < found.size {
    for (from, to) in links {
      if from == found[done] { found.push_unique(to) }
      if to == found[done] { found.push_unique(from) }
    }

    done += 1
  }

  found.split_off(2)
}

// Solves equations whose last column is their right side, by Bareiss's method, in which every
// division is exact. That column ends up with the answers' numerators, and this returns their
// denominator. A circuit's matrix is positive definite, so no pivot is zero.
fn eliminate(edit rows: List<List<Int>>) -> Int {
  var previous = 1
  for step in 0..rows.size {
    pivot_row = copy rows[step]
    pivot = pivot_row[step]
    for at, edit row in rows {
      if at == step { continue }
      factor = row[step]
      for column, above in pivot_row {
        row[column] = (row[column] * pivot - above * factor) / previous
      }
    }

    previous = pivot
  }

  previous
}

// Ohm's law gives the bulbs' currents. What they bring to each node is then passed along its
// island's tree, from the leaves to the root. Where conductors make a loop, ideal wires don't
// decide how the current divides, and this sends it all one way round.
fn find_currents(
  circuit: Circuit,
  islands: Islands,
  take volts: List<Int>,
  is_short: Bool,
) -> Flow {
  var currents = List.filled(circuit.parts.size, 0), surplus = List.filled(circuit.node_count, 0)
  for bulb in circuit.bulbs() {
    part = circuit.parts[bulb]
    currents[bulb] = volts[part.from] - volts[part.to]
    surplus[part.from] -= currents[bulb]
    surplus[part.to] += currents[bulb]
  }

  // A short circuit's current has no limit, so one unit stands for it.
  if is_short { surplus[minus] = -1 }
  for branch in reverse islands.branches {
    amount = surplus[branch.child]
    is_toward_parent = circuit.parts[branch.part].to == branch.parent
    currents[branch.part] = if is_toward_parent { amount } else { -amount }
    surplus[branch.parent] += amount
  }

  Flow { volts, currents, supply: -surplus[plus] }
}
