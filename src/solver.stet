// Works out the exact current in every part of a circuit, for one setting of its switches.
import ./circuit { Circuit, Part, Setting, minus, plus }
import ./flow { Flow, is_solution }

pub fn solve(circuit: Circuit, setting: Setting) -> Flow {
  claim is_solution(circuit, setting, result)

  islands = find_islands(circuit, setting)
  is_short = islands.root[minus] == plus
  volts = if is_short {
    List.filled(circuit.node_count, 0)
  } else {
    node_volts(circuit, islands.root)
  }

  flow = find_currents(circuit, islands, volts, is_short)
  if not flow.solves(circuit, setting) { panic("the solver's currents break the circuit laws") }
  flow
}

// Whether the values are the same at both ends of every wire and closed switch, as voltages are.
pub spec fn is_level(circuit: Circuit, setting: Setting, values: [Int]) -> Bool {
  values.size == circuit.node_count and every part in circuit.parts {
    if part.role(setting) is :conductor { values[part.from] == values[part.to] }
  }
}

// Whether each node has the number of the lowest one that wires and closed switches join it to.
// Two nodes are joined if those alone force them to have one voltage.
pub spec fn names_islands(circuit: Circuit, setting: Setting, island: [Size]) -> Bool {
  island.size == circuit.node_count
    and every part in circuit.parts {
      if part.role(setting) is :conductor { island[part.from] == island[part.to] }
    }
    and joins_no_more(circuit, setting, island)
}

pub spec fn joins_no_more(circuit: Circuit, setting: Setting, island: [Size]) -> Bool {
  island.size == circuit.node_count
    and every node in 0..island.size { island[node] <= node }
    and every volts: List<Int> {
      if is_level(circuit, setting, volts) {
        every node in 0..island.size { volts[island[node]] == volts[node] }
      }
    }
}

// Returns a number for each node, which is the same for nodes that wires and closed switches join.
// It's the lowest of those nodes, so each terminal keeps its own unless the generator is shorted.
pub fn joined_nodes(circuit: Circuit, setting: Setting) -> List<Size> {
  claim names_islands(circuit, setting, result)

  find_islands(circuit, setting).root
}

// An island is a set of nodes that wires and closed switches join, so it has one voltage. Each is
// spanned by a tree, which grows from its lowest node.
data Islands { root: List<Size>, branches: List<Branch> }

// The part by which a tree grew from `parent` to `child`.
data Branch { part: Size, parent: Size, child: Size }

fn find_islands(circuit: Circuit, setting: Setting) -> Islands {
  claim names_islands(circuit, setting, result.root)

  var root = List<Size>.filled_by(circuit.node_count, node => node)
  var is_seen = List.filled(circuit.node_count, false), branches = List<Branch>()
  for start in 0..circuit.node_count {
    invariant is_search(circuit, setting, root, is_seen, start, [])

    if is_seen[start] { continue }
    is_seen[start] = true
    var waiting: List<Size> = [start]
    while waiting.pop() is some(parent) {
      invariant is_search(circuit, setting, root, is_seen, start, waiting) and is_seen[start]
      invariant root[start] == start

      for at, part in circuit.parts {
        invariant is_search(circuit, setting, root, is_seen, start, waiting + [parent])
          and is_seen[start]
        invariant root[start] == start
        invariant every done in circuit.parts[..at] {
          is_followed(done, setting, root, is_seen, parent)
        }

        child = part.other_end(parent) else continue
        if is_seen[child] or part.role(setting) is not :conductor { continue }
        is_seen[child] = true
        root[child] = start
        branches.push(Branch { part: at, parent, child })
        waiting.push(child)
      }
    }
  }

  Islands { root, branches }
}

// What holds while the island of `start` grows: only the `waiting` nodes have parts left to follow.
spec fn is_search(
  circuit: Circuit,
  setting: Setting,
  root: [Size],
  is_seen: [Bool],
  start: Int,
  waiting: [Size],
) -> Bool {
  joins_no_more(circuit, setting, root)
    and is_seen.size == root.size
    and every node in 0..root.size { is_seen[node] or (node >= start and root[node] == node) }
    and every node in waiting { node < root.size and is_seen[node] and root[node] == start }
    and every node in 0..root.size {
      if is_seen[node] and not waiting.has(node) {
        every part in circuit.parts { is_followed(part, setting, root, is_seen, node) }
      }
    }
}

// If the part conducts and touches the node, then both its ends are in the node's island.
spec fn is_followed(
  part: Part,
  setting: Setting,
  root: [Size],
  is_seen: [Bool],
  node: Int,
) -> Bool {
  require part.from < root.size, part.to < root.size, is_seen.size == root.size

  if part.role(setting) is :conductor and (part.from == node or part.to == node) {
    is_seen[part.from] and is_seen[part.to] and root[part.from] == root[part.to]
  } else {
    true
  }
}

// Returns each node's voltage, as a numerator over the plus terminal's. This is nodal analysis:
// there's an equation for each island, which says that its bulbs' currents add up to nothing.
fn node_volts(circuit: Circuit, root: [Size]) -> List<Int> {
  links =
    circuit.bulbs().map(bulb => (root[circuit.parts[bulb].from], root[circuit.parts[bulb].to]))
  unknowns = linked_islands(links)
  size = unknowns.size
  var rows = List.filled(size, List.filled(size + 1, 0))
  for (from, to) in links {
    for (here, there) in [(from, to), (to, from)] {
      row = unknowns.find(here) else continue
      rows[row][row] += 1
      if unknowns.find(there) is some(column) { rows[row][column] -= 1 }
      if there == plus { rows[row][size] += 1 }
    }
  }

  denominator = eliminate(edit rows)
  root.map(island => {
    if island == plus { return denominator }
    if unknowns.find(island) is some(row) { rows[row][size] } else { 0 }
  })
}

// Returns the islands that bulbs link to the terminals, without the terminals' own. The rest are
// adrift, and carry no current at any voltage.
fn linked_islands(links: [(Size, Size)]) -> List<Size> {
  var found: List<Size> = [plus, minus], done = 0
  while done < found.size {
    for (from, to) in links {
      if from == found[done] { found.push_unique(to) }
      if to == found[done] { found.push_unique(from) }
    }

    done += 1
  }

  found.split_off(2)
}

// Solves equations whose last column is their right side, by Bareiss's method, in which every
// division is exact. That column ends up with the answers' numerators, and this returns their
// denominator. A circuit's matrix is positive definite, so no pivot is zero.
fn eliminate(edit rows: List<List<Int>>) -> Int {
  var previous = 1
  for step in 0..rows.size {
    pivot_row = copy rows[step]
    pivot = pivot_row[step]
    for at, edit row in rows {
      if at == step { continue }
      factor = row[step]
      for column, above in pivot_row {
        row[column] = (row[column] * pivot - above * factor) / previous
      }
    }

    previous = pivot
  }

  previous
}

// Ohm's law gives the bulbs' currents. What they bring to each node is then passed along its
// island's tree, from the leaves to the root. Where conductors make a loop, ideal wires don't
// decide how the current divides, and this sends it all one way round.
fn find_currents(
  circuit: Circuit,
  islands: Islands,
  take volts: List<Int>,
  is_short: Bool,
) -> Flow {
  var currents = List.filled(circuit.parts.size, 0), surplus = List.filled(circuit.node_count, 0)
  for bulb in circuit.bulbs() {
    part = circuit.parts[bulb]
    currents[bulb] = volts[part.from] - volts[part.to]
    surplus[part.from] -= currents[bulb]
    surplus[part.to] += currents[bulb]
  }

  // A short circuit's current has no limit, so one unit stands for it.
  if is_short { surplus[minus] = -1 }
  for branch in reverse islands.branches {
    amount = surplus[branch.child]
    is_toward_parent = circuit.parts[branch.part].to == branch.parent
    currents[branch.part] = if is_toward_parent { amount } else { -amount }
    surplus[branch.parent] += amount
  }

  Flow { volts, currents, supply: -surplus[plus] }
}
