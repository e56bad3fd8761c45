// Says why a bulb is dark, in any setting: it's cut off, bypassed or balanced.
import ./circuit { Circuit, Setting, minus, plus }
import ./solver

pub table Darkness | words: Str {
  cut_off          | "cut off"
  bypassed         | "bypassed"
  balanced         | "balanced"
}

// How the key and the pupils' pages go on from "A dark bulb is cut off", and so on.
pub table meaning(darkness: Darkness) -> Str {
  :cut_off  => "if no complete loop passes through both the bulb and the generator."
  :bypassed => "if it is not cut off, and wires and closed switches join its two ends, or all the ends of a group of bulbs that it is in. A group's ends are the points where it meets the rest of the circuit."
  :balanced => "only if it is neither cut off nor bypassed. It is then on a bridge between points of equal voltage."
}

// Parts to follow, one after another.
pub spec data Route { parts: List<Size> }

// Whether the route goes on from the last of the `visited` places to the minus terminal, without
// crossing an open switch or coming to any place twice. `place` gives each node's place.
pub spec fn leads_to_minus(
  circuit: Circuit,
  setting: Setting,
  place: [Int],
  visited: [Int],
  route: [Size],
) -> Bool {
  require place.size == circuit.node_count

  here = visited.last() else return false
  if here == minus or route.is_empty() { return here == minus and route.is_empty() }
  part = circuit.parts.get(route[0]) else return false
  (from, to) = (place[part.from], place[part.to])
  next = if here == from { to } else { from }
  (here == from or here == to)
    and part.role(setting) is not :gap
    and not visited.has(next)
    and leads_to_minus(circuit, setting, place, visited + [next], route[1..])
}

pub spec fn has_loop(circuit: Circuit, setting: Setting, bulb: Size, place: [Int]) -> Bool {
  place.size == circuit.node_count and any route: Route {
    leads_to_minus(circuit, setting, place, [plus], route.parts) and route.parts.has(bulb)
  }
}

// A bypassed bulb's loops are all lost when the nodes that conductors join count as one place.
pub spec fn is_reason(circuit: Circuit, setting: Setting, bulb: Size, darkness: Darkness) -> Bool {
  if not has_loop(circuit, setting, bulb, range_list(0, circuit.node_count)) {
    return darkness is :cut_off
  }

  any island: List<Size> {
    solver.names_islands(circuit, setting, island)
      and darkness
        == if has_loop(circuit, setting, bulb, island) {
          Darkness.balanced
        } else {
          Darkness.bypassed
        }
  }
}

// The setting mustn't short the generator, which darkens every bulb.
pub fn why_dark(circuit: Circuit, setting: Setting, bulb: Size) -> Darkness {
  claim is_reason(circuit, setting, bulb, result)

  separate_nodes = List<Size>.filled_by(circuit.node_count, node => node)
  if not is_on_loop(circuit, setting, bulb, separate_nodes) { return :cut_off }
  if is_on_loop(circuit, setting, bulb, solver.joined_nodes(circuit, setting)) {
    :balanced
  } else {
    :bypassed
  }
}

// Whether a way from plus to minus passes through the bulb, and visits no place twice. Nodes with
// the same number in `place` count as one place.
fn is_on_loop(circuit: Circuit, setting: Setting, bulb: Size, place: [Size]) -> Bool {
  require place.size == circuit.node_count
  claim result == has_loop(circuit, setting, bulb, place)

  var visited: List<Size> = [plus]
  reaches_minus(circuit, setting, some(bulb), place, edit visited)
}

// Whether the way in `visited` can go on to the minus terminal, through the bulb that's still
// needed.
fn reaches_minus(
  circuit: Circuit,
  setting: Setting,
  needed: Size?,
  place: [Size],
  edit visited: List<Size>,
) -> Bool {
  require place.size == circuit.node_count, visited.size > 0
  claim result == any route: Route {
    completes(circuit, setting, needed, place, old visited, route.parts)
  }

  claim result or visited == old visited

  here = visited[visited.size - 1]
  prove if here == minus and needed is none {
    completes(circuit, setting, needed, place, visited, Route { parts: [] }.parts)
  }

  if here == minus { return needed is none }
  for at, part in circuit.parts {
    invariant visited == old visited
    invariant every route: Route {
      if completes(circuit, setting, needed, place, old visited, route.parts) {
        route.parts[0] >= at
      }
    }

    if part.role(setting) is :gap { continue }
    next = if place[part.from] == here { place[part.to] } else { place[part.from] }
    if (place[part.from] != here and place[part.to] != here) or visited.has(next) { continue }
    proof first_step(circuit, setting, needed, place, visited, at, next)
    visited.push(next)
    if reaches_minus(
      circuit,
      setting,
      if needed == at { none } else { needed },
      place,
      edit visited,
    ) {
      return true
    }

    _ = visited.pop()
  }

  false
}

spec fn completes(
  circuit: Circuit,
  setting: Setting,
  needed: Size?,
  place: [Int],
  visited: [Int],
  route: [Size],
) -> Bool {
  require place.size == circuit.node_count

  leads_to_minus(circuit, setting, place, visited, route)
    and if needed is some(bulb) { route.has(bulb) }
}

// The routes that start with part `at` are just those from its far end, with that part in front.
proof fn first_step(
  circuit: Circuit,
  setting: Setting,
  needed: Size?,
  place: [Int],
  visited: [Int],
  at: Size,
  next: Int,
) {
  require place.size == circuit.node_count, visited.size > 0, at < circuit.parts.size

  spec part = circuit.parts[at]
  spec here = visited[visited.size - 1]
  spec left = if needed == at { none } else { needed }

  require here != minus, part.role(setting) is not :gap, not visited.has(next)
  require (here, next) == (place[part.from], place[part.to])
    or (next, here) == (place[part.from], place[part.to])

  claim every rest: Route {
    if completes(circuit, setting, left, place, visited + [next], rest.parts) {
      any route: Route {
        completes(circuit, setting, needed, place, visited, route.parts)
      }
    }
  } by {
    prove completes(
      circuit,
      setting,
      needed,
      place,
      visited,
      Route { parts: [at] + rest.parts }.parts,
    )
  }

  claim every route: Route {
    if completes(circuit, setting, needed, place, visited, route.parts) and route.parts[0] == at {
      any rest: Route {
        completes(circuit, setting, left, place, visited + [next], rest.parts)
      }
    }
  }
}
