// Finds what a pupil has to notice in a puzzle's answer, and why a bulb is dark in any setting.
import ./circuit { Circuit, Setting, is_closed, minus, plus }
import ./flow { Flow, obeys_laws }
import ./physics
import ./puzzle { Puzzle }
import ./solver

pub table Darkness | words: Str {
  cut_off          | "cut off"
  bypassed         | "bypassed"
  balanced         | "balanced"
}

// How the key and the pupils' pages go on from "A dark bulb is cut off", and so on.
pub table meaning(darkness: Darkness) -> Str {
  :cut_off  => "if no complete loop passes through both the bulb and the generator."
  :bypassed => "if it is not cut off, and wires and closed switches join its two ends, or all the ends of a group of bulbs that it is in. A group's ends are the points where it meets the rest of the circuit."
  :balanced => "only if it is neither cut off nor bypassed. It is then on a bridge between points of equal voltage."
}

// Parts to follow, one after another.
pub spec data Route { parts: List<Size> }

// Whether the route goes on from the last of the `visited` places to the minus terminal, without
// crossing an open switch or coming to any place twice. `place` gives each node's place.
pub spec fn leads_to_minus(
  circuit: Circuit,
  setting: Setting,
  place: [Int],
  visited: [Int],
  route: [Size],
) -> Bool {
  require place.size == circuit.node_count

  here = visited.last() else return false
  if here == minus or route.is_empty() { return here == minus and route.is_empty() }
  part = circuit.parts.get(route[0]) else return false
  (from, to) = (place[part.from], place[part.to])
  next = if here == from { to } else { from }
  (here == from or here == to)
    and part.role(setting) is not :gap
    and not visited.has(next)
    and leads_to_minus(circuit, setting, place, visited + [next], route[1..])
}

pub spec fn has_loop(circuit: Circuit, setting: Setting, bulb: Size, place: [Int]) -> Bool {
  place.size == circuit.node_count and any route: Route {
    leads_to_minus(circuit, setting, place, [plus], route.parts) and route.parts.has(bulb)
  }
}

// A bypassed bulb's loops are all lost when the nodes that conductors join count as one place.
pub spec fn is_reason(circuit: Circuit, setting: Setting, bulb: Size, darkness: Darkness) -> Bool {
  if not has_loop(circuit, setting, bulb, range_list(0, circuit.node_count)) {
    return darkness is :cut_off
  }

  any island: List<Size> {
    solver.names_islands(circuit, setting, island)
      and darkness
        == if has_loop(circuit, setting, bulb, island) {
          Darkness.balanced
        } else {
          Darkness.bypassed
        }
  }
}

// The setting mustn't short the generator, which darkens every bulb.
pub fn why_dark(circuit: Circuit, setting: Setting, bulb: Size) -> Darkness {
  claim is_reason(circuit, setting, bulb, result)

  separate_nodes = List<Size>.filled_by(circuit.node_count, node => node)
  if not is_on_loop(circuit, setting, bulb, separate_nodes) { return :cut_off }
  if is_on_loop(circuit, setting, bulb, solver.joined_nodes(circuit, setting)) {
    :balanced
  } else {
    :bypassed
  }
}

// Whether a way from plus to minus passes through the bulb, and visits no place twice. Nodes with
// the same number in `place` count as one place.
fn is_on_loop(circuit: Circuit, setting: Setting, bulb: Size, place: [Size]) -> Bool {
  require place.size == circuit.node_count
  claim result == has_loop(circuit, setting, bulb, place)

  var visited: List<Size> = [plus]
  reaches_minus(circuit, setting, some(bulb), place, edit visited)
}

// Whether the way in `visited` can go on to the minus terminal, through the bulb that's still
// needed.
fn reaches_minus(
  circuit: Circuit,
  setting: Setting,
  needed: Size?,
  place: [Size],
  edit visited: List<Size>,
) -> Bool {
  require place.size == circuit.node_count, visited.size > 0
  claim result == any route: Route {
    completes(circuit, setting, needed, place, old visited, route.parts)
  }

  claim result or visited == old visited

  here = visited[visited.size - 1]
  prove if here == minus and needed is none {
    completes(circuit, setting, needed, place, visited, Route { parts: [] }.parts)
  }

  if here == minus { return needed is none }
  for at, part in circuit.parts {
    invariant visited == old visited
    invariant every route: Route {
      if completes(circuit, setting, needed, place, old visited, route.parts) {
        route.parts[0] >= at
      }
    }

    if part.role(setting) is :gap { continue }
    next = if place[part.from] == here { place[part.to] } else { place[part.from] }
    if (place[part.from] != here and place[part.to] != here) or visited.has(next) { continue }
    proof first_step(circuit, setting, needed, place, visited, at, next)
    visited.push(next)
    if reaches_minus(
      circuit,
      setting,
      if needed == at { none } else { needed },
      place,
      edit visited,
    ) {
      return true
    }

    _ = visited.pop()
  }

  false
}

spec fn completes(
  circuit: Circuit,
  setting: Setting,
  needed: Size?,
  place: [Int],
  visited: [Int],
  route: [Size],
) -> Bool {
  require place.size == circuit.node_count

  leads_to_minus(circuit, setting, place, visited, route)
    and if needed is some(bulb) { route.has(bulb) }
}

// The routes that start with part `at` are just those from its far end, with that part in front.
proof fn first_step(
  circuit: Circuit,
  setting: Setting,
  needed: Size?,
  place: [Int],
  visited: [Int],
  at: Size,
  next: Int,
) {
  require place.size == circuit.node_count, visited.size > 0, at < circuit.parts.size

  spec part = circuit.parts[at]
  spec here = visited[visited.size - 1]
  spec left = if needed == at { none } else { needed }

  require here != minus, part.role(setting) is not :gap, not visited.has(next)
  require (here, next) == (place[part.from], place[part.to])
    or (next, here) == (place[part.from], place[part.to])

  claim every rest: Route {
    if completes(circuit, setting, left, place, visited + [next], rest.parts) {
      any route: Route {
        completes(circuit, setting, needed, place, visited, route.parts)
      }
    }
  } by {
    prove completes(
      circuit,
      setting,
      needed,
      place,
      visited,
      Route { parts: [at] + rest.parts }.parts,
    )
  }

  claim every route: Route {
    if completes(circuit, setting, needed, place, visited, route.parts) and route.parts[0] == at {
      any rest: Route {
        completes(circuit, setting, left, place, visited + [next], rest.parts)
      }
    }
  }
}

// A bulb that the goal wants dark, and that only a closed switch keeps dark.
pub data Bypass { bulb: Size, switch: Size }

// The bulb is bypassed in the answer, and it glows if just that one switch is opened.
pub spec fn is_bypass(puzzle: Puzzle, bypass: Bypass) -> Bool {
  Bypass { bulb, switch } = bypass
  puzzle.is_dark(bulb)
    and is_reason(puzzle.circuit(), puzzle.answer, bulb, :bypassed)
    and is_closed(puzzle.answer, switch)
    and any opened, flow in puzzle.survey.flows {
      opens_just(puzzle.answer, switch, opened) and flow.currents[bulb] != 0
    }
}

pub spec fn opens_just(before: Setting, switch: Size, after: Setting) -> Bool {
  every number in 0..56 {
    is_closed(after, number) == (is_closed(before, number) and number != switch)
  }
}

fn opening(setting: Setting, switch: Size) -> Setting {
  require is_closed(setting, switch)
  claim opens_just(setting, switch, result)

  setting - (1 << switch)
}

pub fn find_bypass(puzzle: Puzzle, bulb: Size) -> Bypass? {
  require bulb < puzzle.goal.size, puzzle.circuit().parts[bulb].kind is :bulb
  claim if result is some(bypass) { bypass.bulb == bulb and is_bypass(puzzle, bypass) }

  if puzzle.goal[bulb] or why_dark(puzzle.circuit(), puzzle.answer, bulb) is not :bypassed {
    return none
  }

  for switch in 0..puzzle.circuit().switch_count {
    if not is_closed(puzzle.answer, switch) { continue }
    opened = opening(puzzle.answer, switch)
    if puzzle.survey.flows[opened].carries(bulb) { return Bypass { bulb, switch } }
  }

  none
}

pub spec fn has_bypass(puzzle: Puzzle) -> Bool {
  any bypass: Bypass { is_bypass(puzzle, bypass) }
}

pub fn bypasses(puzzle: Puzzle) -> List<Bypass> {
  claim every bypass in result { is_bypass(puzzle, bypass) }

  puzzle.dark_bulbs().filter_map(bulb => find_bypass(puzzle, bulb))
}

// A glowing bulb that carries the currents of two or more others, which would go dark without it.
pub data SharedPath { trunk: Size, branches: List<Size> }

// The trunk and its branches all glow and meet at one fork, and the trunk's current is the sum of
// theirs. With the trunk unscrewed, the generator runs and every branch is dark.
pub spec fn is_shared_path(puzzle: Puzzle, path: SharedPath) -> Bool {
  SharedPath { trunk, branches } = path
  currents = puzzle.flow().currents
  puzzle.glows(trunk)
    and branches.size >= 2
    and branches.all_distinct(bulb => bulb)
    and every bulb in branches { bulb != trunk and puzzle.glows(bulb) }
    and branches.sum(bulb => currents[bulb].abs()) == currents[trunk].abs()
    and any island: List<Size> {
      any fork: Size { meet(puzzle, branches + [trunk], island, fork) }
    }
    and any flow: Flow {
      runs_without(puzzle, trunk, flow) and every bulb in branches { flow.currents[bulb] == 0 }
    }
}

// Whether each of the bulbs has an end on the island called `fork`.
pub spec fn meet(puzzle: Puzzle, bulbs: [Size], island: [Size], fork: Size) -> Bool {
  solver.names_islands(puzzle.circuit(), puzzle.answer, island) and every bulb in bulbs {
    puzzle.circuit().parts.get(bulb) is some(part)
      and (island[part.from] == fork or island[part.to] == fork)
  }
}

// Whether the flow obeys the laws with the generator running, when the answer's bulb is unscrewed.
pub spec fn runs_without(puzzle: Puzzle, bulb: Size, flow: Flow) -> Bool {
  flow.volts[plus] > flow.volts[minus] and any other: Circuit {
    physics.is_unscrewed(puzzle.circuit(), bulb, other) and obeys_laws(other, puzzle.answer, flow)
  }
}

pub spec fn has_shared_path(puzzle: Puzzle) -> Bool {
  any path: SharedPath { is_shared_path(puzzle, path) }
}

pub fn shared_paths(puzzle: Puzzle) -> List<SharedPath> {
  claim every path in result { is_shared_path(puzzle, path) }

  circuit = puzzle.circuit()
  island = solver.joined_nodes(circuit, puzzle.answer)
  var found = List<SharedPath>()
  for trunk in puzzle.glowing_bulbs() {
    invariant every path in found { is_shared_path(puzzle, path) }

    for end in [circuit.parts[trunk].from, circuit.parts[trunk].to] {
      if path_forking_at(puzzle, island, trunk, island[end]) is some(path) { found.push(path) }
    }
  }

  found
}

fn path_forking_at(puzzle: Puzzle, island: List<Size>, trunk: Size, fork: Size) -> SharedPath? {
  proved require puzzle.glows(trunk), solver.names_islands(puzzle.circuit(), puzzle.answer, island)
  proved require touches(puzzle.circuit(), island, trunk, fork)
  claim if result is some(path) { is_shared_path(puzzle, path) }

  if fork == plus or fork == minus { return none }
  branches = puzzle.glowing_bulbs()
    .filter(bulb => bulb != trunk and touches(puzzle.circuit(), island, bulb, fork))
  prove branches.all_distinct(bulb => bulb)
  prove every bulb in branches { bulb != trunk and puzzle.glows(bulb) }
  prove meet(puzzle, branches + [trunk], island, fork)

  // These add up only if every branch runs the opposite way to the trunk, in or out of the fork.
  currents = puzzle.flow().currents
  is_split =
    branches.size >= 2 and branches.sum(bulb => currents[bulb].abs()) == currents[trunk].abs()
  if not is_split { return none }
  unscrewed = flow_without(puzzle, trunk)
  if branches.any(bulb => unscrewed.carries(bulb)) { return none }
  SharedPath { trunk, branches }
}

fn touches(circuit: Circuit, island: [Size], bulb: Size, fork: Size) -> Bool {
  island[circuit.parts[bulb].from] == fork or island[circuit.parts[bulb].to] == fork
}

// The answer's currents, with a bulb unscrewed.
fn flow_without(puzzle: Puzzle, bulb: Size) -> Flow {
  claim if puzzle.glows(bulb) { runs_without(puzzle, bulb, result) }

  other = puzzle.circuit().without(bulb)
  flow = solver.solve(other, puzzle.answer)
  prove if puzzle.glows(bulb) { not flow.is_short() } by {
    physics.unscrewing_is_safe(puzzle, bulb, other, flow)
  }

  flow
}
