// Finds what a pupil has to notice in a puzzle's answer: a bypassed bulb or a shared path.
import ./circuit { Circuit, Setting, is_closed, minus, plus }
import ./darkness { is_reason, why_dark }
import ./flow { Flow, obeys_laws }
import ./physics
import ./puzzle { Puzzle }
import ./solver

// A bulb that the goal wants dark, and that only a closed switch keeps dark.
pub data Bypass { bulb: Size, switch: Size }

// The bulb is bypassed in the answer, and it glows if just that one switch is opened.
pub spec fn is_bypass(puzzle: Puzzle, bypass: Bypass) -> Bool {
  Bypass { bulb, switch } = bypass
  puzzle.is_dark(bulb)
    and is_reason(puzzle.circuit(), puzzle.answer, bulb, :bypassed)
    and is_closed(puzzle.answer, switch)
    and any opened, flow in puzzle.survey.flows {
      opens_just(puzzle.answer, switch, opened) and flow.currents[bulb] != 0
    }
}

pub spec fn opens_just(before: Setting, switch: Size, after: Setting) -> Bool {
  every number in 0..56 {
    is_closed(after, number) == (is_closed(before, number) and number != switch)
  }
}

fn opening(setting: Setting, switch: Size) -> Setting {
  require is_closed(setting, switch)
  claim opens_just(setting, switch, result)

  setting - (1 << switch)
}

pub fn find_bypass(puzzle: Puzzle, bulb: Size) -> Bypass? {
  require bulb < puzzle.goal.size, puzzle.circuit().parts[bulb].kind is :bulb
  claim if result is some(bypass) { bypass.bulb == bulb and is_bypass(puzzle, bypass) }

  if puzzle.goal[bulb] or why_dark(puzzle.circuit(), puzzle.answer, bulb) is not :bypassed {
    return none
  }

  for switch in 0..puzzle.circuit().switch_count {
    if not is_closed(puzzle.answer, switch) { continue }
    opened = opening(puzzle.answer, switch)
    if puzzle.survey.flows[opened].carries(bulb) { return Bypass { bulb, switch } }
  }

  none
}

pub spec fn has_bypass(puzzle: Puzzle) -> Bool {
  any bypass: Bypass { is_bypass(puzzle, bypass) }
}

pub fn bypasses(puzzle: Puzzle) -> List<Bypass> {
  claim every bypass in result { is_bypass(puzzle, bypass) }

  puzzle.dark_bulbs().filter_map(bulb => find_bypass(puzzle, bulb))
}

// A glowing bulb that carries the currents of two or more others, which would go dark without it.
pub data SharedPath { trunk: Size, branches: List<Size> }

// The trunk and its branches all glow and meet at one fork, and the trunk's current is the sum of
// theirs. With the trunk unscrewed, the generator runs and every branch is dark.
pub spec fn is_shared_path(puzzle: Puzzle, path: SharedPath) -> Bool {
  SharedPath { trunk, branches } = path
  currents = puzzle.flow().currents
  puzzle.glows(trunk)
    and branches.size >= 2
    and branches.all_distinct(bulb => bulb)
    and every bulb in branches { bulb != trunk and puzzle.glows(bulb) }
    and branches.sum(bulb => currents[bulb].abs()) == currents[trunk].abs()
    and any island: List<Size> {
      any fork: Size { meet(puzzle, branches + [trunk], island, fork) }
    }
    and any flow: Flow {
      runs_without(puzzle, trunk, flow) and every bulb in branches { flow.currents[bulb] == 0 }
    }
}

// Whether each of the bulbs has an end on the island called `fork`.
pub spec fn meet(puzzle: Puzzle, bulbs: [Size], island: [Size], fork: Size) -> Bool {
  solver.names_islands(puzzle.circuit(), puzzle.answer, island) and every bulb in bulbs {
    puzzle.circuit().parts.get(bulb) is some(part)
      and (island[part.from] == fork or island[part.to] == fork)
  }
}

// Whether the flow obeys the laws with the generator running, when the answer's bulb is unscrewed.
pub spec fn runs_without(puzzle: Puzzle, bulb: Size, flow: Flow) -> Bool {
  flow.volts[plus] > flow.volts[minus] and any other: Circuit {
    physics.is_unscrewed(puzzle.circuit(), bulb, other) and obeys_laws(other, puzzle.answer, flow)
  }
}

pub spec fn has_shared_path(puzzle: Puzzle) -> Bool {
  any path: SharedPath { is_shared_path(puzzle, path) }
}

pub fn shared_paths(puzzle: Puzzle) -> List<SharedPath> {
  claim every path in result { is_shared_path(puzzle, path) }

  circuit = puzzle.circuit()
  island = solver.joined_nodes(circuit, puzzle.answer)
  var found = List<SharedPath>()
  for trunk in puzzle.glowing_bulbs() {
    invariant every path in found { is_shared_path(puzzle, path) }

    for end in [circuit.parts[trunk].from, circuit.parts[trunk].to] {
      if path_forking_at(puzzle, island, trunk, island[end]) is some(path) { found.push(path) }
    }
  }

  found
}

fn path_forking_at(puzzle: Puzzle, island: List<Size>, trunk: Size, fork: Size) -> SharedPath? {
  proved require puzzle.glows(trunk), solver.names_islands(puzzle.circuit(), puzzle.answer, island)
  proved require touches(puzzle.circuit(), island, trunk, fork)
  claim if result is some(path) { is_shared_path(puzzle, path) }

  if fork == plus or fork == minus { return none }
  branches = puzzle.glowing_bulbs()
    .filter(bulb => bulb != trunk and touches(puzzle.circuit(), island, bulb, fork))
  prove branches.all_distinct(bulb => bulb)
  prove every bulb in branches { bulb != trunk and puzzle.glows(bulb) }
  prove meet(puzzle, branches + [trunk], island, fork)

  // These add up only if every branch runs the opposite way to the trunk, in or out of the fork.
  currents = puzzle.flow().currents
  is_split =
    branches.size >= 2 and branches.sum(bulb => currents[bulb].abs()) == currents[trunk].abs()
  if not is_split { return none }
  unscrewed = flow_without(puzzle, trunk)
  if branches.any(bulb => unscrewed.carries(bulb)) { return none }
  SharedPath { trunk, branches }
}

fn touches(circuit: Circuit, island: [Size], bulb: Size, fork: Size) -> Bool {
  island[circuit.parts[bulb].from] == fork or island[circuit.parts[bulb].to] == fork
}

// The answer's currents, with a bulb unscrewed.
fn flow_without(puzzle: Puzzle, bulb: Size) -> Flow {
  claim if puzzle.glows(bulb) { runs_without(puzzle, bulb, result) }

  other = puzzle.circuit().without(bulb)
  flow = solver.solve(other, puzzle.answer)
  prove if puzzle.glows(bulb) { not flow.is_short() } by {
    physics.unscrewing_is_safe(puzzle, bulb, other, flow)
  }

  flow
}
