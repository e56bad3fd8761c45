// Proofs that the circuit laws leave no choice. The solver finds one flow that obeys them, and
// these show that every other agrees with it, so what's claimed of a puzzle is true of the circuit
// itself.
import ./circuit { Circuit, Part, Setting, minus, plus }
import ./flow { Flow, is_solution, leaving, obeys_laws, outflow }
import ./puzzle { Puzzle, shows }
import ./rings { is_ring_part, splits_at }

// However a pupil works out the currents, the goal is met by the answer and by nothing else.
pub proof fn only_the_answer_works(puzzle: Puzzle, setting: Setting, flow: Flow) {
  require setting < puzzle.survey.circuit.setting_count()
  require obeys_laws(puzzle.survey.circuit, setting, flow), drive(flow) > 0
  claim shows(puzzle.survey.circuit, flow, puzzle.goal) == (setting == puzzle.answer)

  circuit = puzzle.survey.circuit
  solved = puzzle.survey.flows[setting]
  reciprocity(circuit, setting, solved, flow)

  // The pupil's generator is running, so the solver can't have found a short circuit.
  prove drive(solved) > 0
  currents_are_unique(circuit, setting, solved, flow)
}

// With the switches set as in the answer, no current can go round without a voltage to drive it.
pub proof fn the_answer_is_safe(puzzle: Puzzle, flow: Flow) {
  require obeys_laws(puzzle.survey.circuit, puzzle.answer, flow), drive(flow) == 0
  claim flow.supply == 0

  reciprocity(puzzle.survey.circuit, puzzle.answer, puzzle.survey.flows[puzzle.answer], flow)
}

// Whether `other` is the circuit with both ends of a bulb on one node, where it joins nothing.
pub spec fn is_unscrewed(circuit: Circuit, bulb: Size, other: Circuit) -> Bool {
  circuit.parts.get(bulb) is some(part)
    and part.kind is :bulb
    and other.node_count == circuit.node_count
    and other.parts == circuit.parts.with_item_at(bulb, Part { ..part, to: part.from })
}

// The answer is still safe with a bulb unscrewed, since a short circuit passes through no bulb.
pub proof fn unscrewing_is_safe(puzzle: Puzzle, bulb: Size, other: Circuit, flow: Flow) {
  require is_unscrewed(puzzle.survey.circuit, bulb, other), obeys_laws(other, puzzle.answer, flow)
  claim if flow.is_short() { flow.supply == 0 }

  if flow.is_short() {
    a_short_is_dark(other, puzzle.answer, flow)

    the_answer_is_safe(puzzle, Flow { ..flow, volts: flow.volts.map(_ => 0) })
  }
}

// No bulb glows while the generator is shorted.
pub proof fn a_short_is_dark(circuit: Circuit, setting: Setting, flow: Flow) {
  require obeys_laws(circuit, setting, flow), flow.is_short()
  claim every at, part in circuit.parts {
    if part.kind is :bulb { flow.currents[at] == 0 }
  }

  // The generator gives no power, so the squares of the bulbs' currents add up to nothing.
  power_balance(circuit, setting, flow, flow)
}

// Two lawful flows give each bulb the same current, as a fraction of their drives.
pub proof fn currents_are_unique(circuit: Circuit, setting: Setting, a: Flow, b: Flow) {
  require obeys_laws(circuit, setting, a), obeys_laws(circuit, setting, b)
  claim every at in 0..circuit.parts.size {
    if circuit.parts[at].kind is :bulb { a.currents[at] * drive(b) == b.currents[at] * drive(a) }
  }

  // Each of the three sums in the expanded squares is a drive times a supply.
  power_balance(circuit, setting, a, a)
  power_balance(circuit, setting, b, b)
  reciprocity(circuit, setting, a, b)
  expand_squares(circuit.parts, a.currents, b.currents, drive(b), drive(a), circuit.parts.size)

  // The squares of the differences add up to nothing, so each of them is nothing.
  prove squares(circuit.parts, a.currents, b.currents, drive(b), drive(a), circuit.parts.size) == 0
  zero_squares(circuit.parts, a.currents, b.currents, drive(b), drive(a), circuit.parts.size)
}

// They agree about a wire or a closed switch too, unless it's on a ring. So its arrow is no guess.
pub proof fn only_rings_leave_a_choice(
  circuit: Circuit,
  setting: Setting,
  at: Size,
  a: Flow,
  b: Flow,
) {
  require obeys_laws(circuit, setting, a), obeys_laws(circuit, setting, b), at < circuit.parts.size
  claim if not is_ring_part(circuit, setting, at) {
    a.currents[at] * drive(b) == b.currents[at] * drive(a)
  }

  currents_are_unique(circuit, setting, a, b)
  prove every sides: List<Int> {
    if circuit.parts[at].role(setting) is :conductor and splits_at(circuit, setting, at, sides) {
      a.currents[at] * drive(b) == b.currents[at] * drive(a)
    }
  } by {
    across_a_split(circuit, setting, at, sides, a, b)
  }
}

// All else that passes between the two sides goes through a bulb or the generator, and is fixed.
proof fn across_a_split(
  circuit: Circuit,
  setting: Setting,
  at: Size,
  sides: [Int],
  a: Flow,
  b: Flow,
) {
  require obeys_laws(circuit, setting, a), obeys_laws(circuit, setting, b)
  require splits_at(circuit, setting, at, sides), circuit.parts[at].role(setting) is :conductor
  claim a.currents[at] * drive(b) == b.currents[at] * drive(a)

  reciprocity(circuit, setting, a, b)

  // With `sides` in place of voltages, each flow's power is what its generator sends across.
  only_terminals_give_power(circuit, setting, sides, a, circuit.node_count)
  only_terminals_give_power(circuit, setting, sides, b, circuit.node_count)
  only_the_split_differs(circuit, setting, at, sides, a, b, circuit.parts.size)
}

proof fn only_the_split_differs(
  circuit: Circuit,
  setting: Setting,
  at: Size,
  sides: [Int],
  a: Flow,
  b: Flow,
  count: Int,
) {
  require obeys_laws(circuit, setting, a), obeys_laws(circuit, setting, b)
  require splits_at(circuit, setting, at, sides), 0 <= count <= circuit.parts.size

  spec step = sides[circuit.parts[at].from] - sides[circuit.parts[at].to]

  claim power(circuit.parts, sides, a.currents, count, circuit.node_count) * drive(b)
      - power(circuit.parts, sides, b.currents, count, circuit.node_count) * drive(a)
    == if at < count {
      step * (a.currents[at] * drive(b) - b.currents[at] * drive(a))
    } else {
      0
    }

  if count == 0 {
    no_parts_no_power(circuit.parts, sides, a.currents, circuit.node_count)
    no_parts_no_power(circuit.parts, sides, b.currents, circuit.node_count)
  } else {
    currents_are_unique(circuit, setting, a, b)
    only_the_split_differs(circuit, setting, at, sides, a, b, count - 1)
    power_step(circuit.parts, sides, a.currents, count - 1, circuit.node_count)
    power_step(circuit.parts, sides, b.currents, count - 1, circuit.node_count)
  }
}

spec fn drive(flow: Flow) -> Int { flow.volts[plus] - flow.volts[minus] }

// Two lawful flows find the same resistance between the terminals.
proof fn reciprocity(circuit: Circuit, setting: Setting, a: Flow, b: Flow) {
  require obeys_laws(circuit, setting, a), obeys_laws(circuit, setting, b)
  claim drive(a) * b.supply == drive(b) * a.supply

  power_balance(circuit, setting, a, b)
  power_balance(circuit, setting, b, a)
}

// Tellegen's theorem. When a and b are one flow, it says that the bulbs use all the generator's
// power.
proof fn power_balance(circuit: Circuit, setting: Setting, a: Flow, b: Flow) {
  require obeys_laws(circuit, setting, a), obeys_laws(circuit, setting, b)
  claim products(circuit.parts, a.currents, b.currents, circuit.parts.size) == drive(a) * b.supply

  only_bulbs_take_power(circuit, setting, a, b, circuit.parts.size)
  only_terminals_give_power(circuit, setting, a.volts, b, circuit.node_count)
}

// The sum of xs * ys over the bulbs among the first `count` parts.
spec fn products(parts: [Part], xs: [Int], ys: [Int], count: Int) -> Int {
  require 0 <= count <= parts.size, count <= xs.size, count <= ys.size

  if count == 0 { return 0 }
  last = count - 1
  products(parts, xs, ys, last) + if parts[last].kind is :bulb { xs[last] * ys[last] } else { 0 }
}

// The power that the first `nodes` nodes put into the first `count` parts.
spec fn power(parts: [Part], volts: [Int], currents: [Int], count: Int, nodes: Int) -> Int {
  require 0 <= count <= parts.size, count <= currents.size, 0 <= nodes <= volts.size

  if nodes == 0 { return 0 }
  last = nodes - 1
  power(parts, volts, currents, count, last) + volts[last] * outflow(parts, currents, count, last)
}

// What one more part adds to `power`.
proof fn power_step(parts: [Part], volts: [Int], currents: [Int], at: Int, nodes: Int) {
  require 0 <= at < parts.size, at < currents.size, 0 <= nodes <= volts.size
  claim power(parts, volts, currents, at + 1, nodes)
    == power(parts, volts, currents, at, nodes)
      + (if parts[at].from < nodes { volts[parts[at].from] * currents[at] } else { 0 })
      - (if parts[at].to < nodes { volts[parts[at].to] * currents[at] } else { 0 })

  if nodes > 0 { power_step(parts, volts, currents, at, nodes - 1) }
}

proof fn no_parts_no_power(parts: [Part], volts: [Int], currents: [Int], nodes: Int) {
  require 0 <= nodes <= volts.size
  claim power(parts, volts, currents, 0, nodes) == 0

  if nodes > 0 { no_parts_no_power(parts, volts, currents, nodes - 1) }
}

proof fn only_bulbs_take_power(circuit: Circuit, setting: Setting, a: Flow, b: Flow, count: Int) {
  require obeys_laws(circuit, setting, a), obeys_laws(circuit, setting, b)
  require 0 <= count <= circuit.parts.size
  claim power(circuit.parts, a.volts, b.currents, count, circuit.node_count)
    == products(circuit.parts, a.currents, b.currents, count)

  if count == 0 {
    no_parts_no_power(circuit.parts, a.volts, b.currents, circuit.node_count)
  } else {
    only_bulbs_take_power(circuit, setting, a, b, count - 1)
    power_step(circuit.parts, a.volts, b.currents, count - 1, circuit.node_count)
  }
}

proof fn only_terminals_give_power(
  circuit: Circuit,
  setting: Setting,
  volts: [Int],
  flow: Flow,
  nodes: Int,
) {
  require obeys_laws(circuit, setting, flow), volts.size == circuit.node_count
  require 2 <= nodes <= circuit.node_count
  claim power(circuit.parts, volts, flow.currents, circuit.parts.size, nodes)
    == (volts[plus] - volts[minus]) * flow.supply

  if nodes > 2 {
    only_terminals_give_power(circuit, setting, volts, flow, nodes - 1)
  }
}

// The sum of (xs * p - ys * q) squared, over the bulbs among the first `count` parts.
spec fn squares(parts: [Part], xs: [Int], ys: [Int], p: Int, q: Int, count: Int) -> Int {
  require 0 <= count <= parts.size, count <= xs.size, count <= ys.size
  claim result >= 0

  if count == 0 { return 0 }
  last = count - 1
  gap = xs[last] * p - ys[last] * q
  squares(parts, xs, ys, p, q, last) + if parts[last].kind is :bulb { gap * gap } else { 0 }
}

proof fn expand_squares(parts: [Part], xs: [Int], ys: [Int], p: Int, q: Int, count: Int) {
  require 0 <= count <= parts.size, count <= xs.size, count <= ys.size
  claim squares(parts, xs, ys, p, q, count)
    == p * p * products(parts, xs, xs, count)
      - 2 * p * q * products(parts, xs, ys, count)
      + q * q * products(parts, ys, ys, count)

  if count > 0 { expand_squares(parts, xs, ys, p, q, count - 1) }
}

proof fn zero_squares(parts: [Part], xs: [Int], ys: [Int], p: Int, q: Int, count: Int) {
  require 0 <= count <= parts.size, count <= xs.size, count <= ys.size
  require squares(parts, xs, ys, p, q, count) == 0
  claim every at in 0..count {
    if parts[at].kind is :bulb { xs[at] * p == ys[at] * q }
  }

  if count > 0 {
    last = count - 1
    zero_squares(parts, xs, ys, p, q, last)
    if parts[last].kind is :bulb { zero_square(xs[last] * p - ys[last] * q) }
  }
}

proof fn zero_square(x: Int) {
  require x * x == 0
  claim x == 0
}
