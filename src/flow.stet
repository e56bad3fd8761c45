// Voltages and currents, and the laws that they have to obey.
import ./circuit { Circuit, Part, Role, Setting, minus, plus }
import ./fraction { Fraction }

// All the numbers are numerators over one denominator, `drive()`, so they're exact fractions. The
// generator gives one unit of voltage, and a bulb has one unit of resistance.
pub data Flow {
  volts: List<Int>,     // at each node
  currents: List<Int>,  // through each part, from its `from` end to its `to` end
  supply: Int,          // out of the generator's plus terminal
} where volts.size >= 2

pub fn Flow.drive(self) -> Int { @volts[plus] - @volts[minus] }

// In a short circuit, current goes round with no voltage to drive it.
pub fn Flow.is_short(self) -> Bool { @volts[plus] == @volts[minus] }

// Returns the size of a part's current, where one bulb alone on the generator would carry 1.
pub fn Flow.current(self, part: Size) -> Fraction {
  require @drive() > 0, part < @currents.size
  claim result.top * @drive() == @currents[part].abs() * result.bottom

  Fraction(@currents[part].abs(), @drive())
}

pub fn Flow.carries(self, part: Size) -> Bool { @currents[part] != 0 }

// Wires are ideal, bulbs follow Ohm's law, and nothing crosses an open switch.
pub spec fn part_obeys(role: Role, drop: Int, current: Int) -> Bool {
  match role {
    :conductor => drop == 0
    :resistor => current == drop
    :gap => current == 0
  }
}

// The current that leaves `node` through the first `count` parts.
pub spec fn outflow(parts: [Part], currents: [Int], count: Int, node: Int) -> Int {
  require 0 <= count <= parts.size, count <= currents.size

  if count == 0 { return 0 }
  part = parts[count - 1]
  outflow(parts, currents, count - 1, node) + leaving(part.from, part.to, currents[count - 1], node)
}

// What a current between two nodes takes away from `node`.
pub spec fn leaving(from: Int, to: Int, current: Int, node: Int) -> Int {
  (if node == from { current } else { 0 }) - (if node == to { current } else { 0 })
}

// Every part obeys its own law, and all the current that enters a node leaves it.
pub spec fn obeys_laws(circuit: Circuit, setting: Setting, flow: Flow) -> Bool {
  parts = circuit.parts
  flow.volts.size == circuit.node_count
    and flow.currents.size == parts.size
    and every at in 0..parts.size {
      part_obeys(
        parts[at].role(setting),
        flow.volts[parts[at].from] - flow.volts[parts[at].to],
        flow.currents[at],
      )
    }
    and every node in 0..circuit.node_count {
      outflow(parts, flow.currents, parts.size, node) == leaving(plus, minus, flow.supply, node)
    }
}

// A flow of all zeros obeys the laws too. A solution either has the generator running, or shows the
// way that a short circuit takes.
pub spec fn is_solution(circuit: Circuit, setting: Setting, flow: Flow) -> Bool {
  obeys_laws(circuit, setting, flow)
    and (flow.volts[plus] > flow.volts[minus] or (flow.is_short() and flow.supply > 0))
}

pub fn Flow.solves(self, circuit: Circuit, setting: Setting) -> Bool {
  claim result == is_solution(circuit, setting, self)

  parts = circuit.parts
  if @volts.size != circuit.node_count or @currents.size != parts.size { return false }
  for at, part in parts {
    drop = @volts[part.from] - @volts[part.to]
    is_obeyed = match part.role(setting) {
      :conductor => drop == 0
      :resistor => @currents[at] == drop
      :gap => @currents[at] == 0
    }

    if not is_obeyed { return false }
  }

  for node in 0..circuit.node_count {
    supplied = if node == plus { @supply } else if node == minus { -@supply } else { 0 }
    if net_outflow(parts, @currents, node) != supplied { return false }
  }

  @drive() > 0 or (@is_short() and @supply > 0)
}

fn net_outflow(parts: [Part], currents: [Int], node: Size) -> Int {
  require currents.size == parts.size
  claim result == outflow(parts, currents, parts.size, node)

  var total = 0
  for at, part in parts {
    if part.from == node { total += currents[at] }
    if part.to == node { total -= currents[at] }
  }

  total
}
