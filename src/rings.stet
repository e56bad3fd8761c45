// Finds rings of wires and closed switches, round which the laws don't say how a current divides.
import ./circuit { Circuit, Part, Setting }
import ./flow { Flow }
import ./solver

// Whether the values differ across part `at`, and across no other wire or closed switch.
pub spec fn splits_at(circuit: Circuit, setting: Setting, at: Size, values: [Int]) -> Bool {
  values.size == circuit.node_count
    and at < circuit.parts.size
    and every other, part in circuit.parts {
      if part.role(setting) is :conductor {
        (values[part.from] != values[part.to]) == (other == at)
      }
    }
}

// A wire or a closed switch is on a ring if its ends would still be joined without it.
pub spec fn is_ring_part(circuit: Circuit, setting: Setting, at: Size) -> Bool {
  require at < circuit.parts.size

  circuit.parts[at].role(setting) is :conductor
    and not any values: List<Int> { splits_at(circuit, setting, at, values) }
}

fn is_on_ring(circuit: Circuit, setting: Setting, at: Size) -> Bool {
  require at < circuit.parts.size
  claim result == is_ring_part(circuit, setting, at)

  part = circuit.parts[at]
  if part.role(setting) is not :conductor { return false }
  island = solver.joined_nodes(circuit.without(at), setting)
  island[part.from] == island[part.to]
}

// Whether the part is on a ring that current enters at one point and leaves at another. The solver
// never sends current right round a ring, so that's just when some part of the ring carries any.
pub fn is_on_live_ring(circuit: Circuit, setting: Setting, flow: Flow, at: Size) -> Bool {
  require at < circuit.parts.size, flow.currents.size == circuit.parts.size

  // Only a ring is dashed, and not if nothing flows. No other ring has an arrow, which would be a
  // guess.
  claim if result {
    is_ring_part(circuit, setting, at) and flow.currents.any(one => one != 0)
  }

  claim if is_ring_part(circuit, setting, at) and not result { flow.currents[at] == 0 }

  is_on_ring(circuit, setting, at)
    and whole_ring(circuit, setting, at).any(part => flow.carries(part))
}

// Returns the parts of the ring that part `at` is on. Rings that share a wire count as one, and
// those that only share a node don't. So these are the conductors that stay joined to `at`,
// whichever one node is taken away.
fn whole_ring(circuit: Circuit, setting: Setting, at: Size) -> List<Size> {
  require at < circuit.parts.size
  claim if circuit.parts[at].role(setting) is :conductor { result.has(at) }

  var ring = List<Size>.filled_by(circuit.parts.size, part => part)
  ring.retain(part => circuit.parts[part].role(setting) is :conductor)
  for node in 0..circuit.node_count {
    parts = circuit.parts.map(part => pulled_off(part, node))
    island = solver.joined_nodes(Circuit { ..circuit, parts }, setting)
    ring.retain(part => island[parts[part].from] == island[parts[at].from])
  }

  ring
}

// If the part touches the node, this shrinks it to its other end.
fn pulled_off(part: Part, node: Size) -> Part {
  end = part.other_end(node) else return part
  part.shrunk_to(end)
}
