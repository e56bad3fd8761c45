// Finds rings of wires and closed switches, round which the laws don't say how a current divides.
import ./circuit { Circuit, Setting }
import ./solver

// Whether the values differ across part `at`, and across no other wire or closed switch.
pub spec fn splits_at(circuit: Circuit, setting: Setting, at: Size, values: [Int]) -> Bool {
  values.size == circuit.node_count
    and at < circuit.parts.size
    and every other, part in circuit.parts {
      if part.role(setting) is :conductor {
        (values[part.from] != values[part.to]) == (other == at)
      }
    }
}

// A wire or a closed switch is on a ring if its ends would still be joined without it.
pub spec fn is_ring_part(circuit: Circuit, setting: Setting, at: Size) -> Bool {
  require at < circuit.parts.size

  circuit.parts[at].role(setting) is :conductor
    and not any values: List<Int> { splits_at(circuit, setting, at, values) }
}

pub fn is_on_ring(circuit: Circuit, setting: Setting, at: Size) -> Bool {
  require at < circuit.parts.size
  claim result == is_ring_part(circuit, setting, at)

  part = circuit.parts[at]
  if part.role(setting) is not :conductor { return false }

  // With both its ends on one node, the part joins nothing.
  var parts = circuit.parts
  parts[at].to = part.from
  island = solver.joined_nodes(Circuit { ..circuit, parts }, setting)
  island[part.from] == island[part.to]
}
