import ./samples { AnyPart, any_circuit, bridge, bulb, bypass, circuit_of, switch, wire }

fn currents(parts: [Part], setting: Setting = 0) -> Text {
  flow = solve(circuit_of(parts), setting)
  if flow.is_short() { return "short" }
  List.filled_by(parts.size, part => "{flow.current(part)}").join(" ")
}

test "series, parallel and a shared path" {
  expect currents([bulb(0, 1)]) == "1"
  expect currents([bulb(0, 2), bulb(2, 3), bulb(1, 3)]) == "1/3 1/3 1/3"
  expect currents([bulb(0, 1), bulb(1, 0)]) == "1 1"
  expect currents([wire(0, 3), bulb(3, 2), bulb(2, 1), bulb(2, 1)]) == "2/3 2/3 1/3 1/3"
}

test "a closed switch bypasses a bulb" {
  expect currents(bypass().parts, 0) == "1/2 1/2 0"
  expect currents(bypass().parts, 1) == "1 0 1"
}

test "a balanced bridge carries exactly nothing, and an unbalanced one a little" {
  expect currents(bridge()) == "1/2 1/2 1/2 1/2 0"

  // By hand: 4a - b = 2 and 3b - a = 1, so the middle nodes are at a = 7/11 and b = 6/11.
  expect currents(bridge() + [bulb(0, 2)]) == "4/11 7/11 5/11 6/11 1/11 4/11"
}

test "only the closed switch shorts the generator" {
  parts = [bulb(0, 1), wire(0, 2), switch(0, 1, 2)]
  expect currents(parts, 0) == "1 0 0"
  expect currents(parts, 1) == "short"
}

test "no current reaches a dead end, or bulbs that are adrift" {
  expect currents([]) == ""
  expect currents([bulb(0, 2), bulb(3, 4), bulb(4, 3), bulb(1, 1)]) == "0 0 0 0"
}

// `solve` panics if its answer breaks the laws.
test "any circuit is solved, and is short just when conductors join the terminals" (
  sketch: List<AnyPart>,
  setting: u16,
) {
  circuit = any_circuit(sketch)
  var live = Set.of([0])
  for _ in 0..circuit.node_count {
    for part in circuit.parts {
      conducts =
        part.kind is :wire or (part.kind is :switch(n) and Int(setting) / 2.pow(n) % 2 == 1)
      if conducts and (live.has(part.from) or live.has(part.to)) {
        live.extend([part.from, part.to])
      }
    }
  }

  expect solve(circuit, setting).is_short() == live.has(1)
}
