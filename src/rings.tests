import ./samples { bulb, circuit_of, switch, wire }

fn ring(circuit: Circuit, setting: Setting) -> List<Int> {
  List.filled_by(circuit.parts.size, at => at).filter(at => is_on_ring(circuit, setting, at))
}

test "a ring needs all its switches closed, and a bulb across it isn't part of it" {
  circuit =
    circuit_of([wire(0, 2), switch(0, 2, 3), wire(3, 4), switch(1, 2, 4), bulb(2, 4), bulb(4, 1)])
  expect ring(circuit, each(0..3)).is_empty()
  expect ring(circuit, 3) == [1, 2, 3]
}

test "the wire between two rings is on neither" {
  circuit = circuit_of([wire(0, 2), wire(2, 0), wire(2, 3), wire(3, 4), wire(3, 4), bulb(4, 1)])
  expect ring(circuit, 0) == [0, 1, 3, 4]
}
