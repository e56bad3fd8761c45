import ./samples { bulb, circuit_of, switch, wire }

fn ring(circuit: Circuit, setting: Setting) -> List<Int> {
  List.filled_by(circuit.parts.size, at => at).filter(at => is_on_ring(circuit, setting, at))
}

test "a ring needs all its switches closed, and a bulb across it isn't part of it" {
  circuit =
    circuit_of([wire(0, 2), switch(0, 2, 3), wire(3, 4), switch(1, 2, 4), bulb(2, 4), bulb(4, 1)])
  expect ring(circuit, each(0..3)).is_empty()
  expect ring(circuit, 3) == [1, 2, 3]
}

fn live_ring(circuit: Circuit) -> List<Int> {
  flow = solver.solve(circuit, 0)
  List.filled_by(circuit.parts.size, at => at).filter(at => is_on_live_ring(circuit, 0, flow, at))
}

test "a ring that shares a wire with a live one is live, and one that shares a corner isn't" {
  live = [wire(0, 2), wire(2, 3), wire(3, 0), bulb(2, 1)]
  expect live_ring(circuit_of(live + [wire(3, 4), wire(4, 0)])) == [0, 1, 2, 4, 5]
  corner = each(0, 2, 3)
  expect live_ring(circuit_of(live + [wire(corner, 4), wire(4, 5), wire(5, corner)])) == [0, 1, 2]
}

test "a ring across a bridge is live only if the bridge isn't balanced" {
  bridged = [wire(2, 3), wire(3, 2), bulb(0, 2), bulb(2, 1), bulb(0, 3), bulb(3, 1)]
  expect live_ring(circuit_of(bridged)).is_empty()
  expect live_ring(circuit_of(bridged + [bulb(3, 1)])) == [0, 1]
}

test "the wire between two rings is on neither" {
  circuit = circuit_of([wire(0, 2), wire(2, 0), wire(2, 3), wire(3, 4), wire(3, 4), bulb(4, 1)])
  expect ring(circuit, 0) == [0, 1, 3, 4]
}
