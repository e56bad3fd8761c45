import ./circuit { Part }
import ./maker { make_exercises }
import ./puzzle { Puzzle }
import ./samples { AnyPart, Node, any_circuit, circuit_of, wire }
import ./solver { solve }

const origin = Spot { x: 0, y: 0 }

test "an arrow points the way that the current runs" {
  to = Spot { x: 0, y: 100 }
  expect Html.join(Stretch { from: origin, to, look: :current(2) }.arrow(0))
    .text()
    .contains("'0,55 ")
  expect Html.join(Stretch { from: origin, to, look: :current(-2) }.arrow(0))
    .text()
    .contains("'0,45 ")
  expect Stretch { from: origin, to, look: :current(0) }.arrow(0).is_empty()
}

test "the solved view lights the goal's bulbs" {
  for exercise in make_exercises(:mixed, each(0..3)) {
    drawn = diagram(exercise, :solved, origin)
    expect drawn.text().count("bulb glowing") == exercise.puzzle.glowing_bulbs().size
    expect drawn.text().count("'filament'") == 2 * exercise.level.plan.bulbs
    expect drawn.text().count("'lever") == exercise.level.plan.switches
  }
}

test "the unsolved view and a pupil's setting are the same whatever the answer is" {
  view = each(View.unsolved, View.tried(1), View.tried(6))
  for exercise in make_exercises(:mixed, 1) {
    for answer in 0..exercise.puzzle.survey.flows.size {
      puzzle = Puzzle.with_answer(exercise.puzzle.survey, answer) else continue
      other = Exercise { ..exercise, puzzle }
      expect diagram(other, view, origin).text() == diagram(exercise, view, origin).text()
    }
  }
}

fn looks(circuit: Circuit, setting: Setting) -> List<Look> {
  flow = solve(circuit, setting)
  List.filled_by(circuit.parts.size, at => part_look(circuit, setting, flow, at))
}

test "a ring has no current of its own, unless it's a short, which takes one way round" {
  circuit = circuit_of([
    wire(0, 2),
    wire(2, 3),
    samples.switch(0, 2, 3),
    samples.bulb(3, 1),
    samples.switch(1, 3, 1),
  ])
  expect looks(circuit, 0) == [:current(1), :current(1), :current(0), :current(1), :current(0)]
  expect looks(circuit, 1) == [:current(1), :ring, :ring, :current(1), :current(0)]
  expect looks(circuit, 3) == [:short, :short, :plain, :plain, :short]
}

// Returns the rings that the wires make, found slowly. Each has a bit for each of its wires.
fn rings_of(wires: [Part]) -> List<Int> {
  var loops = List<Int>(), rings = List<Int>()
  for chosen in 1..(1 << wires.size) {
    // A loop has no loose end, and no smaller loop in it.
    var loose_ends = 0
    for at, part in wires {
      if has_bit(chosen, at) { loose_ends ^= (1 << part.from) ^ (1 << part.to) }
    }

    if loose_ends != 0 or loops.any(other => (other & chosen) == other) { continue }
    loops.push(chosen)
    var ring = chosen
    for other in rings {
      if (other & chosen) != 0 { ring |= other }
    }

    rings = rings.filter(other => (other & chosen) == 0) + [ring]
  }

  rings
}

fn has_bit(bits: Int, at: Size) -> Bool { ((bits >> at) & 1) == 1 }

test "any ring is dashed if current enters it at one point and leaves at another, and else gray" (
  links: [(Node, Node); 8],
  bulbs: [(Node, Node); 3],
) {
  // Only bulbs touch the terminals, so there's never a short.
  wires = links.map(((from, to)) => wire(from + 2, to + 2))
  feeds = [samples.bulb(plus, 2), samples.bulb(3, minus)]
  circuit = circuit_of(wires + feeds + bulbs.map(((from, to)) => samples.bulb(from, to + 2)))
  currents = solve(circuit, 0).currents
  var expected = currents.map(amount => Look.current(amount))
  for ring in rings_of(wires) {
    var entering = List.filled(circuit.node_count, 0)
    for at, part in wires {
      if not has_bit(ring, at) { continue }
      entering[part.from] += currents[at]
      entering[part.to] -= currents[at]
    }

    look: Look = if entering.any(amount => amount != 0) { :ring } else { :current(0) }
    for at in 0..wires.size {
      if has_bit(ring, at) { expected[at] = look }
    }
  }

  expect looks(circuit, 0) == expected
}

test "a ring and a short have their own classes, and no arrows" {
  (look, class) = each((Look.ring, "'wire ring'"), (Look.short, "'wire short'"))
  drawn = Html.join(Stretch { from: origin, to: Spot { x: 0, y: 100 }, look }.wire())
  expect drawn.text().contains(class) and not drawn.text().contains("arrow")
}

test "what's marked in any short is one path of conductors from plus to minus" (
  sketch: List<AnyPart>,
  setting: u16,
) {
  circuit = any_circuit(sketch)
  if not solve(circuit, setting).is_short() { return }
  var marked = List<Part>(), here = plus
  for at, look in looks(circuit, setting) {
    if look is :short { marked.push(circuit.parts[at]) } else { expect look is :plain }
  }

  while here != minus {
    expect marked.count(part => part.other_end(here) is not none) == 1
    part = marked.remove(
      marked.find_where(one => one.other_end(here) is not none) else panic("it was counted")
    )
    expect part.role(setting) is :conductor
    here = part.other_end(here) else panic("it was counted")
  }

  expect marked.is_empty()
}
