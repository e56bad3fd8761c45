// The tests' small circuits and puzzles. Node 0 is the plus terminal, and node 1 is the minus.
import ./circuit { Circuit, Part, Setting }
import ./puzzle { Puzzle, Survey }

pub fn wire(from: Size, to: Size) -> Part { Part { from, to, kind: :wire } }
pub fn bulb(from: Size, to: Size) -> Part { Part { from, to, kind: :bulb } }

pub fn switch(number: Size, from: Size, to: Size) -> Part {
  Part { from, to, kind: :switch(number) }
}

pub fn circuit_of(parts: [Part]) -> Circuit {
  last_node = parts.map(part => max(part.from, part.to)).max() else 0
  switch_count = parts.count(part => part.kind is :switch(_))
  Circuit { node_count: max(last_node + 1, 2), switch_count, parts }
}

// The puzzle that asks for the bulbs that this setting lights.
pub fn puzzle_of(circuit: Circuit, answer: Setting = 0) -> Puzzle {
  Puzzle.with_answer(Survey(circuit), answer) else panic("that setting is a short, or has a rival")
}

// Two bulbs in series, with a switch across the second.
pub fn bypass() -> Circuit { circuit_of([bulb(0, 2), bulb(2, 1), switch(0, 2, 1)]) }

// A feeds B and C, which feed D. S1 bypasses D, and S2 bypasses A.
pub fn both_ideas() -> Circuit {
  circuit_of([bulb(0, 2), bulb(2, 3), bulb(2, 3), bulb(3, 1), switch(0, 3, 1), switch(1, 0, 2)])
}

// A Wheatstone bridge, whose last bulb lies across the middle.
pub fn bridge() -> List<Part> { [bulb(0, 2), bulb(2, 1), bulb(0, 3), bulb(3, 1), bulb(2, 3)] }

// For generated tests. With few nodes, parts often meet, double up and loop back on themselves.
pub type Node = Int where 0 <= it <= 6
pub data AnyPart { from: Node, to: Node, kind: AnyKind }
pub type AnyKind = wire | bulb | switch

// Uses the first 14 parts, since the work doubles with each switch.
pub fn any_circuit(sketch: [AnyPart]) -> Circuit {
  var parts = List<Part>()
  for part in sketch.first_items(14) {
    parts.push(match part.kind {
      :wire => wire(part.from, part.to)
      :bulb => bulb(part.from, part.to)
      :switch => switch(parts.count(other => other.kind is :switch(_)), part.from, part.to)
    })
  }

  circuit_of(parts)
}
