// Small circuits that the tests share. Node 0 is the plus terminal, and node 1 is the minus.
import ./circuit { Circuit, Part }

pub fn wire(from: Size, to: Size) -> Part { Part { from, to, kind: :wire } }
pub fn bulb(from: Size, to: Size) -> Part { Part { from, to, kind: :bulb } }

pub fn switch(number: Size, from: Size, to: Size) -> Part {
  Part { from, to, kind: :switch(number) }
}

pub fn circuit_of(parts: [Part]) -> Circuit {
  last_node = parts.map(part => max(part.from, part.to)).max() else 0
  switch_count = parts.count(part => part.kind is :switch(_))
  Circuit { node_count: max(last_node + 1, 2), switch_count, parts }
}

// Two bulbs in series, with a switch across the second.
pub fn bypass() -> Circuit { circuit_of([bulb(0, 2), bulb(2, 1), switch(0, 2, 1)]) }
