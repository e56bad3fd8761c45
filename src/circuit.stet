// Networks of wires, switches and identical bulbs around one generator.

// The generator's two terminals are the first two nodes of every circuit.
pub const plus = 0
pub const minus = 1

// Switches are counted from 0.
pub type Kind = wire | bulb | switch(Size)

pub data Part { from: Size, to: Size, kind: Kind }

// A setting is a number with one bit for each switch, which is 1 if that switch is closed.
pub type Setting = Size

// The most switches whose settings can be counted in a Setting.
pub type SwitchCount = Int where 0 <= it <= 55

pub data Circuit { node_count: Size, switch_count: SwitchCount, parts: List<Part> }
  where node_count >= 2,
    every part in parts { part.from < node_count and part.to < node_count },
    every part in parts {
      if part.kind is :switch(number) { number < switch_count }
    },
    // Each number has a switch, and no two switches move together.
    every number in 0..switch_count { parts.any(part => part.kind == :switch(number)) },
    every at, part in parts {
      if part.kind is :switch(_) {
        every earlier in 0..at { parts[earlier].kind != part.kind }
      }
    }

// How a part behaves once the switches are set.
pub type Role = conductor | resistor | gap

pub fn is_closed(setting: Setting, number: Size) -> Bool {
  number < 56 and ((setting >> number) & 1) == 1
}

// How many of the first `count` switches the setting closes.
pub spec fn closed_among(setting: Setting, count: Int) -> Int {
  require 0 <= count <= 55

  if count == 0 { return 0 }
  closed_among(setting, count - 1) + if is_closed(setting, count - 1) { 1 } else { 0 }
}

pub fn Part.role(self, setting: Setting) -> Role {
  match @kind {
    :wire => :conductor
    :bulb => :resistor
    :switch(number) => if is_closed(setting, number) { :conductor } else { :gap }
  }
}

// Returns the end that isn't `node`, or none if the part doesn't touch it.
pub fn Part.other_end(self, node: Size) -> Size? {
  if @from == node { @to } else if @to == node { @from } else { none }
}

// With both its ends on one node, a part joins nothing.
pub fn Part.shrunk_to(self, node: Size) -> Part { Part { ..self, from: node, to: node } }

// Takes a part out by shrinking it, so that the others keep their positions.
pub fn Circuit.without(self, at: Size) -> Circuit {
  require at < @parts.size
  claim result.node_count == @node_count
  claim result.parts == @parts.with_item_at(at, @parts[at].shrunk_to(@parts[at].from))

  var parts = @parts
  parts[at] = parts[at].shrunk_to(parts[at].from)
  Circuit { ..self, parts }
}

pub fn Circuit.setting_count(self) -> Size { 1 << @switch_count }

// Returns the bulbs' positions in `parts`. Other modules refer to a bulb by that position.
pub fn Circuit.bulbs(self) -> List<Size> {
  claim every bulb in result { bulb < @parts.size and @parts[bulb].kind is :bulb }
  claim every at in 0..@parts.size {
    if @parts[at].kind is :bulb { result.has(at) }
  }

  claim every at in 1..result.size { result[at - 1] < result[at] }

  var found = List<Size>()
  for at, part in @parts {
    if part.kind is :bulb { found.push(at) }
  }

  found
}
