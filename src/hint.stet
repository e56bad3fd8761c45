// A nudge toward a puzzle's answer, for a pupil who's stuck.
import ./circuit { Setting, closed_among, is_closed }
import ./labels { switch_label }
import ./puzzle { Puzzle }

// Says to close `closed_count` of the switches, and may name one of them.
pub data Hint { closed_count: Size, switch_count: Size, including: Size? }

// Whether a pupil who chose this setting would have done as the hint says.
spec fn fits(puzzle: Puzzle, setting: Setting, advice: Hint) -> Bool {
  switch_count = puzzle.circuit().switch_count
  advice.switch_count == switch_count
    and advice.closed_count == closed_among(setting, switch_count)
    and if advice.including is some(switch) { switch < switch_count and is_closed(setting, switch) }
}

pub fn hint(puzzle: Puzzle) -> Hint {
  claim fits(puzzle, puzzle.answer, result)
  claim (result.including is not none) == (result.closed_count > 1)
  claim if result.including is some(switch) {
    every lower in 0..switch { not is_closed(puzzle.answer, lower) }
  }

  switch_count = puzzle.circuit().switch_count
  closed = puzzle.closed_switches()

  // To name the only closed switch would be to give the whole answer, which a sheet has to hide.
  including = if closed.size > 1 { some(closed[0]) } else { none }
  Hint { closed_count: closed.size, switch_count, including }
}

pub fn Hint.sentence(self) -> Text {
  start = "Hint: close {@closed_count} of the {@switch_count} switches"
  switch = @including else return "{start}."
  "{start}, including {switch_label(switch)}."
}

// A pupil who does as a hint says still has a choice to make. That can't be so if the answer is all
// open or all closed, but no sheet has one of those.
pub proof fn hides_the_answer(puzzle: Puzzle) {
  require 0 < puzzle.answer < puzzle.circuit().setting_count() - 1
  claim any other in 0..puzzle.circuit().setting_count() {
    other != puzzle.answer and fits(puzzle, other, hint(puzzle))
  }

  // Open the highest closed switch, and close an open one instead.
  count = puzzle.circuit().switch_count
  closed = puzzle.closed_switches()
  open = an_open_switch(puzzle.answer, count)
  prove closed.has(a_closed_switch(puzzle.answer, count))
  last = closed[closed.size - 1]
  other = swapped(puzzle.answer, count, last, open)
  swap_keeps_the_count(puzzle.answer, other, last, open, count)
  prove fits(puzzle, other, hint(puzzle))
}

spec fn an_open_switch(setting: Setting, count: Int) -> Int {
  require 0 <= count <= 55, setting < (1 << count) - 1
  claim 0 <= result < count and not is_closed(setting, result)

  if is_closed(setting, 0) { 1 + an_open_switch(setting / 2, count - 1) } else { 0 }
}

spec fn a_closed_switch(setting: Setting, count: Int) -> Int {
  require 0 <= count <= 55, 0 < setting < 1 << count
  claim 0 <= result < count and is_closed(setting, result)

  if is_closed(setting, 0) { 0 } else { 1 + a_closed_switch(setting / 2, count - 1) }
}

spec fn swapped(setting: Setting, count: Int, a: Size, b: Size) -> Int {
  require 0 <= count <= 55, setting < 1 << count, a < count, b < count, a != b
  claim 0 <= result < 1 << count
  claim every switch in 0..count {
    is_closed(result, switch) == (is_closed(setting, switch) != (switch == a or switch == b))
  }

  setting ^ (1 << a) ^ (1 << b)
}

proof fn swap_keeps_the_count(
  before: Setting,
  after: Setting,
  opened: Size,
  closed: Size,
  count: Int,
) {
  require 0 <= count <= 55, is_closed(before, opened), not is_closed(before, closed)
  require every switch in 0..count {
    is_closed(after, switch)
      == (is_closed(before, switch) != (switch == opened or switch == closed))
  }

  claim closed_among(after, count) + (if opened < count { 1 } else { 0 })
    == closed_among(before, count) + (if closed < count { 1 } else { 0 })

  if count > 0 {
    swap_keeps_the_count(before, after, opened, closed, count - 1)
  }
}
