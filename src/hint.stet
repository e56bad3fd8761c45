// A nudge toward a puzzle's answer, for a pupil who's stuck.
import ./circuit { Setting, is_closed }
import ./labels { switch_label }
import ./puzzle { Puzzle }

// Says to close `closed_count` of the switches, and may name one of them.
pub data Hint { closed_count: Size, switch_count: Size, including: Size? }

pub fn hint(puzzle: Puzzle) -> Hint {
  switch_count = puzzle.circuit().switch_count
  closed = puzzle.closed_switches()

  // To name the only closed switch would be to give the whole answer, which a sheet has to hide.
  including = if closed.size > 1 { some(closed[0]) } else { none }
  Hint { closed_count: closed.size, switch_count, including }
}

pub fn Hint.sentence(self) -> Text {
  start = "Hint: close {@closed_count} of the {@switch_count} switches"
  switch = @including else return "{start}."
  "{start}, including {switch_label(switch)}."
}
