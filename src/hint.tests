import ./maker { make_exercises }
import ./samples { bulb, circuit_of, puzzle_of, switch }

// Each switch has a bulb of its own, so any setting can be the answer.
fn hint_for(switch_count: Size, answer: Setting) -> Text {
  parts = List.filled_by(switch_count, at => switch(at, 0, at + 2))
    + List.filled_by(switch_count, at => bulb(at + 2, 1))
  hint(puzzle_of(circuit_of(parts), answer)).sentence()
}

test "a hint counts the closed switches, and names the lowest" {
  expect hint_for(3, 0b101) == "Hint: close 2 of the 3 switches, including S1."
  expect hint_for(4, 0b1110) == "Hint: close 3 of the 4 switches, including S2."
  expect hint_for(5, 0b11000) == "Hint: close 2 of the 5 switches, including S4."
}

test "a hint doesn't name the only closed switch" {
  expect hint_for(5, 1 << each(0..5)) == "Hint: close 1 of the 5 switches."
  expect hint(make_exercises(:mixed, 7)[0].puzzle).sentence() == "Hint: close 1 of the 3 switches."
}

// Reads a hint's words as a pupil would, and says whether the setting does what they ask.
fn obeys(setting: Setting, sentence: Str) -> Bool {
  closed = ["S1", "S2", "S3", "S4", "S5"].filter_map(label => {
    if is_closed(setting, Int(label[1] - '1')) { some("{label}") } else { none }
  })

  sentence.contains("close {closed.size} of")
    and (not sentence.contains("including") or closed.any(label => sentence.contains(label)))
}

test "the words fit the answer and another setting too, for every answer that a sheet can have" {
  switch_count = each(3..=5)
  settings = List.filled_by(1 << switch_count, setting => setting)
  for answer in 1..settings.size - 1 {
    sentence = hint_for(switch_count, answer)
    expect obeys(answer, sentence)
    expect settings.any(other => other != answer and obeys(other, sentence))
  }
}
