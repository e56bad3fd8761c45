import ./puzzle { Survey }
import ./samples { bridge, bulb, circuit_of, switch, wire }

// A feeds B and C, and S1 bypasses D. S2 would bypass A.
fn example() -> Puzzle {
  parts = [bulb(0, 2), bulb(2, 3), bulb(2, 3), bulb(3, 1), switch(0, 3, 1), switch(1, 0, 2)]
  Puzzle.with_answer(Survey(circuit_of(parts)), 1) else panic("only S1 darkens D alone")
}

test "the key gives the answer and explains both ideas" {
  expect answer_sentence(example()) == "Close only S1."
  expect things_to_notice(example()) == [
    "Bypass: D is on a loop, but the current skips it. If S1 were open, D would glow.",
    "Shared path: A carries 1/3 + 1/3 = 2/3 for B and C. If A were unscrewed, they would go dark.",
  ]
}

test "the note on a shared path is true even if its branches are on another loop" {
  // A and B share C, but there's also a loop out through A, back through B and on through D.
  circuit = circuit_of([bulb(0, 2), wire(0, 3), bulb(3, 2), bulb(2, 1), bulb(3, 1)])
  puzzle = Puzzle.with_answer(Survey(circuit), 0) else panic("there's only one setting")
  expect things_to_notice(puzzle) == [
    "Shared path: C carries 1/3 + 1/3 = 2/3 for A and B. If C were unscrewed, they would go dark.",
  ]
}

test "the key says how to read its arrows, numbers, ranks and reasons" {
  expect key("test", []).contains(
    each(
      "follows the arrows from + to −",
      "would have a current of 1 and a brightness of 1",
      "which is its current squared",
      "Equally bright bulbs share a rank",
      "cut off if no complete loop passes through it",
      "bypassed if wires carry the current past it",
      "balanced if it bridges two paths",
    )
  )
}

fn cells(puzzle: Puzzle, bulb: Size) -> Text {
  row = ranking_row(puzzle, bulb, Spot { x: 0, y: 0 })
  texts = row.text().lines().filter_map(line => line.strip_suffix("</text>"))
  texts.filter_map(line => line.cut('>').1).join(" ")
}

test "a row has a bulb's rank, current and brightness, or why it's dark" {
  expect example().ranking().map(bulb => cells(example(), bulb))
    == ["1 A 2/3 4/9", "2 B 1/3 1/9", "2 C 1/3 1/9", "dark D 0 bypassed"]
}

fn bar_length(bulb: Size) -> Int? {
  row = ranking_row(example(), bulb, Spot { x: 0, y: 0 })
  (try row.text().cut_text("width='").1).cut('\'').0.to_int()
}

test "a bar is in proportion to its bulb's brightness, and a dark bulb has none" {
  // These are 4/9 and 1/9 of the 90 pixels that are left in the panel.
  expect example().ranking().map(bulb => bar_length(bulb)) == [some(40), some(10), some(10), none]
}

test "the middle of a bridge is called balanced, and a bulb behind an open switch cut off" {
  circuit = circuit_of(bridge() + [switch(0, 0, 4), bulb(4, 1)])
  puzzle = Puzzle.with_answer(Survey(circuit), 0) else panic("closing S1 would light F")
  expect cells(puzzle, 4) == "dark E 0 balanced"
  expect cells(puzzle, 6) == "dark F 0 cut off"
}

expect in_words(["A"]) == "A" and in_words(["A", "B", "C"]) == "A, B and C"
expect wrap("one two three four", 7) == ["one two", "three", "four"]
