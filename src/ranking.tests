import ./samples { both_ideas, bridge, bulb, circuit_of, switch }
import ./svg

fn cells(survey: Survey, setting: Setting, bulb: Size) -> Text {
  svg.words_in(ranking_row(survey, setting, bulb, Spot { x: 0, y: 0 }).text())
}

test "a row has a bulb's rank, current and brightness, or why it's dark" {
  survey = Survey(both_ideas())
  expect survey.ranking(1).map(bulb => cells(survey, 1, bulb))
    == ["1 A 2/3 4/9", "2 B 1/3 1/9", "2 C 1/3 1/9", "dark D 0 bypassed"]
  expect survey.ranking(3).map(bulb => cells(survey, 3, bulb))
    == ["1 B 1 1", "1 C 1 1", "dark A 0 bypassed", "dark D 0 bypassed"]
}

fn bar_length(survey: Survey, bulb: Size) -> Int? {
  row = ranking_row(survey, 1, bulb, Spot { x: 0, y: 0 })
  (try row.text().cut_text("width='").1).cut('\'').0.to_int()
}

test "a bar is in proportion to its bulb's brightness, and a dark bulb has none" {
  // These are 4/9 and 1/9 of the 90 pixels that are left in the panel.
  survey = Survey(both_ideas())
  expect survey.ranking(1).map(bulb => bar_length(survey, bulb))
    == [some(40), some(10), some(10), none]
}

test "the middle of a bridge is called balanced, and a bulb behind an open switch cut off" {
  survey = Survey(circuit_of(bridge() + [switch(0, 0, 4), bulb(4, 1)]))
  expect cells(survey, 0, 4) == "dark E 0 balanced"
  expect cells(survey, 0, 6) == "dark F 0 cut off"
}
