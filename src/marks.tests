import ./answers { read_class }
import ./diagram { diagram }
import ./svg

// Returns the card for one of a row's puzzles, which are counted from 1.
fn card_of(row: Str, number: Int) -> Text {
  attempt_card(number, read_class(row)[0].attempts[number - 1]).into_text()
}

// Returns the words in a card's panel.
fn panel_words(drawn: Str) -> Text {
  panel = drawn.cut_text("<text class='heading'").1 else panic("the card has no heading")
  svg.words_in(panel)
}

test "each pupil has a page with their name, their sheet and their score" {
  pages = marks(read_class("Ann,MIXED-7,S1,,\n<b>Zoë  & Jo</b>,easy-37,,,"))
    .split_text("<section>")
    .list()
  expect pages.size == 3 and pages[0].contains("<meta charset='utf-8'>")
  expect pages[1].contains(">Ann<")
    and pages[1].contains("Sheet mixed-7<")
    and pages[1].contains("Score: 1/3")
  expect pages[2].contains(">&lt;b&gt;Zoë  &amp; Jo&lt;/b&gt;<") and pages[2].contains("Score: 0/3")
  expect pages[1..].all(page => page.count("<svg ") == 3 and page.contains(legend().text()))
}

test "a page explains every word of a verdict" {
  word = each(
    "right",
    "extra",
    "not tried",
    "wrong",
    "short circuit",
    "glows",
    "cut off",
    "bypassed",
    "balanced",
  )
  expect legend().text().contains("<b>{word}</b>")
}

test "a wrong puzzle has its goal, its verdict and the ranking of the pupil's own setting" {
  expect panel_words(card_of("Ann,mixed-7,,S4 A,", 2))
    == "2. The interval Medium Must glow: A, C, D and E Must be dark: B wrong: B glows, D cut off"
      + " Rank Bulb Current Brightness 1 A 1 1 2 B 1/3 1/9 2 C 1/3 1/9 2 E 1/3 1/9 dark D 0 cut off"
}

test "an untried puzzle is drawn as on the sheet, with just its goal and its verdict" {
  row = "Ann,mixed-7,C D,,"
  exercise = read_class(row)[0].attempts[0].exercise
  expect card_of(row, 1).contains(diagram(exercise, :unsolved, Spot { x: 43, y: 49 }).text())
  expect panel_words(card_of(row, 1))
    == "1. The mayor&#39;s speech Easy Must glow: C and D Must be dark: A and B not tried"
}

test "a short lights no bulb, and has a marked path in place of a ranking" {
  drawn = card_of("Cy,medium-34,,S2 S4 A,", 2)
  expect panel_words(drawn).ends_with(" wrong: short circuit {short_note}")
  expect drawn.contains("'wire short'")
  expect not drawn.contains(each("glowing", "halo", "arrow", "live", "idle", "wire ring"))
}

test "a ring is explained just when it's drawn" {
  var ring_count = 0
  for seed in 0..6 {
    drawn = card_of("Al,hard-{seed},S1 S2 S3 S4 S5,,", 1)
    expect drawn.contains("'wire ring'") == panel_words(drawn).ends_with(ring_note)
    if drawn.contains("'wire ring'") { ring_count += 1 }
  }

  expect 0 < ring_count < 6
}

test "a bulb on a loop that misses the generator is cut off, and the page says why" {
  // A, S1, B and C make a complete loop.
  page = marks(read_class("Ann,easy-5,S1,,"))
  expect page.contains("wrong: A cut off")
  expect page.contains("no complete loop passes through both the bulb and the generator")
}

test "a bulb across gray wires is bypassed, and the page promises no current there" {
  // In both, a closed switch that carries nothing joins C's ends.
  page = marks(read_class(each("Ann,mixed-3434,,,S2 S3 S5", "Ben,hard-7,,S1 S2 S4 S5,")))
  expect page.contains("wrong: C bypassed")
  expect not page.contains("carry the current past")
  expect page.contains("wires and closed switches join its two ends")
  expect page.contains("<b>balanced</b> only if it is neither cut off nor bypassed")
}

test "a ring that no current crosses is gray, and nothing is said of it" {
  (row, number) = each(
    ("Ann,mixed-54,,,S3 S4 S5", 3),   // Nothing flows anywhere.
    ("Ben,medium-0,,S2 S3 S4,", 2),   // Bulbs glow elsewhere.
    ("Cy,hard-80,,S2 S3 S4 S5,", 2),  // The current only touches one corner.
  )
  drawn = card_of(row, number)
  expect not drawn.contains("'wire ring'") and not panel_words(drawn).contains("ring")
}

test "a ring that current crosses is dashed, and explained" {
  drawn = card_of("Dee,easy-37,S1 S2,,", 1)
  expect drawn.contains("'wire ring'") and panel_words(drawn).ends_with(ring_note)
}
