// Moments of an evening at the cinema, which give each goal a reason.
import ./puzzle { Puzzle }

// They're in the order of the evening.
pub table Scene | title: Str             | story: Str {
  rehearsal     | "A secret test run"    | "Try the film, but don't draw a crowd."
  opening       | "The doors open"       | "A queue is forming in the street."
  speech        | "The mayor's speech"   | "All eyes on the stage, please."
  film          | "The film begins"      | "Hush! And keep pedaling."
  interval      | "The interval"         | "Everyone wants popcorn at once."
  repair        | "The film has snapped" | "Mend it before the booing starts."
  closing       | "Time to go home"      | "Light the way out, and rest your legs."
}

// A goal has at most five glowing bulbs, and at most four dark ones.
table lit_lamps(scene: Scene) -> [Str; 5] {
  :rehearsal => ["Projector", "Reel bench", "Bike shed", "Back stairs", "Exit sign"]
  :opening   => ["Street sign", "Ticket booth", "Foyer", "Poster case", "Porch"]
  :speech    => ["Spotlight", "Lectern", "Footlights", "Exit sign", "Aisle"]
  :film      => ["Projector", "Exit sign", "Aisle", "Bike shed", "Back stairs"]
  :interval  => ["Popcorn stand", "House lights", "Foyer", "Aisle", "Washroom"]
  :repair    => ["Reel bench", "House lights", "Tool shelf", "Exit sign", "Aisle"]
  :closing   => ["Exit sign", "Porch", "Aisle", "Cloakroom", "Bike shed"]
}

table dark_lamps(scene: Scene) -> [Str; 4] {
  :rehearsal => ["Street sign", "Poster case", "Ticket booth", "Porch"]
  :opening   => ["Projector", "Stage", "Reel bench", "Broom cupboard"]
  :speech    => ["Projector", "House lights", "Popcorn stand", "Foyer"]
  :film      => ["House lights", "Spotlight", "Popcorn stand", "Foyer"]
  :interval  => ["Projector", "Spotlight", "Ticket booth", "Footlights"]
  :repair    => ["Projector", "Street sign", "Ticket booth", "Spotlight"]
  :closing   => ["Projector", "Ticket booth", "Popcorn stand", "Street sign"]
}

// Returns where in the cinema a bulb hangs, which is somewhere that suits the goal.
pub fn Scene.lamp(self, puzzle: Puzzle, bulb: Size) -> Text {
  if puzzle.glowing_bulbs().find(bulb) is some(at) { return lit_lamps(self)[at] }
  dark_lamps(self)[puzzle.dark_bulbs().find(bulb) else panic("that part isn't a bulb")]
}

test "no scene has two lamps of one name" {
  scene = each(Scene.all)
  names = lit_lamps(scene).map(name => "{name}") + dark_lamps(scene).map(name => "{name}")
  expect Set.of(names).size == 9
}
