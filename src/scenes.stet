// Moments of an evening at the cinema, which give each goal a reason.
import ./puzzle { Puzzle }

// They're in the order of the evening. Each has lamps for up to five glowing bulbs and four dark
// ones.
pub table Scene | title: Str             | story: Str                               | wanted: [Str; 5] | unwanted: [Str; 4] {
  rehearsal     | "A secret test run"    | "Try the film, but don't draw a crowd."  | ["Projector", "Reel bench", "Bike shed", "Back stairs", "Exit sign"] | ["Street sign", "Poster case", "Ticket booth", "Porch"]
  opening       | "The doors open"       | "A queue is forming in the street."      | ["Street sign", "Ticket booth", "Foyer", "Poster case", "Porch"] | ["Projector", "Stage", "Reel bench", "Broom cupboard"]
  speech        | "The mayor's speech"   | "All eyes on the stage, please."         | ["Spotlight", "Lectern", "Footlights", "Exit sign", "Aisle"] | ["Projector", "House lights", "Popcorn stand", "Foyer"]
  film          | "The film begins"      | "Hush! And keep pedaling."               | ["Projector", "Exit sign", "Aisle", "Bike shed", "Back stairs"] | ["House lights", "Spotlight", "Popcorn stand", "Foyer"]
  interval      | "The interval"         | "Everyone wants popcorn at once."        | ["Popcorn stand", "House lights", "Foyer", "Aisle", "Washroom"] | ["Projector", "Spotlight", "Ticket booth", "Footlights"]
  repair        | "The film has snapped" | "Mend it before the booing starts."      | ["Reel bench", "House lights", "Tool shelf", "Exit sign", "Aisle"] | ["Projector", "Street sign", "Ticket booth", "Spotlight"]
  closing       | "Time to go home"      | "Light the way out, and rest your legs." | ["Exit sign", "Porch", "Aisle", "Cloakroom", "Bike shed"] | ["Projector", "Ticket booth", "Popcorn stand", "Street sign"]
}

// Returns where in the cinema a bulb hangs, which is somewhere that suits the goal.
pub fn Scene.lamp(self, puzzle: Puzzle, bulb: Size) -> Text {
  if puzzle.glowing_bulbs().find(bulb) is some(at) { return @wanted[at] }
  @unwanted[puzzle.dark_bulbs().find(bulb) else panic("that part isn't a bulb")]
}

test "no scene has two lamps of one name" {
  scene = each(Scene.all)
  expect Set.of(scene.wanted.map(name => "{name}") + scene.unwanted.map(name => "{name}")).size == 9
}
