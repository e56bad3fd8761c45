// The layout that the sheet and its key share: a header with a box of notes, and a card for
// each puzzle. The pupils' marks have the same cards.
import markup
import ./diagram { View, diagram }
import ./maker { Exercise }
import ./prose { wrap }
import ./svg { Spot }

pub const margin = 30
pub const inner_width = svg.page_width - 2 * margin
pub const card_height = 278

// Each card has a panel of this width, to the right of its diagram.
pub const panel_width = 262

// All that's above the cards.
pub data Header {
  title: Text,
  title_y: Int,
  subtitle_y: Int,
  notes: List<Text>,
  note_size: NoteSize,
  extras: List<Html> = [],  // any shapes of the page's own
}

// The box has room for six regular lines, or eight small ones.
pub table NoteSize | class: Str   | first_y: Int | spacing: Int {
  regular          | "note"       | 124          | 18
  small            | "note small" | 119          | 14
}

pub fn page(name: Str, header: Header, puzzles: List<Html>) -> Text {
  subtitle = "The Pedal Picture House, sheet {name}"
  frame: List<Html> = [
    svg.text("title", Spot { x: margin, y: header.title_y }, header.title),
    svg.text("quiet", Spot { x: margin, y: header.subtitle_y }, subtitle),
    pedal_cinema(Spot { x: svg.page_width - margin - 190, y: 74 }),
    svg.box("rules", Spot { x: margin, y: 102 }, inner_width, 124, rounding: 8),
  ]
  size = header.note_size
  notes =
    svg.lines(size.class, Spot { x: margin + 14, y: size.first_y }, size.spacing, header.notes)
  svg.page("{header.title} ({name})", frame + header.extras + notes + puzzles)
}

// A card for each exercise, down the page.
pub fn cards(
  exercises: [Exercise],
  view: View,
  panel: fn(Exercise, Spot) -> List<Html>,
) -> List<Html> {
  List.filled_by(exercises.size, at => {
    corner = Spot { x: margin, y: 236 + at * (card_height + 10) }
    card(at + 1, exercises[at], view, corner, start => panel(exercises[at], start))
  })
}

// `panel` fills in the card's panel, given the start of its heading.
pub fn card(
  number: Int,
  exercise: Exercise,
  view: View,
  corner: Spot,
  panel: fn(Spot) -> List<Html>,
) -> Html {
  start = corner.moved(inner_width - panel_width - 14, 28)
  frame: List<Html> = [
    svg.box("card", corner, inner_width, card_height, rounding: 8),
    diagram(exercise, view, corner.moved(42, 48)),
    svg.text("heading", start, "{number}. {exercise.scene.title}"),
    svg.text("small quiet end", start.moved(panel_width, 0), exercise.level.title),
  ]
  svg.group("puzzle", frame + panel(start))
}

// How many characters of small text fit across a panel, and how far apart its lines are.
const small_width = 46
pub const small_spacing = 14

// Wraps the words to fit a panel, and returns a shape for each line.
pub fn small_text(words: Str, start: Spot) -> List<Html> {
  svg.lines("small", start, small_spacing, wrap(words.words().list(), small_width))
}

// A bicycle whose lamp throws a film on a screen. `hub` is the middle of its back wheel.
fn pedal_cinema(hub: Spot) -> Html {
  (crank, saddle, head) = (hub.moved(24, 0), hub.moved(16, -27), hub.moved(50, -27))
  (front_hub, handlebar, lamp) = (hub.moved(60, 0), hub.moved(47, -37), hub.moved(57, -29))
  var shapes: List<Html> = [
    svg.triangle("beam", lamp, hub.moved(184, -46), hub.moved(184, 14)),
    svg.box("screen", hub.moved(184, -49), 5, 66, rounding: 2),
    svg.circle("wheel", hub, 17),
    svg.circle("wheel", front_hub, 17),
  ]
  tubes = [
    (hub, crank),
    (hub, saddle),
    (crank, hub.moved(14, -33)),
    (crank, head),
    (saddle, head),
    (front_hub, handlebar),
    (handlebar, handlebar.moved(-8, 0)),
    (hub.moved(8, -34), hub.moved(20, -34)),
  ]
  for (from, to) in tubes { shapes.push(svg.line("tube", from, to)) }
  svg.group("emblem", shapes + [svg.circle("wheel", crank, 4), svg.circle("glowing", lamp, 4)])
}
