// The teacher's page, with each answer, its currents, the bulbs by brightness and what to notice.
import markup
import ./darkness { Darkness, meaning }
import ./diagram { wire_legend }
import ./ideas { Bypass, SharedPath }
import ./labels { bulb_label, switch_label }
import ./maker { Exercise }
import ./page { Header, cards, page, small_spacing, small_text }
import ./prose { in_words, wrap }
import ./puzzle { Puzzle }
import ./ranking { ranking_table, row_height }
import ./svg { Spot }

const how_to_read: List<Text> = [
  "Each diagram shows the only setting that meets its goal. Wires are ideal, and bulbs are equal fixed resistances.",
  "• {wire_legend}",
  "• Currents are exact. One bulb alone on the generator would have a current of 1 and a brightness of 1.",
  "• Brightness is the power that a bulb takes, which is its current squared. Equally bright bulbs share a rank.",
]

// How many characters of small text fit across the box of notes.
const legend_width = 130

pub fn key(name: Str, exercises: [Exercise]) -> Text {
  reasons = Darkness.all.flat_map(reason => {
    wrap("• A dark bulb is {reason.words} {meaning(reason)}".words().list(), legend_width)
  })

  header = Header {
    title: "Which Bulbs Will Glow? Key",
    title_y: 60,
    subtitle_y: 84,
    notes: how_to_read + reasons,
    note_size: :small,
  }

  page(name, header, cards(exercises, :solved, panel))
}

fn panel(exercise: Exercise, start: Spot) -> List<Html> {
  puzzle = exercise.puzzle
  var shapes: List<Html> = [svg.text("answer strong", start.moved(0, 20), answer_sentence(puzzle))]
  shapes.append(ranking_table(puzzle.survey, puzzle.answer, start.moved(0, 42)))

  var next = start.moved(0, 66 + row_height * puzzle.circuit().bulbs().size)
  for note in things_to_notice(puzzle) {
    lines = small_text(note, next)
    next.y += small_spacing * lines.size + 4
    shapes.append(lines)
  }

  shapes
}

fn answer_sentence(puzzle: Puzzle) -> Text {
  "Close only {in_words(puzzle.closed_switches().map(switch => switch_label(switch)))}."
}

// There's room for one example of each idea.
fn things_to_notice(puzzle: Puzzle) -> List<Text> {
  var notes = List<Text>()
  if ideas.bypasses(puzzle).first() is some(bypass) { notes.push(bypass_note(puzzle, bypass)) }
  if ideas.shared_paths(puzzle).first() is some(path) { notes.push(sharing_note(puzzle, path)) }
  notes
}

fn bypass_note(puzzle: Puzzle, bypass: Bypass) -> Text {
  bulb = bulb_label(puzzle.circuit(), bypass.bulb)
  switch = switch_label(bypass.switch)
  "Bypass: {bulb} is on a loop, but the current skips it. If {switch} were open, {bulb} would glow."
}

fn sharing_note(puzzle: Puzzle, path: SharedPath) -> Text {
  trunk = bulb_label(puzzle.circuit(), path.trunk)
  branches = in_words(path.branches.map(bulb => bulb_label(puzzle.circuit(), bulb)))
  sum = path.branches.map(bulb => "{puzzle.flow().current(bulb)}").join(" + ")
  total = puzzle.flow().current(path.trunk)
  "Shared path: {trunk} carries {sum} = {total} for {branches}. If {trunk} were unscrewed, they would go dark."
}
