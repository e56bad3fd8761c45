// The pupils' page, with the rules, the diagrams, the goals and boxes for the answers.
import markup
import ./diagram
import ./hint { hint }
import ./labels { bulb_label, switch_label }
import ./maker { Exercise }
import ./page { Header, cards, margin, page, panel_width }
import ./svg { Spot }

const rules: List<Text> = [
  "You are wiring a little cinema, powered by one pedal generator, G. Close some of the switches so that just the right",
  "bulbs glow. Each puzzle has exactly one answer. Wires join wherever they meet.",
  "• Wires are ideal: they have no resistance, and nor do closed switches. Nothing flows through an open switch.",
  "• Bulbs are treated as equal fixed resistances. The generator gives a steady voltage.",
  "• A bulb is dark only when its current is exactly zero. Even a faint glow counts as glowing.",
  "• Never short the generator by joining its + to its − through only wires and closed switches.",
]

pub fn sheet(name: Str, exercises: [Exercise], has_hints: Bool = false) -> Text {
  // The titles ride high, to leave room for the pupil's name.
  header = Header {
    title: "Which Bulbs Will Glow?",
    title_y: 46,
    subtitle_y: 64,
    notes: rules,
    note_size: :regular,
    extras: [name_line(Spot { x: margin, y: 93 })],
  }

  page(
    name,
    header,
    cards(exercises, :unsolved, (exercise, start) => panel(exercise, start, has_hints)),
  )
}

fn name_line(start: Spot) -> Html {
  blank = svg.line("blank", start.moved(46, 2), start.moved(490, 2))
  svg.group("name-line", [svg.text("strong", start, "Name:"), blank])
}

fn panel(exercise: Exercise, start: Spot, has_hint: Bool) -> List<Html> {
  line: Text = if has_hint { hint(exercise.puzzle).sentence() } else { exercise.scene.story }
  story: List<Html> = [svg.text("story", start.moved(0, 19), line)]
  story
    + goal(exercise, start)
    + answer_boxes(exercise.puzzle.circuit().switch_count, start.moved(0, 172))
}

fn goal(exercise: Exercise, start: Spot) -> List<Html> {
  puzzle = exercise.puzzle
  var shapes = List<Html>()
  for at, bulb in puzzle.circuit().bulbs() {
    row = start.moved(0, 45 + 20 * at)
    (class, wish) = if puzzle.goal[bulb] {
      ("strong", "must glow")
    } else {
      ("quiet", "must be dark")
    }

    cells: List<Html> = [
      svg.text("strong", row.moved(24, 0), bulb_label(puzzle.circuit(), bulb)),
      svg.text("lamp", row.moved(44, 0), exercise.scene.lamp(puzzle, bulb)),
      svg.text("{class} end", row.moved(panel_width, 0), wish),
    ]
    shapes.push(svg.group("wish", diagram.bulb(row.moved(8, -5), 7, puzzle.goal[bulb]) + cells))
  }

  shapes
}

fn answer_boxes(switch_count: Size, start: Spot) -> List<Html> {
  var shapes: List<Html> = [svg.text("strong", start, "Tick the switches to close:")]
  for switch in 0..switch_count {
    shapes.push(svg.box("tick", start.moved(53 * switch, 10), 17, 17, rounding: 3))
    shapes.push(svg.text("choice", start.moved(53 * switch + 22, 23), switch_label(switch)))
  }

  shapes.push(svg.text("quiet", start.moved(0, 56), "Extra: which glow brightest?"))
  shapes.push(svg.line("blank", start.moved(170, 58), start.moved(panel_width, 58)))
  shapes
}
