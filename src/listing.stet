// The teacher's table of every bulb's current in every setting, and of the settings that short the
// generator.
import ./labels { bulb_label, position_label, switch_label }
import ./maker { Exercise }
import ./puzzle { Puzzle }

pub fn listing(name: Str, exercises: [Exercise]) -> Text {
  var text = "Which Bulbs Will Glow? Sheet {name}\n"
  text.add("The current in each bulb, where one bulb alone on the generator would carry 1.\n")
  for at, exercise in exercises {
    text.add("\nPuzzle {at + 1}\n{settings_table(exercise.puzzle)}")
  }

  text
}

fn settings_table(puzzle: Puzzle) -> Text {
  circuit = puzzle.circuit()
  switches = List.filled_by(circuit.switch_count, switch => switch_label(switch))
  var text = row(switches + circuit.bulbs().map(bulb => bulb_label(circuit, bulb)))
  for setting, flow in puzzle.survey.flows {
    var cells =
      List<Text>.filled_by(circuit.switch_count, switch => position_label(setting, switch))
    if flow.is_short() {
      cells.push("short circuit")
    } else {
      for bulb in circuit.bulbs() { cells.push("{flow.current(bulb)}") }
    }

    if setting == puzzle.answer { cells.push("<- answer") }
    text.add(row(cells))
  }

  text
}

fn row(cells: [Text]) -> Text {
  "{cells.map(cell => cell.pad_end(7)).join(" ").trim_end()}\n"
}
