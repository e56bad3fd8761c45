// Lists and lines of words, for the panels beside the diagrams.

pub fn in_words(items: [Text]) -> Text {
  if items.size <= 1 { return items.join("") }
  "{items[..items.size - 1].join(", ")} and {items[items.size - 1]}"
}

// Puts a comma after each item but the last.
pub fn with_commas(items: [Text]) -> List<Text> {
  List.filled_by(items.size, at => if at < items.size - 1 { "{items[at]}," } else { items[at] })
}

// Fills lines with the pieces, which are joined by spaces and never split.
pub fn wrap(pieces: [Str], width: Size) -> List<Text> {
  var lines = List<Text>()
  for piece in pieces {
    if edit lines.last() is some(line) and line.size + 1 + piece.size <= width {
      line.add(" {piece}")
    } else {
      lines.push(piece)
    }
  }

  lines
}

expect in_words(["A"]) == "A" and in_words(["A", "B", "C"]) == "A, B and C"
expect with_commas(["A", "B", "C"]) == ["A,", "B,", "C"]
expect wrap(["one", "two", "three", "four"], 7) == ["one two", "three", "four"]
