// A sheet's name, such as mixed-7. It decides the sheet's puzzles, so the name that's printed on a
// sheet is all that marking needs.
import ./maker { Difficulty }

pub data SheetName { level: Difficulty, seed: Int }

pub SheetName is Shown {
  fn text(self) -> Text { "{@level.name}-{@seed}" }
}

// Capitals don't matter, and nor do zeros before the number.
pub fn SheetName.parse(text: Str) -> SheetName? {
  (level, digits) = text.cut('-')
  SheetName {
    level: try Difficulty.from_name(level.lower_ascii()),
    seed: try Int.of(try (try digits).to_u64()),
  }
}
