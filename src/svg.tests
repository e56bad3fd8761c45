// Returns the words of all the text that's drawn, in order and between spaces.
pub fn words_in(drawn: Str) -> Text {
  texts = drawn.lines().filter_map(line => line.strip_suffix("</text>"))
  texts.filter_map(line => line.cut('>').1).join(" ")
}
