// The names that pupils see. Bulbs are A, B, C and so on, and switches are S1, S2, S3 and so on.
import ./circuit { Circuit, Setting, is_closed }

pub fn bulb_label(circuit: Circuit, bulb: Size) -> Text {
  earlier = circuit.parts[..bulb].count(part => part.kind is :bulb)
  "{Char(u8(65 + earlier))}"
}

pub fn switch_label(switch: Size) -> Text { "S{switch + 1}" }

pub fn position_label(setting: Setting, switch: Size) -> Str {
  if is_closed(setting, switch) { "closed" } else { "open" }
}
