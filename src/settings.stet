// Proofs that the settings' numbers are all the ways to set a circuit's switches, once each. So
// what's claimed of every number is true of whatever a pupil ticks.
import ./circuit { Circuit, Role, Setting, is_closed }

// Whether the setting makes each part behave as it should, when `ticks` says which parts are closed
// switches. What it says of a wire or a bulb is ignored.
pub spec fn follows(circuit: Circuit, setting: Setting, ticks: [Bool]) -> Bool {
  ticks.size == circuit.parts.size and every at, part in circuit.parts {
    part.role(setting) == match part.kind {
      :wire => Role.conductor
      :bulb => Role.resistor
      :switch(_) => if ticks[at] { Role.conductor } else { Role.gap }
    }
  }
}

pub proof fn every_way_has_a_number(circuit: Circuit, ticks: [Bool]) {
  require ticks.size == circuit.parts.size
  claim any setting in 0..circuit.setting_count() { follows(circuit, setting, ticks) }

  setting = number_for(circuit, ticks, circuit.switch_count)
  prove follows(circuit, setting, ticks)
}

pub proof fn no_way_has_two_numbers(circuit: Circuit, ticks: [Bool], a: Setting, b: Setting) {
  require a < circuit.setting_count(), follows(circuit, a, ticks)
  require b < circuit.setting_count(), follows(circuit, b, ticks)
  claim a == b

  same_switches(a, b, circuit.switch_count)
}

// The setting that follows `ticks` for the first `count` switches, and leaves the rest open.
spec fn number_for(circuit: Circuit, ticks: [Bool], count: Int) -> Int {
  require ticks.size == circuit.parts.size, 0 <= count <= circuit.switch_count
  claim 0 <= result < 1 << count
  claim every number in 0..count {
    is_closed(result, number) == is_ticked(circuit, ticks, number)
  }

  if count == 0 { return 0 }
  last = count - 1
  lower = number_for(circuit, ticks, last)
  proof closing_the_next(lower, last)
  if is_ticked(circuit, ticks, last) { lower + (1 << last) } else { lower }
}

proof fn closing_the_next(setting: Setting, next: Size) {
  require next < 55, setting < 1 << next
  claim not is_closed(setting, next) and is_closed(setting + (1 << next), next)
  claim every number in 0..next {
    is_closed(setting + (1 << next), number) == is_closed(setting, number)
  }
}

spec fn is_ticked(circuit: Circuit, ticks: [Bool], number: Size) -> Bool {
  require ticks.size == circuit.parts.size

  any at, part in circuit.parts { part.kind == :switch(number) and ticks[at] }
}

proof fn same_switches(a: Setting, b: Setting, count: Int) {
  require 0 <= count <= 55, a < 1 << count, b < 1 << count
  require every number in 0..count { is_closed(a, number) == is_closed(b, number) }
  claim a == b
}
