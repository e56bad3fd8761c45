// Marks a pupil's answer to one puzzle.
import ./circuit { Setting }
import ./darkness { Darkness, is_reason, why_dark }
import ./puzzle { Puzzle, is_brighter, shows }

// The switches that a pupil ticked, and the bulbs that they named as the brightest.
pub data Answer { setting: Setting, brightest: List<Size> = [] }

pub type Verdict = right(Extra) | not_tried | short_circuit | wrong(List<Miss>)

pub type Extra = not_tried | right | wrong

// A bulb that misses its goal, and what it does instead.
pub data Miss { bulb: Size, fault: Fault }

pub type Fault = glows | dark(Darkness)

pub fn mark(puzzle: Puzzle, answer: Answer) -> Verdict {
  require answer.setting < puzzle.survey.flows.size

  spec flow = puzzle.survey.flows[answer.setting]

  claim (result is :right(_)) == (answer.setting == puzzle.answer)
  claim (result is :not_tried) == (answer.setting == 0 and puzzle.answer != 0)
  claim (result is :short_circuit) == (answer.setting != 0 and flow.is_short())
  claim if result is :right(extra) { is_fair_extra(puzzle, answer.brightest, extra) }
  claim if result is :wrong(misses) { lists_misses(puzzle, answer.setting, misses) }

  // Nobody who lights just the right bulbs loses the point, and nobody else gets it.
  claim (result is :right(_)) == shows(puzzle.circuit(), flow, puzzle.goal)

  // Nobody is told that they're wrong without being told why.
  claim if result is :wrong(misses) { misses.size > 0 }

  if answer.setting == puzzle.answer { return :right(mark_extra(puzzle, answer.brightest)) }
  if answer.setting == 0 { return :not_tried }
  if puzzle.survey.flows[answer.setting].is_short() { return :short_circuit }
  :wrong(find_misses(puzzle, answer.setting))
}

spec fn is_brightest(puzzle: Puzzle, bulb: Size) -> Bool {
  puzzle.circuit().bulbs().has(bulb)
    and every other in puzzle.circuit().bulbs() { not is_brighter(puzzle.flow(), other, bulb) }
}

spec fn is_fair_extra(puzzle: Puzzle, named: [Size], extra: Extra) -> Bool {
  if named.is_empty() { return extra is :not_tried }
  is_exact = every bulb: Size { named.has(bulb) == is_brightest(puzzle, bulb) }
  if is_exact { extra is :right } else { extra is :wrong }
}

fn mark_extra(puzzle: Puzzle, named: [Size]) -> Extra {
  claim is_fair_extra(puzzle, named, result)

  if named.is_empty() { return :not_tried }
  brightest = brightest_bulbs(puzzle)
  is_exact = named.all(bulb => brightest.has(bulb)) and brightest.all(bulb => named.has(bulb))
  if is_exact { :right } else { :wrong }
}

fn brightest_bulbs(puzzle: Puzzle) -> List<Size> {
  claim every bulb: Size { result.has(bulb) == is_brightest(puzzle, bulb) }

  puzzle.circuit().bulbs().filter(bulb => puzzle.survey.rank(puzzle.answer, bulb) == 1)
}

// The bulb does what the fault says in this setting, and the goal asks for the opposite.
spec fn is_miss(puzzle: Puzzle, setting: Setting, miss: Miss) -> Bool {
  require setting < puzzle.survey.flows.size

  currents = puzzle.survey.flows[setting].currents
  match miss.fault {
    :glows => puzzle.is_dark(miss.bulb) and currents[miss.bulb] != 0
    :dark(reason) => puzzle.glows(miss.bulb)
      and currents[miss.bulb] == 0
      and is_reason(puzzle.circuit(), setting, miss.bulb, reason)
  }
}

// Each miss is a true one, they're in letter order, and no bulb that misses its goal is left out.
spec fn lists_misses(puzzle: Puzzle, setting: Setting, misses: [Miss]) -> Bool {
  require setting < puzzle.survey.flows.size

  currents = puzzle.survey.flows[setting].currents
  every miss in misses { is_miss(puzzle, setting, miss) }
    and every at in 1..misses.size { misses[at - 1].bulb < misses[at].bulb }
    and every at, part in puzzle.circuit().parts {
      if part.kind is :bulb and puzzle.goal[at] != (currents[at] != 0) {
        any miss in misses { miss.bulb == at }
      }
    }
}

fn find_misses(puzzle: Puzzle, setting: Setting) -> List<Miss> {
  require setting < puzzle.survey.flows.size
  claim lists_misses(puzzle, setting, result)

  var misses = List<Miss>()
  for bulb, glows in puzzle.survey.lights(setting) {
    if glows == puzzle.goal[bulb] { continue }
    fault: Fault = if glows { :glows } else { :dark(why_dark(puzzle.circuit(), setting, bulb)) }
    misses.push(Miss { bulb, fault })
  }

  misses
}
