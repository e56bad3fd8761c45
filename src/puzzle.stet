// A circuit that's been solved for every setting, and the goals that exactly one setting meets.
import ./circuit { Circuit, Setting, closed_among, is_closed, minus, plus }
import ./flow { Flow, is_solution }
import ./solver

pub type Survey { pub readonly circuit: Circuit, pub readonly flows: List<Flow> }
  claim @flows.size == @circuit.setting_count()
  claim every setting in 0..@flows.size { is_solution(@circuit, setting, @flows[setting]) }

pub fn Survey.new(circuit: Circuit) -> Survey {
  claim result.circuit == circuit

  var flows = List<Flow>()
  for setting in 0..circuit.setting_count() { flows.push(solver.solve(circuit, setting)) }

  Survey { circuit, flows }
}

// Says for each of a circuit's parts whether it's a glowing bulb.
pub type Lights = List<Bool>

// A bulb is dark only when its current is exactly zero.
pub spec fn shows(circuit: Circuit, flow: Flow, lights: [Bool]) -> Bool {
  lights.size == circuit.parts.size
    and flow.currents.size == circuit.parts.size
    and every at in 0..lights.size {
      lights[at] == (circuit.parts[at].kind is :bulb and flow.currents[at] != 0)
    }
}

pub fn Survey.lights(self, setting: Setting) -> Lights {
  require setting < @flows.size
  claim shows(@circuit, @flows[setting], result)

  flow = @flows[setting]
  List.filled_by(@circuit.parts.size, at => @circuit.parts[at].kind is :bulb and flow.carries(at))
}

pub type Puzzle {
  pub readonly survey: Survey,
  pub readonly goal: Lights,
  pub readonly answer: Setting,
}
  claim @answer < @survey.flows.size
  // The answer never shorts the generator.
  claim @survey.flows[@answer].volts[plus] > @survey.flows[@answer].volts[minus]
  // The answer meets the goal, and no other setting does, not even one that shorts the generator.
  claim every setting in 0..@survey.flows.size {
    shows(@survey.circuit, @survey.flows[setting], @goal) == (setting == @answer)
  }

// Makes a puzzle that asks for the bulbs that `answer` lights. Returns none if that setting shorts
// the generator, or if another one lights the same bulbs.
pub fn Puzzle.with_answer(survey: Survey, answer: Setting) -> Puzzle? {
  require answer < survey.flows.size
  claim if result is some(puzzle) { puzzle.survey == survey and puzzle.answer == answer }
  claim if result is none {
    survey.flows[answer].is_short() or any other in 0..survey.flows.size {
      other != answer and shows(survey.circuit, survey.flows[other], survey.lights(answer))
    }
  }

  if survey.flows[answer].is_short() { return none }
  goal = survey.lights(answer)
  for other in 0..survey.flows.size {
    if other != answer and survey.lights(other) == goal { return none }
  }

  Puzzle { survey, goal, answer }
}

pub fn Puzzle.circuit(self) -> read Circuit { @survey.circuit }

pub fn Puzzle.flow(self) -> read Flow { @survey.flows[@answer] }

// Returns the numbers of the switches that the answer closes, the lowest first.
pub fn Puzzle.closed_switches(self) -> List<Size> {
  claim result.size == closed_among(@answer, @circuit().switch_count)
  claim every switch: Size {
    result.has(switch) == (switch < @circuit().switch_count and is_closed(@answer, switch))
  }

  claim every at in 1..result.size { result[at - 1] < result[at] }

  var closed = List<Size>()
  for switch in 0..@circuit().switch_count {
    if is_closed(@answer, switch) { closed.push(switch) }
  }

  closed
}

// Whether the part is a bulb, and has a current in the answer.
pub spec fn Puzzle.glows(self, part: Int) -> Bool {
  0 <= part < @circuit().parts.size
    and @circuit().parts[part].kind is :bulb
    and @flow().currents[part] != 0
}

pub spec fn Puzzle.is_dark(self, part: Int) -> Bool {
  0 <= part < @circuit().parts.size
    and @circuit().parts[part].kind is :bulb
    and @flow().currents[part] == 0
}

pub fn Puzzle.glowing_bulbs(self) -> List<Size> {
  claim every part: Size { result.has(part) == @glows(part) }
  claim result.all_distinct(bulb => bulb)

  @circuit().bulbs().filter(bulb => @goal[bulb])
}

pub fn Puzzle.dark_bulbs(self) -> List<Size> {
  claim every part: Size { result.has(part) == @is_dark(part) }

  @circuit().bulbs().filter(bulb => not @goal[bulb])
}

// A bulb's brightness is the power that it takes, which is its current squared.
pub spec fn is_brighter(flow: Flow, a: Size, b: Size) -> Bool {
  require a < flow.currents.size, b < flow.currents.size

  flow.currents[a] * flow.currents[a] > flow.currents[b] * flow.currents[b]
}

// Returns the place of a bulb by brightness, from 1. Equally bright bulbs share a place, and the
// next ones skip as many places, as in a race.
pub fn Survey.rank(self, setting: Setting, bulb: Size) -> Int {
  require setting < @flows.size, bulb < @flows[setting].currents.size
  claim result == 1 + @circuit.bulbs().count(other => is_brighter(@flows[setting], other, bulb))

  currents = @flows[setting].currents
  prove every other in @circuit.bulbs() {
    is_brighter(@flows[setting], other, bulb) == (currents[other].abs() > currents[bulb].abs())
  }

  1 + @circuit.bulbs().count(other => currents[other].abs() > currents[bulb].abs())
}

// Returns all the bulbs, the brightest first.
pub fn Survey.ranking(self, setting: Setting) -> List<Size> {
  require setting < @flows.size
  claim is_permutation(result, @circuit.bulbs())
  claim every at in 1..result.size { not is_brighter(@flows[setting], result[at], result[at - 1]) }

  currents = @flows[setting].currents
  @circuit.bulbs().sorted_by(bulb => -currents[bulb].abs())
}
