// Puts the marks into words, for each pupil and for the class.
import ./answers { Attempt, Pupil }
import ./darkness { Darkness }
import ./labels { bulb_label }
import ./marking { Fault, Verdict }

pub fn report(pupils: [Pupil]) -> Text {
  var text = "", counts = Map<Outcome, Int>()
  for pupil in pupils {
    text.add("{one_line(pupil.name)} ({pupil.sheet}): {score(pupil)}\n")
    for at, attempt in pupil.attempts {
      text.add("  {at + 1}. {verdict_phrases(attempt).join(", ")}\n")
      for outcome in outcomes_of(attempt.verdict()) { counts.increment(outcome) }
    }
  }

  totals = all_outcomes().map(outcome => "{outcome.words()} {counts.get(outcome) else 0}")
  "{text}Class: {totals.join(", ")}"
}

// What a verdict can say of an answer, and so what the class's line counts.
type Outcome = right | not_tried | short_circuit | miss(Fault)

fn Outcome.words(self) -> Text {
  match self {
    :right => "right"
    :not_tried => "not tried"
    :short_circuit => "short circuit"
    :miss(:glows) => "glows"
    :miss(:dark(reason)) => reason.words
  }
}

// They're in the order of the class's line.
fn all_outcomes() -> List<Outcome> {
  first: List<Outcome> = [:right, :not_tried, :short_circuit, :miss(:glows)]
  first + Darkness.all.map(reason => Outcome.miss(:dark(reason)))
}

fn outcomes_of(verdict: Verdict) -> Set<Outcome> {
  Set.of(match verdict {
    :right(_) => [Outcome.right]
    :not_tried => [Outcome.not_tried]
    :short_circuit => [Outcome.short_circuit]
    :wrong(misses) => misses.map(miss => Outcome.miss(miss.fault))
  })
}

pub fn score(pupil: Pupil) -> Text { "{points(pupil)}/{pupil.attempts.size}" }

fn points(pupil: Pupil) -> Int {
  claim result == pupil.attempts.count(one => one.answer.setting == one.exercise.puzzle.answer)

  pupil.attempts.count(attempt => attempt.verdict() is :right(_))
}

// Returns the parts of a verdict that commas go between.
pub fn verdict_phrases(attempt: Attempt) -> List<Text> {
  circuit = attempt.exercise.puzzle.circuit()
  match attempt.verdict() {
    :right(:not_tried) => [Outcome.right.words()]
    :right(:right) => [Outcome.right.words(), "extra right"]
    :right(:wrong) => [Outcome.right.words(), "extra wrong"]
    :not_tried => [Outcome.not_tried.words()]
    :short_circuit => as_wrong([Outcome.short_circuit.words()])
    :wrong(misses) => as_wrong(misses.map(miss => {
      "{bulb_label(circuit, miss.bulb)} {Outcome.miss(miss.fault).words()}"
    }))
  }
}

fn as_wrong(take reasons: List<Text>) -> List<Text> {
  require not reasons.is_empty()

  reasons[0].insert(0, "wrong: ")
  reasons
}

// A cell may have line breaks, or codes that a terminal would act on.
pub fn one_line(text: Str) -> Text {
  var line = ""
  for char in text.chars {
    line.push_char(if char.is_unsafe_to_print() { ' ' } else { char })
  }

  line
}
