// Puts the marks into words, for each pupil and for the class.
import ./answers { Attempt, Pupil }
import ./labels { bulb_label }
import ./marking { Fault, Verdict }

pub fn report(pupils: [Pupil]) -> Text {
  var text = "", counts = Map<Text, Int>()
  for pupil in pupils {
    text.add("{one_line(pupil.name)} ({pupil.sheet}): {score(pupil)}\n")
    for at, attempt in pupil.attempts {
      text.add("  {at + 1}. {verdict_phrases(attempt).join(", ")}\n")
      for word in words_of(attempt.verdict()) { counts.increment(word) }
    }
  }

  totals = class_words.map(word => "{word} {counts.get(word) else 0}")
  "{text}Class: {totals.join(", ")}"
}

const class_words: [Str; 7] = [
  "right", "not tried", "short circuit", "glows", "cut off", "bypassed", "balanced",
]

pub fn score(pupil: Pupil) -> Text { "{points(pupil)}/{pupil.attempts.size}" }

fn points(pupil: Pupil) -> Int {
  claim result == pupil.attempts.count(one => one.answer.setting == one.exercise.puzzle.answer)

  pupil.attempts.count(attempt => attempt.verdict() is :right(_))
}

// Returns the parts of a verdict that commas go between.
pub fn verdict_phrases(attempt: Attempt) -> List<Text> {
  circuit = attempt.exercise.puzzle.circuit()
  match attempt.verdict() {
    :right(:not_tried) => ["right"]
    :right(:right) => ["right", "extra right"]
    :right(:wrong) => ["right", "extra wrong"]
    :not_tried => ["not tried"]
    :short_circuit => as_wrong(["short circuit"])
    :wrong(misses) =>
      as_wrong(misses.map(miss => "{bulb_label(circuit, miss.bulb)} {fault_words(miss.fault)}"))
  }
}

fn as_wrong(take reasons: List<Text>) -> List<Text> {
  reasons[0].insert(0, "wrong: ")
  reasons
}

fn fault_words(fault: Fault) -> Text {
  match fault {
    :glows => "glows"
    :dark(reason) => reason.words
  }
}

// The words that the class's line counts an answer under.
fn words_of(verdict: Verdict) -> Set<Text> {
  Set.of(match verdict {
    :right(_) => ["right"]
    :not_tried => ["not tried"]
    :short_circuit => ["short circuit"]
    :wrong(misses) => misses.map(miss => fault_words(miss.fault))
  })
}

// A cell may have line breaks, or codes that a terminal would act on.
pub fn one_line(text: Str) -> Text {
  var line = ""
  for char in text.chars {
    line.push_char(if char.is_unsafe_to_print() { ' ' } else { char })
  }

  line
}
