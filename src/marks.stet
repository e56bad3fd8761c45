// The pages that go back to the pupils, which show what their own switches did.
import markup
import ./answers { Attempt, Pupil }
import ./circuit { Setting }
import ./darkness { Darkness, meaning }
import ./diagram { View, wire_legend }
import ./labels { bulb_label }
import ./page { card, card_height, inner_width, small_text }
import ./prose { in_words, with_commas, wrap }
import ./puzzle { Puzzle, Survey }
import ./ranking { ranking_table, row_height }
import ./report { score, verdict_phrases }
import ./rings { is_on_live_ring }
import ./svg { Spot }

// This adds to svg.style. It lays out the HTML, and colors rings and shorts, which only a pupil's
// own setting can have, so sheets and keys have no use for them.
const style: Html = embed "marks_style.html"

fn legend() -> Html {
  reasons: List<Html> =
    Darkness.all.map(reason => "<p>• A dark bulb is <b>{reason.words}</b> {meaning(reason)}</p>\n")
  """
    <div class='legend'>
    <p>Wires are ideal, and bulbs are equal fixed resistances. An answer is <b>right</b>, and scores a point, if just the goal's bulbs glow.
    Its <b>extra</b> is right if it names exactly the bulbs of rank 1. With no switch ticked, a puzzle is <b>not tried</b>.</p>
    <p>• A <b>wrong</b> answer lists the bulbs that miss the goal. A bulb <b>glows</b> if it has any current at all.</p>
    {reasons}<p>• A <b>short circuit</b> joins the generator's + to its − through only wires and closed switches.</p>
    <p>• {wire_legend}</p>
    <p>• One bulb alone on the generator would have a current of 1. Brightness is current squared, and equal bulbs share a rank.</p>
    </div>
    """
}

const short_note = "The thick red path joins + to − through only wires and closed switches, so no bulb glows. There may be other such paths too."

const ring_note =
  "Dashed blue wires make a ring, with no arrows: nothing says how current divides there."

pub fn marks(pupils: [Pupil]) -> Text {
  whole: Html = """
    <!doctype html>
    <html lang='en'>
    <head>
    <meta charset='utf-8'>
    <title>Which Bulbs Will Glow? Marks</title>
    {svg.style}{style}</head>
    <body>
    {pupils.map(pupil => pupil_page(pupil))}</body>
    </html>

    """
  whole.into_text()
}

// The browser wraps a long name, and shrinks the cards to keep them on the page. The style gives
// the name tall lines and padded sides, since accents reach outside a letter's box.
fn pupil_page(pupil: Pupil) -> Html {
  var name = List<Html>(), cards = List<Html>()
  for line in pupil.name.lines() { name.push("<span>{line}</span>\n") }
  for at, attempt in pupil.attempts { cards.push(attempt_card(at + 1, attempt)) }
  """
    <section>
    <h1><bdi>{name}</bdi></h1>
    <p class='summary'><span>Which Bulbs Will Glow? Sheet {pupil.sheet}</span> <b>Score: {score(pupil)}</b></p>
    {legend()}
    {cards}</section>

    """
}

fn attempt_card(number: Int, attempt: Attempt) -> Html {
  view = if attempt.verdict() is :not_tried {
    View.unsolved
  } else {
    View.tried(attempt.answer.setting)
  }

  drawn =
    card(number, attempt.exercise, view, Spot { x: 1, y: 1 }, start => panel(attempt, view, start))
  "<svg viewBox='0 0 {inner_width + 2} {card_height + 2}'>\n{drawn}</svg>\n"
}

// How many characters of a verdict fit across the panel, and how far apart its lines are.
const verdict_width = 36
const verdict_spacing = 15

fn panel(attempt: Attempt, view: View, start: Spot) -> List<Html> {
  puzzle = attempt.exercise.puzzle
  var shapes: List<Html> = [
    svg.text("goal", start.moved(0, 19), "Must glow: {names(puzzle, puzzle.glowing_bulbs())}"),
    svg.text("goal", start.moved(0, 34), "Must be dark: {names(puzzle, puzzle.dark_bulbs())}"),
  ]

  // A line may only end at a comma, so that a bulb stays with its word.
  verdict = wrap(with_commas(verdict_phrases(attempt)), verdict_width)
  shapes.append(svg.lines("verdict strong", start.moved(0, 55), verdict_spacing, verdict))
  if view is :tried(setting) {
    below = start.moved(0, 59 + verdict_spacing * verdict.size)
    shapes.append(outcome(puzzle.survey, setting, below))
  }

  shapes
}

fn names(puzzle: Puzzle, bulbs: [Size]) -> Text {
  in_words(bulbs.map(bulb => bulb_label(puzzle.circuit(), bulb)))
}

// What a setting does. This isn't given the puzzle's answer, so it can't give that away.
fn outcome(survey: Survey, setting: Setting, start: Spot) -> List<Html> {
  if survey.flows[setting].is_short() { return small_text(short_note, start) }
  circuit = survey.circuit
  table = ranking_table(survey, setting, start)
  for at in 0..circuit.parts.size {
    if is_on_live_ring(circuit, setting, survey.flows[setting], at) {
      return table + small_text(ring_note, start.moved(0, 20 + row_height * circuit.bulbs().size))
    }
  }

  table
}
