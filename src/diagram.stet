// Draws a puzzle's wiring, either unsolved or with what a setting does: where its current flows,
// the rings that it crosses, or the path of its short circuit.
import markup
import ./circuit { Circuit, Setting, is_closed, minus, plus }
import ./flow { Flow }
import ./labels { bulb_label, switch_label }
import ./maker { Exercise }
import ./rings { is_on_live_ring }
import ./svg { Spot }

// The distances between the outermost wires. Symbols and labels reach up to 40 pixels further.
pub const width = 360
pub const height = 204

// Half the length of a symbol, along its wire.
const reach = 14

// How the key and the pupils' pages explain the wires.
pub const wire_legend = "Thick orange wires carry current, which follows the arrows from + to −. Thin gray wires carry none."

pub type View = unsolved | solved | tried(Setting)

pub fn diagram(exercise: Exercise, view: View, corner: Spot) -> Html {
  puzzle = exercise.puzzle
  circuit = puzzle.circuit()
  plan = exercise.level.plan
  spots = exercise.points.map(point => {
    corner.moved(point.column * width / plan.width, point.row * height / plan.height)
  })

  // The unsolved view is drawn without these, so it can't give the answer away.
  setting = match view {
    :unsolved => 0
    :solved => puzzle.answer
    :tried(ticked) => ticked
  }

  flow = if view is :unsolved { none } else { some(puzzle.survey.flows[setting]) }

  var wires = List<Html>(), symbols = List<Html>()
  supply = flow.map(known => supply_look(known)) else :plain
  source = Stretch { from: spots[minus], to: spots[plus], look: supply }
  wires.append(source.leads(generator_radius))
  symbols.append(generator(source.at(0, 0)))
  for at, part in circuit.parts {
    look = flow.map(known => part_look(circuit, setting, known, at)) else :plain
    stretch = Stretch { from: spots[part.from], to: spots[part.to], look }
    match part.kind {
      :wire => wires.append(stretch.wire())
      :bulb => {
        wires.append(stretch.leads(reach))
        if flow is some(known) and known.carries(at) {
          symbols.push(halo(stretch.at(0, 0), known, at))
        }

        symbols.append(bulb(stretch.at(0, 0), reach, is_glowing: stretch.is_live()))
        symbols.push(stretch.label(bulb_label(circuit, at), 19))
      }
      :switch(number) => {
        wires.append(stretch.leads(reach))
        symbols.append(switch(stretch, is_closed(setting, number)))
        symbols.push(stretch.label(switch_label(number), 14))
      }
    }
  }

  for node, spot in spots {
    meeting = circuit.parts.count(part => part.other_end(node) is not none)
    if meeting >= 3 { symbols.push(svg.circle("junction", spot, 4)) }
  }

  svg.group("diagram", wires + symbols)
}

// What the drawing says of a part's current.
type Look =
  | plain         // Nothing is said.
  | current(Int)  // It's this much, which may be none.
  | ring          // Current crosses the part's ring of conductors, and the laws don't say how.
  | short         // The part is on the path that's marked for a short circuit.

fn supply_look(flow: Flow) -> Look {
  if flow.is_short() { :short } else { :current(flow.supply) }
}

fn part_look(circuit: Circuit, setting: Setting, flow: Flow, at: Size) -> Look {
  // The solver sends a short along one path. There may be others, so the rest aren't drawn as idle.
  if flow.is_short() {
    return if flow.carries(at) { :short } else { :plain }
  }

  if is_on_live_ring(circuit, setting, flow, at) { :ring } else { :current(flow.currents[at]) }
}

// Where one part is drawn, which is level or upright.
data Stretch { from: Spot, to: Spot, look: Look }

fn Stretch.is_live(self) -> Bool { @look is :current(amount) and amount != 0 }

// Measures from the middle, along the stretch and then to its left, looking from `from` to `to`.
fn Stretch.at(self, along: Int, aside: Int) -> Spot {
  (right, down) = ((@to.x - @from.x).sign(), (@to.y - @from.y).sign())
  middle = Spot { x: (@from.x + @to.x) / 2, y: (@from.y + @to.y) / 2 }
  middle.moved(along * right + aside * down, along * down - aside * right)
}

fn Stretch.line_class(self, kind: Str) -> Text {
  match @look {
    :plain => kind
    :current(0) => "{kind} idle"
    :current(_) => "{kind} live"
    :ring => "{kind} ring"
    :short => "{kind} short"
  }
}

fn Stretch.wire(self) -> List<Html> { [svg.line(@line_class("wire"), @from, @to)] + @arrow(0) }

// The wires on both sides of a symbol that reaches `gap` from the middle.
fn Stretch.leads(self, gap: Int) -> List<Html> {
  half = ((@to.x - @from.x).abs() + (@to.y - @from.y).abs()) / 2
  class = @line_class("wire")
  [svg.line(class, @from, @at(-gap, 0)), svg.line(class, @at(gap, 0), @to)]
    + @arrow((gap + half) / 2)
}

// An arrowhead that's `distance` downstream of the middle, if any current flows.
fn Stretch.arrow(self, distance: Int) -> List<Html> {
  :current(amount) = @look else return []
  if amount == 0 { return [] }
  way = amount.sign()
  (tip, tail) = (way * (distance + 5), way * (distance - 5))
  [svg.triangle("arrow", @at(tip, 0), @at(tail, 6), @at(tail, -6))]
}

// An upright part's label is `gap` to its right, and rides high to clear the label of the part
// below.
fn Stretch.label(self, words: Str, gap: Int) -> Html {
  middle = @at(0, 0)
  if @from.y == @to.y { return svg.text("label middle", middle.moved(0, -20), words) }
  svg.text("label", middle.moved(gap, -1), words)
}

const generator_radius = 20

fn generator(center: Spot) -> List<Html> {
  [
    svg.circle("generator", center, generator_radius),
    svg.text("label middle", center.moved(0, 5), "G"),
    svg.text("label middle", center.moved(-13, -24), "+"),
    svg.text("label middle", center.moved(-13, 34), "−"),
  ]
}

pub fn bulb(center: Spot, radius: Int, is_glowing: Bool) -> List<Html> {
  arm = radius * 2 / 3
  [
    svg.circle(if is_glowing { "bulb glowing" } else { "bulb" }, center, radius),
    svg.line("filament", center.moved(-arm, -arm), center.moved(arm, arm)),
    svg.line("filament", center.moved(-arm, arm), center.moved(arm, -arm)),
  ]
}

// A brighter bulb has a wider halo.
fn halo(center: Spot, flow: Flow, part: Size) -> Html {
  current = flow.current(part)
  svg.circle("halo", center, reach + 3 + 8 * current.top / current.bottom)
}

fn switch(stretch: Stretch, is_on: Bool) -> List<Html> {
  (hinge, contact) = (stretch.at(-reach, 0), stretch.at(reach, 0))
  tip = if is_on { contact } else { stretch.at(reach - 3, 14) }
  [
    svg.line("lever", hinge, tip),
    svg.circle("contact", hinge, 3),
    svg.circle("contact", contact, 3),
  ]
}
