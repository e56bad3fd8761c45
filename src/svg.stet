// Shapes and text for an A4 page. Their colors and fonts come from the classes in style.html, which
// every page has. The pupils' marks add the colors of rings and shorts, in marks_style.html.
import markup

pub const page_width = 794
pub const page_height = 1123

pub const style: Html = embed "style.html"

// A position in pixels, from the top left of the page.
pub data Spot { x: Int, y: Int }

pub fn Spot.moved(self, right: Int, down: Int) -> Spot { Spot { x: @x + right, y: @y + down } }

pub fn line(class: Str, from: Spot, to: Spot) -> Html {
  "<line class='{class}' x1='{from.x}' y1='{from.y}' x2='{to.x}' y2='{to.y}'/>\n"
}

pub fn circle(class: Str, center: Spot, radius: Int) -> Html {
  "<circle class='{class}' cx='{center.x}' cy='{center.y}' r='{radius}'/>\n"
}

pub fn box(class: Str, corner: Spot, width: Int, height: Int, rounding: Int = 0) -> Html {
  "<rect class='{class}' x='{corner.x}' y='{corner.y}' width='{width}' height='{height}' rx='{rounding}'/>\n"
}

pub fn triangle(class: Str, a: Spot, b: Spot, c: Spot) -> Html {
  "<polygon class='{class}' points='{a.x},{a.y} {b.x},{b.y} {c.x},{c.y}'/>\n"
}

// `start` is on the text's baseline.
pub fn text(class: Str, start: Spot, words: Str) -> Html {
  "<text class='{class}' x='{start.x}' y='{start.y}'>{words}</text>\n"
}

// Lines of text, one below another, whose baselines are `spacing` apart.
pub fn lines(class: Str, start: Spot, spacing: Int, words: [Str]) -> List<Html> {
  List.filled_by(words.size, at => text(class, start.moved(0, spacing * at), words[at]))
}

pub fn group(class: Str, shapes: [Html]) -> Html {
  "<g class='{class}'>\n{Html.join(shapes)}</g>\n"
}

pub fn page(title: Str, shapes: [Html]) -> Text {
  paper = box("paper", Spot { x: 0, y: 0 }, page_width, page_height)
  whole: Html = """
    <svg xmlns="http://www.w3.org/2000/svg" width="210mm" height="297mm" viewBox="0 0 {page_width} {page_height}">
    <title>{title}</title>
    {style}{paper}{Html.join(shapes)}</svg>
    """
  whole.xml() + "\n"
}

expect text("note", Spot { x: 1, y: 2 }, "A & B").text()
  == "<text class='note' x='1' y='2'>A &amp; B</text>\n"
