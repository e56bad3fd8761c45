// The table of a setting's bulbs, the brightest first, with the reason for each dark one.
import markup
import ./circuit { Setting }
import ./darkness { why_dark }
import ./labels { bulb_label }
import ./page { panel_width }
import ./puzzle { Survey }
import ./svg { Spot }

pub const row_height = 16

// The table's columns, in pixels from the panel's left edge.
const bulb_column = 38
const current_column = 74
const brightness_column = 128
const bar_column = 172

// `start` is the start of the headings. A setting that shorts the generator has no ranking.
pub fn ranking_table(survey: Survey, setting: Setting, start: Spot) -> List<Html> {
  var shapes: List<Html> = [
    svg.text("small quiet", start, "Rank"),
    svg.text("small quiet", start.moved(bulb_column, 0), "Bulb"),
    svg.text("small quiet", start.moved(current_column, 0), "Current"),
    svg.text("small quiet", start.moved(brightness_column, 0), "Brightness"),
  ]
  for at, bulb in survey.ranking(setting) {
    shapes.push(ranking_row(survey, setting, bulb, start.moved(0, 17 + row_height * at)))
  }

  shapes
}

fn ranking_row(survey: Survey, setting: Setting, bulb: Size, start: Spot) -> Html {
  flow = survey.flows[setting]
  current = flow.current(bulb)
  var cells: List<Html> = [
    svg.text(
      "rank",
      start,
      if flow.carries(bulb) { "{survey.rank(setting, bulb)}" } else { "dark" },
    ),
    svg.text("strong", start.moved(bulb_column, 0), bulb_label(survey.circuit, bulb)),
    svg.text("current", start.moved(current_column, 0), "{current}"),
  ]
  if flow.carries(bulb) {
    brightness = current.squared()
    length = ((panel_width - bar_column) * brightness.top).ceil_div(brightness.bottom)
    cells.push(svg.text("brightness", start.moved(brightness_column, 0), "{brightness}"))
    cells.push(svg.box("bar", start.moved(bar_column, -9), length, 9))
  } else {
    reason = why_dark(survey.circuit, setting, bulb)
    cells.push(svg.text("story", start.moved(brightness_column, 0), reason.words))
  }

  svg.group("place", cells)
}
