// The page that the pupils get.
import markup
import vectors { vec2 }
import ./map { Chart }
import ./puzzle { Puzzle }
import ./svg { Font, Paint }

const margin = 12.0

pub fn draw(puzzle: Puzzle, seed: Int) -> Text {
  title = "Where was I standing?"
  svg.page(title, [
    svg.text(vec2(margin, 17.0), title, Font { size: 7.5, is_bold: true }),
    draw_map(puzzle),
    footer(puzzle, seed),
  ])
}

fn draw_map(puzzle: Puzzle) -> Html {
  chart = Chart { size: 124.0 }
  landmarks = puzzle.village.landmarks

  var parts: List<Html> = [chart.ground(puzzle.village)]
  for landmark in landmarks { parts.push(chart.symbol(landmark)) }
  parts.push(chart.labels(landmarks))
  for spot, point in puzzle.spots {
    parts.push(chart.spot(point, spot, 3.1, Paint { fill: svg.ink, stroke: svg.white, width: 0.4 }))
  }

  parts.push(chart.north_arrow(vec2(chart.size - 8.0, 8.0), 5.0))
  parts.push(chart.scale_bar(vec2(3.0, chart.size - 4.0)))
  svg.frame("map", vec2(margin, 31.0), vec2(chart.size, chart.size), parts)
}

// Gives the options that make this puzzle again.
pub fn footer(puzzle: Puzzle, seed: Int) -> Html {
  options = "seed {seed} · level {puzzle.level.name} · {puzzle.spots.size} spots"
  svg.text(vec2(198.0, 291.0), options, Font { size: 2.4, anchor: :end, color: svg.faint_ink })
}
