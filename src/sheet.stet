// The page that the pupils get.
import markup
import vectors { vec2 }
import ./booklet
import ./camera { Camera }
import ./geometry { Point }
import ./handout { Handout }
import ./landmark { Landmark }
import ./map { Chart }
import ./picture
import ./pupil_name
import ./puzzle { Level, Puzzle }
import ./scenery { Scenery }
import ./svg { Font, Paint }

const margin = 12.0
const map_top = 31.0
const map_size = 124.0

const title = "Where was I standing?"
const task = "I stopped at each lettered spot on the road, and drew the village. Write each spot's letter beside its view."
const task_with_spare = "I drew the village from the lettered spots on the road, but one spot has no view. Beside each view, write its spot's letter."

table hint(level: Level) -> Str {
  :easy or :medium => "Go by the order of the landmarks, from left to right. Some may be hidden, but you can do without them."
  :hard            => "Go by the order of the landmarks, from left to right. Look closely: some views differ by just one swapped pair."
}

pub fn draw(puzzle: Puzzle, seed: Int) -> Text uses nothing {
  svg.page(title, [heading(), body(puzzle, seed)]).xml()
}

// Returns a page for each pupil. Each variant is drawn only once.
pub fn draw_class(handouts: [Handout], seed: Int) -> Text uses nothing {
  var bodies = Map<(Level, Int), Html>(), pages = List<Html>()
  for each in handouts {
    name = pupil_name.fitted(vec2(148.5, 16.0), each.name, 4.2, 49.0)
    which = (each.puzzle.level, each.puzzle.variant)
    if not bodies.has(which) { bodies[which] = body(each.puzzle, seed) }
    pages.push(svg.page(title, [heading(), name, bodies[which]]))
  }

  booklet.of(title, pages)
}

fn heading() -> Html {
  Html.join([
    svg.text(vec2(margin, 17.0), title, Font { size: 7.5, is_bold: true }),
    svg.text(vec2(138.0, 16.5), "Name", Font { size: 3.1 }),
    svg.line([vec2(148.0, 17.0), vec2(198.0, 17.0)], Paint { stroke: svg.faint_ink }),
  ])
}

fn body(puzzle: Puzzle, seed: Int) -> Html {
  scenery = Scenery(puzzle.village, seed)
  Html.join([
    svg.text(vec2(margin, 23.2), if puzzle.spare is none { task } else { task_with_spare }, Font {
      size: 3.2,
    }),
    svg.text(vec2(margin, 27.6), hint(puzzle.level), Font { size: 3.2 }),
    draw_map(puzzle, scenery),
    legend(puzzle.village.landmarks),
    views(puzzle, scenery),
    footer(puzzle, seed),
  ])
}

fn draw_map(puzzle: Puzzle, scenery: Scenery) -> Html {
  chart = Chart { size: map_size }
  landmarks = puzzle.village.landmarks

  var parts: List<Html> = [chart.ground(puzzle.village)]
  for tree in scenery.trees { parts.push(chart.tree(tree)) }
  for landmark in landmarks { parts.push(chart.symbol(landmark)) }
  parts.push(chart.labels(landmarks))
  for spot, point in puzzle.spots {
    parts.push(chart.spot(point, spot, 3.1, Paint { fill: svg.ink, stroke: svg.white, width: 0.4 }))
  }

  parts.push(svg.rectangle(vec2(0.0, 0.0), vec2(27.0, 6.5), Paint {
    fill: svg.white,
    stroke: svg.ink,
  }))

  parts.push(svg.text(vec2(13.5, 4.6), scenery.name, Font {
    size: 3.6,
    anchor: :middle,
    is_bold: true,
  }))

  parts.push(chart.north_arrow(vec2(chart.size - 8.0, 8.0), 5.0))
  parts.push(chart.scale_bar(vec2(1.5, chart.size - 2.8)))
  svg.frame("map", vec2(margin, map_top), vec2(chart.size, chart.size), parts)
}

// Shows each landmark from above and from the road.
fn legend(landmarks: [Landmark]) -> Html {
  font = Font { size: 2.5, anchor: :middle, color: svg.faint_ink }
  var parts: List<Html> = [
    svg.text(vec2(9.0, 5.0), "on the map", font),
    svg.text(vec2(25.0, 5.0), "in a view", font),
  ]

  row_height = (map_size - 8.0) / F64(landmarks.size)
  chart = Chart { size: map_size * 1.4 }
  for row, landmark in landmarks {
    y = 7.0 + row_height * (F64(row) + 0.5)
    plan = chart.symbol(Landmark(landmark.kind, geometry.origin, 0.0))
    parts.push(svg.moved(vec2(9.0, y) - chart.place(geometry.origin), plan))

    drop = if landmark.kind.family == :tower { 2.8 } else { -1.5 }
    camera = Camera {
      eye: Point { x: 0, y: -3000 },
      forward: vec2(0.0, 1.0),
      focal_length: if landmark.kind.family == :tower { 26.0 } else { 35.0 },
      middle: vec2(25.0, y + drop),
    }

    parts.push(camera.draw(Landmark(landmark.kind, geometry.origin, 0.6)))
    parts.push(svg.text(vec2(35.0, y + 1.0), landmark.kind.title, Font { size: 3.1 }))
  }

  svg.frame("legend", vec2(margin + map_size + 4.0, map_top), vec2(58.0, map_size), parts)
}

// Lays the views out two to a row, each with a box for its answer.
fn views(puzzle: Puzzle, scenery: Scenery) -> Html {
  size = vec2(91.0, if puzzle.spots.size > 4 { 36.0 } else { 50.0 })
  cameras = picture.cameras(puzzle, size)

  var parts = List<Html>()
  for view, spot in puzzle.answers {
    corner = vec2(margin + 95.0 * F64(view % 2), 163.0 + (size.y + 8.0) * F64(view / 2))
    parts.extend([
      svg.text(corner + vec2(0.0, -1.8), "View {view + 1}", Font { size: 3.6, is_bold: true }),
      svg.text(corner + vec2(80.0, -1.8), "I was at", Font { size: 3.1, anchor: :end }),
      svg.rectangle(corner + vec2(82.0, -6.2), vec2(8.85, 6.3), Paint {
        stroke: svg.ink,
        width: 0.3,
      }),
      svg.frame("view", corner, size, [picture.draw(puzzle.village, scenery, cameras[spot], size)]),
    ])
  }

  Html.join(parts)
}

// Gives the options that make this puzzle again.
pub fn footer(puzzle: Puzzle, seed: Int) -> Html {
  var options = "seed {seed} · level {puzzle.level.name} · {puzzle.spots.size} spots"
  if puzzle.variant > 1 { options.add(" · variant {puzzle.variant}") }
  if puzzle.spare is not none { options.add(" · spare") }
  svg.text(vec2(198.0, 291.0), options, Font { size: 2.4, anchor: :end, color: svg.faint_ink })
}
