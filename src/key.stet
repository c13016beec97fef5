// The teacher's page: each view's letter, and the sight lines that decide it.
import colors { Color }
import markup
import vectors { vec2 }
import ./booklet
import ./camera { Camera }
import ./geometry { Point }
import ./handout { Handout }
import ./landmark { Landmark }
import ./map { Chart }
import ./marking
import ./model
import ./picture
import ./puzzle { Puzzle, letter_of }
import ./reason { Reason }
import ./scenery { Scenery }
import ./sheet
import ./sight
import ./stretch { Stretch }
import ./svg { Font, Paint, Xy, hex }

// A card has the view above its map, and the reasons beside them.
const card_step = vec2(95.0, 87.5)
const picture_size = vec2(54.0, 21.0)
const map_size = 54.0

// There's one for each reason, and at most one reason for each of the five other spots.
const reason_colors: List<Color> = [
  hex("#c8341f"),
  hex("#1f5fbf"),
  hex("#8a3ab0"),
  hex("#0d7a4f"),
  hex("#8a5a00"),
]

const stretch_color = hex("#ffb020")

const guide: List<Text> = [
  "Each map is turned so that my spot is at the bottom. Solid lines are sight lines, and the heavy ones decide the answer.",
  "A pair swaps where the road crosses its dashed line. Ticks divide the road into stretches of one order, and mine is orange.",
]

// All that's said about one view. Each landmark is either obscured or numbered, from left to right.
data Card {
  view: Size,
  own: Size,
  camera: Camera,
  numbered: List<Landmark>,
  obscured: List<Landmark>,
  reasons: List<Reason>,
}

pub fn draw(puzzle: Puzzle, seed: Int) -> Text uses nothing {
  page(puzzle, seed, names_variant: false).xml()
}

// Returns the marking list, and then a key for each variant in use, from easy to hard.
pub fn draw_class(handouts: [Handout], seed: Int) -> Text uses nothing {
  require handouts.size > 0

  var in_use = handouts.map(each => each.puzzle)
  in_use.sort_by(each => (Int(each.level), each.variant))
  in_use.dedup()

  keys = in_use.map(each => page(each, seed, names_variant: true))
  booklet.of("Marking list and keys", [marking.as_page(handouts, seed)] + keys)
}

fn page(puzzle: Puzzle, seed: Int, names_variant: Bool) -> Html {
  scenery = Scenery(puzzle.village, seed)
  (title, title_size) = if names_variant {
    ("Key: {scenery.name} · {puzzle.level.name} · variant {puzzle.variant}", 5.0)
  } else {
    ("Key: {scenery.name}", 6.0)
  }

  svg.page(title, [
    heading(title, title_size, answer_line(puzzle)),
    cards(puzzle, scenery),
    sheet.footer(puzzle, seed),
  ])
}

fn heading(title: Str, title_size: F64, answers: Str) -> Html {
  Html.join([
    svg.text(vec2(12.0, 14.0), title, Font { size: title_size, is_bold: true }),
    svg.text(vec2(198.0, 14.0), answers, Font { size: 4.5, anchor: :end, is_bold: true }),
    svg.text(vec2(12.0, 18.8), guide[0], Font { size: 2.8 }),
    svg.text(vec2(12.0, 22.4), guide[1], Font { size: 2.8 }),
  ])
}

// Returns a line such as "1: C · 2: A · 3: D · spare: B".
fn answer_line(puzzle: Puzzle) -> Text {
  var answers =
    List.filled_by(puzzle.answers.size, view => "{view + 1}: {letter_of(puzzle.answers[view])}")
  if puzzle.spare is some(spare) { answers.push("spare: {letter_of(spare)}") }
  answers.join(" · ")
}

// Lays out a card for each view, two to a row.
fn cards(puzzle: Puzzle, scenery: Scenery) -> Html {
  cameras = picture.cameras(puzzle, picture_size)
  stretches = stretch.find_all(puzzle.village)

  var parts = List<Html>()
  for view, own in puzzle.answers {
    corner = vec2(12.0, 30.0) + card_step.times(vec2(F64(view % 2), F64(view / 2)))
    card = Card(puzzle, view, cameras[own])
    parts.push(svg.moved(corner, card.draw(puzzle, scenery, stretches)))
  }

  Html.join(parts)
}

fn Card.new(puzzle: Puzzle, view: Size, camera: Camera) -> Card {
  landmarks = puzzle.village.landmarks
  own = puzzle.answers[view]
  eye = puzzle.spots[own]
  obscured = landmarks.filter(each => sight.is_obscured(landmarks, eye, each))
  numbered = sight.visible_order(landmarks, eye).filter(each => not obscured.has(each))
  Card { view, own, camera, numbered, obscured, reasons: reason.find_all(puzzle, own) }
}

fn Card.draw(self, puzzle: Puzzle, scenery: Scenery, stretches: [Stretch]) -> Html {
  answer = "View {@view + 1} is from {letter_of(@own)}"
  svg.group("card", [
    svg.text(vec2(0.0, -1.4), answer, Font { size: 3.6, is_bold: true }),
    svg.frame("view", Xy.zero(), picture_size, [
      picture.draw(puzzle.village, scenery, @camera, picture_size),
    ]),
    @picture_tags(),
    @draw_map(puzzle, stretches),
    @explain(),
  ])
}

fn Card.is_deciding(self, landmark: Landmark) -> Bool {
  @reasons.any(reason => reason.pair.left == landmark or reason.pair.right == landmark)
}

// A landmark has one number in the picture, on the map and in the list.
fn Card.tag(self, position: Size, middle: Xy) -> Html {
  is_dark = @is_deciding(@numbered[position])
  paint = Paint { fill: if is_dark { svg.ink } else { svg.white }, stroke: svg.ink, width: 0.15 }
  svg.badge(middle, 1.45, "{position + 1}", paint, if is_dark { svg.white } else { svg.ink })
}

fn Card.picture_tags(self) -> Html {
  feet = @numbered.map(landmark => @camera.project(model.above(landmark.middle, 0.0)))
  xs = spread_out(feet.map(foot => foot.x), 3.2)

  var parts = List<Html>()
  for position, foot in feet {
    middle = vec2(xs[position], picture_size.y + 2.2)
    parts.push(svg.line([foot, middle], Paint { stroke: svg.ink, width: 0.12 }))
    parts.push(@tag(position, middle))
  }

  Html.join(parts)
}

// Nudges rising numbers apart, until each is about `gap` or more past the one before.
fn spread_out(take xs: List<F64>, gap: F64) -> List<F64> {
  for _ in 0..30 {
    for i in 1..xs.size {
      push = max(gap - (xs[i] - xs[i - 1]), 0.0) / 2.0
      xs[i - 1] -= push
      xs[i] += push
    }
  }

  xs
}

fn Card.draw_map(self, puzzle: Puzzle, stretches: [Stretch]) -> Html {
  eye = puzzle.spots[@own]
  chart = Chart { size: map_size, up: vec2(F64(-eye.x), F64(-eye.y)).normalize_or_zero() }

  var parts: List<Html> = [chart.ground(puzzle.village), draw_stretches(chart, stretches, eye)]
  for i, reason in @reasons {
    left = chart.place(reason.pair.left.middle)
    along = (chart.place(reason.pair.right.middle) - left).normalize_or_zero().scale(map_size)
    paint = Paint { stroke: reason_colors[i], width: 0.25, dash: 0.9 }
    parts.push(svg.group("swap-line", [svg.line([left - along, left + along], paint)]))
  }

  parts.push(@sight_lines(chart, puzzle.spots.map(point => chart.place(point))))
  for landmark in puzzle.village.landmarks { parts.push(chart.symbol(landmark)) }
  for spot, point in puzzle.spots {
    fill = match @reasons.find_where(reason => reason.rules_out.has(spot)) {
      some(i) => reason_colors[i]
      none => svg.ink
    }

    parts.push(chart.spot(point, spot, if spot == @own { 2.0 } else { 1.6 }, Paint { fill }))
  }

  parts.push(chart.north_arrow(vec2(4.0, map_size - 4.0), 2.8))
  svg.frame("map", vec2(0.0, picture_size.y + 4.4), vec2(map_size, map_size), parts)
}

// The view's own stretch runs from tick to tick, and is wider than its spot's letter, so that even
// the shortest shows.
fn draw_stretches(chart: Chart, stretches: [Stretch], eye: Point) -> Html {
  runs = stretches.map(stretch => stretch.points.map(point => chart.place(point)))
  own = stretches.find_where(stretch => stretch.points.has(eye)) else panic("a spot is on the road")

  var band = copy runs[own], ticks = List<Html>()
  for i in 1..runs.size {
    before = runs[i - 1].last() else panic("a stretch has a point")
    cut = before.mix(runs[i][0], 0.5)
    if i == own { band.insert(0, cut) }
    if i == own + 1 { band.push(cut) }

    across = (runs[i][0] - before).normalize_or_zero().perpendicular().scale(0.9)
    ticks.push(svg.line([cut - across, cut + across], Paint { stroke: svg.faint_ink, width: 0.15 }))
  }

  Html.join([svg.line(band, Paint { stroke: stretch_color, width: 6.0 })] + ticks)
}

// Each line runs through its landmark, to a numbered tag that's beyond the village and clear of
// the spots' letters.
fn Card.sight_lines(self, chart: Chart, letters: [Xy]) -> Html {
  tag_distance = chart.scaled(15_000.0)
  eye = chart.place(@camera.eye)
  ways = @numbered.map(landmark => (chart.place(landmark.middle) - eye).normalize_or_zero())
  angles = spread_out(ways.map(way => way.x.atan2(-way.y)), 3.1 / tag_distance)

  var parts = List<Html>()
  for position, landmark in @numbered {
    end = eye + ways[position].scale(tag_distance - 3.5)
    outward = vec2(angles[position].sin(), -angles[position].cos())
    tag = clear_of(letters, eye + outward.scale(tag_distance), outward)

    line = if @is_deciding(landmark) {
      svg.group("deciding-line", [svg.line([eye, end, tag], Paint { stroke: svg.ink, width: 0.3 })])
    } else {
      svg.line([eye, end, tag], Paint { stroke: svg.faint_ink, width: 0.1 })
    }

    parts.extend([line, @tag(position, tag)])
  }

  Html.join(parts)
}

// Moves a tag outward until it's clear of the letters, or inward if the frame would cut it off
// there.
fn clear_of(letters: [Xy], tag: Xy, outward: Xy) -> Xy {
  beyond = slide(letters, tag, outward)
  fits = [beyond.x, beyond.y].all(at => 1.5 <= at <= map_size - 1.5)
  if fits { beyond } else { slide(letters, tag, outward.scale(-1.0)) }
}

fn slide(letters: [Xy], start: Xy, way: Xy) -> Xy {
  var tag = start
  while letters.any(letter => (letter - tag).length() < 3.1) { tag = tag + way.scale(0.5) }
  tag
}

fn Card.explain(self) -> Html {
  font = Font { size: 2.5 }
  var parts = List<Html>(), at = vec2(picture_size.x + 2.5, 2.4)
  for position, landmark in @numbered {
    parts.push(@tag(position, at + vec2(1.45, -0.85)))
    parts.push(svg.text(at + vec2(4.0, 0.0), landmark.kind.title, font))
    at.y += 3.3
  }

  for each in @obscured {
    parts.push(svg.text(at, "{each.kind.title}: obscured", Font { ..font, color: svg.faint_ink }))
    at.y += 3.3
  }

  at.y = picture_size.y + 7.5
  for i, reason in @reasons {
    verdict = "so it's not {either(reason.rules_out.map(spot => letter_of(spot)))}."
    parts.push(svg.group("reason", [
      svg.text(at, "The {reason.pair.left.kind.title} is left", font),
      svg.text(at + vec2(0.0, 3.0), "of the {reason.pair.right.kind.title},", font),
      svg.text(at + vec2(0.0, 6.0), verdict, Font {
        ..font,
        color: reason_colors[i],
        is_bold: true,
      }),
    ]))
    at.y += 10.8
  }

  Html.join(parts)
}

fn either(letters: [Text]) -> Text {
  require letters.size > 0

  last = letters.size - 1
  if last == 0 { letters[0] } else { "{letters[..last].join(", ")} or {letters[last]}" }
}

expect either(["A"]) == "A" and either(["A", "C", "D"]) == "A, C or D"
expect spread_out([0.0, 1.0, 9.0], 3.0) == [-1.0, 2.0, 9.0]
