// Draws the village from above.
import markup
import math { tau }
import vectors { vec2 }
import ./geometry { Point }
import ./landmark { Landmark }
import ./palette
import ./puzzle { letter_of }
import ./scenery { Tree }
import ./svg { Font, Paint, Xy }
import ./village { Village, road_width }

// A map is this many centimeters across.
const ground_width = 20_400.0

// A square map with sides of `size`. `up` is the direction on the ground that runs up the page.
pub data Chart { size: F64, up: Xy = Xy { x: 0.0, y: 1.0 } }

// Returns the length on paper of so many centimeters on the ground.
pub fn Chart.scaled(self, length: F64) -> F64 { length * @size / ground_width }

pub fn Chart.place(self, point: Point) -> Xy {
  ground = vec2(F64(point.x), F64(point.y))
  vec2(@size / 2.0 + @scaled(ground.cross(@up)), @size / 2.0 - @scaled(ground.dot(@up)))
}

pub fn Chart.ground(self, village: Village) -> Html {
  road = village.road.map(point => @place(point))
  Html.join([
    svg.rectangle(Xy.zero(), vec2(@size, @size), Paint { fill: palette.grass }),
    svg.line(road, Paint { stroke: palette.road_edge, width: @scaled(road_width) + 0.4 }),
    svg.line(road, Paint { stroke: palette.road, width: @scaled(road_width) }),
  ])
}

pub fn Chart.tree(self, tree: Tree) -> Html {
  paint = Paint { fill: palette.leaves(tree.tint), stroke: palette.grass }
  svg.circle(@place(tree.place), @scaled(tree.radius), paint)
}

// Draws the landmark's outline, with marks that tell it from the others without color.
pub fn Chart.symbol(self, landmark: Landmark) -> Html {
  corners = landmark.corners.map(corner => @place(corner))
  middle = @place(landmark.middle)
  pen = Paint { stroke: svg.ink, width: @scaled(30.0) }
  blank = Paint { ..pen, fill: svg.white }

  marks: List<Html> = match landmark.kind {
    :church_tower => corners.map(corner => svg.line([corner, middle], pen))
    :clock_tower | :round_tower => [svg.circle(middle, @scaled(140.0), blank)]
    :red_barn => {
      [svg.line([corners[0].mix(corners[3], 0.5), corners[1].mix(corners[2], 0.5)], pen)]
    }
    :thatched_barn => {
      west = corners[0].mix(corners[3], 0.5).mix(middle, 0.55)
      east = corners[1].mix(corners[2], 0.5).mix(middle, 0.55)
      [
        svg.line([corners[0], west, east, corners[1]], pen),
        svg.line([corners[3], west, east, corners[2]], pen),
      ]
    }
    :picket_fence => posts(corners, 4).map(post => svg.circle(post, @scaled(55.0), blank))
    :rail_fence => {
      posts(corners, 2).map(post => svg.circle(post, @scaled(65.0), Paint { fill: svg.ink }))
    }
  }

  outline = svg.polygon(corners, Paint { ..pen, fill: palette.color_of(landmark.kind) })
  svg.group(landmark.kind.name, [outline, Html.join(marks)])
}

fn posts(corners: [Xy], per_side: Size) -> List<Xy> {
  var places = List<Xy>()
  for i, corner in corners {
    next = corners[(i + 1) % corners.size]
    for step in 0..per_side { places.push(corner.mix(next, F64(step) / F64(per_side))) }
  }

  places
}

// A label should be this much nearer to its own landmark than to any other.
const label_lead = 0.8

// Names each landmark, on whichever side of it has the most room. A side where the name could be
// taken for another landmark's is a last resort.
pub fn Chart.labels(self, landmarks: [Landmark]) -> Html {
  font = Font { size: 2.7, anchor: :middle }
  var taken = landmarks.map(landmark => @place(landmark.middle)), parts = List<Html>()
  for landmark in landmarks {
    middle = @place(landmark.middle)
    others = taken.filter(place => place != middle)
    sides = List.filled_by(8, i => label_place(@symbol_reach(landmark), middle, F64(i) * tau / 8.0))
    best = sides.max_by(
      side => (min(@lead_at(side, landmark, landmarks), label_lead), room_at(side, others))
    ) else panic("there are eight sides")
    taken.push(best)

    for row, word in landmark.kind.title.split(' ').list() {
      parts.push(svg.text(baseline(best, row), word, font))
    }
  }

  svg.group("labels", parts)
}

fn baseline(label: Xy, row: Int) -> Xy { label + vec2(0.0, -0.5 + 2.7 * F64(row)) }

// Returns how much nearer a label at this place is to its own landmark than to any other.
fn Chart.lead_at(self, label: Xy, own: Landmark, landmarks: [Landmark]) -> F64 {
  var nearest_other = F64.infinity()
  for other in landmarks {
    if other != own {
      nearest_other = min(nearest_other, @gap(label, own.kind.title, other))
    }
  }

  nearest_other - @gap(label, own.kind.title, own)
}

// Returns the space between a label's words and a landmark's outline. A letter is about 1.3 mm wide
// and 2 mm tall.
fn Chart.gap(self, label: Xy, title: Str, landmark: Landmark) -> F64 {
  outline = posts(landmark.corners.map(corner => @place(corner)), 4)
  var least = F64.infinity()
  for row, word in title.split(' ').list() {
    middle = baseline(label, row) - vec2(0.0, 1.0)
    half = vec2(0.65 * F64(word.size), 1.0)
    for point in outline {
      beyond = (point - middle).map(length => length.abs()) - half
      least = min(least, beyond.map(length => max(length, 0.0)).length())
    }
  }

  least
}

fn Chart.symbol_reach(self, landmark: Landmark) -> F64 {
  @scaled(F64(landmark.middle.squared_distance_to(landmark.corners[0])).sqrt())
}

// A label is two short lines, so it's wider than it's tall. It goes further out on a diagonal,
// where its corner points at the symbol.
fn label_place(reach: F64, middle: Xy, angle: F64) -> Xy {
  push = 1.0 + 0.2 * (2.0 * angle).sin().abs()
  middle + vec2((reach + 5.2) * angle.cos(), (reach + 3.4) * angle.sin()).scale(push)
}

fn room_at(place: Xy, others: [Xy]) -> F64 {
  others.map(other => (other - place).length()).min_by(distance => distance) else F64.infinity()
}

pub fn Chart.spot(self, point: Point, spot: Size, radius: F64, paint: Paint) -> Html {
  svg.group("spot", [svg.badge(@place(point), radius, letter_of(spot), paint, svg.white)])
}

pub fn Chart.north_arrow(self, middle: Xy, radius: F64) -> Html {
  north = vec2(-@up.x, -@up.y).scale(radius)
  across = north.perpendicular().scale(0.3)
  needle = [
    middle + north.scale(0.1),
    middle - north.scale(0.8) + across,
    middle - north.scale(0.55),
    middle - north.scale(0.8) - across,
  ]
  font = Font { size: radius * 0.65, anchor: :middle, is_bold: true }
  Html.join([
    svg.circle(middle, radius * 1.05, Paint { fill: svg.white, stroke: svg.faint_ink }),
    svg.polygon(needle, Paint { fill: svg.ink }),
    svg.text(middle + north.scale(0.52) + vec2(0.0, radius * 0.23), "N", font),
  ])
}

pub fn Chart.scale_bar(self, start: Xy) -> Html {
  ten_meters = vec2(@scaled(1000.0), 1.0)
  var parts = List.filled_by(3, i => {
    paint = Paint { fill: if i == 1 { svg.white } else { svg.ink }, stroke: svg.ink }
    svg.rectangle(start + vec2(ten_meters.x * F64(i), 0.0), ten_meters, paint)
  })

  parts.push(svg.text(start + vec2(ten_meters.x * 3.0 + 1.2, 1.4), "30 m", Font { size: 2.6 }))
  plate = svg.rectangle(start - vec2(1.5, 1.8), vec2(ten_meters.x * 3.0 + 10.0, 4.6), Paint {
    fill: svg.white,
    stroke: svg.faint_ink,
  })

  Html.join([plate] + parts)
}

test "north is up and east is right, until the map is turned" {
  north_east = Point { x: 2000, y: 4000 }
  expect Chart { size: 102.0 }.place(north_east) == vec2(61.0, 31.0)
  expect Chart { size: 102.0, up: vec2(1.0, 0.0) }.place(north_east) == vec2(31.0, 41.0)
}
