// Draws what the traveler sees from a spot.
import markup
import vectors { vec2, vec3 }
import ./camera { Camera }
import ./geometry { Point, angle_between, origin }
import ./landmark { Landmark }
import ./model { Xyz }
import ./palette
import ./puzzle { Puzzle }
import ./scenery { Scenery, Tree }
import ./svg { Paint, Xy, hex }
import ./village { Village, road_width }

// These are shares of the picture: how far down the horizon is, and how much of the way to each
// edge a landmark may reach.
const horizon = 0.66
const reach = 0.94

// Ground that's fewer meters ahead than this is out of the picture.
const nearest_depth = 10.0

// Returns a camera for each spot. They have one lens, the longest that leaves no landmark cut off,
// so that sizes can be compared from view to view.
pub fn cameras(puzzle: Puzzle, size: Xy) -> List<Camera> {
  landmarks = puzzle.village.landmarks
  points = landmarks.flat_map(each => model.faces(each)).flat_map(face => face.points)
  middle = vec2(size.x / 2.0, size.y * horizon)
  aimed = puzzle.spots.map(eye => {
    Camera { eye, forward: facing(landmarks, eye), focal_length: 1.0, middle }
  })

  var widest = 0.0
  for camera in aimed {
    for point in points {
      offset = camera.project(point) - middle
      room = if offset.y < 0.0 { middle.y } else { size.y - middle.y }
      widest = max(widest, max(offset.x.abs() / middle.x, offset.y.abs() / room))
    }
  }

  aimed.map(camera => Camera { ..camera, focal_length: reach / widest })
}

// Returns the direction that's halfway between the leftmost and the rightmost landmark.
fn facing(landmarks: [Landmark], eye: Point) -> Xy {
  var left = F64.infinity(), right = -F64.infinity()
  for corner in landmarks.flat_map(each => each.corners) {
    left = min(left, angle_between(eye, origin, corner))
    right = max(right, angle_between(eye, origin, corner))
  }

  angle = F64(-eye.y).atan2(F64(-eye.x)) - (left + right) / 2.0
  vec2(angle.cos(), angle.sin())
}

pub fn draw(village: Village, scenery: Scenery, camera: Camera, size: Xy) -> Html {
  ground = vec2(0.0, camera.middle.y)
  far_to_near = village.landmarks.sorted_by(each => -camera.eye.squared_distance_to(each.middle))
  Html.join([
    svg.rectangle(Xy.zero(), size, Paint { fill: hex("#e4f1fa") }),
    draw_hills(scenery, 0, camera, Paint { fill: hex("#d0e2e6") }),
    draw_hills(scenery, 1, camera, Paint { fill: hex("#cfe2c8") }),
    svg.rectangle(ground, size - ground, Paint { fill: palette.grass }),
    draw_road(village.road, camera),
    draw_trees(scenery.trees, camera),
    Html.join(far_to_near.map(each => camera.draw(each))),
  ])
}

fn draw_hills(scenery: Scenery, range: Int, camera: Camera, paint: Paint) -> Html {
  ahead = camera.forward.y.atan2(camera.forward.x)
  var outline: List<Xy> = [vec2(0.0, camera.middle.y)]
  for step in -20..=20 {
    across = camera.middle.x * F64(step) / 20.0
    slope = scenery.skyline(range, ahead - across.atan2(camera.focal_length))
    outline.push(camera.middle + vec2(across, -slope * across.hypot(camera.focal_length)))
  }

  outline.push(vec2(2.0 * camera.middle.x, camera.middle.y))
  svg.polygon(outline, paint)
}

fn draw_trees(trees: [Tree], camera: Camera) -> Html {
  var parts = List<Html>()
  for tree in trees.sorted_by(each => -camera.eye.squared_distance_to(each.place)) {
    foot = model.above(tree.place, 0.0)
    if camera.depth(foot) < nearest_depth { continue }

    crown = camera.project(model.above(tree.place, 1.2 + tree.radius / 100.0))
    radius = tree.radius / 100.0 * camera.focal_length / camera.depth(foot)
    if (crown.x - camera.middle.x).abs() > camera.middle.x + radius { continue }

    trunk = Paint { stroke: hex("#b5b493"), width: radius / 4.0 }
    parts.push(svg.line([camera.project(foot), crown], trunk))
    parts.push(svg.circle(crown, radius, Paint { fill: palette.leaves(tree.tint) }))
  }

  Html.join(parts)
}

// Draws the parts of the road that are ahead of the camera.
fn draw_road(road: [Point], camera: Camera) -> Html {
  middles = road.map(point => model.above(point, 0.0))
  var parts = List<Html>()
  for run in middles.split_where(point => camera.depth(point) < nearest_depth) {
    var left = List<Xy>(), right = List<Xy>()
    for i in 1..run.size {
      side = verge(run[i - 1], run[i])
      left.push(camera.project(run[i] + side))
      right.push(camera.project(run[i] - side))
    }

    paint = Paint { fill: palette.road, stroke: palette.road_edge, width: 0.06 }
    if not left.is_empty() { parts.push(svg.polygon(left + right.reversed(), paint)) }
  }

  Html.join(parts)
}

// Returns the step from the middle of the road to its left edge.
fn verge(from: Xyz, to: Xyz) -> Xyz {
  vec3(from.y - to.y, to.x - from.x, 0.0).normalize_or_zero().scale(road_width / 200.0)
}
