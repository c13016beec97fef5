// Builds each landmark out of flat faces. Lengths here are in meters, and z is up.
//
// The walls stand on the landmark's corners and nothing overhangs them, so a picture shows just the
// outline that the puzzle was checked with.
import colors { Color }
import math { tau }
import vectors { Vec3, vec3 }
import ./geometry { Point }
import ./landmark { Landmark }
import ./palette
import ./svg { hex }

pub type Xyz = Vec3<F64>

// The points run anticlockwise when the face is seen from outside. A face that's listed later is
// painted over an earlier one. Only a fence's faces can be seen from behind.
pub data Face { points: List<Xyz>, color: Color }

pub fn Face.outward(self) -> Xyz {
  (@points[1] - @points[0]).cross(@points[2] - @points[1]).normalize_or_zero()
}

pub fn above(point: Point, height: F64) -> Xyz {
  vec3(F64(point.x) / 100.0, F64(point.y) / 100.0, height)
}

const dark = hex("#4a3c32")
const cream = hex("#fbf5e4")

pub fn faces(landmark: Landmark) -> List<Face> {
  corners = landmark.corners.map(corner => above(corner, 0.0))
  walls = List.filled_by(corners.size, i => {
    Wall { left: corners[i], right: corners[(i + 1) % corners.size] }
  })

  color = palette.color_of(landmark.kind)

  match landmark.kind {
    :church_tower => walls.flat_map(wall => church_side(wall, above(landmark.middle, 16.0), color))
    :clock_tower => walls.flat_map(wall => clock_side(wall, above(landmark.middle, 14.0), color))
    :round_tower => List.filled_by(8, i => round_side(walls[i], i, color)).join([])
    :red_barn => red_barn(walls, color)
    :thatched_barn => thatched_barn(walls, color)
    :picket_fence => [Face { points: corners, color }] + walls.flat_map(wall => pickets(wall))
    :rail_fence => [Face { points: corners, color }] + walls.flat_map(wall => rails(wall))
  }
}

// The foot of a wall, as it's seen from outside.
data Wall { left: Xyz, right: Xyz }

fn Wall.half(self) -> F64 { (@right - @left).length() / 2.0 }

// `across` is measured to the right from the wall's middle.
fn Wall.at(self, across: F64, height: F64) -> Xyz {
  @left.mix(@right, 0.5 + across / @half() / 2.0) + vec3(0.0, 0.0, height)
}

fn Wall.shape(self, outline: [(F64, F64)], color: Color) -> Face {
  Face { points: outline.map(((across, height)) => @at(across, height)), color }
}

fn Wall.panel(self, across: F64, half: F64, bottom: F64, top: F64, color: Color) -> Face {
  left = across - half
  right = across + half
  @shape([(left, bottom), (right, bottom), (right, top), (left, top)], color)
}

fn Wall.whole(self, top: F64, color: Color) -> Face { @panel(0.0, @half(), 0.0, top, color) }

// A panel with a pointed top.
fn Wall.pointed(self, across: F64, half: F64, bottom: F64, top: F64, color: Color) -> Face {
  left = across - half
  right = across + half
  shoulder = top - half * 1.1
  @shape(
    [(left, bottom), (right, bottom), (right, shoulder), (across, top), (left, shoulder)],
    color,
  )
}

// The slope from the top of the wall to a peak, or to a ridge that's given from right to left.
fn Wall.roof(self, eaves: F64, ridge: [Xyz], color: Color) -> Face {
  Face { points: [@at(-@half(), eaves), @at(@half(), eaves)] + ridge, color }
}

fn church_side(wall: Wall, peak: Xyz, color: Color) -> List<Face> {
  [
    wall.whole(8.5, cream),
    wall.pointed(0.0, 0.7, 4.6, 7.6, dark),
    wall.pointed(0.0, 0.45, 1.2, 3.2, dark),
    wall.roof(8.5, [peak], color),
  ]
}

fn clock_side(wall: Wall, peak: Xyz, color: Color) -> List<Face> {
  dial = List.filled_by(16, i => {
    angle = tau * F64(i) / 16.0
    (1.65 * angle.cos(), 9.4 + 1.65 * angle.sin())
  })

  hands = [(-0.12, 9.28), (0.9, 9.28), (0.9, 9.52), (0.12, 9.52), (0.12, 10.7), (-0.12, 10.7)]
  [
    wall.whole(11.6, hex("#e5a56b")),
    wall.shape(dial, svg.white),
    wall.shape(hands, svg.ink),
    wall.panel(0.0, 0.4, 3.2, 5.4, dark),
    wall.roof(11.6, [peak], color),
  ]
}

fn round_side(wall: Wall, side: Int, color: Color) -> List<Face> {
  edge = wall.half()
  notch = edge * 0.45
  foot = [(-edge, 0.0), (edge, 0.0), (edge, 11.5), (notch, 11.5)]
  battlement = [(notch, 10.3), (-notch, 10.3), (-notch, 11.5), (-edge, 11.5)]
  sill = if side % 2 == 0 { 6.8 } else { 3.0 }
  [wall.shape(foot[..] + battlement, color), wall.panel(0.0, 0.25, sill, sill + 1.7, dark)]
}

fn red_barn(walls: [Wall], color: Color) -> List<Face> {
  ridge = [walls[1].at(0.0, 7.4), walls[3].at(0.0, 7.4)]
  var built: List<Face> = [
    walls[0].roof(3.8, ridge, palette.mix(color, dark, 0.45)),
    walls[2].roof(3.8, ridge.reversed(), palette.mix(color, dark, 0.45)),
  ]

  for i, wall in walls {
    if i % 2 == 0 {
      built.push(wall.whole(3.8, color))
      for across in [-2.8, 0.0, 2.8] { built.push(wall.panel(across, 0.55, 1.6, 2.8, cream)) }
    } else {
      edge = wall.half()
      built.push(
        wall.shape([(-edge, 0.0), (edge, 0.0), (edge, 3.8), (0.0, 7.4), (-edge, 3.8)], color)
      )
      built.push(wall.panel(0.0, 1.5, 0.0, 3.0, cream))
      built.push(wall.shape([(-1.5, 0.0), (1.5, 0.0), (0.0, 1.5)], cream))
      built.push(wall.shape([(0.0, 1.5), (1.5, 3.0), (-1.5, 3.0)], cream))
      built.push(wall.panel(0.0, 0.5, 4.2, 5.3, cream))
    }
  }

  built
}

fn thatched_barn(walls: [Wall], color: Color) -> List<Face> {
  ridge = [walls[0].at(2.1, 6.8), walls[0].at(-2.1, 6.8)].map(point => {
    point + (walls[1].right - walls[1].left).scale(0.5)
  })

  var built: List<Face> = [
    walls[0].roof(2.8, ridge, color),
    walls[1].roof(2.8, ridge[..1], color),
    walls[2].roof(2.8, ridge.reversed(), color),
    walls[3].roof(2.8, ridge[1..], color),
  ]

  for i, wall in walls {
    built.push(wall.whole(2.8, cream))
    for side in [-0.55, 0.55] {
      built.push(wall.panel(side * wall.half(), 0.1, 0.0, 2.8, dark))
    }

    if i % 2 == 0 { built.push(wall.panel(0.0, 1.1, 0.0, 2.3, dark)) }
  }

  built
}

fn pickets(wall: Wall) -> List<Face> {
  var built: List<Face> = [wall.panel(0.0, wall.half(), 0.7, 1.05, svg.white)]
  count = wall.half().round().to_int() else panic("a wall's length is finite")
  for i in -count..=count by 2 {
    built.push(wall.pointed((wall.half() - 0.36) * F64(i) / F64(count), 0.36, 0.0, 2.4, svg.white))
  }

  built
}

fn rails(wall: Wall) -> List<Face> {
  wood = hex("#8a5a2b")
  reach = wall.half() - 0.22
  [0.7, 1.6].map(height => wall.panel(0.0, wall.half(), height, height + 0.3, wood))
    + [-reach, 0.0, reach].map(across => wall.panel(across, 0.22, 0.0, 2.4, wood))
}

test "a model stays inside its corners, and reaches each of them" (kind: landmark.Kind, turn: u8) {
  built = Landmark(kind, Point { x: 300, y: -700 }, F64(turn))
  points = faces(built).flat_map(face => face.points)
  for i, corner in built.corners {
    from = above(corner, 0.0)
    side = above(built.corners[(i + 1) % built.corners.size], 0.0) - from
    expect points.all(point => side.xy().cross((point - from).xy()) > -0.001)
    expect points.any(point => (point - from).length() < 0.001)
  }
}

test "a model has its own color from the map, and its family's height" {
  kind = each(landmark.Kind.all)
  built = faces(Landmark(kind, geometry.origin, 0.0))
  expect landmark.Kind.all.filter(other => built.any(face => face.color == palette.color_of(other)))
    == [kind]

  top = built.flat_map(face => face.points).map(point => point.z).max_by(z => z) else 0.0
  expect match kind.family {
    :tower => top > 10.0
    :barn => 6.0 < top < 8.0
    :fence => 1.0 < top < 2.5
  }
}
