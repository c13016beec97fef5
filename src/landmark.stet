// The things that a traveler steers by, and the ground that each stands on.
import math { tau }
import ./geometry { Point }

pub type Family = tower | barn | fence

// Sizes are in centimeters.
pub type Plan = rectangle(length: F64, width: F64) | octagon(radius: F64)

// A village has at most one of each kind, so that a reader can tell them all apart.
pub table Kind  | title: Str      | family: Family | plan: Plan {
  church_tower  | "church tower"  | :tower         | :rectangle(460.0, 460.0)
  clock_tower   | "clock tower"   | :tower         | :rectangle(460.0, 460.0)
  round_tower   | "round tower"   | :tower         | :octagon(300.0)
  red_barn      | "red barn"      | :barn          | :rectangle(950.0, 650.0)
  thatched_barn | "thatched barn" | :barn          | :rectangle(950.0, 650.0)
  picket_fence  | "picket fence"  | :fence         | :rectangle(800.0, 600.0)
  rail_fence    | "rail fence"    | :fence         | :rectangle(800.0, 700.0)
}

// The corners run anticlockwise, and a rectangle's first side is a long one.
pub data Landmark { kind: Kind, middle: Point, corners: List<Point> }

// `heading` is the direction of the long sides, in radians anticlockwise of east.
pub fn Landmark.new(kind: Kind, middle: Point, heading: F64) -> Landmark {
  corners: List<Point> = match kind.plan {
    :rectangle(length, width) => {
      reach = length.hypot(width) / 2.0
      slant = width.atan2(length)
      angles = [tau / 2.0 + slant, -slant, slant, tau / 2.0 - slant]
      angles.map(angle => middle.moved(reach, heading + angle))
    }
    :octagon(radius) => List.filled_by(8, i => middle.moved(radius, heading + tau * F64(i) / 8.0))
  }

  Landmark { kind, middle, corners }
}

test "a barn's corners run anticlockwise, starting along a long side" {
  barn = Landmark(:red_barn, Point { x: 1000, y: 0 }, 0.0)
  expect barn.corners.map(corner => (corner.x, corner.y))
    == [(525, -325), (1475, -325), (1475, 325), (525, 325)]
}

test "a kind's title and family go with its name" {
  kind = each(Kind.all)
  expect kind.title == kind.name.replace("_", " ") and kind.name.ends_with(kind.family.name)
}
