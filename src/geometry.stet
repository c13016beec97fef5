// Places on the map. They're whole centimeters, so that left and right are decided exactly.

pub type Coordinate = Int where -20_000 <= it <= 20_000

// The middle of the village is (0, 0). x runs east, and y runs north.
pub data Point { x: Coordinate, y: Coordinate }

pub const origin = Point { x: 0, y: 0 }

// Returns the point at this distance, in the direction that's `angle` radians anticlockwise of
// east.
pub fn Point.moved(self, distance: F64, angle: F64) -> Point {
  Point {
    x: @x + nearest_whole(distance * angle.cos()),
    y: @y + nearest_whole(distance * angle.sin()),
  }
}

fn nearest_whole(length: F64) -> Int { length.round().to_int() else panic("a length is finite") }

pub fn Point.squared_distance_to(self, other: Point) -> Int {
  (other.x - @x) * (other.x - @x) + (other.y - @y) * (other.y - @y)
}

pub fn Point.is_within(self, distance: Coordinate, other: Point) -> Bool {
  @squared_distance_to(other) <= distance * distance
}

// Whether someone at `eye` who faces the two points sees `a` to the left of `b`.
pub fn is_left_of(eye: Point, a: Point, b: Point) -> Bool {
  (a.x - eye.x) * (b.y - eye.y) < (a.y - eye.y) * (b.x - eye.x)
}

// Returns how far someone at `eye` turns to the right to look from `a` to `b`, in radians.
pub fn angle_between(eye: Point, a: Point, b: Point) -> F64 {
  across = (a.y - eye.y) * (b.x - eye.x) - (a.x - eye.x) * (b.y - eye.y)
  along = (a.x - eye.x) * (b.x - eye.x) + (a.y - eye.y) * (b.y - eye.y)
  F64(across).atan2(F64(along))
}

// Facing north, west is on the left.
pub proof fn west_is_left_when_facing_north(eye: Point, a: Point, b: Point) {
  require a.y == b.y, a.y > eye.y

  claim is_left_of(eye, a, b) == (a.x < b.x)
}

pub proof fn left_is_never_also_right(eye: Point, a: Point, b: Point) {
  claim not (is_left_of(eye, a, b) and is_left_of(eye, b, a))
}

test "two points change sides when you walk round them, and have no order when in line" {
  west = Point { x: -100, y: 0 }
  east = Point { x: 100, y: 0 }
  expect is_left_of(Point { x: 0, y: -500 }, west, east)
  expect is_left_of(Point { x: 0, y: 500 }, east, west)

  in_line = Point { x: 500, y: 0 }
  expect not is_left_of(in_line, west, east) and not is_left_of(in_line, east, west)
}

test "the angle is positive when the first point is on the left" (eye: Point, a: Point, b: Point) {
  if is_left_of(eye, a, b) { expect angle_between(eye, a, b) > 0.0 }
  if is_left_of(eye, b, a) { expect angle_between(eye, a, b) < 0.0 }
}
