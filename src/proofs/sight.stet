// Why it's enough to compare corners: if each corner of one landmark is left of each corner of
// another, then no sight line touches both.
part of sight

proof fn no_line_meets_both(eye: Point, a: Landmark, b: Landmark) {
  require every p in a.corners {
    every q in b.corners { side(eye, toward(eye, p), q) > 0 }
  }

  claim rules.are_apart(eye, a, b)

  // A line that met both would have a corner of each on either side of it.
  prove every way: Way { not (meets(eye, way, a) and meets(eye, way, b)) } by {
    if meets(eye, way, a)
        and meets(eye, way, b)
        and a.corners.first_where(corner => side(eye, way, corner) <= 0) is some(a_left)
        and a.corners.first_where(corner => side(eye, way, corner) >= 0) is some(a_right)
        and b.corners.first_where(corner => side(eye, way, corner) <= 0) is some(b_left)
        and b.corners.first_where(corner => side(eye, way, corner) >= 0) is some(b_right) {
      turning_keeps_order(eye, way, a_left, b_left)
      turning_keeps_order(eye, way, a_left, b_right)
      turning_keeps_order(eye, way, a_right, b_left)
      turning_keeps_order(eye, way, a_right, b_right)
      straddling_pairs_interleave(
        turned(eye, way, a_left),
        turned(eye, way, a_right),
        turned(eye, way, b_left),
        turned(eye, way, b_right),
      )
    }
  }
}

// The step from the eye to the point, on a map that's turned so that `way` is north.
spec fn turned(eye: Point, way: Way, point: Point) -> Way {
  step = toward(eye, point)
  Way { east: side(eye, way, point), north: step.east * way.east + step.north * way.north }
}

spec fn is_clockwise(from: Way, to: Way) -> Bool { to.east * from.north > from.east * to.north }

proof fn turning_keeps_order(eye: Point, way: Way, p: Point, q: Point) {
  require way.east != 0 or way.north != 0
  require side(eye, toward(eye, p), q) > 0

  claim is_clockwise(turned(eye, way, p), turned(eye, way, q))

  // Turning the map only multiplies the amount by a positive number.
  spec from = turned(eye, way, p)
  spec to = turned(eye, way, q)
  prove to.east * from.north - from.east * to.north
    == side(eye, toward(eye, p), q) * (way.east * way.east + way.north * way.north)
}

proof fn straddling_pairs_interleave(a_left: Way, a_right: Way, b_left: Way, b_right: Way) {
  require a_left.east <= 0 <= a_right.east, b_left.east <= 0 <= b_right.east

  claim not (is_clockwise(a_left, b_left) and is_clockwise(a_left, b_right))
    or not (is_clockwise(a_right, b_left) and is_clockwise(a_right, b_right))
}
