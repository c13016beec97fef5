// The words that the claims are written in. They say what a traveler sees in terms of sight lines,
// and never run.
//
// Nothing here may call the code that it judges, or read its tables, however alike they look. One
// slip would then change both the check and the claim about it.
import ./geometry { Point }
import ./landmark { Landmark }

// A direction on the map, as a step of any length.
pub spec data Way { east: Int, north: Int }

pub spec fn toward(eye: Point, target: Point) -> Way {
  Way { east: target.x - eye.x, north: target.y - eye.y }
}

// This is positive if the point is on the right of someone at `eye` who looks along `way`, negative
// if it's on their left, and 0 if it's on the line.
pub spec fn side(eye: Point, way: Way, point: Point) -> Int {
  toward(eye, point).east * way.north - toward(eye, point).north * way.east
}

// Whether the straight line through `eye` touches the ground that the landmark stands on.
pub spec fn meets(eye: Point, way: Way, landmark: Landmark) -> Bool {
  (way.east != 0 or way.north != 0)
    and (any corner in landmark.corners { side(eye, way, corner) <= 0 })
    and (any corner in landmark.corners { side(eye, way, corner) >= 0 })
}

// Whether no sight line at all touches both landmarks.
pub spec fn are_apart(eye: Point, a: Landmark, b: Landmark) -> Bool {
  every way: Way { not (meets(eye, way, a) and meets(eye, way, b)) }
}

spec fn is_fence(landmark: Landmark) -> Bool { landmark.kind is :picket_fence | :rail_fence }

spec fn squared_length(way: Way) -> Int { way.east * way.east + way.north * way.north }

// A building blocks anything that's further away, and a fence blocks only another fence.
pub spec fn may_block(eye: Point, front: Landmark, back: Landmark) -> Bool {
  squared_length(toward(eye, front.middle)) < squared_length(toward(eye, back.middle))
    and if is_fence(front) { is_fence(back) }
}

// Whether no sight line to any part of the landmark is blocked.
pub spec fn is_uncovered(landmarks: [Landmark], eye: Point, landmark: Landmark) -> Bool {
  every other in landmarks {
    if may_block(eye, other, landmark) { are_apart(eye, other, landmark) }
  }
}

// Whether the sight line to the landmark's middle is blocked.
pub spec fn is_obscured(landmarks: [Landmark], eye: Point, landmark: Landmark) -> Bool {
  any other in landmarks {
    may_block(eye, other, landmark) and meets(eye, toward(eye, landmark.middle), other)
  }
}

// Whether someone who looks at `a` has `b` on their right.
pub spec fn sees_in_order(eye: Point, a: Landmark, b: Landmark) -> Bool {
  side(eye, toward(eye, a.middle), b.middle) > 0
}
