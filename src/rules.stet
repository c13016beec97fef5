// The words that the claims are written in. They say what a traveler sees in terms of sight lines,
// and never run.
//
// Nothing here may call the code that it judges, or read its tables, however alike they look. One
// slip would then change both the check and the claim about it.
import ./geometry { Point }
import ./landmark { Landmark }

// A direction on the map, as a step of any length.
pub spec data Way { east: Int, north: Int }

pub spec fn toward(eye: Point, target: Point) -> Way {
  Way { east: target.x - eye.x, north: target.y - eye.y }
}

// This is positive if the point is on the right of someone at `eye` who looks along `way`, negative
// if it's on their left, and 0 if it's on the line.
pub spec fn side(eye: Point, way: Way, point: Point) -> Int {
  toward(eye, point).east * way.north - toward(eye, point).north * way.east
}

// Whether the straight line through `eye` touches the ground that the landmark stands on.
pub spec fn meets(eye: Point, way: Way, landmark: Landmark) -> Bool {
  (way.east != 0 or way.north != 0)
    and (any corner in landmark.corners { side(eye, way, corner) <= 0 })
    and (any corner in landmark.corners { side(eye, way, corner) >= 0 })
}

// Whether no sight line at all touches both landmarks.
pub spec fn are_apart(eye: Point, a: Landmark, b: Landmark) -> Bool {
  every way: Way { not (meets(eye, way, a) and meets(eye, way, b)) }
}

spec fn is_fence(landmark: Landmark) -> Bool { landmark.kind is :picket_fence | :rail_fence }

spec fn squared_length(way: Way) -> Int { way.east * way.east + way.north * way.north }

// A building blocks anything that's further away, and a fence blocks only another fence.
pub spec fn may_block(eye: Point, front: Landmark, back: Landmark) -> Bool {
  squared_length(toward(eye, front.middle)) < squared_length(toward(eye, back.middle))
    and if is_fence(front) { is_fence(back) }
}

// Whether no sight line to any part of the landmark is blocked.
pub spec fn is_in_full_view(landmarks: [Landmark], eye: Point, landmark: Landmark) -> Bool {
  every other in landmarks {
    if may_block(eye, other, landmark) { are_apart(eye, other, landmark) }
  }
}

// Whether the sight line to the landmark's middle is blocked.
pub spec fn is_hidden(landmarks: [Landmark], eye: Point, landmark: Landmark) -> Bool {
  any other in landmarks {
    may_block(eye, other, landmark) and meets(eye, toward(eye, landmark.middle), other)
  }
}

pub spec fn hidden_count(landmarks: [Landmark], eye: Point) -> Int {
  landmarks.count(each => is_hidden(landmarks, eye, each))
}

// Whether someone who looks at `a` has `b` on their right.
pub spec fn sees_in_order(eye: Point, a: Landmark, b: Landmark) -> Bool {
  side(eye, toward(eye, a.middle), b.middle) > 0
}

// Whether every pair of landmarks, hidden or not, runs the same way from both places.
pub spec fn keeps_order(landmarks: [Landmark], here: Point, there: Point) -> Bool {
  every a in landmarks {
    every b in landmarks { sees_in_order(here, a, b) == sees_in_order(there, a, b) }
  }
}

// Whether a reader who has the view from `eye` would find the same order at `spot` on the map. They
// trust only the landmarks that are in full view.
pub spec fn matches(landmarks: [Landmark], eye: Point, spot: Point) -> Bool {
  every a in landmarks {
    every b in landmarks {
      if is_in_full_view(landmarks, eye, a)
          and is_in_full_view(landmarks, eye, b)
          and sees_in_order(eye, a, b) {
        sees_in_order(spot, a, b)
      }
    }
  }
}

// Whether `a` is left of `b` from `here`, and right of it from `there`.
pub spec fn is_swapped(here: Point, there: Point, a: Landmark, b: Landmark) -> Bool {
  sees_in_order(here, a, b) and sees_in_order(there, b, a)
}

// Whether both landmarks are in full view, with daylight between them.
pub spec fn stand_clear(landmarks: [Landmark], eye: Point, a: Landmark, b: Landmark) -> Bool {
  is_in_full_view(landmarks, eye, a) and is_in_full_view(landmarks, eye, b) and are_apart(eye, a, b)
}

// Whether the pair is swapped, and nobody could miss it from either place.
pub spec fn is_evidence(
  landmarks: [Landmark],
  here: Point,
  there: Point,
  a: Landmark,
  b: Landmark,
) -> Bool {
  is_swapped(here, there, a, b)
    and stand_clear(landmarks, here, a, b)
    and stand_clear(landmarks, there, b, a)
}

pub spec fn has_evidence(landmarks: [Landmark], here: Point, there: Point) -> Bool {
  any a in landmarks {
    any b in landmarks { is_evidence(landmarks, here, there, a, b) }
  }
}

pub spec fn evidence_count(landmarks: [Landmark], here: Point, there: Point) -> Int {
  landmarks.sum(a => landmarks.count(b => is_evidence(landmarks, here, there, a, b)))
}

// Whether `a` is left of `b` from `here`, but not from `there`.
pub spec fn loses_order(here: Point, there: Point, a: Landmark, b: Landmark) -> Bool {
  sees_in_order(here, a, b) and not sees_in_order(there, a, b)
}

pub spec fn lost_pair_count(landmarks: [Landmark], here: Point, there: Point) -> Int {
  landmarks.sum(a => landmarks.count(b => loses_order(here, there, a, b)))
}

// Whether the landmarks at `i` and `j` are swapped, and every other pair keeps its order.
pub spec fn is_only_swap(landmarks: [Landmark], here: Point, there: Point, i: Int, j: Int) -> Bool {
  0 <= i < landmarks.size
    and 0 <= j < landmarks.size
    and is_swapped(here, there, landmarks[i], landmarks[j])
    and every k, a in landmarks {
      every l, b in landmarks {
        (k == i and l == j)
          or (k == j and l == i)
          or sees_in_order(here, a, b) == sees_in_order(there, a, b)
      }
    }
}

// Whether the two views show every landmark, and differ by one swapped pair and nothing else.
pub spec fn differ_by_one_swap(landmarks: [Landmark], here: Point, there: Point) -> Bool {
  (every each in landmarks { not is_hidden(landmarks, here, each) })
    and (every each in landmarks { not is_hidden(landmarks, there, each) })
    and any i in 0..landmarks.size {
      any j in 0..landmarks.size { is_only_swap(landmarks, here, there, i, j) }
    }
}

pub spec fn are_all_different(landmarks: [Landmark]) -> Bool {
  every i, a in landmarks {
    every j, b in landmarks { i == j or a.kind != b.kind }
  }
}
