// What a traveler can see from a place on the map, and what tells two places apart.
//
// A landmark is *hidden* if its middle is blocked, and otherwise it's *visible*. It's *obscured* if
// it's hidden or mostly covered, and it's *in full view* if no part of it is blocked.
part proofs/sight

import ./geometry { Point, angle_between, is_left_of }
import ./landmark { Landmark }
import ./rules { Way, meets, side, toward }

pub data Pair { left: Landmark, right: Landmark }

// A fence is low and full of gaps, so the only thing that it can hide is another fence.
fn can_hide(eye: Point, front: Landmark, back: Landmark) -> Bool {
  claim result == rules.may_block(eye, front, back)

  (front.kind.family != :fence or back.kind.family == :fence)
    and eye.squared_distance_to(front.middle) < eye.squared_distance_to(back.middle)
}

// Whether there's daylight between the two, with all of `a` to the left of all of `b`.
pub fn is_wholly_left_of(eye: Point, a: Landmark, b: Landmark) -> Bool {
  claim if result { rules.are_apart(eye, a, b) } by { no_line_meets_both(eye, a, b) }

  a.corners.all(p => b.corners.all(q => is_left_of(eye, p, q)))
}

// Whether nothing stands in front of any part of the landmark. Heights are left out, so a tower
// that rises behind a barn isn't in full view.
pub fn is_in_full_view(landmarks: [Landmark], eye: Point, landmark: Landmark) -> Bool {
  claim if result { rules.is_in_full_view(landmarks, eye, landmark) }

  landmarks.all(other => {
    not can_hide(eye, other, landmark)
      or is_wholly_left_of(eye, other, landmark)
      or is_wholly_left_of(eye, landmark, other)
  })
}

// Whether something stands on the sight line to the landmark's middle.
pub fn is_hidden(landmarks: [Landmark], eye: Point, landmark: Landmark) -> Bool {
  claim result == rules.is_hidden(landmarks, eye, landmark)

  landmarks.any(other => {
    can_hide(eye, other, landmark)
      and not other.corners.all(corner => is_left_of(eye, corner, landmark.middle))
      and not other.corners.all(corner => is_left_of(eye, landmark.middle, corner))
  })
}

// Whether too little of the landmark shows for the key to number it.
pub fn is_obscured(landmarks: [Landmark], eye: Point, landmark: Landmark) -> Bool {
  is_hidden(landmarks, eye, landmark) or is_mostly_covered(landmarks, eye, landmark)
}

// Whether buildings stand in front of more than two thirds of the landmark's width. Its middle may
// still be in a slit between two of them.
pub fn is_mostly_covered(landmarks: [Landmark], eye: Point, landmark: Landmark) -> Bool {
  own = span(eye, landmark.middle, landmark)
  fronts = landmarks
    .filter(other => other.kind.family != :fence and can_hide(eye, other, landmark))
    .map(other => span(eye, landmark.middle, other))

  var covered = 0.0, reached = own.left
  for front in fronts.sorted_by(each => each.left) {
    covered += max(min(front.right, own.right) - max(front.left, reached), 0.0)
    reached = max(reached, front.right)
  }

  covered > (own.right - own.left) * 2.0 / 3.0
}

// A landmark's two edges, in radians to the right of where you're looking.
data Span { left: F64, right: F64 }

fn span(eye: Point, ahead: Point, landmark: Landmark) -> Span {
  var edges = Span { left: F64.infinity(), right: -F64.infinity() }
  for corner in landmark.corners {
    bearing = angle_between(eye, ahead, corner)
    edges = Span { left: min(edges.left, bearing), right: max(edges.right, bearing) }
  }

  edges
}

// Returns the landmarks that aren't hidden, from left to right.
pub fn visible_order(landmarks: [Landmark], eye: Point) -> List<Landmark> {
  claim is_permutation(result, landmarks.filter(each => not rules.is_hidden(landmarks, eye, each)))

  claim result.size == landmarks.size - rules.hidden_count(landmarks, eye)

  var visible = landmarks.filter(landmark => not is_hidden(landmarks, eye, landmark))
  visible.sort_with((a, b) => is_left_of(eye, a.middle, b.middle))
  visible
}

pub fn is_swapped(here: Point, there: Point, left: Landmark, right: Landmark) -> Bool {
  claim result == rules.is_swapped(here, there, left, right)

  is_left_of(here, left.middle, right.middle) and is_left_of(there, right.middle, left.middle)
}

// Counts the pairs of landmarks, hidden or not, that run left to right from `here` but not from
// `there`. That includes a pair that's in line from `there`.
pub fn swap_count(landmarks: [Landmark], here: Point, there: Point) -> Int {
  claim result == rules.lost_pair_count(landmarks, here, there)
  claim (result == 0) == every a in landmarks {
    every b in landmarks { not rules.loses_order(here, there, a, b) }
  }

  landmarks.sum(a => {
    landmarks.count(b => {
      is_left_of(here, a.middle, b.middle) and not is_left_of(there, a.middle, b.middle)
    })
  })
}

// Whether nobody could miss that `left` is to the left of `right`.
pub fn is_plain(landmarks: [Landmark], eye: Point, left: Landmark, right: Landmark) -> Bool {
  is_left_of(eye, left.middle, right.middle)
    and is_wholly_left_of(eye, left, right)
    and is_in_full_view(landmarks, eye, left)
    and is_in_full_view(landmarks, eye, right)
}

// A clue is a pair that's plainly in one order from `here`, and plainly in the other from `there`.
pub fn is_clue(landmarks: [Landmark], here: Point, there: Point, pair: Pair) -> Bool {
  claim if result {
    rules.is_evidence(landmarks, here, there, pair.left, pair.right)
  }

  is_plain(landmarks, here, pair.left, pair.right)
    and is_plain(landmarks, there, pair.right, pair.left)
}

pub fn clues(landmarks: [Landmark], here: Point, there: Point) -> List<Pair> {
  claim every pair in result { landmarks.has(pair.left) and landmarks.has(pair.right) }
  claim every pair in result { is_clue(landmarks, here, there, pair) }
  claim result.size <= rules.evidence_count(landmarks, here, there)

  var found = List<Pair>()
  for i, left in landmarks {
    invariant found.size <= landmarks[..i].sum(
      a => landmarks.count(b => rules.is_evidence(landmarks, here, there, a, b))
    )

    spec earlier = found.size
    for j, right in landmarks {
      invariant found.size
        <= earlier + landmarks[..j].count(b => rules.is_evidence(landmarks, here, there, left, b))

      // This cheap test rules out most pairs, before they're copied.
      if not is_swapped(here, there, left, right) { continue }

      pair = Pair { left, right }
      if is_clue(landmarks, here, there, pair) { found.push(pair) }
    }
  }

  found
}
