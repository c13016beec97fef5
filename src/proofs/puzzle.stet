// Why counting is enough to find twins: a swapped pair loses its order each way, so if just one
// pair does, then no other pair can differ.
part of puzzle

proof fn one_count_is_one_swap(landmarks: [Landmark], here: Point, there: Point) {
  require rules.lost_pair_count(landmarks, here, there) == 1
  require rules.lost_pair_count(landmarks, there, here) == 1

  claim every i, a in landmarks {
    every j, b in landmarks {
      if rules.is_swapped(here, there, a, b) { rules.is_only_swap(landmarks, here, there, i, j) }
    }
  } by {
    only_one_is_lost(landmarks, here, there, i, j)
    only_one_is_lost(landmarks, there, here, j, i)
  }
}

proof fn only_one_is_lost(landmarks: [Landmark], here: Point, there: Point, i: Int, j: Int) {
  require 0 <= i < landmarks.size, 0 <= j < landmarks.size
  require rules.lost_pair_count(landmarks, here, there) == 1
  require rules.loses_order(here, there, landmarks[i], landmarks[j])

  claim every k, a in landmarks {
    every l, b in landmarks {
      if rules.loses_order(here, there, a, b) { k == i and l == j }
    }
  } by {
    two_fit_in_count(landmarks, j, l, each => rules.loses_order(here, there, a, each))
    first = landmarks[i]
    two_fit_in_count(landmarks, j, j, each => rules.loses_order(here, there, first, each))
  }
}

proof fn two_fit_in_count(landmarks: [Landmark], i: Int, j: Int, passes: fn(Landmark) -> Bool) {
  require 0 <= i < landmarks.size, 0 <= j < landmarks.size

  claim if passes(landmarks[j]) { landmarks.count(passes) >= 1 }
  claim if i != j and passes(landmarks[i]) and passes(landmarks[j]) { landmarks.count(passes) >= 2 }
}
