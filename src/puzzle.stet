// A puzzle that's fair. The only way to make one is `Puzzle.of`, which refuses any other.
import ./geometry { Point, is_left_of }
import ./landmark { Landmark }
import ./sight
import ./village { LandmarkCount, Village }

// Any two views of a sheet are told apart by at least `least_clues` pairs of landmarks.
pub table Level | landmark_count: LandmarkCount | least_clues: Int {
  easy          | 5                             | 3
  medium        | 7                             | 2
  hard          | 6                             | 1
}

// `spots` are lettered from A. View number n is drawn from `spots[answers[n - 1]]`.
pub type Puzzle {
  pub readonly village: Village,
  pub readonly level: Level,
  pub readonly spots: List<Point>,
  pub readonly answers: List<Size>,
}
  // There's one view from each spot.
  claim @answers.size == @spots.size
  claim every answer in @answers { answer < @spots.size }
  claim every spot in 0..@spots.size { @answers.has(spot) }

  // A view matches its own spot and no other, going only by the landmarks that are in full view.
  claim every own in 0..@spots.size {
    every other in 0..@spots.size {
      matches(@village.landmarks, @spots[own], @spots[other]) == (other == own)
    }
  }

  // Any two spots are told apart by a pair that's in full view from both, with daylight between.
  claim every own in 0..@spots.size {
    every other in 0..@spots.size {
      if other != own {
        has_plain_swap(@village.landmarks, @spots[own], @spots[other])
      }
    }
  }

  claim if @level == :hard {
    every spot in @spots {
      any twin in @spots { are_twins(@village.landmarks, spot, twin) }
    }
  }

// Whether a reader who has the view from `eye` would find the same order at `spot` on the map.
spec fn matches(landmarks: [Landmark], eye: Point, spot: Point) -> Bool {
  every a in landmarks {
    every b in landmarks {
      if sight.is_in_full_view(landmarks, eye, a)
          and sight.is_in_full_view(landmarks, eye, b)
          and is_left_of(eye, a.middle, b.middle) {
        is_left_of(spot, a.middle, b.middle)
      }
    }
  }
}

spec fn has_plain_swap(landmarks: [Landmark], here: Point, there: Point) -> Bool {
  any a in landmarks {
    any b in landmarks {
      sight.is_plain(landmarks, here, a, b) and sight.is_plain(landmarks, there, b, a)
    }
  }
}

// Whether the two views differ by just one swapped pair. Nothing may be hidden in either, since a
// landmark that came or went would be a second difference.
pub fn are_twins(landmarks: [Landmark], here: Point, there: Point) -> Bool {
  sight.swap_count(landmarks, here, there) == 1
    and sight.swap_count(landmarks, there, here) == 1
    and not landmarks.any(landmark => sight.is_hidden(landmarks, here, landmark))
    and not landmarks.any(landmark => sight.is_hidden(landmarks, there, landmark))
}

pub fn Level.tells_apart(self, landmarks: [Landmark], here: Point, there: Point) -> Bool {
  claim if result {
    has_plain_swap(landmarks, here, there) and not matches(landmarks, here, there)
  }

  sight.clues(landmarks, here, there).size >= @least_clues
}

pub fn Puzzle.of(
  take village: Village,
  level: Level,
  take spots: List<Point>,
  take answers: List<Size>,
) -> Puzzle? {
  claim if result is some(made) { made.level == level and made.spots == old spots }

  if answers.size != spots.size or not answers.all(answer => answer < spots.size) { return none }

  for own, spot in spots {
    if not answers.has(own) { return none }
    if level == :hard and not spots.any(twin => are_twins(village.landmarks, spot, twin)) {
      return none
    }

    for other in 0..spots.size {
      if other != own and not level.tells_apart(village.landmarks, spot, spots[other]) {
        return none
      }
    }
  }

  Puzzle { village, level, spots, answers }
}
