// A puzzle that's fair. The only way to make one is `Puzzle.of`, which refuses any other.
part proofs/puzzle

import ./geometry { Point }
import ./landmark { Landmark }
import ./rules
import ./sight
import ./stretch
import ./village { LandmarkCount, Village }

// Any two views of a sheet are told apart by at least `least_clues` pairs of landmarks.
pub table Level | landmark_count: LandmarkCount | least_clues: Int {
  easy          | 5                             | 3
  medium        | 7                             | 2
  hard          | 6                             | 1
}

pub type VariantNumber = Int where 1 <= it <= 4

pub fn letter_of(spot: Size) -> Text { "{Char(u8('A' + spot))}" }

// `spots` are lettered from A. View number n is drawn from `spots[answers[n - 1]]`, and no view is
// drawn from `spots[spare]`.
pub type Puzzle {
  pub readonly village: Village,
  pub readonly level: Level,
  pub readonly spots: List<Point>,
  pub readonly answers: List<Size>,
  pub readonly spare: Size?,
  pub readonly variant: VariantNumber,
}
  // No landmark can be taken for another.
  claim rules.are_all_different(@village.landmarks)

  claim every spot in @spots { @village.road.has(spot) }

  // There's one view from each spot, but for the spare, which has none.
  claim @answers.size == if @spare is none { @spots.size } else { @spots.size - 1 }
  claim every answer in @answers { answer < @spots.size }
  claim if @spare is some(spare) { spare < @spots.size }
  claim every spot in 0..@spots.size { @answers.has(spot) == (@spare != spot) }

  // A view matches its own spot and no other, going only by the landmarks that are in full view.
  claim every own in 0..@spots.size {
    every other in 0..@spots.size {
      rules.matches(@village.landmarks, @spots[own], @spots[other]) == (other == own)
    }
  }

  // Any two spots are told apart by a pair that's in full view from both, with daylight between.
  claim every own in 0..@spots.size {
    every other in 0..@spots.size {
      if other != own {
        rules.has_evidence(@village.landmarks, @spots[own], @spots[other])
      }
    }
  }

  // Any two views differ by as many such pairs as README.md promises.
  claim every own in 0..@spots.size {
    every other in 0..@spots.size {
      if other != own {
        has_promised_swaps(@level, @village.landmarks, @spots[own], @spots[other])
      }
    }
  }

  // On a hard sheet, each view has a twin, which may be the spare spot.
  claim if @level == :hard {
    every spot in @spots {
      any twin in @spots { rules.differ_by_one_swap(@village.landmarks, spot, twin) }
    }
  }

// The numbers are written out again, so that a slip in Level's table can't change the promise.
spec fn has_promised_swaps(level: Level, landmarks: [Landmark], here: Point, there: Point) -> Bool {
  rules.evidence_count(landmarks, here, there) >= match level {
    :easy => 3
    :medium => 2
    :hard => 1
  }
}

// Whether the two views differ by just one swapped pair. Nothing may be hidden in either, since a
// landmark that came or went would be a second difference.
pub fn are_twins(landmarks: [Landmark], here: Point, there: Point) -> Bool {
  claim if result { rules.differ_by_one_swap(landmarks, here, there) } by {
    one_count_is_one_swap(landmarks, here, there)
  }

  sight.swap_count(landmarks, here, there) == 1
    and sight.swap_count(landmarks, there, here) == 1
    and landmarks.any(a => landmarks.any(b => sight.is_swapped(here, there, a, b)))
    and not landmarks.any(landmark => sight.is_hidden(landmarks, here, landmark))
    and not landmarks.any(landmark => sight.is_hidden(landmarks, there, landmark))
}

pub fn Level.tells_apart(self, landmarks: [Landmark], here: Point, there: Point) -> Bool {
  claim if result {
    rules.has_evidence(landmarks, here, there) and not rules.matches(landmarks, here, there)
  }

  claim if result { has_promised_swaps(self, landmarks, here, there) }

  sight.clues(landmarks, here, there).size >= @least_clues
}

pub fn Puzzle.of(
  take village: Village,
  level: Level,
  take spots: List<Point>,
  take answers: List<Size>,
  variant: VariantNumber = 1,
  spare: Size? = none,
) -> Puzzle? {
  claim if result is some(made) { made.level == level and made.spots == old spots }
  claim if result is some(made) { made.village == old village and made.answers == old answers }
  claim if result is some(made) { made.variant == variant and made.spare == spare }

  for i, landmark in village.landmarks {
    if village.landmarks[..i].any(earlier => earlier.kind == landmark.kind) { return none }
  }

  view_count = if spare is none { spots.size } else { spots.size - 1 }
  if answers.size != view_count or not answers.all(answer => answer < spots.size) { return none }
  if spare is some(letter) and letter >= spots.size { return none }

  for own, spot in spots {
    if not village.road.has(spot) or answers.has(own) == (spare == own) { return none }
    if level == :hard and not spots.any(twin => are_twins(village.landmarks, spot, twin)) {
      return none
    }

    for other in 0..spots.size {
      if other != own and not level.tells_apart(village.landmarks, spot, spots[other]) {
        return none
      }
    }
  }

  Puzzle { village, level, spots, answers, spare, variant }
}

// The last view's spot becomes the spare.
pub fn Puzzle.without_last_view(self) -> Puzzle {
  require @spare is none and @answers.size > 0

  claim result.village == @village and result.level == @level and result.variant == @variant
  claim result.spots == @spots
  claim result.answers == @answers[..@answers.size - 1] and result.spare == @answers.last()

  last = @answers.size - 1
  Puzzle.of(@village, @level, @spots, @answers[..last], @variant, @answers[last])
    else panic("a fair puzzle is fair with a view left out")
}

// Returns the answers, followed by the spare if there is one.
pub fn Puzzle.all_letters(self) -> List<Size> {
  if @spare is some(spare) { @answers + [spare] } else { @answers }
}

// Each spot is in one of the road's stretches, and shares it with no other spot.
pub proof fn spots_are_in_different_stretches(puzzle: Puzzle, own: Size) {
  require own < puzzle.spots.size

  claim any each in stretch.find_all(puzzle.village) { each.points.has(puzzle.spots[own]) }
  claim every each in stretch.find_all(puzzle.village) {
    every other, spot in puzzle.spots {
      if each.points.has(puzzle.spots[own]) and each.points.has(spot) { other == own }
    }
  }
}
