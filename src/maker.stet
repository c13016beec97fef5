// Searches for a puzzle: lays out villages until one has enough spots that suit the level.
import random { Rng }
import ./geometry { Point }
import ./landmark { Landmark }
import ./puzzle { Level, Puzzle, are_twins }
import ./rules
import ./stretch
import ./village { Village }

// Six views fill a page. With only two, the shuffle would give the answer away.
pub type SpotCount = Int where 3 <= it <= 6

// This many centimeters between spots keeps their letters from touching on the map.
const spot_spacing = 1200

const picks_per_village = 20

pub fn make(seed: Int, level: Level, spot_count: SpotCount, has_spare: Bool = false) -> Puzzle
    uses nothing {
  claim result.level == level and result.spots.size == spot_count
  claim (result.spare is not none) == has_spare
  claim result.variant == 1 and not result.all_letters().is_sorted()
  claim result.village.landmarks.size == match level {
    :easy => 5
    :medium => 7
    :hard => 6
  }

  // No view is a jumble of landmarks that stand behind each other.
  claim every spot in result.spots { rules.hidden_count(result.village.landmarks, spot) <= 1 }

  var rng = random.new(seed)
  loop {
    village = Village.random(edit rng, level.landmark_count)
    spots = pick_spots(edit rng, village, level, spot_count) else continue
    answers = shuffled_answers(edit rng, spot_count)
    whole =
      Puzzle.of(village, level, spots, answers) else panic("the spots that were picked are fair")
    return if has_spare { whole.without_last_view() } else { whole }
  }
}

// Returns spots from different stretches, in their order along the road.
fn pick_spots(edit rng: Rng, village: Village, level: Level, count: SpotCount) -> List<Point>? {
  claim if result is some(spots) { spots.size == count }
  claim if result is some(spots) {
    every spot in spots { rules.hidden_count(village.landmarks, spot) <= 1 }
  }

  landmarks = village.landmarks
  candidates = stretch.find_all(village).filter_map(each => each.best_spot(landmarks))
  var groups = groups_for(level, landmarks, candidates)

  for _ in 0..picks_per_village {
    rng.shuffle(edit groups)
    var picked = List<Point>()
    for group in groups {
      fresh = group.filter(spot => not picked.has(spot))
      fits = picked.size + fresh.size <= count
        and fresh.all(spot => picked.all(other => can_share_sheet(level, landmarks, spot, other)))
      if fits { picked.append(fresh) }
    }

    spots = candidates.filter(spot => picked.has(spot))
    if spots.size == count { return spots }
  }

  none
}

// Returns the sets of spots that have to be picked together: twins for a hard sheet, and single
// spots for the others.
fn groups_for(level: Level, landmarks: [Landmark], candidates: [Point]) -> List<List<Point>> {
  if level != :hard { return candidates.map(spot => [spot]) }

  var groups = List<List<Point>>()
  for i, spot in candidates {
    for twin in candidates[..i] {
      if are_twins(landmarks, spot, twin) and can_share_sheet(level, landmarks, spot, twin) {
        groups.push([spot, twin])
      }
    }
  }

  groups
}

fn can_share_sheet(level: Level, landmarks: [Landmark], a: Point, b: Point) -> Bool {
  not a.is_within(spot_spacing, b) and level.tells_apart(landmarks, a, b)
}

// Any order can come up, but for A, B, C and so on, which would look like no shuffle at all.
fn shuffled_answers(edit rng: Rng, count: SpotCount) -> List<Size> {
  claim not result.is_sorted()

  var answers = List<Size>()
  for spot in 0..count { answers.push(spot) }
  while answers.is_sorted() { rng.shuffle(edit answers) }
  answers
}
