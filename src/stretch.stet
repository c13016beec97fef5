// Divides the road into stretches, along each of which the landmarks keep one left-to-right order.
import ./geometry { Point, angle_between, origin }
import ./landmark { Landmark }
import ./rules
import ./sight
import ./village { Village }

// A spot is this close to the middle of the village, in centimeters, so that it's on the map.
const spot_radius = 9200

// In a picture, the middles of two visible landmarks are at least this many degrees apart.
const least_gap_degrees = 2.0

// With more hidden, a picture is a jumble.
const most_hidden = 1

pub data Stretch { points: List<Point> } where points.size > 0

// Returns the stretches in their order along the road.
pub fn find_all(village: Village) -> List<Stretch> {
  claim result.flat_map(each => each.points) == village.road
  claim every each in result { has_one_order(village.landmarks, each) }

  // The road is cut only where the order changes.
  claim every i in 1..result.size {
    not rules.keeps_order(village.landmarks, result[i - 1].points[0], result[i].points[0])
  }

  var stretches = List<Stretch>(), start = 0
  for end in 1..=village.road.size {
    invariant start < end
    invariant stretches.flat_map(each => each.points) == village.road[..start]
    invariant every each in stretches { has_one_order(village.landmarks, each) }
    invariant every at in start + 1..end {
      rules.keeps_order(village.landmarks, village.road[start], village.road[at])
    }

    invariant if stretches.last() is some(last) {
      not rules.keeps_order(village.landmarks, last.points[0], village.road[start])
    }

    if end < village.road.size
        and has_same_order(village.landmarks, village.road[start], village.road[end]) {
      continue
    }

    stretches.push(Stretch { points: village.road[start..end] })
    start = end
  }

  stretches
}

pub spec fn has_one_order(landmarks: [Landmark], stretch: Stretch) -> Bool {
  every point in stretch.points { rules.keeps_order(landmarks, stretch.points[0], point) }
}

fn has_same_order(landmarks: [Landmark], here: Point, there: Point) -> Bool {
  claim result == rules.keeps_order(landmarks, here, there)

  sight.swap_count(landmarks, here, there) == 0 and sight.swap_count(landmarks, there, here) == 0
}

// Returns the point where the landmarks are best spread out, or none if the view there would still
// be hard to read.
pub fn Stretch.best_spot(self, landmarks: [Landmark]) -> Point? {
  claim if result is some(spot) { rules.hidden_count(landmarks, spot) <= 1 }

  on_map = @points.filter(point => point.is_within(spot_radius, origin))
  best = try on_map.max_by(point => narrowest_gap(landmarks, point))
  visible = sight.visible_order(landmarks, best)
  if landmarks.size - visible.size > most_hidden { return none }
  if narrowest_gap(visible, best) < least_gap_degrees.to_radians() { return none }
  best
}

fn narrowest_gap(landmarks: [Landmark], eye: Point) -> F64 {
  var bearings = landmarks.map(landmark => angle_between(eye, origin, landmark.middle))
  bearings.sort_by(bearing => bearing)

  var narrowest = F64.infinity()
  for i in 1..bearings.size { narrowest = min(narrowest, bearings[i] - bearings[i - 1]) }
  narrowest
}
