import random
import ./landmark { Kind }
import ./village { LandmarkCount }

// This goes by angles, where the code goes by pairs.
fn order_by_bearing(landmarks: [Landmark], eye: Point) -> List<Kind> {
  landmarks.sorted_by(each => angle_between(eye, origin, each.middle)).map(each => each.kind)
}

test "the road is cut just where the order changes" (seed: u32, count: LandmarkCount) {
  var rng = random.new(seed)
  village = Village.random(edit rng, count)
  stretches = find_all(village)
  expect stretches.flat_map(stretch => stretch.points) == village.road

  for i, stretch in stretches {
    first = stretch.points[0]
    expect stretch.points.all(point => {
      order_by_bearing(village.landmarks, point) == order_by_bearing(village.landmarks, first)
    })

    if i > 0 {
      expect not has_same_order(village.landmarks, stretches[i - 1].points[0], first)
    }
  }
}

const towers: List<Landmark> = [
  Landmark(:church_tower, Point { x: 0, y: 2000 }, 0.0),
  Landmark(:clock_tower, Point { x: 0, y: -2000 }, 0.0),
]

fn road_at(xs: [Int]) -> List<Point> { xs.map(x => Point { x, y: -8000 }) }

test "a point in line with two landmarks belongs to neither side" {
  stretches = find_all(Village { landmarks: towers, road: road_at([-200, -100, 0, 100]) })
  expect stretches.map(stretch => stretch.points)
    == [road_at([-200, -100]), road_at([0]), road_at([100])]
  expect find_all(Village { landmarks: towers, road: [] }).is_empty()
}

test "the best spot has the widest gaps, and is on the map" {
  expect Stretch { points: road_at([1000, 3000, 2000, 6000]) }.best_spot(towers)
    == Point { x: 3000, y: -8000 }
  expect Stretch { points: road_at([6000]) }.best_spot(towers) is none
}

test "a stretch has no spot if two visible landmarks are nearly in line all along it" {
  landmarks = [towers[0], Landmark(:rail_fence, Point { x: 0, y: -2000 }, 0.0)]
  expect Stretch { points: road_at([100, 200]) }.best_spot(landmarks) is none
}

test "a spot may have one landmark hidden, but not two" {
  in_line = Stretch { points: road_at([10]) }
  expect in_line.best_spot(towers) == Point { x: 10, y: -8000 }
  expect in_line.best_spot(towers + [Landmark(:red_barn, Point { x: 0, y: 4000 }, 0.0)]) is none
}
