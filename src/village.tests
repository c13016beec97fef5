import random

fn sample_village(seed: u32, count: LandmarkCount) -> Village {
  var rng = random.new(seed)
  Village.random(edit rng, count)
}

test "a village has towers, barns and fences, and no two alike" (seed: u32, count: LandmarkCount) {
  kinds = sample_village(seed, count).landmarks.map(landmark => landmark.kind)
  expect kinds.size == count and Set.of(kinds).size == count
  expect Set.of(kinds.map(kind => kind.family)).size == 3
}

test "landmarks keep clear of each other and of the road" (seed: u32, count: LandmarkCount) {
  village = sample_village(seed, count)
  for landmark in village.landmarks {
    expect landmark.corners.all(corner => corner.is_within(600, landmark.middle))
    expect village.landmarks.count(other => other.middle.is_within(2000, landmark.middle)) == 1
    expect not village.road.any(point => point.is_within(3000, landmark.middle))
  }
}

test "from anywhere on the road, the whole village fits in a quarter turn" (seed: u32) {
  village = sample_village(seed, 7)
  corners = village.landmarks.flat_map(landmark => landmark.corners)
  for eye in village.road {
    expect corners.all(corner => geometry.angle_between(eye, origin, corner).abs() < tau / 8.0)
  }
}
