import random
import ./landmark { Kind }
import ./samples { at, meters }
import ./village { Village }

fn seen(landmarks: [Landmark], eye: Point) -> List<Kind> {
  visible_order(landmarks, eye).map(landmark => landmark.kind)
}

fn clue_kinds(landmarks: [Landmark], here: Point, there: Point) -> List<(Kind, Kind)> {
  clues(landmarks, here, there).map(pair => (pair.left.kind, pair.right.kind))
}

const south = meters(0, -80)
const north = meters(0, 80)

test "the order is reversed from the far side" {
  row = [at(:red_barn, 0, 0), at(:round_tower, 30, 0), at(:rail_fence, -30, 0)]
  expect seen(row, south) == [:rail_fence, :red_barn, :round_tower]
  expect seen(row, north) == [:round_tower, :red_barn, :rail_fence]
  expect swap_count(row, south, north) == 3 and swap_count(row, south, south) == 0
  expect clues(row, south, north).size == 3 and clues(row, south, south).is_empty()
}

test "a building hides what's behind it, and a fence hides only a fence" {
  expect seen([at(:red_barn, 0, -20), at(:clock_tower, 1, 20)], south) == [:red_barn]
  expect seen([at(:red_barn, 0, -20), at(:clock_tower, 1, 20)], north) == [:clock_tower]
  expect seen([at(:rail_fence, 0, -20), at(:red_barn, 1, 20)], south) == [:rail_fence, :red_barn]
  expect seen([at(:rail_fence, 0, -20), at(:red_barn, 1, 20)], north) == [:red_barn]
  expect seen([at(:rail_fence, 0, -20), at(:picket_fence, 1, 20)], south) == [:rail_fence]
}

test "a landmark that's hidden from either place is no clue" {
  towers = [at(:church_tower, -20, 0), at(:clock_tower, 20, 0)]
  expect clue_kinds(towers, south, north) == [(:church_tower, :clock_tower)]

  blocked = [towers[0], towers[1], at(:red_barn, 10, -40)]
  expect clue_kinds(blocked, south, north) == [(:church_tower, :red_barn)]
  expect clue_kinds(blocked, north, south) == [(:red_barn, :church_tower)]
}

test "a landmark with only its edge covered is visible, but is no clue" {
  clipped = [at(:church_tower, -20, 0), at(:clock_tower, 20, 0), at(:red_barn, 4, -40)]
  expect seen(clipped, south) == [:church_tower, :red_barn, :clock_tower]
  expect clue_kinds(clipped, south, north) == [(:church_tower, :red_barn)]
}

test "a landmark in a slit between two buildings is obscured, though it isn't hidden" {
  fence = at(:rail_fence, 0, 40)
  left = at(:clock_tower, -3, -2)
  slit = [fence, left, at(:church_tower, 3, -17)]
  expect not is_hidden(slit, south, fence) and is_mostly_covered(slit, south, fence)
  expect not is_mostly_covered(slit, north, fence)
  expect is_obscured(slit, south, fence) and not is_obscured(slit, north, fence)

  // Two buildings on one side only cover it once, and you can see over a fence.
  expect not is_mostly_covered([fence, left, at(:church_tower, -3, -22)], south, fence)
  expect not is_mostly_covered([fence, at(:picket_fence, 0, -20)], south, fence)
}

test "two landmarks that overlap are no clue, though neither is hidden" {
  overlapping = [at(:rail_fence, 0, -20), at(:red_barn, 3, 20)]
  expect swap_count(overlapping, south, meters(80, 80)) == 0
  expect swap_count(overlapping, south, meters(-80, 0)) == 1
  expect clues(overlapping, south, meters(-80, 0)).is_empty()
}

// Returns where the sight line to `target` meets each wall, as a share of the way to the target.
fn wall_crossings(eye: Point, target: Point, landmark: Landmark) -> List<F64> {
  var shares = List<F64>()
  for i, from in landmark.corners {
    to = landmark.corners[(i + 1) % landmark.corners.size]
    (way_x, way_y) = (target.x - eye.x, target.y - eye.y)
    (wall_x, wall_y) = (to.x - from.x, to.y - from.y)
    slant = F64(way_x * wall_y - way_y * wall_x)
    if slant == 0.0 { continue }

    along_wall = F64((from.x - eye.x) * way_y - (from.y - eye.y) * way_x) / slant
    if 0.0 <= along_wall <= 1.0 {
      shares.push(F64((from.x - eye.x) * wall_y - (from.y - eye.y) * wall_x) / slant)
    }
  }

  shares
}

// The claims and the pictures both take the landmark with the nearer middle to be the one in front.
// That's only so because of how far apart a village puts them.
test "on any sight line from the road, the landmark with the nearer middle comes first" (
  seed: Int,
) {
  set_time_limit(120s)
  var rng = random.new(seed), crossings = 0
  village = Village.random(edit rng, 7)
  for step in 0..village.road.size by 4 {
    eye = village.road[step]
    for landmark in village.landmarks {
      for other in village.landmarks {
        if other == landmark { continue }

        is_nearer = eye.squared_distance_to(other.middle) < eye.squared_distance_to(landmark.middle)
        for share in landmark.corners.flat_map(corner => wall_crossings(eye, corner, other)) {
          expect share > 0.0 and (share < 1.0) == is_nearer
          crossings += 1
        }
      }
    }
  }

  expect crossings > 0
}
