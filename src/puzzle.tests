import ./samples { at, meters }

// The towers swap as you cross x = 0. The barn is on the right from anywhere in the south.
const triangle: List<Landmark> = [
  at(:church_tower, 0, 20),
  at(:clock_tower, 0, -20),
  at(:red_barn, 40, 0),
]

const south_west = meters(-30, -80)
const south_east = meters(30, -80)
const north_east = meters(30, 80)

fn is_accepted(landmarks: [Landmark], level: Level, spots: [Point], answers: [Size]) -> Bool {
  Puzzle.of(Village { landmarks, road: spots }, level, spots, answers) is not none
}

test "one swap makes a hard puzzle, and three make an easy one" {
  expect is_accepted(triangle, :hard, [south_west, south_east], [1, 0])
  expect not is_accepted(triangle, each(Level.easy, Level.medium), [south_west, south_east], [1, 0])
  expect is_accepted(triangle, :easy, [south_west, north_east], [1, 0])
  expect not is_accepted(triangle, :hard, [south_west, north_east], [1, 0])
}

test "two swaps make a medium puzzle, but not an easy one" {
  east = meters(100, -2)
  expect sight.clues(triangle, south_west, east).size == 2
  expect is_accepted(triangle, :medium, [south_west, east], [1, 0])
  expect not is_accepted(triangle, :easy, [south_west, east], [1, 0])
}

test "two landmarks of one kind are refused" {
  alike = [triangle[0], at(:church_tower, 0, -20), triangle[2]]
  expect not is_accepted(alike, :hard, [south_west, south_east], [1, 0])
}

test "a spot that's off the road is refused" {
  village = Village { landmarks: triangle, road: [each(south_west, south_east), north_east] }
  expect Puzzle.of(village, :hard, [south_west, south_east], [1, 0]) is none
}

test "two spots with the same order are refused" {
  level = each(Level.all)
  expect not is_accepted(triangle, level, [south_west, meters(-35, -80)], [1, 0])
  expect not is_accepted(triangle, level, [south_west, south_west], [1, 0])
}

test "a swap that needs a partly covered landmark is refused" {
  clipped = [triangle[0], triangle[1], at(:red_barn, -25, -30)]
  expect sight.swap_count(clipped, meters(-36, -80), south_east) == 1
  expect not sight.is_in_full_view(clipped, meters(-36, -80), clipped[0])
  expect not Level.hard.tells_apart(clipped, meters(-36, -80), south_east)
}

test "views aren't twins if a landmark is hidden in one of them" {
  expect are_twins(triangle, south_west, south_east)

  with_fence = triangle + [at(:rail_fence, 59, 20)]
  expect sight.swap_count(with_fence, south_west, south_east) == 1
  expect sight.is_hidden(with_fence, south_west, with_fence[3])
  expect not are_twins(with_fence, south_west, south_east)
}

test "views aren't twins if two pairs fall into line, and none is swapped" {
  landmarks = [
    at(:rail_fence, 0, -20),
    at(:clock_tower, 0, 20),
    at(:picket_fence, 20, -20),
    at(:red_barn, 30, 40),
  ]

  here = meters(0, -80)
  there = meters(10, -80)
  expect sight.swap_count(landmarks, here, there) == 1
  expect sight.swap_count(landmarks, there, here) == 1
  expect sight.visible_order(landmarks, each(here, there)).size == 4
  expect not are_twins(landmarks, here, there)
}

test "each spot has to have one view" {
  spots = [south_west, south_east]
  expect not is_accepted(triangle, :hard, spots, [0, 0])
  expect not is_accepted(triangle, :hard, spots, [0, 2])
  expect not is_accepted(triangle, :hard, spots, [0, 1, 0])
  expect not is_accepted(triangle, :hard, spots, [0])
}

fn is_accepted_with_spare(spots: [Point], answers: [Size], spare: Size) -> Bool {
  Puzzle.of(Village { landmarks: triangle, road: spots }, :hard, spots, answers, spare: spare)
    is not none
}

test "the spare has to be a spot, and the only one with no view" {
  spots = [south_west, south_east]
  expect is_accepted_with_spare(spots, [1], 0) and is_accepted_with_spare(spots, [0], 1)
  expect not is_accepted_with_spare(spots, [1], each(1, 2))
  expect not is_accepted_with_spare(spots, [1, 0], each(0, 1, 2))
  expect not is_accepted_with_spare(spots, [1, 1], 0)
  expect not is_accepted_with_spare(spots, [], 0)
}

test "a spare that matches a view is refused" {
  expect not is_accepted_with_spare([south_west, south_east, meters(-35, -80)], [1, 0], 2)
}
