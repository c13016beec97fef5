import ./landmark { Kind }
import ./sight

// Six spots can take a second to find, so the generated tests ask for fewer.
type FewSpots = Int where 3 <= it <= 4

fn seen_from(made: Puzzle, spot: Point) -> List<Kind> {
  sight.visible_order(made.village.landmarks, spot).map(landmark => landmark.kind)
}

fn with_neighbors_swapped(order: [Kind], at: Int) -> List<Kind> {
  order[..at] + [order[at + 1], order[at]] + order[at + 2..]
}

fn expect_good_puzzle(seed: Int, level: Level, count: SpotCount) {
  made = make(seed, level, count)
  expect made.spots.size == count and not made.answers.is_sorted()

  stretches = stretch.find_all(made.village)
  positions = made.spots.filter_map(spot => stretches.find_where(each => each.points.has(spot)))
  expect positions.is_sorted() and Set.of(positions).size == count

  views = made.spots.map(spot => seen_from(made, spot))
  for i, view in views {
    expect made.spots.count(other => other.is_within(1200, made.spots[i])) == 1

    // No other view has the same order for the landmarks that the two share.
    expect views.count(other => other.filter(k => view.has(k)) == view.filter(k => other.has(k)))
      == 1

    if level == :hard {
      swaps = List.filled_by(view.size - 1, at => with_neighbors_swapped(view, at))
      expect swaps.any(swapped => views.has(swapped))
    }
  }
}

test "any seed gives a good puzzle" (seed: Int, level: Level, count: FewSpots) {
  set_time_limit(120s)
  expect_good_puzzle(seed, level, count)
}

test "a sheet with five or six spots has a good puzzle" {
  set_time_limit(120s)
  expect_good_puzzle(each(1, 2), each(Level.all), each(5, 6))
}

test "a seed repeats its puzzle, and another seed doesn't" {
  expect make(7, :medium, 4) == make(7, :medium, 4)
  expect make(7, :medium, 4).spots != make(8, :medium, 4).spots
}

test "a spare takes the last view from the seed's puzzle, and changes nothing else" (
  seed: Int,
  level: Level,
) {
  set_time_limit(120s)
  whole = make(seed, level, 4)
  made = make(seed, level, 4, has_spare: true)
  expect made.village == whole.village and made.spots == whole.spots
  expect made.answers == whole.answers[..3] and made.spare == whole.answers[3]
  expect whole.spare is none
}

fn outline_of(level: Level) -> Text {
  made = make(1, level, 4)
  "{made.answers} {made.spots.map(spot => (spot.x, spot.y))}"
}

// A teacher may make the key long after the sheet. If this fails, then keys that are made now won't
// fit the sheets that are already printed.
test outline_of {
  :easy   => "[0, 2, 3, 1] [(3048, -7959), (8127, -1005), (5118, 7297), (-6960, 4026)]"
  :medium => "[3, 1, 0, 2] [(-1002, -8357), (7793, -935), (-335, 8871), (-4874, 6203)]"
  :hard   => "[0, 3, 2, 1] [(8283, -294), (8437, 1943), (7890, 4368), (6474, 6031)]"
}

test "every shuffle can come up, but for the one that changes nothing" {
  var rng = random.new(1), shuffles = Set<List<Size>>()
  for _ in 0..100 { shuffles.add(shuffled_answers(edit rng, 3)) }
  expect shuffles.size == 5 and not shuffles.has([0, 1, 2])
}
