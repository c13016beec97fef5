import ./maker
import ./reader { Plan }

fn expect_solvable(seed: Int, level: Level, count: maker.SpotCount) {
  made = maker.make(seed, level, count)
  page = reader.parse(draw(made, seed))
  plan = Plan(page.all_named("map")[0])
  views = page.all_named("view")
  expect views.size == count and plan.spots.size == count

  for i, view in views {
    letter = ["A", "B", "C", "D", "E", "F"][made.answers[i]]
    expect plan.spots_that_match(view) == [letter]

    // Every landmark is painted, and the nearer is painted over the further.
    distances = reader.figures(view)
      .map(figure => { (plan.landmarks[figure.name] - plan.spots[letter]).length() })
    expect distances.size == plan.landmarks.size
    for later in 1..distances.size { expect distances[later] < distances[later - 1] + 0.03 }
  }
}

test "a reader with only the sheet finds one spot for each view" (seed: Int, level: Level) {
  set_time_limit(120s)
  expect_solvable(seed, level, 3)
}

test "and does on the largest sheets" {
  set_time_limit(120s)
  expect_solvable(each(1, 2), each(Level.all), 6)
}

test "each picture on a hard sheet has a twin with two neighbors swapped" {
  set_time_limit(120s)
  seed = each(0..4)
  page = reader.parse(draw(maker.make(seed, :hard, each(3, 4, 6)), seed))
  orders = page.all_named("view").map(view => {
    reader.figures(view).sorted_by(figure => figure.left + figure.right).map(figure => figure.name)
  })

  for order in orders {
    swaps = List.filled_by(order.size - 1, at => {
      order[..at] + [order[at + 1], order[at]] + order[at + 2..]
    })

    expect swaps.any(swapped => orders.has(swapped))
  }
}
