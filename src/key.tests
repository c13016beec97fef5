import ./maker
import ./puzzle { Level }
import ./reader { Node, Plan }
import ./roster
import ./samples { Sample }
import ./variants

// Returns the landmark that's named between two phrases, as the SVG names its group.
fn named(line: Str, before: Str, after: Str) -> Text {
  line.trim_prefix(before).trim_suffix(after).replace(" ", "_")
}

// Whether the line's first part passes through the place, to within the SVG's rounding.
fn passes_through(group: Node, place: Xy) -> Bool {
  points = group.children[0].points()
  (points[1] - points[0]).normalize_or_zero().cross(place - points[0]).abs() < 0.03
}

fn expect_true_key(seed: Int, level: Level, count: maker.SpotCount, has_spare: Bool = false) {
  for made in variants.all_of(maker.make(seed, level, count, has_spare)) {
    expect_true_variant(made, seed, has_spare)
  }
}

fn expect_true_variant(made: Puzzle, seed: Int, has_spare: Bool) {
  sheet_page = reader.parse(sheet.draw(made, seed))
  sheet_plan = Plan(sheet_page.all_named("map")[0])
  key_page = reader.parse(draw(made, seed))
  cards = key_page.all_named("card")
  expect cards.size == if has_spare { made.spots.size - 1 } else { made.spots.size }

  var answers = List<Text>()
  for i, view in sheet_page.all_named("view") {
    [letter] = sheet_plan.spots_that_match(view) else panic("the view is ambiguous")
    answers.push("{i + 1}: {letter}")
    card = cards[i]
    card_plan = Plan(card.all_named("map")[0])
    expect card.words()[0] == "View {i + 1} is from {letter}"
    expect card_plan.spots_that_match(card.all_named("view")[0]) == [letter]

    sight_lines = card.all_named("deciding-line")
    for line in sight_lines {
      expect line.children[0].points()[0] == card_plan.spots[letter]
    }

    var accounted_for: List<Text> = [letter]
    for n, reason in card.all_named("reason") {
      words = reason.words()
      left = named(words[0], "The ", " is left")
      right = named(words[1], "of the ", ",")
      expect reader.trusted_pairs(view).has((left, right))

      for place in [card_plan.landmarks[left], card_plan.landmarks[right]] {
        expect sight_lines.any(line => passes_through(line, place))
        expect passes_through(card.all_named("swap-line")[n], place)
      }

      for other in sheet_plan.spots.keys().filter(each => words[2].contains(each)) {
        expect sheet_plan.has_order(other, right, left)
        accounted_for.push(other)
      }
    }

    expect accounted_for.sorted() == sheet_plan.spots.keys()
  }

  expect reader.solve(sheet_page) == answers
  unused = sheet_plan.spots.keys().filter(letter => not answers.any(one => one.ends_with(letter)))
  expect unused.size == if has_spare { 1 } else { 0 }
  expect key_page.words().has((answers + unused.map(letter => "spare: {letter}")).join(" · "))
}

test "the key's letters, reasons and lines are true of the sheet" {
  set_time_limit(120s)
  expect_true_key(each(0..6), each(Level.all), 4)
}

test "the key's letters, reasons and lines are true of the largest sheets" {
  set_time_limit(120s)
  expect_true_key(1, each(Level.all), 6)
}

test "with a spare, the key is true of the sheet, names the spare and rules it out for every view" {
  set_time_limit(120s)
  expect_true_key(each(3, 13), each(Level.all), each(4, 5, 6), has_spare: true)
}

test "each map is the sheet's, turned to put its spot at the bottom" (sample: Sample) {
  set_time_limit(120s)
  made = sample.puzzle()
  sheet_map = reader.parse(sheet.draw(made, sample.seed)).all_named("map")[0]
  for card in reader.parse(draw(made, sample.seed)).all_named("card") {
    card_map = card.all_named("map")[0]
    from_middle = own_spot(card) - card_map.extent().scale(0.5)
    expect from_middle.x.abs() < 0.011 and from_middle.y > 0.0

    // The needle is under 2 mm long, so rounding may turn it by half a degree.
    expected = by_compass(sheet_map)
    found = by_compass(card_map)
    expect found.keys() == expected.keys()
    for name, place in found { expect (place - expected[name]).length() < 0.005 }
  }
}

fn own_spot(card: Node) -> Xy {
  Plan(card.all_named("map")[0]).spots[card.words()[0].last_bytes(1)]
}

// Returns how far east and north of the map's middle each thing is, as shares of the map's width.
fn by_compass(drawn: Node) -> Map<Text, Xy> {
  plan = Plan(drawn)
  north = reader.north_of(drawn)
  Map.of(plan.landmarks.entry_list() + plan.spots.entry_list(), entry => {
    offset = entry.value.scale(1.0 / drawn.extent().x) - vec2(0.5, 0.5)
    (entry.key, vec2(north.cross(offset), north.dot(offset)))
  })
}

// Calls `check` with each card of the key, and the spot that its heading names.
fn for_each_card(sample: Sample, check: fn(Node, Puzzle, Point)) {
  made = sample.puzzle()
  cards = reader.parse(draw(made, sample.seed)).all_named("card")
  expect cards.size == sample.spots
  for card in cards {
    own = "ABCDEF".find_bytes(card.words()[0].last_bytes(1)) else panic("no letter")
    check(card, made, made.spots[own])
  }
}

test "a card says which landmarks are obscured, and numbers the rest from left to right" (
  sample: Sample,
) {
  set_time_limit(120s)
  for_each_card(sample, (card, made, eye) => {
    landmarks = made.village.landmarks
    obscured = landmarks.filter(each => {
      sight.is_hidden(landmarks, eye, each) or sight.is_mostly_covered(landmarks, eye, each)
    })

    expect card.words().filter(line => line.contains("obscured"))
      == obscured.map(each => "{each.kind.title}: obscured")

    left_to_right = landmarks
      .filter(each => not obscured.has(each))
      .sorted_by(each => geometry.angle_between(eye, geometry.origin, each.middle))
    expect reader.list_of(card).map(((tag, name)) => "{tag.number} {name}")
      == List.filled_by(left_to_right.size, i => "{i + 1} {left_to_right[i].kind.name}")
  })
}

// A third has to show. The margins are for the lens, which widens things toward a picture's edges.
fn expect_true_lists(sample: Sample) {
  for_each_card(sample, (card, made, eye) => {
    shares = reader.shares_shown(card.all_named("view")[0])
    numbered = reader.list_of(card).map(((_, name)) => name)
    for each in made.village.landmarks {
      if numbered.has(each.kind.name) {
        expect shares[each.kind.name] > 0.3
      } else {
        expect shares[each.kind.name] < 0.36 or sight.is_hidden(made.village.landmarks, eye, each)
      }
    }

    // Each landmark has a row of its own.
    rows = card.children.filter(node => node.line.contains(" font-size=\"2.50\""))
    expect rows.size == shares.size
    for i in 1..rows.size { expect rows[i].place().y - rows[i - 1].place().y > 2.5 }
  })
}

test "a card numbers only the landmarks that show in its picture" (sample: Sample) {
  set_time_limit(120s)
  expect_true_lists(sample)
}

test "on the most crowded sheets, a card numbers only the landmarks that show" {
  set_time_limit(120s)
  expect_true_lists(Sample { seed: each(0..40), level: :medium, spots: 6 })
}

test "where two landmarks are obscured in one view, a card numbers only those that show" {
  set_time_limit(120s)
  expect_true_lists(Sample { seed: 9089, level: :medium, spots: 6 })
}

test "a fence that's behind a tower and a barn is obscured, though there's a slit between them" {
  set_time_limit(120s)
  card = reader.parse(draw(maker.make(180, :medium, 6), 180)).all_named("card")[5]
  expect card.words().has("rail fence: obscured")
  expect not reader.list_of(card).any(((_, name)) => name == "rail_fence")
}

test "a number leads to the same landmark in the list, the picture and the map" (sample: Sample) {
  set_time_limit(120s)
  for_each_card(sample, (card, _, _) => {
    card_map = card.all_named("map")[0]
    figures = reader.figures(card.all_named("view")[0])
    listed = reader.list_of(card)
    in_picture = reader.tags_in(card).filter(tag => not listed.any(row => row.0 == tag))
    on_map = reader.tags_in(card_map)
    expect in_picture.size == listed.size and on_map.size == listed.size

    for i, (tag, name) in listed {
      expect in_picture[i].number == tag.number and on_map[i].number == tag.number

      figure = figures.first_where(each => each.name == name) else panic("it isn't painted")
      foot = in_picture[i].leader(card).points()[0]
      expect (foot.x - (figure.left + figure.right) / 2.0).abs()
        < (figure.right - figure.left) / 8.0

      sight_line = on_map[i].leader(card_map).points()
      expect sight_line[0] == own_spot(card)
      expect reader.distance_to_line(sight_line[..2], Plan(card_map).landmarks[name]) < 0.02

      // Just the landmarks that a reason names are dark, and have heavy lines.
      reasons = card.all_named("reason").flat_map(each => each.words())
      is_named = reasons.any(line => line.contains(name.replace("_", " ")))
      expect [tag, in_picture[i], on_map[i]].all(each => each.is_dark() == is_named)
      expect (on_map[i].leader(card_map).number("stroke-width") > 0.2) == is_named
    }
  })
}

fn expect_whole_tags(sample: Sample) {
  for_each_card(sample, (card, _, _) => {
    card_map = card.all_named("map")[0]
    for tag in reader.tags_in(card_map) {
      expect card_map.holds(tag.disc)
      expect Plan(card_map).spots.all((_, spot) => (spot - tag.disc.place()).length() > 3.05)
    }
  })
}

test "a number on the map is inside the frame, and clear of the letters" (sample: Sample) {
  set_time_limit(120s)
  expect_whole_tags(sample)
}

test "a number with no room beyond a letter stays inside the frame, and clear of the letters" {
  set_time_limit(120s)
  expect_whole_tags(Sample { seed: each(178, 344), level: :medium, spots: 6 })
}

test "ticks divide the road into stretches, and only the view's own is orange" (sample: Sample) {
  set_time_limit(120s)
  for_each_card(sample, (card, made, eye) => {
    card_map = card.all_named("map")[0]
    road = Plan(card_map).road
    lines = card_map.children.filter(node => node.line.starts_with("<polyline "))
    orange = lines.filter(line => line.attribute("stroke") == "#ffb020").map(line => line.points())
    ticks = lines.filter(line => line.points().size == 2 and line.attribute("stroke") != "#ffb020")

    stretches = stretch.find_all(made.village)
    expect ticks.size == stretches.size - 1

    var start = 0
    for i, each in stretches {
      end = start + each.points.size
      if each.points.has(eye) {
        // It runs on to the tick at each end, unless the road ends there.
        var expected = copy road[start..end]
        if i > 0 { expected.insert(0, reader.middle_of(ticks[i - 1].points())) }
        if i < ticks.size { expected.push(reader.middle_of(ticks[i].points())) }

        expect orange[0].size == expected.size and orange[0].has(own_spot(card))
        for n, place in orange[0] { expect (place - expected[n]).length() < 0.02 }
      }

      if i > 0 {
        cut = road[start - 1].mix(road[start], 0.5)
        expect (reader.middle_of(ticks[i - 1].points()) - cut).length() < 0.02
      }

      start = end
    }

    expect orange.size == 1
  })
}

// Returns the places along both edges of a card's orange line that show on its map.
fn orange_in_sight(card: Node) -> List<Xy> {
  card_map = card.all_named("map")[0]
  [line] = card_map.all_tagged("polyline").filter(each => each.attribute("stroke") == "#ffb020")
    else panic("one orange line")

  points = line.points()
  var edges = List<Xy>()
  for i in 1..points.size {
    across = (points[i] - points[i - 1]).normalize_or_zero().perpendicular()
    for side in [-0.5, 0.5] {
      edges.push(
        points[i].mix(points[i - 1], 0.5) + across.scale(side * line.number("stroke-width"))
      )
    }
  }

  discs = card_map.all_tagged("circle")
  edges.filter(place => {
    [place.x, place.y].all(at => 0.3 < at < card_map.extent().x - 0.3)
      and discs.all(disc => (place - disc.place()).length() > disc.number("r") + 0.3)
  })
}

test "every map shows some of its orange stretch" (sample: Sample) {
  set_time_limit(120s)
  for_each_card(sample, (card, _, _) => { expect not orange_in_sight(card).is_empty() })
}

test "a stretch that's shorter than its spot's letter still shows" {
  set_time_limit(120s)
  card = reader.parse(draw(maker.make(1, :medium, 6), 1)).all_named("card")[1]
  expect not orange_in_sight(card).is_empty()
}

test "a reason shares a color with its dashed line and the spots that it rules out" (
  sample: Sample,
) {
  set_time_limit(120s)
  for_each_card(sample, (card, _, _) => {
    card_map = card.all_named("map")[0]
    swap_lines = card.all_named("swap-line").map(group => group.children[0])
    reasons = card.all_named("reason")
    expect swap_lines.size == reasons.size
    for n, each in reasons {
      verdict = each.children[2]
      color = verdict.attribute("fill")
      expect swap_lines.filter(line => line.attribute("stroke") == color) == [swap_lines[n]]
      expect swap_lines[n].number("stroke-dasharray") > 0.0

      // The line runs off the map at both ends, so it shows every place where it crosses the road.
      size = card_map.extent()
      expect swap_lines[n].points().all(end => not (0.0 < end.x < size.x and 0.0 < end.y < size.y))

      expect verdict.words()[0].contains("s not ")
      for spot in card_map.all_named("spot") {
        is_ruled_out = verdict.words()[0].contains(spot.words()[0])
        expect (spot.children[0].attribute("fill") == color) == is_ruled_out
      }
    }
  })
}

test "a class's key has the marking list, then each variant in use from easy to hard" {
  pupils = roster.parse("Al: hard\nBo: easy\nCy: hard\nDi\nEd: hard\nFay: hard\nGus: easy", :medium)
  pages =
    reader.pages_of(draw_class(handout.deal(pupils, 3, 6, 3), 3)).map(one => reader.parse(one))
  expect pages[0].words()[0] == "Marking list"

  in_use = [(Level.easy, 1), (:easy, 2), (:medium, 1), (:hard, 1), (:hard, 2), (:hard, 3)]
  expect pages.size == 1 + in_use.size
  for i, (level, variant) in in_use {
    alone = reader.parse(draw(variants.all_of(maker.make(3, level, 6))[variant - 1], 3))
    expect pages[1 + i].words()[0] == "{alone.words()[0]} · {level.name} · variant {variant}"
    expect pages[1 + i].words()[1..] == alone.words()[1..]
    expect pages[1 + i].all_named("card") == alone.all_named("card")
  }
}
