import ./maker
import ./reader { Node, Plan }
import ./roster
import ./samples { Sample }

fn Sample.sheet(self) -> Node { reader.parse(draw(@puzzle(), @seed)) }

fn expect_solvable(seed: Int, level: Level, count: maker.SpotCount) {
  made = maker.make(seed, level, count)
  page = reader.parse(draw(made, seed))
  plan = Plan(page.all_named("map")[0])
  views = page.all_named("view")
  expect views.size == count and plan.spots.size == count

  for i, view in views {
    letter = ["A", "B", "C", "D", "E", "F"][made.answers[i]]
    expect plan.spots_that_match(view) == [letter]
    expect reader.heading_of(page, view) == ["View {i + 1}", "I was at"]

    // Every landmark is painted, and the nearer is painted over the further.
    distances = reader.figures(view)
      .map(figure => { (plan.landmarks[figure.name] - plan.spots[letter]).length() })
    expect distances.size == plan.landmarks.size
    for later in 1..distances.size { expect distances[later] < distances[later - 1] + 0.03 }
  }
}

test "a reader with only the sheet finds one spot for each view" (seed: Int, level: Level) {
  set_time_limit(120s)
  expect_solvable(seed, level, 3)
}

test "on the largest sheets, a reader finds one spot for each view" {
  set_time_limit(120s)
  expect_solvable(each(1, 2), each(Level.all), 6)
}

test "each picture on a hard sheet has a twin with two neighbors swapped" {
  set_time_limit(120s)
  seed = each(0..4)
  page = reader.parse(draw(maker.make(seed, :hard, each(3, 4, 6)), seed))
  orders = page.all_named("view").map(view => {
    reader.figures(view).sorted_by(figure => figure.left + figure.right).map(figure => figure.name)
  })

  for order in orders {
    swaps = List.filled_by(order.size - 1, at => {
      order[..at] + [order[at + 1], order[at]] + order[at + 2..]
    })

    expect swaps.any(swapped => orders.has(swapped))
  }
}

test "the frames are on the paper and clear of each other" {
  set_time_limit(120s)
  page = Sample { seed: 1, level: :medium, spots: each(3, 4, 5, 6) }.sheet()
  frames = ["map", "legend", "view"].flat_map(name => page.all_named(name))
  for i, frame in frames {
    start = frame.place()
    end = start + frame.extent()
    expect start.x > 10.0 and start.y > 10.0 and end.x < 200.0 and end.y < 288.0
    for other in frames[..i] {
      other_end = other.place() + other.extent()
      expect other_end.x < start.x or other_end.y < start.y
    }
  }
}

test "only a hard sheet warns of twins, and only the others of a hidden landmark" {
  level = each(Level.all)
  words = Sample { seed: 1, level, spots: 3 }.sheet().words().join(" ")
  expect words.contains("just one swapped pair") == (level == :hard)
  expect words.contains("Some may be hidden") == (level != :hard)
}

fn expect_true_warning(sample: Sample) {
  page = sample.sheet()
  words = page.words().join(" ")
  for view in page.all_named("view") {
    out_of_sight = reader.shares_shown(view).count((_, share) => share < 0.3)
    if out_of_sight > 0 { expect words.contains("may be hidden") }
    if out_of_sight > 1 { expect words.contains("Some may be hidden") }
  }
}

test "no view hides more landmarks than the sheet warns of" (sample: Sample) {
  set_time_limit(120s)
  expect_true_warning(sample)
}

test "where two landmarks are out of sight in one view, the sheet warns of more than one" {
  set_time_limit(120s)
  expect_true_warning(Sample { seed: each(9089, 1932), level: :medium, spots: 6 })
}

// Whether the map's north arrow and scale bar put the place on paper at this point on the ground.
fn shows_at(drawn: Node, place: reader.Place, point: Point) -> Bool {
  north = reader.north_of(drawn)
  meters = (place - drawn.extent().scale(0.5)).scale(reader.scale_of(drawn))
  east_and_north = vec2(north.cross(meters), north.dot(meters))
  (east_and_north - vec2(F64(point.x), F64(point.y)).scale(0.01)).length() < 0.1
}

test "the north arrow and the scale bar put everything where it really is" (sample: Sample) {
  set_time_limit(120s)
  made = sample.puzzle()
  drawn = reader.parse(draw(made, sample.seed)).all_named("map")[0]
  plan = Plan(drawn)
  for i, letter in plan.spots.keys() { expect shows_at(drawn, plan.spots[letter], made.spots[i]) }

  expect plan.outlines.size == made.village.landmarks.size
  for landmark in made.village.landmarks {
    outline = plan.outlines[landmark.kind.name]
    expect outline.size == landmark.corners.size
    for i, corner in landmark.corners { expect shows_at(drawn, outline[i], corner) }
  }
}

test "the spots are whole, on the road, and lettered along it" (sample: Sample) {
  set_time_limit(120s)
  drawn = sample.sheet().all_named("map")[0]
  plan = Plan(drawn)
  expect plan.spots.keys().join("") == "ABCDEF".first_bytes(sample.spots)

  positions = plan.spots.values().filter_map(spot => plan.road.find(spot))
  expect positions.size == sample.spots and positions.is_sorted()

  for spot in drawn.all_named("spot") {
    disc = spot.children[0]
    radius = disc.number("r")
    expect drawn.holds(disc)
    expect plan.spots.count((_, other) => (other - disc.place()).length() < 2.0 * radius) == 1
  }
}

fn expect_true_labels(sample: Sample) {
  drawn = sample.sheet().all_named("map")[0]
  plan = Plan(drawn)
  var named = List<Text>()
  for label in drawn.all_named("labels")[0].children.chunks(2) {
    name = label.flat_map(word => word.words()).join("_")
    expect plan.nearest_to(label) == name
    named.push(name)
  }

  expect named.sorted() == plan.landmarks.keys().sorted()
}

test "each label on the map names the landmark that's nearest to it" (sample: Sample) {
  set_time_limit(120s)
  expect_true_labels(sample)
}

test "a label stays nearest to its own landmark, though there's more room beside another" {
  set_time_limit(120s)
  expect_true_labels(Sample {
    seed: each(2163, 4485, 10186, 11318, 11849),
    level: :medium,
    spots: 3,
  })
}

// Returns what a symbol is made of, without its size or its place.
fn look_of(symbol: Node) -> List<(Text?, Int)> {
  symbol.children.map(mark => (mark.attribute("fill"), mark.points().size))
}

test "each row of the legend has one landmark's name, symbol and picture" (sample: Sample) {
  set_time_limit(120s)
  page = sample.sheet()
  drawn = page.all_named("map")[0]
  legend_frame = page.all_named("legend")[0]
  words = legend_frame.all_tagged("text")
  expect words[0].words() == ["on the map"] and words[1].words() == ["in a view"]

  names = words[2..].map(word => word.words()[0].replace(" ", "_"))
  expect names.sorted() == Plan(drawn).landmarks.keys().sorted()
  for row, name in names {
    [symbol, figure] = legend_frame.all_tagged("g").filter(group => {
      (reader.middle_of(group.corners()).y - words[2 + row].middle().y).abs() < 6.0
    }) else panic("a row has two drawings")

    expect (reader.middle_of(symbol.corners()).x - words[0].middle().x).abs() < 4.0
    expect (reader.middle_of(figure.corners()).x - words[1].middle().x).abs() < 4.0
    expect figure.name() == name
    expect names.filter(each => look_of(drawn.all_named(each)[0]) == look_of(symbol.children[0]))
      == [name]
  }
}

// Returns the lines of a page, but for its instructions and its foot.
fn drawing_of(page: Str) -> List<Text> {
  page.lines()
    .filter(line => not line.contains("lettered spot") and not line.contains(">seed "))
    .map(line => copy line)
}

test "a spare takes away the last view with its heading and box, and nothing else that's drawn" {
  set_time_limit(120s)
  whole = maker.make(3, each(Level.all), each(4, 5, 6))
  before = drawing_of(draw(whole, 3))
  last_view =
    before.find_where(line => line.contains(">View {whole.spots.size}<")) else panic("no last view")
  expect drawing_of(draw(whole.without_last_view(), 3)) == before[..last_view] + ["</svg>"]
}

test "only a sheet with a spare says so, in its instructions and at its foot" {
  has_spare = each(false, true)
  words = reader.parse(draw(maker.make(3, each(Level.all), 4, has_spare), 3)).words()
  expect words[2].contains("one spot has no view") == has_spare
  expect words.filter(line => line.contains("spare"))
    == if has_spare { words.last_items(1) } else { [] }
  expect words[words.size - 1].ends_with("4 spots · spare") == has_spare
}

test "nothing but the pictures says which spot is the spare" {
  made = maker.make(3, :medium, 4)
  pages = List.filled_by(4, spare => {
    answers = [2, 0, 3, 1].filter(letter => letter != spare).map(letter => Size(letter))
    one = Puzzle.of(made.village, :medium, made.spots, answers, spare: spare)
      else panic("it's fair")
    reader.parse(draw(one, 3)).children[0].children.filter(node => node.name() != "view")
  })

  expect pages.all(page => page == pages[0])
}

test "each pupil's page is their variant's sheet, with their name added" {
  pupils = roster.parse("Amira: easy\nBen\nCara\nDev: hard\nEli\nBen\nGus: easy", :medium)
  handouts = handout.deal(pupils, 3, 6, 3)
  pages = reader.pages_of(draw_class(handouts, 3))
  expect pages.size == pupils.size
  for seat, page in pages {
    [name] = reader.parse(page).all_named("name") else panic("a page has one name")
    expect name.words() == [pupils[seat].name]
    expect page.replace("{name.line}\n", "") == draw(handouts[seat].puzzle, 3)
  }
}

fn name_on_page(name: Str) -> Node {
  pages = draw_class([Handout { name, puzzle: maker.make(3, :medium, 3) }], 3)
  reader.parse(reader.pages_of(pages)[0]).all_named("name")[0]
}

test "a name is shown as typed, and can't be taken for markup" {
  shown = name_on_page("Zoë  & </text><b>")
  expect shown.words() == ["Zoë  &amp; &lt;/text&gt;&lt;b&gt;"]
  expect shown.attribute("xml:space") == "preserve"
}

test "any name fits the Name line, and only a long one is smaller" {
  count = each(1, 10, 30)
  shown = name_on_page(each("W", "i", "a", "É", "李", "﷽", "\u{200b}").repeat(count))
  expect 148.0 <= shown.place().x and shown.place().x + shown.number("textLength") <= 198.0
  expect 15.0 < shown.place().y < 17.0
  expect shown.number("font-size") > if count == 30 { 1.6 } else { 4.0 }
}

test "an invisible mark takes no room on the Name line" {
  expect name_on_page("Ben\u{200e}").number("textLength")
    == name_on_page("Ben").number("textLength")
}
