import ./maker
import ./puzzle { Level }
import ./reader { Node, Plan }
import ./samples { Sample }
import ./sheet
import ./sight

test "every landmark is inside the picture, in the order that the puzzle was checked with" (
  seed: Int,
  level: Level,
) {
  set_time_limit(120s)
  made = maker.make(seed, level, 4)
  size = vec2(91.0, 36.0)
  for camera in cameras(made, size) {
    for face in made.village.landmarks.flat_map(each => model.faces(each)) {
      places = face.points.map(point => camera.project(point))
      expect places.all(place => 0.0 < place.x < size.x and 0.0 < place.y < size.y)
    }

    visible = sight.visible_order(made.village.landmarks, camera.eye)
    xs = visible.map(each => camera.project(model.above(each.middle, 0.0)).x)
    for i in 1..xs.size { expect xs[i] - xs[i - 1] > 1.0 }
  }
}

fn least(numbers: [F64]) -> F64 { numbers.min_by(number => number) else panic("no numbers") }
fn most(numbers: [F64]) -> F64 { numbers.max_by(number => number) else panic("no numbers") }

// Returns the lens through which two things that are `angle` apart land at `left` and `right` of a
// picture's middle.
fn focal_length_for(angle: F64, left: F64, right: F64) -> F64 {
  var short = 10.0, long = 1000.0
  for _ in 0..30 {
    guess = (short + long) / 2.0
    if right.atan2(guess) - left.atan2(guess) > angle { short = guess } else { long = guess }
  }

  short
}

// Checks a picture against the sheet's map, by trigonometry of its own, and returns its lens. The
// two outermost edges give the lens and the heading, and those fix where all the rest belongs.
fn expect_true_perspective(drawn: Node, view: Node) -> F64 {
  plan = Plan(drawn)
  [letter] = plan.spots_that_match(view) else panic("the view is ambiguous")
  eye = plan.spots[letter]
  inward = drawn.extent().scale(0.5) - eye
  bearings = plan.outlines.values().join([]).map(corner => clockwise(inward, corner - eye))

  middle = view.extent().x / 2.0
  figures = reader.figures(view)
  left = least(figures.map(figure => figure.left)) - middle
  right = most(figures.map(figure => figure.right)) - middle
  lens = focal_length_for(most(bearings) - least(bearings), left, right)
  heading = least(bearings) - left.atan2(lens)
  skyline = view.all_tagged("rect")[1].place().y

  for figure in figures {
    var xs = List<F64>(), ys = List<F64>()
    for corner in plan.outlines[figure.name] {
      angle = clockwise(inward, corner - eye) - heading
      meters_ahead = (corner - eye).length() * angle.cos() * reader.scale_of(drawn)
      xs.push(middle + lens * angle.tan())
      ys.push(skyline + lens * 4.5 / meters_ahead)
    }

    // The map is rounded to 0.01 mm, and the lens enlarges that several times.
    expect (figure.left - least(xs)).abs() < 0.1 and (figure.right - most(xs)).abs() < 0.1
    lowest = most(view.all_named(figure.name)[0].corners().map(corner => corner.y))
    expect (lowest - most(ys)).abs() < 0.1
  }

  lens
}

fn clockwise(from: Xy, to: Xy) -> F64 { from.cross(to).atan2(from.dot(to)) }

test "each picture is what the map shows from 4.5 m above its spot, through one lens" (
  sample: Sample,
) {
  set_time_limit(120s)
  page = reader.parse(sheet.draw(sample.puzzle(), sample.seed))
  lenses =
    page.all_named("view").map(view => expect_true_perspective(page.all_named("map")[0], view))
  expect lenses.size == sample.spots and most(lenses) < 1.005 * least(lenses)
}

test "no scenery is painted over a landmark" {
  page = reader.parse(sheet.draw(maker.make(1, :medium, 3), 1))
  for view in page.all_named("view") {
    [border] = view.children.last_items(1) else panic("no border")
    expect border.attribute("fill") == "none"
    expect view.children.last_items(8)[..7].all(node => node.name() != "")
  }
}

fn is_road(node: Node) -> Bool { node.attribute("fill") == "#f6e7c3" }

test "the road isn't painted across a tree's crown" {
  set_time_limit(120s)
  page = reader.parse(sheet.draw(maker.make(566, :hard, 6), 566))
  for view in page.all_named("view") {
    for i, crown in view.children {
      if not crown.line.starts_with("<circle ") { continue }
      painted_later = view.children[i..].filter(node => is_road(node))
      expect painted_later.all(road => {
        reader.distance_to_line(road.points(), crown.place()) > crown.number("r")
      })
    }
  }
}

// Whatever stands up hides the ground behind it. A tree is a trunk and then a crown.
test "the ground is painted first, and no tree is in front of a landmark" (sample: Sample) {
  set_time_limit(120s)
  for view in reader.parse(sheet.draw(sample.puzzle(), sample.seed)).all_named("view") {
    var has_stood_up = false
    for i, node in view.children[..view.children.size - 1] {
      is_flat = node.line.starts_with("<rect ") or node.line.starts_with("<polygon ")
      expect not (is_flat and has_stood_up)
      has_stood_up = not is_flat
      if not node.line.starts_with("<circle ") { continue }

      foot = view.children[i - 1].points()[0]
      radius = node.number("r")
      crown = reader.Figure { name: "tree", left: foot.x - radius, right: foot.x + radius }
      for figure in reader.figures(view).filter(each => each.overlaps(crown)) {
        expect foot.y < most(view.all_named(figure.name)[0].corners().map(corner => corner.y))
      }
    }
  }
}
