// Reads a finished page as a pupil would. It has only the SVG, and calls none of the program's
// code.
import vectors { Vec2, vec2 }

pub type Place = Vec2<F64>

// An element of the page. `line` is its opening tag, and its text if it has any.
pub data Node { line: Text, children: List<Node> }

// The pages have one tag to a line. This panics unless every group is closed.
pub fn parse(page: Str) -> Node {
  var open: List<Node> = [Node { line: "", children: [] }]
  for line in page.lines() {
    if line.starts_with("<g ") or line.starts_with("<svg ") {
      open.push(Node { line, children: [] })
    } else {
      node = if line == "</g>" or line == "</svg>" {
        open.pop() else panic("nothing to close")
      } else {
        Node { line, children: [] }
      }

      open[open.size - 1].children.push(node)
    }
  }

  [root] = open else panic("a group isn't closed")
  root
}

// Returns the source of each page in an HTML file.
pub fn pages_of(booklet: Str) -> List<Text> {
  pages = booklet.cut_text("</body>").0.split_text("<svg xmlns=").list()
  pages[1..].map(page => "<svg xmlns={page}")
}

pub fn Node.attribute(self, name: Str) -> Text? {
  rest = try @line.cut_text(" {name}=\"").1
  copy rest.cut('"').0
}

pub fn Node.name(self) -> Text { @attribute("class") else "" }

pub fn Node.all_named(self, name: Str) -> List<Node> {
  if @name() == name { [self] } else { @children.flat_map(child => child.all_named(name)) }
}

pub fn Node.words(self) -> List<Text> {
  if not @line.starts_with("<text ") { return @children.flat_map(child => child.words()) }

  // Each piece has the rest of a tag, and then the words that follow it.
  [@line[1..].split('<').map(piece => piece.cut('>').1 else panic("a tag isn't closed")).join("")]
}

fn number(text: Str?) -> F64 {
  (text else panic("missing")).to_float() else panic("not a number")
}

pub fn Node.number(self, name: Str) -> F64 { number(@attribute(name)) }

// Returns the elements with this tag, however deep they are.
pub fn Node.all_tagged(self, tag: Str) -> List<Node> {
  if @line.starts_with("<{tag} ") {
    [self]
  } else {
    @children.flat_map(child => child.all_tagged(tag))
  }
}

// This is a circle's middle, a text's anchor, or the top left corner of a frame or a rectangle.
pub fn Node.place(self) -> Place {
  if @line.starts_with("<circle ") { return vec2(@number("cx"), @number("cy")) }
  vec2(@number("x"), @number("y"))
}

pub fn Node.extent(self) -> Place { vec2(@number("width"), @number("height")) }

// This is the middle of a rectangle, or the point above a text's anchor that's halfway up a
// capital.
pub fn Node.middle(self) -> Place {
  if @line.starts_with("<text ") { return @place() - vec2(0.0, 0.36 * @number("font-size")) }
  @place() + @extent().scale(0.5)
}

// Returns the corners of all the polygons in a group, once it's been moved into place.
pub fn Node.corners(self) -> List<Place> {
  corners = @all_tagged("polygon").flat_map(polygon => polygon.points())
  transform = @attribute("transform") else return corners
  (x, y) = transform.trim_prefix("translate(").trim_suffix(")").cut(' ')
  corners.map(corner => corner + vec2(number(x), number(y)))
}

// Whether none of the circle is cut off by this frame.
pub fn Node.holds(self, disc: Node) -> Bool {
  radius = disc.number("r")
  radius <= disc.place().x <= @extent().x - radius
    and radius <= disc.place().y <= @extent().y - radius
}

pub fn Node.points(self) -> List<Place> {
  listed = @attribute("points") else return []
  listed.split(' ').map(pair => vec2(number(pair.cut(',').0), number(pair.cut(',').1)))
}

fn is_landmark(name: Str) -> Bool { ["tower", "barn", "fence"].any(word => name.ends_with(word)) }

pub fn middle_of(points: [Place]) -> Place {
  vec2(points.sum(point => point.x), points.sum(point => point.y)).scale(1.0 / F64(points.size))
}

// Returns how far the place is from the nearest part of a line through these points.
pub fn distance_to_line(points: [Place], place: Place) -> F64 {
  var least = (points[0] - place).length()
  for i in 1..points.size {
    step = points[i] - points[i - 1]
    if step.length() == 0.0 { continue }
    share = ((place - points[i - 1]).dot(step) / step.length_squared()).clamp(0.0, 1.0)
    least = min(least, (points[i - 1] + step.scale(share) - place).length())
  }

  least
}

// `landmarks` has the middle of each outline.
pub data Plan {
  landmarks: Map<Text, Place>,
  outlines: Map<Text, List<Place>>,
  spots: Map<Text, Place>,
  road: List<Place>,
}

pub fn Plan.new(map: Node) -> Plan {
  road = map.all_tagged("polyline")[0].points()
  var plan = Plan { landmarks: Map(), outlines: Map(), spots: Map(), road }
  for node in map.children {
    if node.name() == "spot" {
      plan.spots[node.words()[0]] = node.children[0].place()
    } else if is_landmark(node.name()) {
      outline = node.children[0].points()
      plan.landmarks[node.name()] = middle_of(outline)
      plan.outlines[node.name()] = outline
    }
  }

  plan
}

// Whether you'd turn clockwise on the page, at this spot, to look from `left` to `right`.
pub fn Plan.has_order(self, letter: Str, left: Str, right: Str) -> Bool {
  (@landmarks[left] - @spots[letter]).cross(@landmarks[right] - @spots[letter]) > 0.0
}

// Returns the landmark that comes nearest to any of these centered words. A letter is about half as
// wide as the font's size.
pub fn Plan.nearest_to(self, words: [Node]) -> Text {
  var edge = List<Place>()
  for word in words {
    size = word.number("font-size")
    half = vec2(0.24 * size * F64(word.words()[0].size), 0.36 * size)
    for step in -8..=8 {
      for up in [-1.0, 1.0] {
        edge.push(word.middle() + half.times(vec2(F64(step) / 8.0, up)))
      }
    }
  }

  @outlines.keys().min_by(name => {
    ring = @outlines[name] + @outlines[name][..1]
    edge.map(place => distance_to_line(ring, place)).min_by(distance => distance) else 0.0
  }) else panic("no landmarks")
}

// Returns the way that the map's needle points. This panics unless it points at the N.
pub fn north_of(map: Node) -> Place {
  [needle] =
    map.children.filter(node => node.line.starts_with("<polygon ")) else panic("one needle")
  [letter] = map.all_tagged("text").filter(node => node.words() == ["N"]) else panic("one N")
  middle = middle_of(needle.points())
  tip = needle.points().max_by(point => (point - middle).length()) else panic("no points")
  north = (tip - middle).normalize_or_zero()
  if (letter.middle() - middle).normalize_or_zero().dot(north) < 0.99 { panic("the N is astray") }
  north
}

// Returns the meters to a millimeter, going by the bar that's level with a length in meters.
pub fn scale_of(map: Node) -> F64 {
  [label] =
    map.all_tagged("text").filter(node => node.words()[0].ends_with(" m")) else panic("one scale")
  blocks = map.all_tagged("rect").filter(block => {
    (block.middle().y - label.middle().y).abs() < 1.0
      and block.place().x + block.extent().x < label.place().x
  })

  last = blocks[blocks.size - 1]
  number(label.words()[0].trim_suffix(" m"))
    / (last.place().x + last.extent().x - blocks[0].place().x)
}

// How far a landmark reaches across a picture.
pub data Figure { name: Text, left: F64, right: F64 }

// Coordinates are written to a hundredth, so figures that touch may seem to overlap by that much.
pub fn Figure.is_left_of(self, other: Figure) -> Bool { @right <= other.left + 0.011 }

pub fn Figure.overlaps(self, other: Figure) -> Bool {
  not @is_left_of(other) and not other.is_left_of(self)
}

// Returns a picture's landmarks in the order that they're painted.
pub fn figures(view: Node) -> List<Figure> {
  view.children.filter(node => is_landmark(node.name())).map(node => {
    xs = node.children.flat_map(face => face.points()).map(point => point.x).sorted_by(x => x)
    Figure { name: node.name(), left: xs[0], right: xs[xs.size - 1] }
  })
}

// Returns the share of each landmark's width that has no building painted over it.
pub fn shares_shown(view: Node) -> Map<Text, F64> {
  painted = figures(view)
  var shares = Map<Text, F64>()
  for i, figure in painted {
    buildings = painted[i + 1..].filter(front => not front.name.ends_with("fence"))
    xs = List.filled_by(200, n => figure.left + (figure.right - figure.left) * F64(n) / 199.0)
    clear = xs.count(x => not buildings.any(front => front.left <= x <= front.right))
    shares[figure.name] = F64(clear) / 200.0
  }

  shares
}

// Returns the pairs that a wary reader would trust: side by side, with no building painted over
// any part of either.
pub fn trusted_pairs(view: Node) -> List<(Text, Text)> {
  painted = figures(view)
  var whole = List<Figure>(), pairs = List<(Text, Text)>()
  for i, figure in painted {
    is_covered = painted[i + 1..].any(front => {
      front.overlaps(figure) and not front.name.ends_with("fence")
    })

    if not is_covered { whole.push(figure) }
  }

  for a in whole {
    for b in whole {
      if a.is_left_of(b) { pairs.push((a.name, b.name)) }
    }
  }

  pairs
}

pub fn Plan.spots_that_match(self, view: Node) -> List<Text> {
  pairs = trusted_pairs(view)
  @spots.keys().filter(letter => pairs.all(((left, right)) => @has_order(letter, left, right)))
}

// Returns the page's own words that stand just above the frame.
pub fn heading_of(page: Node, frame: Node) -> List<Text> {
  page.children[0].children.flat_map(node => {
    if not node.line.starts_with("<text ") { return [] }
    offset = node.place() - frame.place()
    if 0.0 <= offset.x < frame.extent().x and -5.0 < offset.y < 0.0 { node.words() } else { [] }
  })
}

// Fills in the sheet, with answers such as "2: C". Each number is the one that heads the picture.
pub fn solve(sheet: Node) -> List<Text> {
  plan = Plan(sheet.all_named("map")[0])
  sheet.all_named("view").map(view => {
    number_shown = copy heading_of(sheet, view)[0].trim_prefix("View ")
    "{number_shown}: {plan.spots_that_match(view).join(" or ")}"
  })
}

// A numbered disc on the key.
pub data Tag { disc: Node, number: Text }

// Returns the numbered discs that are directly in this group or frame.
pub fn tags_in(group: Node) -> List<Tag> {
  texts = group.children.filter(node => node.line.starts_with("<text "))
  group.children.filter(node => node.line.starts_with("<circle ")).filter_map(disc => {
    digit = try texts.first_where(text => (text.middle() - disc.place()).length() < 0.1)
    Tag { disc, number: digit.words()[0] }
  })
}

pub fn Tag.is_dark(self) -> Bool { @disc.attribute("fill") != "#ffffff" }

// Returns the one line in the group that ends on this tag.
pub fn Tag.leader(self, group: Node) -> Node {
  [line] = group.all_tagged("polyline").filter(each => each.points().last() == @disc.place())
    else panic("a tag has one line")
  line
}

// Returns a card's numbered list, with the landmark that's named beside each tag.
pub fn list_of(card: Node) -> List<(Tag, Text)> {
  picture_width = card.all_named("view")[0].extent().x
  tags_in(card).filter(tag => tag.disc.place().x > picture_width + 2.0).map(tag => {
    [title] = card.all_tagged("text").filter(text => {
      offset = text.middle() - tag.disc.place()
      offset.x > 2.0 and offset.y.abs() < 1.0
    }) else panic("a tag has one name beside it")

    (tag, title.words()[0].replace(" ", "_"))
  })
}
