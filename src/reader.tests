// Reads a finished page as a pupil would. It has only the SVG, and calls none of the program's
// code.
import vectors { Vec2, vec2 }

pub type Place = Vec2<F64>

// An element of the page. `line` is its opening tag, and its text if it has any.
pub data Node { line: Text, children: List<Node> }

// The pages have one tag to a line. This panics unless every group is closed.
pub fn parse(page: Str) -> Node {
  var open: List<Node> = [Node { line: "", children: [] }]
  for line in page.lines() {
    if line.starts_with("<g ") or line.starts_with("<svg ") {
      open.push(Node { line, children: [] })
    } else {
      node = if line == "</g>" or line == "</svg>" {
        open.pop() else panic("nothing to close")
      } else {
        Node { line, children: [] }
      }

      open[open.size - 1].children.push(node)
    }
  }

  [root] = open else panic("a group isn't closed")
  root
}

pub fn Node.attribute(self, name: Str) -> Text? {
  rest = try @line.cut_text(" {name}=\"").1
  copy rest.cut('"').0
}

pub fn Node.name(self) -> Text { @attribute("class") else "" }

pub fn Node.all_named(self, name: Str) -> List<Node> {
  if @name() == name { [self] } else { @children.flat_map(child => child.all_named(name)) }
}

pub fn Node.words(self) -> List<Text> {
  if not @line.starts_with("<text ") { return @children.flat_map(child => child.words()) }
  [copy @line.trim_suffix("</text>").cut('>').1 else panic("no text")]
}

fn number(text: Str?) -> F64 {
  (text else panic("missing")).to_float() else panic("not a number")
}

pub fn Node.number(self, name: Str) -> F64 { number(@attribute(name)) }

// Returns the elements with this tag, however deep they are.
pub fn Node.all_tagged(self, tag: Str) -> List<Node> {
  if @line.starts_with("<{tag} ") {
    [self]
  } else {
    @children.flat_map(child => child.all_tagged(tag))
  }
}

// This is a circle's middle, a text's anchor, or the top left corner of a frame or a rectangle.
pub fn Node.place(self) -> Place {
  if @line.starts_with("<circle ") { return vec2(@number("cx"), @number("cy")) }
  vec2(@number("x"), @number("y"))
}

pub fn Node.extent(self) -> Place { vec2(@number("width"), @number("height")) }

pub fn Node.points(self) -> List<Place> {
  listed = @attribute("points") else return []
  listed.split(' ').map(pair => vec2(number(pair.cut(',').0), number(pair.cut(',').1)))
}

fn is_landmark(name: Str) -> Bool { ["tower", "barn", "fence"].any(word => name.ends_with(word)) }

pub data Plan { landmarks: Map<Text, Place>, spots: Map<Text, Place> }

pub fn Plan.new(map: Node) -> Plan {
  var plan = Plan { landmarks: Map(), spots: Map() }
  for node in map.children {
    if node.name() == "spot" {
      plan.spots[node.words()[0]] = node.children[0].place()
    } else if is_landmark(node.name()) {
      outline = node.children[0].points()
      total = vec2(outline.sum(point => point.x), outline.sum(point => point.y))
      plan.landmarks[node.name()] = total.scale(1.0 / F64(outline.size))
    }
  }

  plan
}

// Whether you'd turn clockwise on the page, at this spot, to look from `left` to `right`.
pub fn Plan.has_order(self, letter: Str, left: Str, right: Str) -> Bool {
  (@landmarks[left] - @spots[letter]).cross(@landmarks[right] - @spots[letter]) > 0.0
}

// How far a landmark reaches across a picture.
pub data Figure { name: Text, left: F64, right: F64 }

// Coordinates are written to a hundredth, so figures that touch may seem to overlap by that much.
pub fn Figure.is_left_of(self, other: Figure) -> Bool { @right <= other.left + 0.011 }

pub fn Figure.overlaps(self, other: Figure) -> Bool {
  not @is_left_of(other) and not other.is_left_of(self)
}

// Returns a picture's landmarks in the order that they're painted.
pub fn figures(view: Node) -> List<Figure> {
  view.children.filter(node => is_landmark(node.name())).map(node => {
    xs = node.children.flat_map(face => face.points()).map(point => point.x).sorted_by(x => x)
    Figure { name: node.name(), left: xs[0], right: xs[xs.size - 1] }
  })
}

// Returns the pairs that a wary reader would trust: side by side, with no building painted over
// any part of either.
pub fn trusted_pairs(view: Node) -> List<(Text, Text)> {
  painted = figures(view)
  var whole = List<Figure>(), pairs = List<(Text, Text)>()
  for i, figure in painted {
    is_covered = painted[i + 1..].any(front => {
      front.overlaps(figure) and not front.name.ends_with("fence")
    })

    if not is_covered { whole.push(figure) }
  }

  for a in whole {
    for b in whole {
      if a.is_left_of(b) { pairs.push((a.name, b.name)) }
    }
  }

  pairs
}

pub fn Plan.spots_that_match(self, view: Node) -> List<Text> {
  pairs = trusted_pairs(view)
  @spots.keys().filter(letter => pairs.all(((left, right)) => @has_order(letter, left, right)))
}

// Returns the page's own words that stand just above the frame.
pub fn heading_of(page: Node, frame: Node) -> List<Text> {
  page.children[0].children.flat_map(node => {
    if not node.line.starts_with("<text ") { return [] }
    offset = node.place() - frame.place()
    if 0.0 <= offset.x < frame.extent().x and -5.0 < offset.y < 0.0 { node.words() } else { [] }
  })
}

// Fills in the sheet, with answers such as "2: C". Each number is the one that heads the picture.
pub fn solve(sheet: Node) -> List<Text> {
  plan = Plan(sheet.all_named("map")[0])
  sheet.all_named("view").map(view => {
    number_shown = copy heading_of(sheet, view)[0].trim_prefix("View ")
    "{number_shown}: {plan.spots_that_match(view).join(" or ")}"
  })
}
