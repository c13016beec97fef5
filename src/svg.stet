// The few SVG elements that the pages need. Lengths are in millimeters, and y runs down the page.
import colors { Color }
import markup
import vectors { Vec2 }

pub type Xy = Vec2<F64>

pub fn hex(code: Str) -> Color {
  colors.parse(code) else panic("a color in the source is valid")
}

pub const ink = hex("#2f2a25")
pub const faint_ink = hex("#6f675c")
pub const white = hex("#ffffff")

// `dash` is the length of each dash and each gap, or 0 for a solid line.
pub data Paint { fill: Color? = none, stroke: Color? = none, width: F64 = 0.2, dash: F64 = 0.0 }

pub type Anchor = start | middle | end

pub data Font { size: F64, anchor: Anchor = :start, color: Color = ink, is_bold: Bool = false }

fn number(length: F64) -> Text { length.to_fixed(2) }

fn color_name(color: Color?) -> Text {
  if color is some(known) { "{known}" } else { "none" }
}

fn coordinates(points: [Xy]) -> Text {
  points.map(point => "{number(point.x)},{number(point.y)}").join(" ")
}

pub fn polygon(points: [Xy], paint: Paint) -> Html {
  """
    <polygon points="{coordinates(points)}" fill="{color_name(paint.fill)}" stroke="{color_name(paint.stroke)}" stroke-width="{number(paint.width)}"/>

    """
}

pub fn line(points: [Xy], paint: Paint) -> Html {
  """
    <polyline points="{coordinates(points)}" fill="none" stroke="{color_name(paint.stroke)}" stroke-width="{number(paint.width)}" stroke-dasharray="{number(paint.dash)}"/>

    """
}

pub fn circle(middle: Xy, radius: F64, paint: Paint) -> Html {
  """
    <circle cx="{number(middle.x)}" cy="{number(middle.y)}" r="{number(radius)}" fill="{color_name(paint.fill)}" stroke="{color_name(paint.stroke)}" stroke-width="{number(paint.width)}"/>

    """
}

pub fn rectangle(corner: Xy, size: Xy, paint: Paint) -> Html {
  """
    <rect x="{number(corner.x)}" y="{number(corner.y)}" width="{number(size.x)}" height="{number(size.y)}" fill="{color_name(paint.fill)}" stroke="{color_name(paint.stroke)}" stroke-width="{number(paint.width)}"/>

    """
}

// `at` is on the baseline.
pub fn text(at: Xy, words: Str, font: Font) -> Html {
  weight = if font.is_bold { "bold" } else { "normal" }
  """
    <text x="{number(at.x)}" y="{number(at.y)}" font-size="{number(font.size)}" font-weight="{weight}" text-anchor="{font.anchor.name}" fill="{font.color}">{words}</text>

    """
}

// Sets words with their spaces kept, and has the browser make them just `width` wide, in any font.
pub fn stretched_text(class: Str, at: Xy, words: Html, size: F64, width: F64) -> Html {
  """
    <text class="{class}" x="{number(at.x)}" y="{number(at.y)}" font-size="{number(size)}" textLength="{number(width)}" lengthAdjust="spacingAndGlyphs" xml:space="preserve" fill="{ink}">{words}</text>

    """
}

// Part of a text that's kept, but takes no room.
pub fn without_size(words: Str) -> Html { "<tspan font-size=\"0\">{words}</tspan>" }

// A disc with a letter or a digit on it.
pub fn badge(middle: Xy, radius: F64, label: Str, paint: Paint, color: Color) -> Html {
  font = Font { size: radius * 1.4, anchor: :middle, color, is_bold: true }
  baseline = Xy { x: middle.x, y: middle.y + radius * 0.5 }
  Html.join([circle(middle, radius, paint), text(baseline, label, font)])
}

// `name` says what the parts show, for anyone who edits or checks the file.
pub fn group(name: Str, parts: [Html]) -> Html { "<g class=\"{name}\">\n{Html.join(parts)}</g>\n" }

pub fn moved(by: Xy, part: Html) -> Html {
  "<g transform=\"translate({number(by.x)} {number(by.y)})\">\n{part}</g>\n"
}

// Draws the parts with (0, 0) at `corner`, and cuts off what's outside the frame's border.
pub fn frame(name: Str, corner: Xy, size: Xy, parts: [Html]) -> Html {
  border = rectangle(Xy.zero(), size, Paint { stroke: ink, width: 0.6 })
  """
    <svg class="{name}" x="{number(corner.x)}" y="{number(corner.y)}" width="{number(size.x)}" height="{number(size.y)}">
    {Html.join(parts)}{border}</svg>

    """
}

// An A4 page.
pub fn page(title: Str, parts: [Html]) -> Html {
  """
    <svg xmlns="http://www.w3.org/2000/svg" width="210mm" height="297mm" viewBox="0 0 210 297" font-family="Helvetica, Arial, sans-serif" stroke-linejoin="round">
    <title>{title}</title>
    <rect width="210" height="297" fill="#ffffff"/>
    {Html.join(parts)}</svg>

    """
}

expect text(Xy.zero(), "a < b", Font { size: 3.0 }).text().contains(">a &lt; b</text>")
