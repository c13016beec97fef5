// The list that the teacher marks from.
import markup
import vectors { vec2 }
import ./handout { Handout }
import ./pupil_name
import ./puzzle { letter_of }
import ./svg { Font, Paint, hex }

// Forty rows fill the page.
const first_baseline = 33.0
const row_height = 6.3

const stripe = hex("#f0ede6")

// What the list says of one pupil, whether it's printed or on a page.
data Row { name: Text, level: Text, variant: Text, letters: List<Text> }

fn Row.new(own: Handout) -> Row {
  Row {
    name: own.name,
    level: own.puzzle.level.name,
    variant: "{own.puzzle.variant}",
    letters: own.puzzle.answers.map(spot => letter_of(spot)),
  }
}

pub fn as_text(handouts: [Handout], seed: Int) -> Text uses nothing {
  var text = "seed {seed}\n"
  for each in handouts {
    row = Row(each)
    text.add("{row.name}\t{row.level}\t{row.variant}\t{row.letters.join(" ")}\n")
  }

  text
}

pub fn as_page(handouts: [Handout], seed: Int) -> Html uses nothing {
  require handouts.size > 0

  title = "Marking list"
  bold = Font { size: 3.4, is_bold: true }
  view_numbers = List.filled_by(handouts[0].puzzle.answers.size, view => "View {view + 1}")
  var parts: List<Html> = [
    svg.text(vec2(12.0, 14.0), title, Font { size: 6.0, is_bold: true }),
    svg.text(vec2(198.0, 14.0), "seed {seed}", Font { size: 4.5, anchor: :end, is_bold: true }),
    svg.text(vec2(14.0, 26.0), "Name", bold),
    cells(26.0, ["Level", "Variant"] + view_numbers, bold),
  ]

  for seat, each in handouts {
    y = first_baseline + row_height * F64(seat)
    if seat % 2 == 0 {
      parts.push(svg.rectangle(vec2(12.0, y - 4.4), vec2(186.0, row_height), Paint {
        fill: stripe,
      }))
    }

    row = Row(each)
    parts.push(svg.group("pupil", [
      pupil_name.fitted(vec2(14.0, y), row.name, 3.6, 60.0),
      cells(y, [row.level, row.variant] + row.letters, Font { size: 3.6 }),
    ]))
  }

  svg.page(title, parts)
}

// Fills the columns to the right of the names.
fn cells(y: F64, words: [Text], font: Font) -> Html {
  Html.join(List.filled_by(words.size, column => {
    svg.text(vec2(84.0 + 15.0 * F64(column), y), words[column], Font { ..font, anchor: :middle })
  }))
}
