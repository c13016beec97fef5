import ./reader
import ./roster

test "the page has all forty pupils, with each of their fields under its heading" {
  spots = each(3, 6)
  pupils = roster.parse("{"W".repeat(30)}: easy\nBen\nChloé: hard\nBen\n".repeat(10), :medium)
  handouts = handout.deal(pupils, 3, spots, 2)
  page = reader.parse(as_page(handouts, 3).text())
  lines = as_text(handouts, 3).lines().map(line => copy line)
  expect page.words()[1] == lines[0]

  headings = page.all_tagged("text")[2..5 + spots]
  expect headings.flat_map(heading => heading.words())
    == ["Name", "Level", "Variant"] + List.filled_by(spots, view => "View {view + 1}")

  rows = page.all_named("pupil")
  expect rows.size == 40
  var above = headings[0].place().y
  for seat, row in rows {
    expect row.words().join(" ") == lines[1 + seat].replace("\t", " ")
    expect row.children.map(cell => cell.place().x) == headings.map(cell => cell.place().x)

    name = row.children[0]
    expect name.place().x + name.number("textLength") < headings[1].place().x - 8.0
    expect above + 5.0 < name.place().y < 288.0
    expect row.children.all(cell => cell.place().y == name.place().y)
    above = name.place().y
  }
}
