import codec
import sha256
import ./maker
import ./puzzle { Level, letter_of }
import ./reader
import ./samples { Sample }
import ./sheet

fn orders_of(count: Size) -> List<List<Size>> {
  var orders: List<List<Size>> = [[]]
  for next in 0..count {
    orders =
      orders.flat_map(order => List.filled_by(next + 1, at => order[..at] + [next] + order[at..]))
  }

  orders
}

// The shuffles depend on nothing but the first variant's answers, so this tries every case.
test "whatever the answers are, there are enough variants, and no two have anything alike" {
  set_time_limit(120s)
  (spots, wanted, order_count) = each((3, 2, 6), (4, 3, 24), (5, 4, 120), (6, 4, 720))
  made = maker.make(3, :medium, spots)
  orders = orders_of(spots)
  expect Set.of(orders).size == order_count

  for answers in orders.filter(order => not order.is_sorted()) {
    first = Puzzle.of(made.village, :medium, made.spots, answers) else panic("it's fair")
    found = all_of(first)
    expect found.size == wanted and found[0] == first
    expect not found.any(one => one.answers.is_sorted())
    for i in 0..spots {
      expect Set.of(found.map(one => one.answers[i])).size == wanted
      expect Set.of(found.map(one => one.spots[i])).size == wanted
      expect Set.of(found.map(one => one.spots[one.answers[i]])).size == wanted
    }
  }
}

test "with a spare, there are as many variants, which leave out one picture and share no answer" {
  set_time_limit(120s)
  (spots, wanted, spare_letters) = each((4, 3, 2), (5, 4, 4), (6, 4, 4))
  made = maker.make(3, :medium, spots)
  for answers in orders_of(spots).filter(order => not order.is_sorted()) {
    whole = Puzzle.of(made.village, :medium, made.spots, answers) else panic("it's fair")
    found = all_of(whole.without_last_view())
    expect found.size == wanted and found[0] == whole.without_last_view()
    expect not found[1..].any(one => one.answers.is_sorted())

    for one in found {
      expect one.spare is some(spare) and one.spots[spare] == made.spots[answers[spots - 1]]
    }

    expect Set.of(found.map(one => one.spare)).size == spare_letters
    expect found[0].spare != found[1].spare
    for view in 0..spots - 1 {
      expect Set.of(found.map(one => one.answers[view])).size == wanted
      expect Set.of(found.map(one => one.spots[one.answers[view]])).size == wanted
      expect Set.of(found.map(one => one.spots.find(made.spots[answers[view]]))).size == wanted
    }
  }
}

test "on paper, variants have one set of pictures, each with a new number and letter" (
  sample: Sample,
) {
  set_time_limit(120s)
  found = all_of(sample.puzzle())
  var numbers = Map<List<Text>, Set<Int>>(), letters = Map<List<Text>, Set<Text>>()
  var answers = Set<Text>()
  for one in found {
    page = reader.parse(sheet.draw(one, sample.seed))
    for view, answer in reader.solve(page) {
      expect answer == "{view + 1}: {["A", "B", "C", "D", "E", "F"][one.answers[view]]}"
      answers.add(answer)

      picture = page.all_named("view")[view].all_tagged("polygon").map(node => node.line)
      numbers.get_or_insert(picture, Set()).add(view)
      letters.get_or_insert(picture, Set()).add(answer.last_bytes(1))
    }
  }

  expect numbers.size == sample.spots and answers.size == sample.spots * found.size
  expect numbers.all((_, seen) => seen.size == found.size)
  expect letters.all((_, seen) => seen.size == found.size)
}

fn outline_of(spots: maker.SpotCount) -> Text { outline(maker.make(3, :medium, spots)) }

// Gives each variant's answers, and then the first variant's letter for each of its spots.
fn outline(first: Puzzle) -> Text {
  all_of(first)
    .map(one => {
      places = one.spots.filter_map(spot => first.spots.find(spot))
      "{one.answers.map(i => letter_of(i)).join("")}/{places.map(i => letter_of(i)).join("")}"
    })
    .join(" ")
}

// If this fails, then keys that are made now won't fit the variants that are already printed.
test outline_of {
  3 => "ACB/ABC BAC/BCA"
  4 => "ABDC/ABCD DCAB/CDAB CDBA/BADC"
  5 => "ABCED/ABCDE CEDAB/DABEC DABCE/EDACB BCEDA/CEDBA"
  6 => "AFBCED/ABCDEF EBCDAF/DCEAFB FDAECB/FABEDC BCFADE/BEAFCD"
}

fn outline_with_spare(letters: Str) -> Text {
  made = maker.make(3, :medium, letters.size)
  answers: List<Size> = letters.bytes.map(letter => letter - 'A')
  whole = Puzzle.of(made.village, :medium, made.spots, answers) else panic("it's fair")
  outline(whole.without_last_view())
}

// The same goes for these. There's one for each set of shuffles.
test outline_with_spare {
  "ABDC"   => "ABD/ABCD DAC/DCAB CDA/BCDA"
  "BCAD"   => "BCA/ABCD ADC/CDBA CAD/BDAC"
  "BDAC"   => "BDA/ABCD CBD/CADB DCB/CDBA"
  "ABCED"  => "ABCE/ABCDE CEAD/EDBCA BCDA/BCEAD DAEB/CADEB"
  "BDECA"  => "BDEC/ABCDE EADB/BEACD DBCA/DCBEA ACBE/CDEAB"
  "ABCDFE" => "ABCDF/ABCDEF CDABE/DFBACE BFDEA/BCEFAD ECFAB/CAFEDB"
  "CDABEF" => "CDABE/ABCDEF ABCFD/DCBAFE BFDEC/FADECB DAECF/EFABDC"
}

fn fingerprint_of_every_order(spots: maker.SpotCount, has_spare: Bool) -> Text {
  made = maker.make(3, :medium, spots)
  outlines = orders_of(spots).filter(order => not order.is_sorted()).map(answers => {
    whole = Puzzle.of(made.village, :medium, made.spots, answers) else panic("it's fair")
    outline(if has_spare { whole.without_last_view() } else { whole })
  })

  codec.hex(sha256.sha256(outlines.join("\n"))[..6])
}

test "whatever the answers are, each variant gets the shuffle that its printed sheets have" {
  set_time_limit(120s)
  (spots, has_spare, expected) = each(
    (3, false, "3df55e1a9800"),
    (4, false, "a97be31b873b"),
    (5, false, "f4b8bc0bf3e9"),
    (6, false, "536a43a97c10"),
    (4, true, "5823548e12a7"),
    (5, true, "670155248b2b"),
    (6, true, "d61562427169"),
  )

  expect fingerprint_of_every_order(spots, has_spare) == expected
}
