// These tests run the whole command for a class.
import server/scenarios { CommandResult, read_file }
import ./main { run_class, saved, with_tool }
import ./reader

test "the marking list has a line for each pupil" with scenarios {
  with_tool(() => {
    expect run_class("Amira: easy\nBen\nChloé: hard\n", "--seed 3 --answers") == CommandResult {
      stdout: "seed 3\nAmira\teasy\t1\tF B E A D C\nBen\tmedium\t1\tA F B C E D\nChloé\thard\t1\tF E C B D A\n",
    }
  })
}

test "the example in README.md prints the marking list that it shows" with scenarios {
  with_tool(() => {
    options = "--seed 7 --sheet sheets.html --key key.html --answers"
    result = run_class("Amira\nBen\nChloé: hard\nDev\n", options)
    expect result.exit_code == 0
    expect result.stdout == """
      seed 7
      Amira\tmedium\t1\tE F D A C B
      Ben\tmedium\t2\tC D A B E F
      Chloé\thard\t1\tA E D B C F
      Dev\tmedium\t1\tE F D A C B

      """
  })
}

test "two pupils at one level get two variants, each with every view" with scenarios {
  with_tool(() => {
    expect run_class("Amira\nBen\n", "--seed 21 --answers") == CommandResult {
      stdout: "seed 21\nAmira\tmedium\t1\tB F C E D A\nBen\tmedium\t2\tD C E A B F\n",
    }
  })
}

test "the variants start again after the last, with a spare or without" with scenarios {
  with_tool(() => {
    result = run_class("Amira\nBen\nCara\nDev\nEli\n", "--seed 16 --variants 4 --answers")
    expect result.exit_code == 0
    expect result.stdout == """
      seed 16
      Amira\tmedium\t1\tC A F E D B
      Ben\tmedium\t2\tD F E B C A
      Cara\tmedium\t3\tF E A C B D
      Dev\tmedium\t4\tE D B F A C
      Eli\tmedium\t1\tC A F E D B

      """

    options = "--seed 6 --spots 4 --variants 3 --spare --answers"
    expect run_class("Amira\nBen\nCara\nDev\n", options) == CommandResult {
      stdout: "seed 6\nAmira\tmedium\t1\tB D A\nBen\tmedium\t2\tC B D\nCara\tmedium\t3\tD C B\nDev\tmedium\t1\tB D A\n",
    }
  })
}

test "--spare works at every level of a class" with scenarios {
  with_tool(() => {
    options = "--seed 21 --spare --answers --sheet sheets.html --key key.html"
    expect run_class("Amira: easy\nBen\nChloé: hard\n", options) == CommandResult {
      stdout: "seed 21\nAmira\teasy\t1\tF A D B E\nBen\tmedium\t1\tB F C E D\nChloé\thard\t1\tA E B C F\n",
    }
  })
}

test "with --spare and just one variant, a level's pupils get the same answers" with scenarios {
  with_tool(() => {
    options = "--seed 5 --level easy --spots 5 --variants 1 --spare --answers"
    expect run_class("Amira\nBen: hard\nCara\n", options) == CommandResult {
      stdout: "seed 5\nAmira\teasy\t1\tB E C D\nBen\thard\t1\tA D C E\nCara\teasy\t1\tB E C D\n",
    }
  })
}

test "an untidy list is read, and one variant is enough" with scenarios {
  with_tool(() => {
    list = "\u{feff}O'Neill, Sam\r\n\r\n  Jo & <Al> :easy  \r\n   \r\nO'Neill, Sam\r\nZoë Anne-Marie Château-Lefèvre"
    result = run_class(list, "--seed 7 --level hard --spots 4 --variants 1 --answers")
    expect result.exit_code == 0
    expect result.stdout == """
      seed 7
      O'Neill, Sam\thard\t1\tC A D B
      Jo & <Al>\teasy\t1\tC A B D
      O'Neill, Sam\thard\t1\tC A D B
      Zoë Anne-Marie Château-Lefèvre\thard\t1\tC A D B

      """
  })
}

test "invisible lines make no pupil, so neighbors still get two variants" with scenarios {
  with_tool(() => {
    list = "Amira\n\u{200b}\nBen\n \u{feff} \u{ad}\r\nCara\n"
    expect run_class(list, "--seed 1 --answers") == CommandResult {
      stdout: "seed 1\nAmira\tmedium\t1\tD E B C A F\nBen\tmedium\t2\tA B C F D E\nCara\tmedium\t1\tD E B C A F\n",
    }
  })
}

test "the marking list keeps a name's invisible marks" with scenarios {
  with_tool(() => {
    list =
      "Zoë Anne-Marie Château-Lefèvre\u{200e}\nBen: hard\u{200e}\nعلی\u{200c}رضا\nDev\u{2028}\n"
    result = run_class(list, "--seed 1 --answers")
    expect result.exit_code == 0
    expect result.stdout == """
      seed 1
      Zoë Anne-Marie Château-Lefèvre\u{200e}\tmedium\t1\tD E B C A F
      Ben\thard\t1\tF C B D E A
      علی\u{200c}رضا\tmedium\t2\tA B C F D E
      Dev\tmedium\t1\tD E B C A F

      """
  })
}

fn pages_in(name: Str) -> List<reader.Node> {
  reader.pages_of(saved(name)).map(page => reader.parse(page))
}

// Expects a class's printed marking list, its sheets and its key to agree on every pupil.
fn expect_true_class(marking_list: Str, sheets_file: Str, key_file: Str, has_spare: Bool) {
  rows = marking_list.lines()[1..].map(line => line.split('\t').map(field => copy field))
  sheets = pages_in(sheets_file)
  keys = pages_in(key_file)
  rows_in_key = keys[0].all_named("pupil")
  expect sheets.size == rows.size and rows_in_key.size == rows.size

  // After its marking list, the key has a page for each variant in use, from easy to hard.
  in_use = ["easy", "medium", "hard"].flat_map(level => {
    numbers = Set.of(rows.filter(row => row[1] == level).map(row => row[2]))
    numbers.keys().sorted().map(variant => "{level} · variant {variant}")
  })

  expect keys.size == 1 + in_use.size

  for seat, row in rows {
    [name, level, variant, answers] = row else panic("a row has four fields")
    letters = answers.split(' ').map(letter => copy letter)
    expect rows_in_key[seat].words() == row[..3] + letters
    expect keys[0].words().count(word => word.starts_with("View ")) == letters.size

    solved = reader.solve(sheets[seat])
    expect sheets[seat].all_named("name")[0].words() == [name]
    expect solved == List.filled_by(letters.size, view => "{view + 1}: {letters[view]}")

    own = in_use.find("{level} · variant {variant}") else panic("the level is known")
    key_words = keys[1 + own].words()
    (for_views, spare) = key_words[1].cut_text(" · spare: ")
    expect key_words[0].ends_with(" · {level} · variant {variant}")
    expect for_views == solved.join(" · ") and (spare is not none) == has_spare
  }
}

test "a class's marking list is true of its saved sheets, and is in its key" with scenarios {
  with_tool(() => {
    list = "Amira: easy\nBen\nCara: medium\nDev: easy\nEli\nFay: hard\nGus: easy\n"
    result = run_class(list, "--seed 13 --spots 3 --answers --sheet sheets.html --key key.html")
    expect result.exit_code == 0
    expect result.stdout == """
      seed 13
      Amira\teasy\t1\tC A B
      Ben\tmedium\t1\tB C A
      Cara\tmedium\t2\tC A B
      Dev\teasy\t2\tB C A
      Eli\tmedium\t1\tB C A
      Fay\thard\t1\tB C A
      Gus\teasy\t1\tC A B

      """

    expect_true_class(result.stdout, "sheets.html", "key.html", has_spare: false)
    expect run_class(list, "--seed 13 --spots 3").stdout == read_file("sheets.html")
  })
}

test "forty pupils and an invisible line get forty sheets, and one list in both places"
    with scenarios {
  with_tool(() => {
    list = """
      Amira, Ben: easy, Cara, Dev: hard, Eli: easy, Fay: easy, Gus, Hana, Ivo, Jo, Kit: easy,
      Lena: hard, Mo: easy, Nia, Omar, Pia: hard, Quin: hard, Rosa: easy, Sam: easy, Tia,
      \u{feff}, Uma, Vik: easy, Wen, Xia, Yan: hard, Zara: easy, Ada: easy, Bo, Cy, Di: easy,
      Ed: easy, Flo: hard, Gil: hard, Hal: easy, Ida, Jay: hard, Kim: easy, Lou: hard,
      Max: easy, Ned: hard,
      """
      .replace(", ", "\n")
      .replace(",", "")

    options =
      "--seed 21 --spots 5 --variants 3 --spare --answers --sheet sheets.html --key key.html"
    result = run_class(list, options)
    expect result.exit_code == 0
    expect result.stdout == """
      seed 21
      Amira\tmedium\t1\tD B E A
      Ben\teasy\t1\tD C E A
      Cara\tmedium\t2\tE A D C
      Dev\thard\t1\tC A B E
      Eli\teasy\t2\tE A D B
      Fay\teasy\t3\tC E B D
      Gus\tmedium\t3\tB E C D
      Hana\tmedium\t1\tD B E A
      Ivo\tmedium\t2\tE A D C
      Jo\tmedium\t3\tB E C D
      Kit\teasy\t1\tD C E A
      Lena\thard\t2\tB E C D
      Mo\teasy\t2\tE A D B
      Nia\tmedium\t1\tD B E A
      Omar\tmedium\t2\tE A D C
      Pia\thard\t3\tA B D C
      Quin\thard\t1\tC A B E
      Rosa\teasy\t3\tC E B D
      Sam\teasy\t1\tD C E A
      Tia\tmedium\t3\tB E C D
      Uma\tmedium\t1\tD B E A
      Vik\teasy\t2\tE A D B
      Wen\tmedium\t2\tE A D C
      Xia\tmedium\t3\tB E C D
      Yan\thard\t2\tB E C D
      Zara\teasy\t3\tC E B D
      Ada\teasy\t1\tD C E A
      Bo\tmedium\t1\tD B E A
      Cy\tmedium\t2\tE A D C
      Di\teasy\t2\tE A D B
      Ed\teasy\t3\tC E B D
      Flo\thard\t3\tA B D C
      Gil\thard\t1\tC A B E
      Hal\teasy\t1\tD C E A
      Ida\tmedium\t3\tB E C D
      Jay\thard\t2\tB E C D
      Kim\teasy\t2\tE A D B
      Lou\thard\t3\tA B D C
      Max\teasy\t3\tC E B D
      Ned\thard\t1\tC A B E

      """

    expect_true_class(result.stdout, "sheets.html", "key.html", has_spare: true)
  })
}

test "with --spare, a level's sheets have the same pictures, and copying gets none right"
    with scenarios {
  with_tool(() => {
    (spots, count) = each((4, 3), (5, 4), (6, 4))
    options = "--seed 13 --spots {spots} --variants {count} --spare --answers --sheet s --key k"
    listed = run_class("Al\n".repeat(count), options).stdout
    expect_true_class(listed, "s", "k", has_spare: true)

    sheets = pages_in("s")
    expect sheets.size == count

    var pictures = Map<List<Text>, List<(Int, Text)>>(), answers = Set<Text>()
    for seat, page in sheets {
      solved = reader.solve(page)
      letters = solved.map(answer => copy answer.last_bytes(1))
      expect letters.size == spots - 1
      expect listed.lines()[1 + seat] == "Al\tmedium\t{seat + 1}\t{letters.join(" ")}"

      answers.extend(solved)
      for view, drawn in page.all_named("view") {
        picture = drawn.all_tagged("polygon").map(node => node.line)
        pictures.get_or_insert(picture, []).push((view, letters[view]))
      }
    }

    expect pictures.size == spots - 1 and answers.size == (spots - 1) * count
    for _, seen in pictures {
      expect Set.of(seen.map(one => one.0)).size == count
      expect Set.of(seen.map(one => one.1)).size == count
    }
  })
}
