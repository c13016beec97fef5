// These tests run the real main on a simulated machine. What needs real streams or links is in
// test/.
import codec
import sha256
import server/scenarios { CommandResult, main_host, read_file, run_command, write_file }
import ./reader

fn with_tool(scene: fn()) { scenarios.run(main, autostart: false, scene) }

fn run_class(list: Str, options: Str) -> CommandResult {
  write_file("class.txt", list)
  run_command("--class class.txt {options}")
}

fn saved(name: Str) -> Text { read_file(name) else panic("{name} wasn't saved") }

fn pages_in(name: Str) -> List<reader.Node> {
  reader.pages_of(saved(name)).map(page => reader.parse(page))
}

fn all_files() -> Map<Text, List<u8>> { main_host().edit_disk(disk => copy disk.files) }

// Returns the message of a run that has to stop without printing anything or changing any file.
fn failure_of(options: Str, exit_code: Int) -> Text {
  before = all_files()
  result = run_command(options)
  expect result.exit_code == exit_code and result.stdout == "" and all_files() == before
  result.stderr
}

fn expect_refused(options: Str, words: Str) { expect failure_of(options, 2).contains(words) }

// --- One puzzle ---

test "the sheet is printed, or saved if it's given a name" with scenarios {
  with_tool(() => {
    printed = run_command("--seed 5")
    expect printed.exit_code == 0 and printed.stderr == "" and printed.stdout.starts_with("<svg ")
    expect run_command("--seed 5 --sheet s.svg") == CommandResult {}
    expect read_file("s.svg") == printed.stdout
  })
}

test "the key is saved apart from the sheet, and can be made later from the seed" with scenarios {
  with_tool(() => {
    expect run_command("--seed 5 --sheet s.svg --key k.svg") == CommandResult {}
    expect run_command("--seed 5").stdout == read_file("s.svg")
    expect run_command("--seed 5 --key later.svg").stdout == read_file("s.svg")
    expect saved("k.svg").contains("View 6 is from")
    expect read_file("later.svg") == read_file("k.svg")
  })
}

test "a new sheet comes with its own key" with scenarios {
  with_tool(() => {
    level = each("easy", "medium", "hard")
    sheet_page = reader.parse(run_command("--level {level} --spots 4 --key k.svg").stdout)
    key_words = reader.parse(saved("k.svg")).words()
    expect key_words.has(reader.solve(sheet_page).join(" · "))

    // The village's name and the foot of the page say which sheet a key belongs to.
    expect sheet_page.all_named("map")[0].words().has(key_words[0].trim_prefix("Key: "))
    expect key_words.last() == sheet_page.words().last()
    expect key_words.last() is some(foot) and foot.ends_with("level {level} · 4 spots")
  })
}

test "the foot of a new sheet says how to make it again" with scenarios {
  with_tool(() => {
    page = run_command("--level hard --spots 4").stdout
    (_, some(rest)) = page.cut_text(">seed ") else panic("no seed")
    (seed, _) = rest.cut(' ')
    expect rest.starts_with("{seed} · level hard · 4 spots<")
    expect run_command("--level hard --spots 4 --seed {seed}").stdout == page
  })
}

test "the foot gives back any seed, however far out" with scenarios {
  with_tool(() => {
    seed = each(0, -1, Int.min_value(), Int.max_value())
    result = run_command("--spots 3 --seed {seed}")
    expect result.exit_code == 0
    expect reader.parse(result.stdout).words().last() == "seed {seed} · level medium · 3 spots"
  })
}

test "variant 1 is the plain sheet" with scenarios {
  with_tool(() => {
    expect fingerprints("--seed 3 --variant 1") == fingerprints("--seed 3")
  })
}

test "a later variant has its own key, and the foot of both says which it is" with scenarios {
  with_tool(() => {
    (variant, answers) = each((2, "EBCDAF"), (3, "FDAECB"), (4, "BCFADE"))
    sheet_page = reader.parse(run_command("--seed 3 --variant {variant} --key k.svg").stdout)
    key_words = reader.parse(saved("k.svg")).words()
    expect reader.solve(sheet_page).map(answer => answer.last_bytes(1)).join("") == answers
    expect key_words.has(reader.solve(sheet_page).join(" · "))
    expect sheet_page.words().last() == "seed 3 · level medium · 6 spots · variant {variant}"
    expect key_words.last() == sheet_page.words().last()
  })
}

test "with --spare, the key names the spare, and the foot of both pages says so" with scenarios {
  with_tool(() => {
    (option, letters, line, foot) = each(
      ("", "1\tC A D", "1: C · 2: A · 3: D · spare: B", "4 spots · spare"),
      ("--variant 2", "2\tD C B", "1: D · 2: C · 3: B · spare: A", "4 spots · variant 2 · spare"),
    )

    pages = "--sheet sheet.svg --key key.svg"
    expect run_command("--seed 7 --level hard --spots 4 --spare --answers {pages} {option}")
      == CommandResult { stdout: "seed 7\n-\thard\t{letters}\n" }

    sheet_page = reader.parse(saved("sheet.svg"))
    key_words = reader.parse(saved("key.svg")).words()
    expect line.starts_with("{reader.solve(sheet_page).join(" · ")} · spare")
      and key_words.has(line)
    expect sheet_page.words().last() == "seed 7 · level hard · {foot}"
    expect key_words.last() == sheet_page.words().last()
  })
}

// --- One puzzle's marking list ---

test "the marking list is printed in place of the sheet" with scenarios {
  with_tool(() => {
    expect run_command("--seed 13 --level hard --spots 3 --variant 2 --answers")
      == CommandResult { stdout: "seed 13\n-\thard\t2\tC A B\n" }
    expect run_command("--seed 28 --variant 4 --spare --answers")
      == CommandResult { stdout: "seed 28\n-\tmedium\t4\tA D B F E\n" }
  })
}

test "the pages are still saved beside the marking list" with scenarios {
  with_tool(() => {
    listed = CommandResult { stdout: "seed 3\n-\tmedium\t1\tA F B C E D\n" }
    expect run_command("--seed 3 --sheet s.svg --key k.svg") == CommandResult {}
    expect run_command("--seed 3 --answers --sheet s2.svg --key k2.svg") == listed
    expect run_command("--seed 3 --answers --key k3.svg") == listed
    expect read_file("s2.svg") == read_file("s.svg")
    expect read_file(each("k2.svg", "k3.svg")) == read_file("k.svg")
  })
}

test "a key that's saved without its sheet has the marking list's letters" with scenarios {
  with_tool(() => {
    expect run_command("--seed=-1 --level easy --spots 5 --answers --key key.svg")
      == CommandResult { stdout: "seed -1\n-\teasy\t1\tE D A C B\n" }
    expect reader.parse(saved("key.svg")).words().has("1: E · 2: D · 3: A · 4: C · 5: B")
  })
}

test "the marking list of a new sheet gives its seed" with scenarios {
  with_tool(() => {
    listed = run_command("--spots 3 --answers --sheet s.svg").stdout
    expect run_command("--spots 3 --{listed.lines()[0]}").stdout == read_file("s.svg")
  })
}

test "--spare leaves the last letter off the marking list" with scenarios {
  with_tool(() => {
    (options, stdout) = each(
      ("--seed 3", "seed 3\n-\tmedium\t1\tA F B C E\n"),
      ("--seed 13 --spots 4 --variant 1", "seed 13\n-\tmedium\t1\tA B D\n"),
    )

    expect run_command("{options} --spare --answers") == CommandResult { stdout }
  })
}

// --- A class ---

test "the marking list has a line for each pupil" with scenarios {
  with_tool(() => {
    expect run_class("Amira: easy\nBen\nChloé: hard\n", "--seed 3 --answers") == CommandResult {
      stdout: "seed 3\nAmira\teasy\t1\tF B E A D C\nBen\tmedium\t1\tA F B C E D\nChloé\thard\t1\tF E C B D A\n",
    }
  })
}

test "the example in README.md prints the marking list that it shows" with scenarios {
  with_tool(() => {
    options = "--seed 7 --sheet sheets.html --key key.html --answers"
    result = run_class("Amira\nBen\nChloé: hard\nDev\n", options)
    expect result.exit_code == 0
    expect result.stdout == """
      seed 7
      Amira\tmedium\t1\tE F D A C B
      Ben\tmedium\t2\tC D A B E F
      Chloé\thard\t1\tA E D B C F
      Dev\tmedium\t1\tE F D A C B

      """
  })
}

test "two pupils at one level get two variants, each with every view" with scenarios {
  with_tool(() => {
    expect run_class("Amira\nBen\n", "--seed 21 --answers") == CommandResult {
      stdout: "seed 21\nAmira\tmedium\t1\tB F C E D A\nBen\tmedium\t2\tD C E A B F\n",
    }
  })
}

test "the variants start again after the last, with a spare or without" with scenarios {
  with_tool(() => {
    result = run_class("Amira\nBen\nCara\nDev\nEli\n", "--seed 16 --variants 4 --answers")
    expect result.exit_code == 0
    expect result.stdout == """
      seed 16
      Amira\tmedium\t1\tC A F E D B
      Ben\tmedium\t2\tD F E B C A
      Cara\tmedium\t3\tF E A C B D
      Dev\tmedium\t4\tE D B F A C
      Eli\tmedium\t1\tC A F E D B

      """

    options = "--seed 6 --spots 4 --variants 3 --spare --answers"
    expect run_class("Amira\nBen\nCara\nDev\n", options) == CommandResult {
      stdout: "seed 6\nAmira\tmedium\t1\tB D A\nBen\tmedium\t2\tC B D\nCara\tmedium\t3\tD C B\nDev\tmedium\t1\tB D A\n",
    }
  })
}

test "--spare works at every level of a class" with scenarios {
  with_tool(() => {
    options = "--seed 21 --spare --answers --sheet sheets.html --key key.html"
    expect run_class("Amira: easy\nBen\nChloé: hard\n", options) == CommandResult {
      stdout: "seed 21\nAmira\teasy\t1\tF A D B E\nBen\tmedium\t1\tB F C E D\nChloé\thard\t1\tA E B C F\n",
    }
  })
}

test "with --spare and just one variant, a level's pupils get the same answers" with scenarios {
  with_tool(() => {
    options = "--seed 5 --level easy --spots 5 --variants 1 --spare --answers"
    expect run_class("Amira\nBen: hard\nCara\n", options) == CommandResult {
      stdout: "seed 5\nAmira\teasy\t1\tB E C D\nBen\thard\t1\tA D C E\nCara\teasy\t1\tB E C D\n",
    }
  })
}

test "an untidy list is read, and one variant is enough" with scenarios {
  with_tool(() => {
    list = "\u{feff}O'Neill, Sam\r\n\r\n  Jo & <Al> :easy  \r\n   \r\nO'Neill, Sam\r\nZoë Anne-Marie Château-Lefèvre"
    result = run_class(list, "--seed 7 --level hard --spots 4 --variants 1 --answers")
    expect result.exit_code == 0
    expect result.stdout == """
      seed 7
      O'Neill, Sam\thard\t1\tC A D B
      Jo & <Al>\teasy\t1\tC A B D
      O'Neill, Sam\thard\t1\tC A D B
      Zoë Anne-Marie Château-Lefèvre\thard\t1\tC A D B

      """
  })
}

test "invisible lines make no pupil, so neighbors still get two variants" with scenarios {
  with_tool(() => {
    list = "Amira\n\u{200b}\nBen\n \u{feff} \u{ad}\r\nCara\n"
    expect run_class(list, "--seed 1 --answers") == CommandResult {
      stdout: "seed 1\nAmira\tmedium\t1\tD E B C A F\nBen\tmedium\t2\tA B C F D E\nCara\tmedium\t1\tD E B C A F\n",
    }
  })
}

test "the marking list keeps a name's invisible marks" with scenarios {
  with_tool(() => {
    list =
      "Zoë Anne-Marie Château-Lefèvre\u{200e}\nBen: hard\u{200e}\nعلی\u{200c}رضا\nDev\u{2028}\n"
    result = run_class(list, "--seed 1 --answers")
    expect result.exit_code == 0
    expect result.stdout == """
      seed 1
      Zoë Anne-Marie Château-Lefèvre\u{200e}\tmedium\t1\tD E B C A F
      Ben\thard\t1\tF C B D E A
      علی\u{200c}رضا\tmedium\t2\tA B C F D E
      Dev\tmedium\t1\tD E B C A F

      """
  })
}

// Expects a class's printed marking list, its sheets and its key to agree on every pupil.
fn expect_true_class(marking_list: Str, sheets_file: Str, key_file: Str, has_spare: Bool) {
  rows = marking_list.lines()[1..].map(line => line.split('\t').map(field => copy field))
  sheets = pages_in(sheets_file)
  keys = pages_in(key_file)
  rows_in_key = keys[0].all_named("pupil")
  expect sheets.size == rows.size and rows_in_key.size == rows.size

  // After its marking list, the key has a page for each variant in use, from easy to hard.
  in_use = ["easy", "medium", "hard"].flat_map(level => {
    numbers = Set.of(rows.filter(row => row[1] == level).map(row => row[2]))
    numbers.keys().sorted().map(variant => "{level} · variant {variant}")
  })

  expect keys.size == 1 + in_use.size

  for seat, row in rows {
    [name, level, variant, answers] = row else panic("a row has four fields")
    letters = answers.split(' ').map(letter => copy letter)
    expect rows_in_key[seat].words() == row[..3] + letters
    expect keys[0].words().count(word => word.starts_with("View ")) == letters.size

    solved = reader.solve(sheets[seat])
    expect sheets[seat].all_named("name")[0].words() == [name]
    expect solved == List.filled_by(letters.size, view => "{view + 1}: {letters[view]}")

    own = in_use.find("{level} · variant {variant}") else panic("the level is known")
    key_words = keys[1 + own].words()
    (for_views, spare) = key_words[1].cut_text(" · spare: ")
    expect key_words[0].ends_with(" · {level} · variant {variant}")
    expect for_views == solved.join(" · ") and (spare is not none) == has_spare
  }
}

test "a class's marking list is true of its saved sheets, and is in its key" with scenarios {
  with_tool(() => {
    list = "Amira: easy\nBen\nCara: medium\nDev: easy\nEli\nFay: hard\nGus: easy\n"
    result = run_class(list, "--seed 13 --spots 3 --answers --sheet sheets.html --key key.html")
    expect result.exit_code == 0
    expect result.stdout == """
      seed 13
      Amira\teasy\t1\tC A B
      Ben\tmedium\t1\tB C A
      Cara\tmedium\t2\tC A B
      Dev\teasy\t2\tB C A
      Eli\tmedium\t1\tB C A
      Fay\thard\t1\tB C A
      Gus\teasy\t1\tC A B

      """

    expect_true_class(result.stdout, "sheets.html", "key.html", has_spare: false)
    expect run_class(list, "--seed 13 --spots 3").stdout == read_file("sheets.html")
  })
}

test "forty pupils and an invisible line get forty sheets, and one list in both places"
    with scenarios {
  with_tool(() => {
    list = """
      Amira, Ben: easy, Cara, Dev: hard, Eli: easy, Fay: easy, Gus, Hana, Ivo, Jo, Kit: easy,
      Lena: hard, Mo: easy, Nia, Omar, Pia: hard, Quin: hard, Rosa: easy, Sam: easy, Tia,
      \u{feff}, Uma, Vik: easy, Wen, Xia, Yan: hard, Zara: easy, Ada: easy, Bo, Cy, Di: easy,
      Ed: easy, Flo: hard, Gil: hard, Hal: easy, Ida, Jay: hard, Kim: easy, Lou: hard,
      Max: easy, Ned: hard,
      """
      .replace(", ", "\n")
      .replace(",", "")

    options =
      "--seed 21 --spots 5 --variants 3 --spare --answers --sheet sheets.html --key key.html"
    result = run_class(list, options)
    expect result.exit_code == 0
    expect result.stdout == """
      seed 21
      Amira\tmedium\t1\tD B E A
      Ben\teasy\t1\tD C E A
      Cara\tmedium\t2\tE A D C
      Dev\thard\t1\tC A B E
      Eli\teasy\t2\tE A D B
      Fay\teasy\t3\tC E B D
      Gus\tmedium\t3\tB E C D
      Hana\tmedium\t1\tD B E A
      Ivo\tmedium\t2\tE A D C
      Jo\tmedium\t3\tB E C D
      Kit\teasy\t1\tD C E A
      Lena\thard\t2\tB E C D
      Mo\teasy\t2\tE A D B
      Nia\tmedium\t1\tD B E A
      Omar\tmedium\t2\tE A D C
      Pia\thard\t3\tA B D C
      Quin\thard\t1\tC A B E
      Rosa\teasy\t3\tC E B D
      Sam\teasy\t1\tD C E A
      Tia\tmedium\t3\tB E C D
      Uma\tmedium\t1\tD B E A
      Vik\teasy\t2\tE A D B
      Wen\tmedium\t2\tE A D C
      Xia\tmedium\t3\tB E C D
      Yan\thard\t2\tB E C D
      Zara\teasy\t3\tC E B D
      Ada\teasy\t1\tD C E A
      Bo\tmedium\t1\tD B E A
      Cy\tmedium\t2\tE A D C
      Di\teasy\t2\tE A D B
      Ed\teasy\t3\tC E B D
      Flo\thard\t3\tA B D C
      Gil\thard\t1\tC A B E
      Hal\teasy\t1\tD C E A
      Ida\tmedium\t3\tB E C D
      Jay\thard\t2\tB E C D
      Kim\teasy\t2\tE A D B
      Lou\thard\t3\tA B D C
      Max\teasy\t3\tC E B D
      Ned\thard\t1\tC A B E

      """

    expect_true_class(result.stdout, "sheets.html", "key.html", has_spare: true)
  })
}

test "with --spare, a level's sheets have the same pictures, and copying gets none right"
    with scenarios {
  with_tool(() => {
    (spots, count) = each((4, 3), (5, 4), (6, 4))
    options = "--seed 13 --spots {spots} --variants {count} --spare --answers --sheet s --key k"
    listed = run_class("Al\n".repeat(count), options).stdout
    expect_true_class(listed, "s", "k", has_spare: true)

    sheets = pages_in("s")
    expect sheets.size == count

    var pictures = Map<List<Text>, List<(Int, Text)>>(), answers = Set<Text>()
    for seat, page in sheets {
      solved = reader.solve(page)
      letters = solved.map(answer => copy answer.last_bytes(1))
      expect letters.size == spots - 1
      expect listed.lines()[1 + seat] == "Al\tmedium\t{seat + 1}\t{letters.join(" ")}"

      answers.extend(solved)
      for view, drawn in page.all_named("view") {
        picture = drawn.all_tagged("polygon").map(node => node.line)
        pictures.get_or_insert(picture, []).push((view, letters[view]))
      }
    }

    expect pictures.size == spots - 1 and answers.size == (spots - 1) * count
    for _, seen in pictures {
      expect Set.of(seen.map(one => one.0)).size == count
      expect Set.of(seen.map(one => one.1)).size == count
    }
  })
}

// --- Wrong options and wrong lists ---

test "the help says which kind of file each page is" with scenarios {
  with_tool(() => {
    option = each("--sheet", "--key")
    help = run_command("--help").stdout
    [line] =
      help.lines().filter(one => one.trim().starts_with(option)) else panic("it has one line")
    expect line.contains("SVG") and line.contains("HTML")
  })
}

test "a wrong option is refused" with scenarios {
  with_tool(() => {
    (options, words) = each(
      ("--spots 2", "--spots"),
      ("--spots 7", "--spots"),
      ("--level tricky", "--level"),
      ("--seed x", "--seed"),
      ("extra", "operands"),
    )

    expect_refused(options, words)
  })
}

test "a variant is from 1 to 4, and less than the number of spots" with scenarios {
  with_tool(() => {
    spots = each(3..=6)
    variant = each(0..=5)
    options = "--seed 3 --spots {spots} --variant {variant} --sheet s.svg"
    if 1 <= variant <= 4 and variant < spots {
      expect run_command(options) == CommandResult {} and read_file("s.svg") is not none
    } else {
      expect_refused(options, "--variant")
    }
  })
}

test "--variants needs a class, even if it's the default" with scenarios {
  with_tool(() => expect_refused("--variants 2", "needs --class"))
}

test "--spare is refused with three spots, and nothing is written" with scenarios {
  with_tool(() => {
    write_file("class.txt", "Amira\nBen\n")
    more = each("", "--sheet s --key k", "--class class.txt --sheet s --key k", "--variant 3")
    expect_refused("--seed 3 --spots 3 --spare --answers {more}", "--spare")
  })
}

test "there's no marking list for a village that nobody has" with scenarios {
  with_tool(() => {
    write_file("class.txt", "Amira\nBen\n")
    options = each(
      "--answers",
      "--spots 3 --answers --key key.svg",
      "--class class.txt --answers",
      "--class class.txt --answers --key key.html",
    )

    expect_refused(options, "--seed")
  })
}

test "wrong options or a wrong list are refused, and nothing is written" with scenarios {
  with_tool(() => {
    (list, options, words) = each(
      ("Amira: easy\n\nBen: tricky\n: hard\n", "--seed 3 --answers", "line 3"),
      ("Amira\n\u{200b}\n\u{200b}: hard\nBen\n", "--seed 1 --answers", "line 3"),
      ("Amira\nBen\u{2028}Cara\nDev\n", "--seed 1 --answers", "line 2"),
      ("Amira\nBen\u{2029}Cara\nDev\n", "--seed 1 --answers", "line 2"),
      ("Amira\nBen\n", "--seed 3 --spots 3 --variants 3 --answers", "--variants"),
      ("Amira\nBen\n", "--variants 0", "--variants"),
      ("Amira\nBen\n", "--variants 5", "--variants"),
      ("Amira\nBen\n", "--variant 1", "--variant can't go with --class"),
      ("\n", "", "no pupils"),
      ("Al\n".repeat(41), "", "more than 40"),
    )

    write_file("class.txt", list)
    expect_refused("--class class.txt {options} --sheet s.html --key k.html", words)
  })
}

// --- Where the pages go ---

test "a list that can't be read is reported, and nothing is written" with scenarios {
  with_tool(() => {
    options = each("--sheet s.html", "--seed 5 --sheet sheets.html")
    expect failure_of("--class class.txt --answers {options}", exit_code: 1)
      == "standing: \"class.txt\": no such file or folder\n"
  })
}

test "a sheet that can't be saved is reported" with scenarios {
  with_tool(() => {
    (options, name) = each(("", "missing/s.svg"), ("--seed 5 --answers", "missing/sheet.svg"))
    expect failure_of("{options} --sheet {name}", exit_code: 1)
      == "standing: \"{name}\": no such file or folder\n"
  })
}

test "a key that can't be saved is reported" with scenarios {
  with_tool(() => {
    expect run_command("--sheet s.svg --key missing/k.svg") == CommandResult {
      exit_code: 1,
      stderr: "standing: \"missing/k.svg\": no such file or folder\n",
    }
  })
}

test "no page replaces the class list" with scenarios {
  with_tool(() => {
    write_file("class.txt", "Amira\nBen\n")
    pages = each("--sheet ./class.txt", "--key class.txt", "--sheet s.html --key ./class.txt")
    expect_refused("--class class.txt --seed 13 --spots 3 {pages}", "leads to the class list")
    expect run_command("--seed 13 --spots 3 --class class.txt --answers")
      == CommandResult { stdout: "seed 13\nAmira\tmedium\t1\tB C A\nBen\tmedium\t2\tC A B\n" }
  })
}

test "a bad line is reported ahead of too many pupils, or a page that leads to the list"
    with scenarios {
  with_tool(() => {
    write_file("class.txt", "Al\n".repeat(41) + "Ben\u{2028}\u{200b}\n")
    expect_refused("--seed 5 --class class.txt --answers --sheet class.txt", "line 42")
  })
}

test "the key never replaces the sheet" with scenarios {
  with_tool(() => {
    (options, sheet_file) = each(
      ("--sheet s.svg --key s.svg", "s.svg"),
      ("--sheet s.svg --key ./s.svg", "s.svg"),
      ("--answers --sheet page.svg --key ./page.svg", "page.svg"),
    )

    expect run_command("--seed 5 {options}") == CommandResult {
      exit_code: 2,
      stderr: "standing: the key and the sheet have one file, so only the sheet was saved\n",
    }

    expect run_command("--seed 5").stdout == read_file(sheet_file)
  })
}

test "a class's key never replaces its sheets" with scenarios {
  with_tool(() => {
    expect run_class("Amira\nBen\n", "--seed 3 --sheet s.html --key ./s.html").exit_code == 2
    expect run_class("Amira\nBen\n", "--seed 3").stdout == read_file("s.html")
  })
}

test "a class's pages aren't saved under an SVG's name" with scenarios {
  with_tool(() => {
    write_file("class.txt", "Amira\nBen\n")
    pages = each("--sheet sheet.svg --key key.svg", "--sheet sheets.html --key Key.SVG")
    expect_refused("--class class.txt --seed 1 {pages}", "HTML")
  })
}

test "a file that's named as SVG only ever holds SVG, and any other name will do" with scenarios {
  set_time_limit(120s)
  with_tool(() => {
    write_file("class.txt", "Amira\n")
    is_class = each(false, true)
    (name, is_svg) = each(
      ("p.svg", true),
      ("P.SVG", true),
      ("./p.html.sVg", true),
      (".svg", true),
      ("p.svg.html", false),
      ("psvg", false),
      ("p.svgz", false),
    )

    pages = each("--sheet {name} --key other", "--key {name} --sheet other", "--key {name}")
    options = "--seed 1 --spots 3 {pages} {if is_class { "--class class.txt" } else { "" }}"
    if is_class and is_svg {
      expect_refused(options, "HTML")
    } else {
      expect run_command(options).exit_code == 0
      start = if is_class { "<!doctype html>" } else { "<svg " }
      expect saved(name.trim_prefix("./")).starts_with(start)
    }
  })
}

// --- Pages that are already printed ---

// A teacher may make a page again long after it was printed, so a change to any of these matters.
fn fingerprints(options: Str) -> Text {
  expect run_command("{options} --sheet s --key k") == CommandResult {}
  ["s", "k"].map(name => codec.hex(sha256.sha256(saved(name))[..6])).join(" ")
}

test "a seed's sheet and key keep their bytes" with scenarios {
  with_tool(() => {
    expect fingerprints("--seed 3") == "f207c102831a fdc5d52aad00"
    expect fingerprints("--seed 13 --level easy --spots 3") == "cf5e6e094fdc 3e4f40a5fd3f"
    expect fingerprints("--seed 7 --level hard --spots 4") == "4e3333cb2741 a9cc474601de"
    expect fingerprints("--seed=-1 --level easy --spots 5") == "c0d42bacce2e 34b1f0bffc05"
    expect fingerprints("--seed 9089 --level hard") == "c2814250c636 b22c3f9b34a1"
  })
}

test "a later variant's pages and a class's keep their bytes" with scenarios {
  with_tool(() => {
    expect fingerprints("--seed 3 --variant 4") == "50bfd13093a8 a416c7e7738c"
    expect fingerprints("--seed 7 --level hard --spots 4 --variant 3")
      == "6ff75c2fbbe7 2d49466dab8c"
    expect fingerprints("--seed 21 --spots 5 --variant 2") == "d099134b7d0e dcb5d2829058"

    write_file("class.txt", "Amira: easy\nBen\nCara\nDev: hard\nEli\nFay\nGus: easy\n")
    expect fingerprints("--seed 3 --class class.txt --variants 4") == "f1f363ccddea e84bf9cd4250"
    expect fingerprints("--seed 13 --spots 4 --class class.txt") == "cde9d2eaef71 af6d827ec32c"
  })
}
