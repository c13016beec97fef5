// These tests try what stops the whole command, and look at what it leaves behind.
import server/scenarios { CommandResult, main_host, read_file, run_command, write_file }
import ./main { run_class, saved, with_tool }

fn all_files() -> Map<Text, List<u8>> { main_host().edit_disk(disk => copy disk.files) }

// Returns the message of a run that has to stop without printing anything or changing any file.
fn failure_of(options: Str, exit_code: Int) -> Text {
  before = all_files()
  result = run_command(options)
  expect result.exit_code == exit_code and result.stdout == "" and all_files() == before
  result.stderr
}

fn expect_refused(options: Str, words: Str) { expect failure_of(options, 2).contains(words) }

// --- Wrong options and wrong lists ---

test "the help says which kind of file each page is" with scenarios {
  with_tool(() => {
    option = each("--sheet", "--key")
    help = run_command("--help").stdout
    [line] =
      help.lines().filter(one => one.trim().starts_with(option)) else panic("it has one line")
    expect line.contains("SVG") and line.contains("HTML")
  })
}

test "a wrong option is refused" with scenarios {
  with_tool(() => {
    (options, words) = each(
      ("--spots 2", "--spots"),
      ("--spots 7", "--spots"),
      ("--level tricky", "--level"),
      ("--seed x", "--seed"),
      ("extra", "operands"),
    )

    expect_refused(options, words)
  })
}

test "a variant is from 1 to 4, and less than the number of spots" with scenarios {
  with_tool(() => {
    spots = each(3..=6)
    variant = each(0..=5)
    options = "--seed 3 --spots {spots} --variant {variant} --sheet s.svg"
    if 1 <= variant <= 4 and variant < spots {
      expect run_command(options) == CommandResult {} and read_file("s.svg") is not none
    } else {
      expect_refused(options, "--variant")
    }
  })
}

test "--variants needs a class, even if it's the default" with scenarios {
  with_tool(() => expect_refused("--variants 2", "needs --class"))
}

test "--spare is refused with three spots, and nothing is written" with scenarios {
  with_tool(() => {
    write_file("class.txt", "Amira\nBen\n")
    more = each("", "--sheet s --key k", "--class class.txt --sheet s --key k", "--variant 3")
    expect_refused("--seed 3 --spots 3 --spare --answers {more}", "--spare")
  })
}

test "there's no marking list for a village that nobody has" with scenarios {
  with_tool(() => {
    write_file("class.txt", "Amira\nBen\n")
    options = each(
      "--answers",
      "--spots 3 --answers --key key.svg",
      "--class class.txt --answers",
      "--class class.txt --answers --key key.html",
    )

    expect_refused(options, "--seed")
  })
}

test "wrong options or a wrong list are refused, and nothing is written" with scenarios {
  with_tool(() => {
    (list, options, words) = each(
      ("Amira: easy\n\nBen: tricky\n: hard\n", "--seed 3 --answers", "line 3"),
      ("Amira\n\u{200b}\n\u{200b}: hard\nBen\n", "--seed 1 --answers", "line 3"),
      ("Amira\nBen\u{2028}Cara\nDev\n", "--seed 1 --answers", "line 2"),
      ("Amira\nBen\u{2029}Cara\nDev\n", "--seed 1 --answers", "line 2"),
      ("Amira\nBen\n", "--seed 3 --spots 3 --variants 3 --answers", "--variants"),
      ("Amira\nBen\n", "--variants 0", "--variants"),
      ("Amira\nBen\n", "--variants 5", "--variants"),
      ("Amira\nBen\n", "--variant 1", "--variant can't go with --class"),
      ("\n", "", "no pupils"),
      ("Al\n".repeat(41), "", "more than 40"),
    )

    write_file("class.txt", list)
    expect_refused("--class class.txt {options} --sheet s.html --key k.html", words)
  })
}

// --- Where the pages go ---

test "a list that can't be read is reported, and nothing is written" with scenarios {
  with_tool(() => {
    options = each("--sheet s.html", "--seed 5 --sheet sheets.html")
    expect failure_of("--class class.txt --answers {options}", exit_code: 1)
      == "standing: \"class.txt\": no such file or folder\n"
  })
}

test "a sheet that can't be saved is reported" with scenarios {
  with_tool(() => {
    (options, name) = each(("", "missing/s.svg"), ("--seed 5 --answers", "missing/sheet.svg"))
    expect failure_of("{options} --sheet {name}", exit_code: 1)
      == "standing: \"{name}\": no such file or folder\n"
  })
}

test "a key that can't be saved is reported" with scenarios {
  with_tool(() => {
    expect run_command("--sheet s.svg --key missing/k.svg") == CommandResult {
      exit_code: 1,
      stderr: "standing: \"missing/k.svg\": no such file or folder\n",
    }
  })
}

test "no page replaces the class list" with scenarios {
  with_tool(() => {
    write_file("class.txt", "Amira\nBen\n")
    pages = each("--sheet ./class.txt", "--key class.txt", "--sheet s.html --key ./class.txt")
    expect_refused("--class class.txt --seed 13 --spots 3 {pages}", "leads to the class list")
    expect run_command("--seed 13 --spots 3 --class class.txt --answers")
      == CommandResult { stdout: "seed 13\nAmira\tmedium\t1\tB C A\nBen\tmedium\t2\tC A B\n" }
  })
}

test "a bad line is reported ahead of too many pupils, or a page that leads to the list"
    with scenarios {
  with_tool(() => {
    write_file("class.txt", "Al\n".repeat(41) + "Ben\u{2028}\u{200b}\n")
    expect_refused("--seed 5 --class class.txt --answers --sheet class.txt", "line 42")
  })
}

test "the key never replaces the sheet" with scenarios {
  with_tool(() => {
    (options, sheet_file) = each(
      ("--sheet s.svg --key s.svg", "s.svg"),
      ("--sheet s.svg --key ./s.svg", "s.svg"),
      ("--answers --sheet page.svg --key ./page.svg", "page.svg"),
    )

    expect run_command("--seed 5 {options}") == CommandResult {
      exit_code: 2,
      stderr: "standing: the key and the sheet have one file, so only the sheet was saved\n",
    }

    expect run_command("--seed 5").stdout == read_file(sheet_file)
  })
}

test "a class's key never replaces its sheets" with scenarios {
  with_tool(() => {
    expect run_class("Amira\nBen\n", "--seed 3 --sheet s.html --key ./s.html").exit_code == 2
    expect run_class("Amira\nBen\n", "--seed 3").stdout == read_file("s.html")
  })
}

test "a class's pages aren't saved under an SVG's name" with scenarios {
  with_tool(() => {
    write_file("class.txt", "Amira\nBen\n")
    pages = each("--sheet sheet.svg --key key.svg", "--sheet sheets.html --key Key.SVG")
    expect_refused("--class class.txt --seed 1 {pages}", "HTML")
  })
}

test "a file that's named as SVG only ever holds SVG, and any other name will do" with scenarios {
  set_time_limit(120s)
  with_tool(() => {
    write_file("class.txt", "Amira\n")
    is_class = each(false, true)
    (name, is_svg) = each(
      ("p.svg", true),
      ("P.SVG", true),
      ("./p.html.sVg", true),
      (".svg", true),
      ("p.svg.html", false),
      ("psvg", false),
      ("p.svgz", false),
    )

    pages = each("--sheet {name} --key other", "--key {name} --sheet other", "--key {name}")
    options = "--seed 1 --spots 3 {pages} {if is_class { "--class class.txt" } else { "" }}"
    if is_class and is_svg {
      expect_refused(options, "HTML")
    } else {
      expect run_command(options).exit_code == 0
      start = if is_class { "<!doctype html>" } else { "<svg " }
      expect saved(name.trim_prefix("./")).starts_with(start)
    }
  })
}
