// These tests run the real main on a simulated machine. A class's runs are in main_class.tests,
// runs that have to stop are in main_failures.tests, and what needs real streams or links is in
// test/.
import codec
import sha256
import server/scenarios { CommandResult, read_file, run_command, write_file }
import ./reader

pub fn with_tool(scene: fn()) { scenarios.run(main, autostart: false, scene) }

pub fn run_class(list: Str, options: Str) -> CommandResult {
  write_file("class.txt", list)
  run_command("--class class.txt {options}")
}

pub fn saved(name: Str) -> Text { read_file(name) else panic("{name} wasn't saved") }

// --- One puzzle ---

test "the sheet is printed, or saved if it's given a name" with scenarios {
  with_tool(() => {
    printed = run_command("--seed 5")
    expect printed.exit_code == 0 and printed.stderr == "" and printed.stdout.starts_with("<svg ")
    expect run_command("--seed 5 --sheet s.svg") == CommandResult {}
    expect read_file("s.svg") == printed.stdout
  })
}

test "the key is saved apart from the sheet, and can be made later from the seed" with scenarios {
  with_tool(() => {
    expect run_command("--seed 5 --sheet s.svg --key k.svg") == CommandResult {}
    expect run_command("--seed 5").stdout == read_file("s.svg")
    expect run_command("--seed 5 --key later.svg").stdout == read_file("s.svg")
    expect saved("k.svg").contains("View 6 is from")
    expect read_file("later.svg") == read_file("k.svg")
  })
}

test "a new sheet comes with its own key" with scenarios {
  with_tool(() => {
    level = each("easy", "medium", "hard")
    sheet_page = reader.parse(run_command("--level {level} --spots 4 --key k.svg").stdout)
    key_words = reader.parse(saved("k.svg")).words()
    expect key_words.has(reader.solve(sheet_page).join(" · "))

    // The village's name and the foot of the page say which sheet a key belongs to.
    expect sheet_page.all_named("map")[0].words().has(key_words[0].trim_prefix("Key: "))
    expect key_words.last() == sheet_page.words().last()
    expect key_words.last() is some(foot) and foot.ends_with("level {level} · 4 spots")
  })
}

test "the foot of a new sheet says how to make it again" with scenarios {
  with_tool(() => {
    page = run_command("--level hard --spots 4").stdout
    (_, some(rest)) = page.cut_text(">seed ") else panic("no seed")
    (seed, _) = rest.cut(' ')
    expect rest.starts_with("{seed} · level hard · 4 spots<")
    expect run_command("--level hard --spots 4 --seed {seed}").stdout == page
  })
}

test "the foot gives back any seed, however far out" with scenarios {
  with_tool(() => {
    seed = each(0, -1, Int.min_value(), Int.max_value())
    result = run_command("--spots 3 --seed {seed}")
    expect result.exit_code == 0
    expect reader.parse(result.stdout).words().last() == "seed {seed} · level medium · 3 spots"
  })
}

test "variant 1 is the plain sheet" with scenarios {
  with_tool(() => {
    expect fingerprints("--seed 3 --variant 1") == fingerprints("--seed 3")
  })
}

test "a later variant has its own key, and the foot of both says which it is" with scenarios {
  with_tool(() => {
    (variant, answers) = each((2, "EBCDAF"), (3, "FDAECB"), (4, "BCFADE"))
    sheet_page = reader.parse(run_command("--seed 3 --variant {variant} --key k.svg").stdout)
    key_words = reader.parse(saved("k.svg")).words()
    expect reader.solve(sheet_page).map(answer => answer.last_bytes(1)).join("") == answers
    expect key_words.has(reader.solve(sheet_page).join(" · "))
    expect sheet_page.words().last() == "seed 3 · level medium · 6 spots · variant {variant}"
    expect key_words.last() == sheet_page.words().last()
  })
}

test "with --spare, the key names the spare, and the foot of both pages says so" with scenarios {
  with_tool(() => {
    (option, letters, line, foot) = each(
      ("", "1\tC A D", "1: C · 2: A · 3: D · spare: B", "4 spots · spare"),
      ("--variant 2", "2\tD C B", "1: D · 2: C · 3: B · spare: A", "4 spots · variant 2 · spare"),
    )

    pages = "--sheet sheet.svg --key key.svg"
    expect run_command("--seed 7 --level hard --spots 4 --spare --answers {pages} {option}")
      == CommandResult { stdout: "seed 7\n-\thard\t{letters}\n" }

    sheet_page = reader.parse(saved("sheet.svg"))
    key_words = reader.parse(saved("key.svg")).words()
    expect line.starts_with("{reader.solve(sheet_page).join(" · ")} · spare")
      and key_words.has(line)
    expect sheet_page.words().last() == "seed 7 · level hard · {foot}"
    expect key_words.last() == sheet_page.words().last()
  })
}

// --- One puzzle's marking list ---

test "the marking list is printed in place of the sheet" with scenarios {
  with_tool(() => {
    expect run_command("--seed 13 --level hard --spots 3 --variant 2 --answers")
      == CommandResult { stdout: "seed 13\n-\thard\t2\tC A B\n" }
    expect run_command("--seed 28 --variant 4 --spare --answers")
      == CommandResult { stdout: "seed 28\n-\tmedium\t4\tA D B F E\n" }
  })
}

test "the pages are still saved beside the marking list" with scenarios {
  with_tool(() => {
    listed = CommandResult { stdout: "seed 3\n-\tmedium\t1\tA F B C E D\n" }
    expect run_command("--seed 3 --sheet s.svg --key k.svg") == CommandResult {}
    expect run_command("--seed 3 --answers --sheet s2.svg --key k2.svg") == listed
    expect run_command("--seed 3 --answers --key k3.svg") == listed
    expect read_file("s2.svg") == read_file("s.svg")
    expect read_file(each("k2.svg", "k3.svg")) == read_file("k.svg")
  })
}

test "a key that's saved without its sheet has the marking list's letters" with scenarios {
  with_tool(() => {
    expect run_command("--seed=-1 --level easy --spots 5 --answers --key key.svg")
      == CommandResult { stdout: "seed -1\n-\teasy\t1\tE D A C B\n" }
    expect reader.parse(saved("key.svg")).words().has("1: E · 2: D · 3: A · 4: C · 5: B")
  })
}

test "the marking list of a new sheet gives its seed" with scenarios {
  with_tool(() => {
    listed = run_command("--spots 3 --answers --sheet s.svg").stdout
    expect run_command("--spots 3 --{listed.lines()[0]}").stdout == read_file("s.svg")
  })
}

test "--spare leaves the last letter off the marking list" with scenarios {
  with_tool(() => {
    (options, stdout) = each(
      ("--seed 3", "seed 3\n-\tmedium\t1\tA F B C E\n"),
      ("--seed 13 --spots 4 --variant 1", "seed 13\n-\tmedium\t1\tA B D\n"),
    )

    expect run_command("{options} --spare --answers") == CommandResult { stdout }
  })
}

// --- Pages that are already printed ---

// A teacher may make a page again long after it was printed, so a change to any of these matters.
fn fingerprints(options: Str) -> Text {
  expect run_command("{options} --sheet s --key k") == CommandResult {}
  ["s", "k"].map(name => codec.hex(sha256.sha256(saved(name))[..6])).join(" ")
}

test "a seed's sheet and key keep their bytes" with scenarios {
  with_tool(() => {
    expect fingerprints("--seed 3") == "f207c102831a fdc5d52aad00"
    expect fingerprints("--seed 13 --level easy --spots 3") == "cf5e6e094fdc 3e4f40a5fd3f"
    expect fingerprints("--seed 7 --level hard --spots 4") == "4e3333cb2741 a9cc474601de"
    expect fingerprints("--seed=-1 --level easy --spots 5") == "c0d42bacce2e 34b1f0bffc05"
    expect fingerprints("--seed 9089 --level hard") == "c2814250c636 b22c3f9b34a1"
  })
}

test "a later variant's pages and a class's keep their bytes" with scenarios {
  with_tool(() => {
    expect fingerprints("--seed 3 --variant 4") == "50bfd13093a8 a416c7e7738c"
    expect fingerprints("--seed 7 --level hard --spots 4 --variant 3")
      == "6ff75c2fbbe7 2d49466dab8c"
    expect fingerprints("--seed 21 --spots 5 --variant 2") == "d099134b7d0e dcb5d2829058"

    write_file("class.txt", "Amira: easy\nBen\nCara\nDev: hard\nEli\nFay\nGus: easy\n")
    expect fingerprints("--seed 3 --class class.txt --variants 4") == "f1f363ccddea e84bf9cd4250"
    expect fingerprints("--seed 13 --spots 4 --class class.txt") == "cde9d2eaef71 af6d827ec32c"
  })
}
