// These tests run the real main on a simulated machine.
import codec
import sha256
import server/scenarios { CommandResult, read_file, run_command }
import ./reader

fn with_tool(scene: fn()) { scenarios.run(main, autostart: false, scene) }

test "the sheet is printed, or saved if it's given a name" with scenarios {
  with_tool(() => {
    printed = run_command("--seed 5")
    expect printed.exit_code == 0 and printed.stderr == "" and printed.stdout.starts_with("<svg ")
    expect run_command("--seed 5 --sheet s.svg") == CommandResult {}
    expect read_file("s.svg") == printed.stdout
  })
}

test "the foot of a new sheet says how to make it again" with scenarios {
  with_tool(() => {
    page = run_command("--level hard --spots 4").stdout
    (_, some(rest)) = page.cut_text(">seed ") else panic("no seed")
    (seed, _) = rest.cut(' ')
    expect rest.starts_with("{seed} · level hard · 4 spots<")
    expect run_command("--level hard --spots 4 --seed {seed}").stdout == page
  })
}

test "the foot gives back any seed, however far out" with scenarios {
  with_tool(() => {
    seed = each(0, -1, Int.min_value(), Int.max_value())
    result = run_command("--spots 3 --seed {seed}")
    expect result.exit_code == 0
    expect reader.parse(result.stdout).words().last() == "seed {seed} · level medium · 3 spots"
  })
}

test "a wrong option is refused" with scenarios {
  with_tool(() => {
    result = run_command(each("--spots 2", "--spots 7", "--level tricky", "--seed x", "extra"))
    expect result.exit_code == 2 and result.stdout == "" and result.stderr != ""
  })
}

test "a sheet that can't be saved is reported" with scenarios {
  with_tool(() => {
    expect run_command("--sheet missing/s.svg") == CommandResult {
      exit_code: 1,
      stderr: "standing: \"missing/s.svg\": no such file or folder\n",
    }
  })
}

test "the key is saved apart from the sheet, and can be made later from the seed" with scenarios {
  with_tool(() => {
    expect run_command("--seed 5 --sheet s.svg --key k.svg") == CommandResult {}
    expect run_command("--seed 5").stdout == read_file("s.svg")
    expect run_command("--seed 5 --key later.svg").stdout == read_file("s.svg")
    expect read_file("k.svg") is some(saved) and saved.contains("View 6 is from")
    expect read_file("later.svg") == read_file("k.svg")
  })
}

test "a new sheet comes with its own key" with scenarios {
  with_tool(() => {
    level = each("easy", "medium", "hard")
    sheet_page = reader.parse(run_command("--level {level} --spots 4 --key k.svg").stdout)
    key_words = reader.parse(read_file("k.svg") else panic("no key")).words()
    expect key_words.has(reader.solve(sheet_page).join(" · "))

    // The village's name and the foot of the page say which sheet a key belongs to.
    expect sheet_page.all_named("map")[0].words().has(key_words[0].trim_prefix("Key: "))
    expect key_words.last() == sheet_page.words().last()
    expect key_words.last() is some(foot) and foot.ends_with("level {level} · 4 spots")
  })
}

test "the key never replaces the sheet" with scenarios {
  with_tool(() => {
    expect run_command("--seed 5 --sheet s.svg --key {each("s.svg", "./s.svg")}") == CommandResult {
      exit_code: 2,
      stderr: "standing: the key and the sheet have one file, so only the sheet was saved\n",
    }

    expect run_command("--seed 5").stdout == read_file("s.svg")
  })
}

test "a key that can't be saved is reported" with scenarios {
  with_tool(() => {
    expect run_command("--sheet s.svg --key missing/k.svg") == CommandResult {
      exit_code: 1,
      stderr: "standing: \"missing/k.svg\": no such file or folder\n",
    }
  })
}

fn fingerprints(options: Str) -> Text {
  expect run_command("{options} --sheet s.svg --key k.svg") == CommandResult {}
  ["s.svg", "k.svg"]
    .map(name => {
      codec.hex(sha256.sha256(read_file(name) else panic("it wasn't saved"))[..6])
    })
    .join(" ")
}

// These were taken from the program before it had variants.
test "a seed's sheet and key keep their bytes" with scenarios {
  with_tool(() => {
    expect fingerprints("--seed 3") == "f207c102831a fdc5d52aad00"
    expect fingerprints("--seed 13 --level easy --spots 3") == "cf5e6e094fdc 3e4f40a5fd3f"
    expect fingerprints("--seed 7 --level hard --spots 4") == "4e3333cb2741 a9cc474601de"
    expect fingerprints("--seed=-1 --level easy --spots 5") == "c0d42bacce2e 34b1f0bffc05"
    expect fingerprints("--seed 9089 --level hard") == "c2814250c636 b22c3f9b34a1"
  })
}

test "variant 1 is the plain sheet" with scenarios {
  with_tool(() => {
    expect fingerprints("--seed 3 --variant 1") == fingerprints("--seed 3")
  })
}

test "a later variant has its own key, and the foot of both says which it is" with scenarios {
  with_tool(() => {
    (variant, answers) = each((2, "EBCDAF"), (3, "FDAECB"), (4, "BCFADE"))
    sheet_page = reader.parse(run_command("--seed 3 --variant {variant} --key k.svg").stdout)
    key_words = reader.parse(read_file("k.svg") else panic("no key")).words()
    expect reader.solve(sheet_page).map(answer => answer.last_bytes(1)).join("") == answers
    expect key_words.has(reader.solve(sheet_page).join(" · "))
    expect sheet_page.words().last() == "seed 3 · level medium · 6 spots · variant {variant}"
    expect key_words.last() == sheet_page.words().last()
  })
}

test "a variant is from 1 to 4, and less than the number of spots" with scenarios {
  with_tool(() => {
    spots = each(3..=6)
    variant = each(0..=5)
    result = run_command("--seed 3 --spots {spots} --variant {variant} --sheet s.svg")
    is_allowed = 1 <= variant <= 4 and variant < spots
    expect result.exit_code == if is_allowed { 0 } else { 2 }
    expect result.stderr.contains("--variant") == not is_allowed
    expect (read_file("s.svg") is not none) == is_allowed
  })
}

test "the marking list is printed in place of the sheet" with scenarios {
  with_tool(() => {
    expect run_command("--seed 13 --level hard --spots 3 --variant 2 --answers")
      == CommandResult { stdout: "seed 13\n-\thard\t2\tC A B\n" }
  })
}

test "the pages are still saved beside the marking list" with scenarios {
  with_tool(() => {
    listed = CommandResult { stdout: "seed 3\n-\tmedium\t1\tA F B C E D\n" }
    expect run_command("--seed 3 --sheet s.svg --key k.svg") == CommandResult {}
    expect run_command("--seed 3 --answers --sheet s2.svg --key k2.svg") == listed
    expect run_command("--seed 3 --answers --key k3.svg") == listed
    expect read_file("s2.svg") == read_file("s.svg")
    expect read_file(each("k2.svg", "k3.svg")) == read_file("k.svg")
  })
}

test "the marking list of a new sheet gives its seed" with scenarios {
  with_tool(() => {
    listed = run_command("--spots 3 --answers --sheet s.svg").stdout
    expect run_command("--spots 3 --{listed.lines()[0]}").stdout == read_file("s.svg")
  })
}
