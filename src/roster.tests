import sim
import ./samples { draw_invisible, draw_pasted }

fn read_back(list: [u8]) -> List<Text> {
  parse(list, :hard).map(pupil => "{pupil.name}/{pupil.level.name}")
}

test "pupils keep their order, and get the usual level if they have none" {
  expect read_back("Amira: easy\nBen\nCara:medium\nBen\n")
    == ["Amira/easy", "Ben/hard", "Cara/medium", "Ben/hard"]
}

test "blank lines, a byte order mark, Windows line ends and outer spaces are ignored" {
  expect read_back("\u{feff}O'Neill,  Sam\r\n\r\n  Jo & <Al> :easy  \r\n \t \r\n\u{a0}easy\t")
    == ["O'Neill,  Sam/hard", "Jo & <Al>/easy", "easy/hard"]
}

test "a name has up to 30 characters, however each is stored" {
  character = each("W", "é", "e\u{301}", "李", "𠮷")
  expect read_back(" {character.repeat(30)} : easy") == ["{character.repeat(30)}/easy"]
  expect read_back(character.repeat(31)) fails Problem.bad_line(1, :long_name)
}

test "a name keeps the invisible marks that some scripts need" {
  expect read_back("علی\u{200c}رضا") == ["علی\u{200c}رضا/hard"]
}

test "the first bad line is named, counting blank ones" {
  (line, fault) = each(
    (": easy", Fault.no_name),
    (" :", Fault.no_name),
    ("Ben:", Fault.unknown_level),
    ("Ben: tricky", Fault.unknown_level),
    ("Ben: Easy", Fault.unknown_level),
    ("Ben: Jo: easy", Fault.unknown_level),
    ("Ben: easy:", Fault.unknown_level),
    ("Ben\teasy", Fault.control_character),
    ("Ben\rJo", Fault.control_character),
    ("Ben\u{0}", Fault.control_character),
    ("Ben\u{7f}", Fault.control_character),
    ("Ben\u{9b}", Fault.control_character),
  )

  expect read_back("Amira\r\n\n{line}\n:\n") fails Problem.bad_line(3, fault)
}

test "a line that isn't UTF-8 is a bad line, in its turn" {
  latin_1: List<u8> = ['Z', 'o', 0xeb]
  expect read_back(concat(["Amira\n", latin_1])) fails Problem.bad_line(2, :not_utf8)
  expect read_back(concat([":\n", latin_1])) fails Problem.bad_line(1, :no_name)
}

test "a class has 1 to 40 pupils" {
  expect read_back(each("", "\u{feff}", "\n \r\n")) fails Problem.no_pupils
  expect read_back("Al\n\n".repeat(40)).size == 40
  expect read_back("Al\n".repeat(41)) fails Problem.too_many
  expect read_back("Al\n".repeat(45) + ":") fails Problem.bad_line(46, :no_name)
}

// These are all the characters after which Unicode says that a line has to end.
const line_breaks: List<Char> = ['\n', '\u{b}', '\u{c}', '\r', '\u{85}', '\u{2028}', '\u{2029}']

test "names that a person sees on two lines are two pupils, or else a bad line" {
  gap = each(line_breaks)
  list = "Amira\nBen{each("", " ", ": hard", "\u{200b}")}{gap}Cara{each("", ": easy")}\n"
  if gap == '\n' {
    expect read_back(list).size == 3
  } else {
    expect read_back(list) fails Problem.bad_line(2, _)
  }
}

test "round a name or a level, a line break counts as a space" {
  gap = each(line_breaks[1..])
  expect read_back("{gap}Amira{gap}\n{gap}\nBen{gap}:{gap}easy{gap}") == ["Amira/hard", "Ben/easy"]
}

test "no list gives a name that would break a line of the marking list" (list: Text) {
  pupils = parse(list, :easy) catch _ { return }
  for pupil in pupils {
    expect not pupil.name.is_empty() and list.contains(pupil.name)
    expect not pupil.name.bytes.any(byte => byte < ' ' or byte == ':')
    expect not pupil.name.char_list().any(c => line_breaks.has(c))
  }
}

test "a line of invisible characters is blank, and before a colon they're a missing name" {
  expect read_back("Amira\n{each("\u{200b}", "\u{feff}", " \u{feff} \u{ad}\r")}\nBen\n")
    == ["Amira/hard", "Ben/hard"]
  expect read_back("Amira\n\u{200b}\n\u{200b}: hard\nBen\n") fails Problem.bad_line(3, :no_name)
}

test "an invisible mark doesn't lengthen a name, or spoil a level" {
  name = "Zoë Anne-Marie Château-Lefèvre\u{200e}"
  expect read_back("{name}\nBen: easy\u{200e}\n") == ["{name}/hard", "Ben/easy"]
}

test "an invisible mark between a letter and its accent doesn't lengthen a name" {
  name = "e{each("\u{200b}", "\u{115f}", "\u{3164}")}\u{301}".repeat(30)
  expect read_back(name) == ["{name}/hard"]
}

// What a person sees on a line of the list.
type Length = Int where 0 <= it <= 31
data SeenLine { length: Length, level: Level? }
type SeenLines = List<SeenLine> where it.size <= 8

fn draw_padding() -> Text {
  "{draw_invisible()}{sim.one_of(["", " ", "\t", "\u{2028}"])}{draw_invisible()}"
}

test "a list is read as a person sees it, whatever is invisible in it" (lines: SeenLines) {
  var list = "Amira\n", expected: List<Text> = ["Amira/hard"]
  for at, line in lines {
    letter = sim.one_of(["W", "é", "e\u{301}", "李", "ع"])
    name = if line.length == 0 { draw_padding() } else { draw_pasted(letter.repeat(line.length)) }
    list.add(" {name} ")
    if line.level is some(level) { list.add(":{draw_padding()}{level.name}{draw_padding()}") }
    list.add("\r\n")

    if line.length > 30 {
      expect read_back(list) fails Problem.bad_line(at + 2, :long_name)
      return
    }

    if line.length == 0 and line.level is not none {
      expect read_back(list) fails Problem.bad_line(at + 2, :no_name)
      return
    }

    if line.length > 0 { expected.push("{name}/{(line.level else :hard).name}") }
    expect read_back(list) == expected
  }
}

test "no invisible character makes a pupil, or changes one" {
  (first, last) = each(samples.invisible_ranges)
  for code in first..=last {
    mark = Char.of(code) else panic("it's a character")
    name = "{mark} {"W".repeat(15)}{mark}{"W".repeat(15)} {mark}"
    expect read_back("{mark}\n{name}:{mark}easy{mark}\n{mark} {mark}") == ["{name}/easy"]
  }
}

test "the marks that join an emoji keep it as one character" {
  emoji = each("👩\u{200d}🚀", "❤\u{fe0f}")
  expect read_back(emoji.repeat(30)) == ["{emoji.repeat(30)}/hard"]
  expect read_back(emoji.repeat(31)) fails Problem.bad_line(1, :long_name)
}
