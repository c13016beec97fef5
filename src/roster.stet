// Reads the class list, which has a line such as "Amira" or "Ben: easy" for each pupil.
import unicode
import ./invisible
import ./pupil_name
import ./puzzle { Level }

const most_pupils = 40
const longest_name = 30

pub data Pupil { name: Text, level: Level }

pub type Problem = bad_line(number: Int, fault: Fault) | no_pupils | too_many

pub table Fault     | message: LogLine {
  not_utf8          | "it isn't UTF-8, so save the list in that encoding"
  no_name           | "the name is missing"
  long_name         | "a name has at most 30 characters"
  control_character | "a name can't have a tab or another control character"
  unknown_level     | "after the colon, write easy, medium or hard"
}

Problem is Shown {
  fn text(self) -> LogLine {
    match self {
      :bad_line(number, fault) => "line {number} of the class list: {fault.message}"
      :no_pupils => "the class list has no pupils"
      :too_many => "the class list has more than {most_pupils} pupils"
    }
  }
}

pub fn parse(list: [u8], usual_level: Level) -> List<Pupil> uses nothing {
  claim if succeeds { 1 <= result.size <= 40 }

  var pupils = List<Pupil>(), number = 0
  for bytes in (list.strip_prefix("\u{feff}") else list).split('\n') {
    number += 1
    line = bytes.utf8() else fail Problem.bad_line(number, :not_utf8)
    if invisible.is_blank(line) { continue }
    pupils.push(parse_pupil(line, usual_level) catch fault { fail Problem.bad_line(number, fault) })
  }

  if pupils.is_empty() { fail Problem.no_pupils }
  if pupils.size > most_pupils { fail Problem.too_many }
  pupils
}

// The CR of a Windows line end is trimmed along with the spaces. A name keeps its invisible
// characters, since some scripts need them.
fn parse_pupil(line: Str, usual_level: Level) -> Pupil {
  (before, after) = line.cut(':')
  name = unicode.trim(before)
  if invisible.is_blank(name) { fail Fault.no_name }
  if name.char_list().any(c => is_control(c)) { fail Fault.control_character }
  if pupil_name.length(name) > longest_name { fail Fault.long_name }

  word = after else return Pupil { name, level: usual_level }
  Pupil { name, level: Level.from_name(invisible.trim(word)) else fail Fault.unknown_level }
}

// Unicode's two separators end a line, as a form feed does, so they count too.
fn is_control(c: Char) -> Bool {
  unicode.category(c) is :control | :line_separator | :paragraph_separator
}
