// Measures a pupil's name, and sets it on a page. The name is kept as it was typed, but only what a
// person sees of it counts toward its length and its width.
import markup
import unicode
import ./invisible
import ./svg { Xy }

pub fn length(name: Str) -> Int { unicode.grapheme_count(seen_part(name)) }

// Sets the name smaller than `size` if it would be wider than `room`. Its width is only a guess, so
// it's stretched to be just that wide.
pub fn fitted(at: Xy, name: Str, size: F64, room: F64) -> Html {
  ems = unicode.graphemes(seen_part(name)).list().sum(character => guess_width(character))
  words = Html.join(pieces(name).map(piece => set_piece(piece)))
  svg.stretched_text("name", at, words, min(size, room / ems), min(size * ems, room))
}

fn seen_part(name: Str) -> Text {
  pieces(name).filter(piece => piece.is_seen).map(piece => piece.text).join("")
}

data Piece { text: Str, is_seen: Bool }

// Divides a name into what's seen and what isn't. An invisible mark that shapes the character
// before it, as an emoji's joiner does, is part of that one. A space is only seen between visible
// characters.
fn pieces(name: Str) -> List<Piece> {
  characters = unicode.graphemes(name).list()
  first = characters.find_where(character => not invisible.is_blank(character)) else characters.size
  last = characters.find_last_where(character => not invisible.is_blank(character)) else 0

  var found = List<Piece>()
  for at, character in characters {
    (marks, rest) = unicode.split_prefix_where(character, c => unicode.is_default_ignorable(c))
    if not marks.is_empty() { found.push(Piece { text: marks, is_seen: false }) }
    if not rest.is_empty() {
      found.push(Piece { text: rest, is_seen: first <= at <= last })
    }
  }

  found
}

// A browser gives room to any space or letter, even the invisible letters that are Hangul's
// fillers. The other invisible characters need no help, and have to stay with the letters that they
// shape.
fn set_piece(piece: Piece) -> Html {
  if not piece.is_seen and piece.text.char_list().any(c => c.is_space() or unicode.is_letter(c)) {
    return svg.without_size(piece.text)
  }

  "{piece.text}"
}

// Returns about how wide a character is in Helvetica, as a share of the font's size.
fn guess_width(character: Str) -> F64 {
  if unicode.display_width(character) > 1 { return 1.0 }
  match unicode.nfd(character).char_list()[0] {
    'i' | 'j' | 'l' | '\'' | '’' => 0.23
    ' ' | '.' | ',' | '-' | '(' | ')' | 'I' | 'f' | 'r' | 't' => 0.3
    'J' | 'c' | 'k' | 's' | 'v' | 'x' | 'y' | 'z' => 0.5
    'w' | '&' => 0.72
    'M' | 'm' => 0.84
    'W' | '@' | '%' => 0.95
    other => if unicode.is_upper(other) { 0.7 } else { 0.56 }
  }
}
