// Pasted text often has invisible characters, which are those that Unicode calls default-ignorable.
import unicode

// Removes the spaces and the invisible characters from both ends.
pub fn trim(text: Str) -> Str {
  unicode.trim_where(text, c => c.is_space() or unicode.is_default_ignorable(c))
}

pub fn is_blank(text: Str) -> Bool { trim(text).is_empty() }

pub data Piece { text: Str, is_seen: Bool }

// Divides a name into what's seen and what isn't. An invisible mark that shapes the character
// before it, as an emoji's joiner does, is part of that one. A space is only seen between visible
// characters.
pub fn pieces(name: Str) -> List<Piece> {
  characters = unicode.graphemes(name).list()
  first = characters.find_where(character => not is_blank(character)) else characters.size
  last = characters.find_last_where(character => not is_blank(character)) else 0

  var found = List<Piece>()
  for at, character in characters {
    (hidden, rest) = unicode.split_prefix_where(character, c => unicode.is_default_ignorable(c))
    if not hidden.is_empty() { found.push(Piece { text: hidden, is_seen: false }) }
    if not rest.is_empty() {
      found.push(Piece { text: rest, is_seen: first <= at <= last })
    }
  }

  found
}

// Returns what a person sees of a name.
pub fn seen_part(name: Str) -> Text {
  pieces(name).filter(piece => piece.is_seen).map(piece => piece.text).join("")
}
