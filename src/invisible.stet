// Pasted text often has invisible characters, which are those that Unicode calls default-ignorable.
import unicode

// Removes the spaces and the invisible characters from both ends.
pub fn trim(text: Str) -> Str {
  unicode.trim_where(text, c => c.is_space() or unicode.is_default_ignorable(c))
}

pub fn is_blank(text: Str) -> Bool { trim(text).is_empty() }
