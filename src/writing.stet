// Reads text as the person who wrote it sees it, for both the list of skills and the typed lines.
import unicode

// Pasted text can have these. They could reorder what's printed after them, so unlike the other
// invisible characters they're removed, and before anything else is read.
pub fn without_direction_marks(text: Str) -> Text {
  if not text.chars.any(is_direction_mark) { return text }
  Text.from_chars(text.char_list().filter(c => not is_direction_mark(c)))
}

// Splits at every kind of line break. `Str.lines` knows only LF and CR LF, and the others would
// pass for spaces.
pub fn lines(text: Str) -> List<Str> {
  text.lines().flat_map(line => unicode.split_where(line, is_line_break))
}

// The words, with one space between them. They keep their invisible characters, since some scripts
// need those to join letters, but one that has nothing else is left out.
pub fn tidy(text: Str) -> Text {
  unicode.words(text).filter(word => not word.chars.all(unicode.is_default_ignorable)).join(" ")
}

// Drops every invisible character too, such as a byte-order mark or a zero-width space.
pub fn visible(text: Str) -> Text {
  Text.from_chars(tidy(text).char_list().filter(c => not unicode.is_default_ignorable(c)))
}

// Two names are the same if they have the same key.
pub fn name_key(name: Str) -> Text { unicode.name_key(visible(name)) }

fn is_line_break(c: Char) -> Bool {
  c is '\r' | '\u{b}' | '\u{c}' | '\u{85}' | '\u{2028}' | '\u{2029}'
}

fn is_direction_mark(c: Char) -> Bool {
  c is '\u{61c}' | '\u{200e}' | '\u{200f}' | '\u{202a}'..='\u{202e}' | '\u{2066}'..='\u{2069}'
}
