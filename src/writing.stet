// Reads text as the person who wrote it sees it. The list of skills, the class file, the typed
// lines and the lesson's name all come in here, by `lines`, `one_line` or `as_written`.
import unicode

pub type NotAName = blank | control_character

// Splits a file at every kind of line break.
pub fn lines(text: Str) -> List<Text> { split_at_breaks(as_written(text)).map(line => copy line) }

// Reads a typed line as `read_name` does. A line break inside it counts as a control character.
pub fn one_line(typed: Str) -> Text {
  text = as_written(typed)
  if split_at_breaks(unicode.trim(text)).size > 1 { fail NotAName.control_character }
  read_name(text)
}

// The text without its direction marks. They could reorder what's printed after them, so unlike the
// other invisible characters they're removed, and before anything else is read.
pub fn as_written(text: Str) -> Text {
  if not text.chars.any(is_direction_mark) { return text }
  Text.from_chars(text.char_list().filter(c => not is_direction_mark(c)))
}

// Reads part of one of the `lines` as a name, in the form that's shown and saved.
pub fn read_name(written: Str) -> Text {
  name = tidy(written)
  if name.is_empty() { fail NotAName.blank }
  if name.chars.any(c => c.is_unsafe_to_print()) { fail NotAName.control_character }
  name
}

pub fn is_blank(text: Str) -> Bool { unicode.words(text).all(is_invisible) }

// The words without any invisible character, such as a byte-order mark or a zero-width space.
pub fn visible(text: Str) -> Text {
  Text.from_chars(tidy(text).char_list().filter(c => not unicode.is_default_ignorable(c)))
}

// Two names are the same if they have the same key.
pub fn name_key(name: Str) -> Text { unicode.name_key(visible(name)) }

// The words, with one space between them. They keep their invisible characters, since some scripts
// need those to join letters, but a word that has nothing else is dropped.
fn tidy(text: Str) -> Text {
  unicode.words(text).filter(word => not is_invisible(word)).join(" ")
}

fn is_invisible(word: Str) -> Bool { word.chars.all(unicode.is_default_ignorable) }

// `Str.lines` knows only LF and CR LF, and the other breaks would pass for spaces.
fn split_at_breaks(text: Str) -> List<Str> {
  text.lines().flat_map(line => unicode.split_where(line, is_line_break))
}

fn is_line_break(c: Char) -> Bool {
  c is '\r' | '\u{b}' | '\u{c}' | '\u{85}' | '\u{2028}' | '\u{2029}'
}

fn is_direction_mark(c: Char) -> Bool {
  c is '\u{61c}' | '\u{200e}' | '\u{200f}' | '\u{202a}'..='\u{202e}' | '\u{2066}'..='\u{2069}'
}
