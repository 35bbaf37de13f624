// Reads text as the person who wrote it sees it, for both the list of skills and the typed lines.
import unicode

// Splits at every kind of line break. `Str.lines` knows only LF and CR LF, and the others would
// pass for spaces.
pub fn lines(text: Str) -> List<Str> {
  text.lines().flat_map(line => unicode.split_where(line, is_line_break))
}

fn is_line_break(c: Char) -> Bool {
  c is '\r' | '\u{b}' | '\u{c}' | '\u{85}' | '\u{2028}' | '\u{2029}'
}
