const line_breaks = ["\r", "\u{b}", "\u{c}", "\u{85}", "\u{2028}", "\u{2029}"]

test "two lines are never run together as one name or verdict" {
  first = each("Ana", "y")
  line_break = each(line_breaks)
  expect Command.parse(first + line_break + each("Luis", "n", "7")) == :unreadable
  expect Command.parse(first + line_break) == Command.parse(first)
}
