// Reads one line that the teacher typed.
import unicode

// A word that's a command is never a name, so one "y" too many doesn't add a pupil.
pub type Command =
  | verdict(is_known: Bool)
  | undo
  | pause
  | quit
  | help
  | name(Text)
  | blank
  | unreadable

pub const help = """
  Type one of these, and then Enter.
    y   the pupil knows the skill
    n   the pupil doesn't know it yet
    u   undo this pupil's latest verdict
    p   pause this pupil, and go on to another
    q   finish, and show the groups
  When you're asked for a name, you can give an earlier pupil's to go back to them.

  """

pub fn Command.parse(line: [u8]) -> Command {
  text = line.utf8() else return :unreadable
  typed = unicode.words(text).join(" ")
  if typed.chars.any(c => c.is_unsafe_to_print()) { return :unreadable }

  match typed.lower_ascii() {
    "" => :blank
    "y" | "yes" => :verdict(true)
    "n" | "no" => :verdict(false)
    "u" | "undo" => :undo
    "p" | "pause" => :pause
    "q" | "quit" => :quit
    "?" | "help" => :help
    else => :name(typed)
  }
}

expect Command.parse(" YES ") == :verdict(true)
expect Command.parse("  Ana \t María") == :name("Ana María")
expect Command.parse("\t") == :blank
expect Command.parse("\u{1b}[A") == :unreadable and Command.parse([0xff]) == :unreadable
