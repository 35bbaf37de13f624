// Reads one line that the teacher typed.
import ./writing

// A word that's a command is never a name, so one "y" too many doesn't add a pupil.
pub type Command =
  | verdict(is_known: Bool)
  | verdict_on(number: u64, is_known: Bool)  // The teacher counts skills from 1.
  | learned(number: u64)
  | list
  | undo
  | pause
  | quit
  | help
  | name(Text)
  | blank
  | unreadable

pub const help = """
  Type one of these, and then Enter.
    y           the pupil knows the skill
    n           the pupil doesn't know it yet
    y 7 or n 7  the same for a skill of your own choice, by its number
    + 7         the pupil has since learned that skill
    l           list the skills, with their numbers
    u           undo this pupil's latest verdict
    p           pause this pupil, and go on to another
    q           finish, and show the groups
  When you're asked for a name, you can give an earlier pupil's to go back to them.

  """

pub fn Command.parse(line: [u8]) -> Command {
  // Nearly every line is one of these.
  if line is ['y'] | ['n'] { return :verdict(line[0] == 'y') }

  typed = writing.one_line(line.utf8() else return :unreadable) catch problem {
    return if problem is :blank { :blank } else { :unreadable }
  }

  lower = writing.visible(typed).lower_ascii()
  (word, rest) = lower.cut(' ')
  if verdict_in(word) is some(is_known) {
    digits = rest else return :verdict(is_known)
    if digits.to_u64() is some(number) { return :verdict_on(number, is_known) }
  }

  if lower.strip_prefix("+")?.trim_start().to_u64() is some(number) { return :learned(number) }

  match lower {
    "l" | "list" => :list
    "u" | "undo" => :undo
    "p" | "pause" => :pause
    "q" | "quit" => :quit
    "?" | "help" => :help
    else => :name(typed)
  }
}

fn verdict_in(word: Str) -> Bool? {
  match word {
    "y" | "yes" => true
    "n" | "no" => false
    else => none
  }
}

expect Command.parse("n  12") == :verdict_on(12, false)
expect Command.parse("+7") == :learned(7) and Command.parse(" +  7 ") == :learned(7)
expect Command.parse("+") == :name("+") and Command.parse("+ Add") == :name("+ Add")
expect Command.parse("No Li") == :name("No Li")
expect Command.parse(" YES ") == :verdict(true)
expect Command.parse("  Ana \t María") == :name("Ana María")
expect Command.parse("\t") == :blank
expect Command.parse("\u{1b}[A") == :unreadable and Command.parse([0xff]) == :unreadable
