// Invisible characters, direction marks among them, in everything that the program reads.
import server/scenarios { CommandResult, read_file, run_command, write_file }
import ./command { Command }
import ./curriculum { Curriculum, mistake_in }
import ./helpers { loaded, text_of, with_class, with_tool }
import ./quiz { Quiz }

test "two lists can be joined, though each begins with a byte-order mark" {
  first = "\u{feff}Count\nAdd: Count\n"
  expect Curriculum.parse(first + "\u{feff}# Geometry\nShapes\n").names.size == 3
  expect mistake_in(first + "\u{feff}Count\n").ends_with("is listed twice")
}

test "a name keeps the joiners that its script needs" {
  subtraction = "\u{6a9}\u{645}\u{200c}\u{6a9}\u{631}\u{62f}\u{646}"  // in Persian
  expect Curriculum.parse(subtraction).names == [subtraction]
}

test "a name that's pasted with a zero-width space leads to the same child" {
  var quiz = Quiz.new(loaded())
  for line in ["Ana", "n", "n", "n"] { _ = quiz.handle(Command.parse(line)) }
  expect quiz.handle(Command.parse("Ana\u{200b}")).starts_with("Going back to Ana.")
}

test "in a class file, case, spacing, invisible characters and the kind of line break don't matter" {
  written = ["\u{feff}Pupil :  Ana\tMaría ", " \u{200b}", "\tYES:a\u{ad}dd", "no: SUBTRACT"]
  expect text_of(loaded(written.join(each("\n", "\r\n", "\r", "\u{2028}"))))
    == "pupil: Ana María\nyes: Add\nno: Subtract\n"
}

// These come from editors, chat programs and web pages, which don't show them.
table Invisible      | written: Str {
  byte_order_mark    | "\u{feff}"
  zero_width_space   | "\u{200b}"
  non_joiner         | "\u{200c}"
  joiner             | "\u{200d}"
  word_joiner        | "\u{2060}"
  soft_hyphen        | "\u{ad}"
  variation_selector | "\u{fe0f}"
}

data Insertion { before: u8, invisible: Invisible }

fn with_insertions(text: Str, insertions: [Insertion]) -> Text {
  var changed = ""
  for at, c in text.char_list() {
    for insertion in insertions {
      if insertion.before % text.char_count() == at { changed.add(insertion.invisible.written) }
    }

    changed.push_char(c)
  }

  changed
}

// A terminal gives a soft hyphen a column, so this leaves out the padding in the numbered skills.
fn as_seen(text: Str) -> Text {
  var seen = copy text
  for invisible in Invisible.all { seen = seen.replace(invisible.written, "") }
  seen.split('\n')
    .map(line => if is_numbered_row(line) { line.words().list().join(" ") } else { copy line })
    .join("\n")
}

fn is_numbered_row(line: Str) -> Bool { line.cut_text("  ").0.to_u64() is not none }

test "lists and typed lines that look the same give quizzes that look the same" (
  in_list: List<Insertion>,
  in_typed: List<Insertion>,
) with scenarios {
  list = "# Sums\nCount:\n\nAdd up : Count\nTimes: Count, add up\n"
  typed = "Ana\ny 1\np\n\nJosé Luis\nyes\nl\np\nana\nn\nu\nn\njosé luis\nn\nq\n"
  with_tool(list, () => {
    plain = run_command("skills.txt", input: typed)
    expect plain.stdout.ends_with("Add up: Ana\nTimes: José Luis\n")

    write_file("skills.txt", with_insertions(list, in_list))
    changed = run_command("skills.txt", input: with_insertions(typed, in_typed))
    expect CommandResult { ..changed, stdout: as_seen(changed.stdout) }
      == CommandResult { stdout: as_seen(plain.stdout) }
  })
}

test "direction marks are neither refused, shown nor saved" with scenarios {
  expected = """
    2 skills, and 3 possible sets of them. Type ? for help.
    Class: Ana

    Name of the next pupil? (q to finish)
    Going back to Ana. Another child of that name needs a fuller one.
    Does Ana know "Add"? (y/n; 1 of 2 possibilities have it)
    Ana knows 1 of 2 skills.
      Knows up to: Count
      Ready to learn: Add

    Name of the next pupil? (q to finish)
    Does Luis know "Count"? (y/n; 2 of 3 possibilities have it)
    Luis knows 0 of 2 skills.
      Ready to learn: Count

    Name of the next pupil? (q to finish)

    WHAT EACH PUPIL KNOWS
    Ana knows 1 of 2 skills.
      Knows up to: Count
      Ready to learn: Add
    Luis knows 0 of 2 skills.
      Ready to learn: Count

    GROUPS THAT CAN LEARN TOGETHER
    Count: Luis
    Add: Ana

    """

  list = "\u{200f}# First term\nCount\u{200e}\n\u{2067}Add\u{2069}: Count\n\u{200e}\n"
  with_tool(list, () => {
    write_file("class.txt", "pupil: Ana\u{200f}\nyes: \u{61c}Count\n")
    ran = run_command(
      "{with_class} --lesson Count\u{200f}",
      input: "\u{202a}Ana\u{202c}\nn\u{200e}\nLu\u{200f}is\nn\nq\n",
    )

    expect ran == CommandResult { stdout: expected }
    expect read_file("class.txt") == "pupil: Ana\nyes: Count\nno: Add\n\npupil: Luis\nno: Count\n"
  })
}

const marks =
  "\u{61c}\u{200e}\u{200f}\u{202a}\u{202b}\u{202c}\u{202d}\u{202e}\u{2066}\u{2067}\u{2068}\u{2069}"

// Puts the mark before every character.
fn marked(text: Str, mark: Char) -> Text { text.char_list().map(c => "{mark}{c}").join("") }

data Sitting {
  list: Text = "# Sums\r\nCount:\r\n\r\nAdd up : Count\r\n",
  class: Text = "pupil: Ana\r\nyes: count\r\n",
  lesson: Text = "add up",
}

test "wherever they are, a sitting goes just as it would without them" with scenarios {
  typed = "Ana\r\nn\r\n\nJosé Luis\ny 1\nu\n+ 2\nl\nq\n"
  sitting = each(
    Sitting {},
    Sitting { list: "Count\r\nAdd up: Shapes\r\n" },
    Sitting { class: "pupil: Ana\r\n\r\nno: Halves\r\n" },
    Sitting { lesson: "Halves" },
  )

  mark = each(marks.char_list())
  with_tool(sitting.list, () => {
    write_file("class.txt", sitting.class)
    plain = run_command("{with_class} --lesson '{sitting.lesson}'", input: typed)
    saved = read_file("class.txt")

    write_file("skills.txt", marked(sitting.list, mark))
    write_file("class.txt", marked(sitting.class, mark))
    command = "{with_class} --lesson '{marked(sitting.lesson, mark)}'"
    expect run_command(command, input: marked(typed, mark)) == plain
    expect read_file("class.txt")
      == if plain.exit_code == 0 { saved } else { marked(sitting.class, mark) }
  })
}

test "no invisible character gets a name refused, and only the direction marks are removed" {
  for code in 0..=0xe0fff {
    c = Char.of(u32(code)) else continue
    if not unicode.is_default_ignorable(c) { continue }

    name = "A{c}na"
    shown = if marks.char_list().has(c) { "Ana" } else { name }
    expect Command.parse(name) == :name(shown) and Curriculum.parse(name).names == [shown]
  }
}
