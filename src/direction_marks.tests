// These tests run the real main on text that was pasted with direction marks in it.
import unicode
import server/scenarios { CommandResult, read_file, run_command, write_file }
import ./command { Command }
import ./curriculum { Curriculum }
import ./helpers { with_class, with_tool }

test "direction marks are neither refused, shown nor saved" with scenarios {
  expected = """
    2 skills, and 3 possible sets of them. Type ? for help.
    Class: Ana

    Name of the next pupil? (q to finish)
    Going back to Ana. Another child of that name needs a fuller one.
    Does Ana know "Add"? (y/n; 1 of 2 possibilities have it)
    Ana knows 1 of 2 skills.
      Knows up to: Count
      Ready to learn: Add

    Name of the next pupil? (q to finish)
    Does Luis know "Count"? (y/n; 2 of 3 possibilities have it)
    Luis knows 0 of 2 skills.
      Ready to learn: Count

    Name of the next pupil? (q to finish)

    WHAT EACH PUPIL KNOWS
    Ana knows 1 of 2 skills.
      Knows up to: Count
      Ready to learn: Add
    Luis knows 0 of 2 skills.
      Ready to learn: Count

    GROUPS THAT CAN LEARN TOGETHER
    Count: Luis
    Add: Ana

    """

  list = "\u{200f}# First term\nCount\u{200e}\n\u{2067}Add\u{2069}: Count\n\u{200e}\n"
  with_tool(list, () => {
    write_file("class.txt", "pupil: Ana\u{200f}\nyes: \u{61c}Count\n")
    ran = run_command(
      "{with_class} --lesson Count\u{200f}",
      input: "\u{202a}Ana\u{202c}\nn\u{200e}\nLu\u{200f}is\nn\nq\n",
    )

    expect ran == CommandResult { stdout: expected }
    expect read_file("class.txt") == "pupil: Ana\nyes: Count\nno: Add\n\npupil: Luis\nno: Count\n"
  })
}

const marks =
  "\u{61c}\u{200e}\u{200f}\u{202a}\u{202b}\u{202c}\u{202d}\u{202e}\u{2066}\u{2067}\u{2068}\u{2069}"

// Puts the mark before every character.
fn marked(text: Str, mark: Char) -> Text { text.char_list().map(c => "{mark}{c}").join("") }

data Sitting {
  list: Text = "# Sums\r\nCount:\r\n\r\nAdd up : Count\r\n",
  class: Text = "pupil: Ana\r\nyes: count\r\n",
  lesson: Text = "add up",
}

test "wherever they are, a sitting goes just as it would without them" with scenarios {
  typed = "Ana\r\nn\r\n\nJosé Luis\ny 1\nu\n+ 2\nl\nq\n"
  sitting = each(
    Sitting {},
    Sitting { list: "Count\r\nAdd up: Shapes\r\n" },
    Sitting { class: "pupil: Ana\r\n\r\nno: Halves\r\n" },
    Sitting { lesson: "Halves" },
  )

  mark = each(marks.char_list())
  with_tool(sitting.list, () => {
    write_file("class.txt", sitting.class)
    plain = run_command("{with_class} --lesson '{sitting.lesson}'", input: typed)
    saved = read_file("class.txt")

    write_file("skills.txt", marked(sitting.list, mark))
    write_file("class.txt", marked(sitting.class, mark))
    command = "{with_class} --lesson '{marked(sitting.lesson, mark)}'"
    expect run_command(command, input: marked(typed, mark)) == plain
    expect read_file("class.txt")
      == if plain.exit_code == 0 { saved } else { marked(sitting.class, mark) }
  })
}

test "no invisible character gets a name refused, and only the direction marks are removed" {
  for code in 0..=0xe0fff {
    c = Char.of(u32(code)) else continue
    if not unicode.is_default_ignorable(c) { continue }

    name = "A{c}na"
    shown = if marks.char_list().has(c) { "Ana" } else { name }
    expect Command.parse(name) == :name(shown) and Curriculum.parse(name).names == [shown]
  }
}
