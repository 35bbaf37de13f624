// Reading the list of skills. The last few tests run the real main on it.
import server/scenarios { CommandResult, run_command }
import ./helpers { run_on, with_tool }

pub fn mistake_in(text: Str) -> Text {
  _ = Curriculum.parse(text) catch mistake { return mistake.message() }
  "none"
}

test "a file in teaching order keeps its order" {
  curriculum = Curriculum.parse("# First grade\nCount\n\nShapes:\nAdd: Count\nArea: Add, Shapes\n")
  expect curriculum.names == ["Count", "Shapes", "Add", "Area"]
  expect curriculum.prerequisites == [0, 0, 0b001, 0b110]
  expect curriculum.names_of(0b1010) == "Shapes, Area"
}

test "a skill moves down to follow its prerequisites" {
  curriculum = Curriculum.parse("Multiply: Add\nAdd: Count\nCount\nShapes")
  expect curriculum.names == ["Count", "Add", "Multiply", "Shapes"]
  expect curriculum.prerequisites == [0, 0b01, 0b10, 0]
}

test "case, spacing, line endings and the way an accent was typed don't matter" {
  curriculum = Curriculum.parse("\u{feff}Adición  corta \r\nResta :\tADICIO\u{301}N corta\r\n")
  expect curriculum.names == ["Adición corta", "Resta"]
  expect curriculum.prerequisites == [0, 1]
}

test "no skill is lost where lines end with CR alone, or with a word processor's line break" {
  expect Curriculum.parse("Count\n# Geometry\rShapes\rArea: Shapes\r").names
    == ["Count", "Shapes", "Area"]
  expect Curriculum.parse("Count\nShapes\u{b}Add: Count\n").names == ["Count", "Shapes", "Add"]
}

test "each mistake is explained" {
  expect mistake_in("# nothing\n") == "it lists no skills"
  expect mistake_in("a\n: a") == "line 2: a skill's name is missing"
  expect mistake_in("a\nb: a,") == "line 2: a skill's name is missing"
  expect mistake_in("b a, c") == "line 1: a skill's name can't have a comma. Is a colon missing?"
  expect mistake_in("a\u{1b}[2J") == "line 1: a skill's name has a control character"
  expect mistake_in("a\n\nA") == "line 3: \"A\" is listed twice"
  expect mistake_in("a: b") == "line 1: the prerequisite \"b\" has no line of its own"
  expect mistake_in("a: a") == "the prerequisites go in a circle: a needs a"
  expect mistake_in("a: b\nb: d, c\nc: b\nd")
    == "the prerequisites go in a circle: b needs c needs b"
}

test "forty skills fit, and forty-one don't" {
  forty = List.filled_by(40, n => "skill {n}\n").join("")
  expect Curriculum.parse(forty).names.size == 40
  expect mistake_in(forty + "one more") == "line 41: there can be at most 40 skills"
}

type Small = Int where 0 <= it < 6

test "every prerequisite is kept, and comes first, or else there's a circle" (
  links: List<(Small, Small)>,
) {
  var text = ""
  for skill in 0..6 {
    needs = links.filter(link => link.0 == skill).map(link => "{link.1}")
    text.add("{skill}: {needs.join(",")}\n")
  }

  curriculum = Curriculum.parse(text) catch mistake {
    :circle(names) = mistake else panic("{mistake.message()}")
    expect names.size >= 2 and names.first() == names.last()
    for i in 1..names.size {
      expect links.any(link => "{link.0}" == names[i - 1] and "{link.1}" == names[i])
    }

    return
  }

  names = curriculum.names
  expect names.sorted() == ["0", "1", "2", "3", "4", "5"]
  for skill, name in names {
    for other, other_name in names {
      is_linked = links.any(link => "{link.0}" == name and "{link.1}" == other_name)
      expect skills.has(curriculum.prerequisites[skill], other) == is_linked
      if is_linked { expect other < skill }
    }
  }
}

// The ways to end a line, from the Unicode standard's rules on line breaking.
table Ending          | written: Str {
  lf                  | "\n"
  cr_lf               | "\r\n"
  cr                  | "\r"
  vertical_tab        | "\u{b}"
  form_feed           | "\u{c}"
  next_line           | "\u{85}"
  line_separator      | "\u{2028}"
  paragraph_separator | "\u{2029}"
}

type Content = skill | skill_needing_the_last | comment | blank
data Line { content: Content, ending: Ending }
type Lines = List<Line> where it.size <= max_skills - 2

test "each line that the teacher sees is read by itself" (lines: Lines) {
  var text = "s0\n", names: List<Text> = ["s0"], prerequisites: List<SkillSet> = [0]
  for line in lines {
    number = names.size
    text.add(match line.content {
      :skill => "s{number}"
      :skill_needing_the_last => "s{number}: s{number - 1}"
      :comment => "# s{number}"
      :blank => " "
    })

    text.add(line.ending.written)
    if line.content is :comment | :blank { continue }
    names.push("s{number}")
    prerequisites.push(if line.content is :skill { 0 } else { only(number - 1) })
  }

  curriculum = Curriculum.parse(text)
  expect curriculum.names == names and curriculum.prerequisites == prerequisites
  expect mistake_in(text + "s0") == "line {lines.size + 2}: \"s0\" is listed twice"
}

// What may come between a skill and its prerequisites.
table Mark         | written: Str {
  colon            | ":"
  semicolon        | ";"
  full_width_colon | "："
  tab              | "\t"
}

// None of this shows, at either end of a line or beside its mark.
table Gap        | written: Str {
  nothing        | ""
  space          | " "
  tabs           | "\t\t"
  wide_space     | "\u{3000}\t"
  invisible_cell | "\u{feff}\t\u{200b}"
}

data Row { mark: Mark, margin: Gap, beside_mark: Gap, is_commented_out: Bool, ending: Ending }
type Rows = List<Row> where it.size <= 6

test "a list keeps every prerequisite that was meant, or its first slip is named" (rows: Rows) {
  // Each skill needs the one below it, so a slip hides a skill that an earlier line needs.
  var text = "", count = 0, slips = List<Int>()
  for index, row in rows {
    margin = row.margin.written
    mark = row.beside_mark.written + row.mark.written + row.beside_mark.written
    content = "s{count}{mark}s{count + 1}{if count % 2 == 1 { ", S{count + 1}" } else { "" }}"
    text.add("{margin}{if row.is_commented_out { "#" } else { "" }}{content}{margin}")
    text.add(row.ending.written)
    if row.is_commented_out { continue }
    if row.mark is not :colon { slips.push(index + 1) }
    count += 1
  }

  text.add("s{count}")
  if slips.first() is some(line) {
    expect blames_colon(text, line)
    return
  }

  expect Curriculum.parse(text).prerequisites
    == List.filled_by(count + 1, skill => if skill == 0 { 0 } else { only(skill - 1) })
}

fn blames_colon(text: Str, line: Int) -> Bool {
  message = mistake_in(text)
  message.starts_with("line {line}:") and message.contains("colon")
}

// The rule for one line, when the only characters that don't show are those in `unseen`.
fn is_slip_by_model(line: [Char], unseen: [Char]) -> Bool {
  if line.has(':') or line.first_where(c => not unseen.has(c)) == '#' { return false }
  for at, c in line {
    if c is ';' | '：' { return true }
    sides = [line[..at], line[at + 1..]]
    if c == '\t' and sides.all(side => side.any(other => not unseen.has(other))) { return true }
  }

  false
}

test "of all the short lines, just those that the rule names are blamed for their colon" {
  unseen: List<Char> = [' ', '\t', '\u{200b}']
  alphabet = unseen + ['a', '#', ':', ';', '：', '-', '；']
  var lines: List<List<Char>> = [[]]
  for _ in 0..4 {
    lines = lines.flat_map(line => alphabet.map(c => line + [c]))
    for line in lines {
      written = Text.from_chars(line)
      expect (written, blames_colon(written, 1)) == (written, is_slip_by_model(line, unseen))
    }
  }
}

test "a slip is named whatever else is wrong with the list" {
  forty = List.filled_by(40, n => "skill {n}\n").join("")
  above = each("a\nA\n", "a, b\n", ": a\n", "a: a\n", "a\u{1b}\n", forty, forty + "one more\n")
  expect blames_colon(above + "Add; Count\n", above.count("\n") + 1)
}

test "no text makes the reader panic" (text: Text) { _ = mistake_in(text) }

test "a list that can't be used is refused" with scenarios {
  with_tool("Add: Count\nCount: Add\n", () => {
    expect run_command("skills.txt") == CommandResult {
      exit_code: 1,
      stderr: "knows: skills.txt: the prerequisites go in a circle: Add needs Count needs Add\n",
    }

    expect run_command("x")
      == CommandResult { exit_code: 2, stderr: "knows: \"x\": no such file or folder\n" }
  })
}

test "a line with another mark in place of its colon is refused" with scenarios {
  (list, line) = each(
    ("Count\nAdd: Count\nMultiply; Add\n", 3),
    ("Count\t\t\nAdd\tCount\t\nSubtract\tCount\t\nMultiply\tAdd\tSubtract\n", 2),
    ("数数\n加法：数数\n", 2),
    ("# First term; grade 1\n\nMultiply: Add\nCount\nAdd; Count\n", 5),
  )

  expect run_on(list, "Ana\nn\nn\nn\n") == CommandResult {
    exit_code: 1,
    stderr: "knows: skills.txt: line {line}: a semicolon, a tab or \"：\" can't stand for the colon. "
      + "Put \":\" after the skill's name\n",
  }
}

test "comments, and tabs around a line or after its colon, are harmless" with scenarios {
  list = "# Skill\tNeeds; if any\n\tCount\t\t\nAdd:\tCount\n\tMultiply: Add\t\n"
  expected = """
    3 skills, and 4 possible sets of them. Type ? for help.

    Name of the next pupil? (q to finish)
    Does Ana know "Add"? (y/n; 2 of 4 possibilities have it)
    Does Ana know "Count"? (y/n; 1 of 2 possibilities have it)
    Ana knows 1 of 3 skills.
      Knows up to: Count
      Ready to learn: Add

    Name of the next pupil? (q to finish)

    WHAT EACH PUPIL KNOWS
    Ana knows 1 of 3 skills.
      Knows up to: Count
      Ready to learn: Add

    GROUPS THAT CAN LEARN TOGETHER
    Add: Ana

    """

  expect run_on(list, "Ana\nn\ny\nq\n") == CommandResult { stdout: expected }
}

test "a name can have a semicolon if its line has a colon" with scenarios {
  list = "Count; by ones:\nAdd; no carrying: Count; by ones\n"
  expected = """
    2 skills, and 3 possible sets of them. Type ? for help.

    Name of the next pupil? (q to finish)
    Does Luis know "Count; by ones"? (y/n; 2 of 3 possibilities have it)
    Does Luis know "Add; no carrying"? (y/n; 1 of 2 possibilities have it)
    Luis knows 1 of 2 skills.
      Knows up to: Count; by ones
      Ready to learn: Add; no carrying

    Name of the next pupil? (q to finish)

    WHAT EACH PUPIL KNOWS
    Luis knows 1 of 2 skills.
      Knows up to: Count; by ones
      Ready to learn: Add; no carrying

    GROUPS THAT CAN LEARN TOGETHER
    Add; no carrying: Luis

    """

  expect run_on(list, "Luis\ny\nn\nq\n") == CommandResult { stdout: expected }
}

test "a dash isn't taken for a colon" with scenarios {
  expected = """
    2 skills, and 4 possible sets of them. Type ? for help.

    Name of the next pupil? (q to finish)
    Does Rosa know "Add"? (y/n; 2 of 4 possibilities have it)
    Does Rosa know "Multiply - Add"? (y/n; 1 of 2 possibilities have it)
    Rosa knows 1 of 2 skills.
      Knows up to: Add
      Ready to learn: Multiply - Add

    Name of the next pupil? (q to finish)

    WHAT EACH PUPIL KNOWS
    Rosa knows 1 of 2 skills.
      Knows up to: Add
      Ready to learn: Multiply - Add

    GROUPS THAT CAN LEARN TOGETHER
    Multiply - Add: Rosa

    """

  expect run_on("Add\nMultiply - Add\n", "Rosa\ny\nn\nq\n") == CommandResult { stdout: expected }
}
