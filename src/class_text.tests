// The class file's text: what's read and written, which lines are refused, and with what advice.
import server/scenarios { CommandResult, read_file, run_command, write_file }
import ./helpers { loaded, sit, text_of, with_class, with_tool }
import ./quiz { Quiz }

test "a class is written as it was read" {
  text = "pupil: Luis\nno: Subtract\nyes: Add\nlearned: Subtract\n\npupil: Quispe, Ana: 2\n"
  classroom = loaded(text)
  expect text_of(classroom) == text and classroom.current is none
  expect classroom.pupils.map(pupil => pupil.placement.known) == [0b111, 0]
}

test "the first line that's bad or stale is refused" {
  (line, problem): (Str, Problem) = each(
    ("Add", :bad_line),
    ("# Monday", :bad_line),
    ("maybe: Add", :bad_line),
    ("y: Add", :bad_line),
    ("yes; Add", :bad_line),
    ("yes: \u{200b}", :bad_line),
    ("yes: Add\u{1b}", :bad_line),
    ("pupil:", :bad_line),
    ("pupil: List", :bad_name),
    ("pupil: +7", :bad_name),
    ("pupil: ANA\u{200b}", :repeated("ANA\u{200b}")),
    ("learned: Shapes", :not_listed(Saved { pupil: "Ana", kind: :learned, skill: "Shapes" })),
    ("no: count", :contradicted(Saved { pupil: "Ana", kind: :no, skill: "count" })),
    ("yes: Divide", :contradicted(Saved { pupil: "Ana", kind: :yes, skill: "Divide" })),
  )

  _ = loaded("pupil: Ana\nyes: Add\n\nno: Subtract\n{line}\nworse\n") catch Refusal(refusal) {
    expect refusal == Refusal { line: 5, problem }
    return
  }

  panic("it was accepted")
}

expect loaded("\nyes: Shapes\npupil: Ana") fails Refusal { line: 2, problem: :no_pupil_yet }

expect loaded("yes: Shapes", drops_stale: true) fails Refusal { line: 1, problem: :no_pupil_yet }

expect loaded("pupil: Ana\nyes: x\nyes:", drops_stale: true) fails Refusal {
  line: 3,
  problem: :bad_line,
}

table Typed | written: Str {
  yes       | "y"
  no        | "n"
  undo      | "u"
  pause     | "p"
  lesson    | "+"
  two       | " 2"
  five      | "5"
  ana       | "Ana"
  heading   | "pupil:"
  invisible | "\u{feff}"
  accent    | "\u{301}"
  space     | "\u{a0}"
  line_end  | "\r"
}

type Line = pieces(Typed, Typed?, Typed?) | any_text(Text)

fn Line.written(self) -> Text {
  match self {
    :pieces(a, b, c) => "{a.written}{b?.written else ""}{c?.written else ""}"
    :any_text(text) => text
  }
}

test "whatever is typed, the class reads back exactly" (lines: List<Line>) {
  start = "pupil: Ana\nyes: Add\nyes: Count\nno: Multiply\nno: Divide\nyes: Add\n"
  var quiz = Quiz.new(loaded(start))
  for line in [Line.any_text("Ana")] + lines {
    _ = quiz.handle(Command.parse(line.written()))
    expect loaded(text_of(quiz.classroom)).pupils == quiz.classroom.pupils
  }
}

test "an entry whose skill has a colon or a comma is a bad line, and never stale" with scenarios {
  (class, line) = each(
    ("pupil: Luis\nyes: Countpupil: Ana\nyes: Add\n", 2),
    ("pupil: Quispe, Ana: grade 2\nyes: Count\nyes: Add, Subtract\n", 3),
  )

  refused = CommandResult {
    exit_code: 1,
    stderr: "knows: class.txt: line {line}: expected \"pupil:\" and a name, "
      + "or \"yes:\", \"no:\" or \"learned:\" and a skill\n",
  }

  with_tool(() => {
    write_file("class.txt", class)
    expect run_command(with_class + each(" --drop-stale", ""), input: "q\n") == refused
    expect read_file("class.txt") == class
  })
}

test "such a line is refused even after a stale one" with scenarios {
  class = "pupil: Quispe, Ana: grade 2\nno: Halves\nyes: Add, Subtract\n"
  with_tool(() => {
    write_file("class.txt", class)
    ran = run_command("{with_class} --drop-stale", input: "q\n")
    expect ran.exit_code == 1 and ran.stdout == "" and ran.stderr.contains("line 3:")
    expect read_file("class.txt") == class
  })
}

// The list has the first three.
table Named | written: Str {
  count     | "Count"
  add       | "Add"
  divide    | "Divide"
  shapes    | "Shapes"
  halves    | "Halves; by eye"
}

type Ending = line_break | blank_line | lost | space
data Row { starts_pupil: Bool, kind: Kind, skill: Named, ending: Ending }

test "whichever entries run on to the next line, no child is lost or gets another's" (
  rows: List<Row>,
) {
  var text = "", given = List<Saved>(), names = List<Text>(), first_joined: Int? = none
  for at, row in rows {
    if at == 0 or row.starts_pupil {
      names.push("Quispe, Ana: {at}")
      text.add("pupil: Quispe, Ana: {at}\n")
    }

    given.push(Saved { pupil: names[names.size - 1], kind: row.kind, skill: row.skill.written })
    text.add("{row.kind.name}: {row.skill.written}")
    if row.ending is :lost | :space and at + 1 < rows.size and first_joined is none {
      first_joined = text.count("\n") + 1
    }

    text.add(match row.ending {
      :line_break => "\n"
      :blank_line => "\n\n"
      :lost => ""
      :space => " "
    })
  }

  var classroom = loaded()
  dropped = load(edit classroom, text, true) catch Refusal(refusal) {
    expect refusal.line == first_joined and not refusal.message().contains("--drop-stale")
    return
  }

  expect classroom.pupils.map(pupil => pupil.name) == names
  for pupil in classroom.pupils {
    kept = pupil.history.lines.map(line => line.entry)
    accounted_for = kept.map(it => "{it.kind.name}: {classroom.curriculum.names[it.skill]}")
      + written_for(pupil.name, dropped)
    expect accounted_for.sorted() == written_for(pupil.name, given).sorted()
  }
}

fn written_for(name: Str, entries: [Saved]) -> List<Text> {
  entries.filter(it => it.pupil == name).map(it => "{it.kind.name}: {it.skill}")
}

fn can_be_listed(name: Str) -> Bool {
  (Curriculum.parse("{name}:") catch _ { return false }).find(name) is not none
}

test "an entry is called stale only if another list could have its skill" {
  alphabet = ["a", " ", ":", ",", ";", "：", "，", "\t", "\u{1b}", "\u{200b}"]
  name = each(alphabet) + each(alphabet) + each(alphabet)
  _ = loaded("pupil: Ana\n{each(Kind.all).name}: {name}") catch Refusal(refusal) {
    expect (refusal.problem.stale_entry() is not none) == can_be_listed(name)
    return
  }

  panic("it was accepted")
}

test "a yes that's contradicted is refused with the advice to make it learned" with scenarios {
  with_tool("Count\nShapes: Count\n", () => {
    write_file("class.txt", "pupil: Luis\nno: Count\nlearned: Count\nyes: Shapes\n")
    expect sit("q\n") == CommandResult {
      exit_code: 1,
      stderr: "knows: class.txt: line 4: earlier entries contradict \"yes: Shapes\". "
        + "If the pupil has since learned it, change \"yes\" to \"learned\". "
        + "To drop such entries, add --drop-stale.\n",
    }
  })
}

const learned_advice = "If the pupil has since learned it, change \"yes\" to \"learned\"."

test "the advice keeps every yes on a listed skill, and is never given for another entry" {
  var text = "pupil: Ana\n"
  for _ in 0..3 {
    (kind, skill) = (each(Kind.all), each(Named.count, Named.add, Named.shapes))
    var line = "{kind.name}: {skill.written}\n"
    is_listed_yes = kind is :yes and skill is not :shapes
    _ = loaded(text + line) catch Refusal(refusal) {
      expect refusal.message().contains(learned_advice) == is_listed_yes
      expect refusal.message().contains("--drop-stale")
      expect text_of(loaded(text + line, drops_stale: true)) == text
      if not is_listed_yes { continue }
      line = line.replace("yes", "learned")
    }

    text.add(line)
    if is_listed_yes {
      classroom = loaded(text)
      expect classroom.curriculum.names_of(classroom.pupils[0].placement.known)
        .contains(skill.written)
    }
  }
}
