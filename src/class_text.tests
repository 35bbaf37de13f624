import ./catalog { Catalog }
import ./quiz { Quiz }

const sums = "Count\nAdd: Count\nSubtract: Count\nMultiply: Add\nDivide: Multiply, Subtract"

fn loaded(text: Str, list: Str = sums, drops_stale: Bool = false) -> Classroom {
  curriculum = Curriculum.parse(list)
  var classroom = Classroom.new(curriculum, Catalog.of(curriculum.prerequisites, 100))
  _ = load(edit classroom, text, drops_stale)
  classroom
}

fn text_of(classroom: Classroom) -> Text { of_class(classroom.curriculum, classroom.pupils) }

test "a class is written as it was read" {
  text = "pupil: Luis\nno: Subtract\nyes: Add\nlearned: Subtract\n\npupil: Quispe, Ana: 2\n"
  classroom = loaded(text)
  expect text_of(classroom) == text and classroom.current is none
  expect classroom.pupils.map(pupil => pupil.placement.known) == [0b111, 0]
}

test "case, spacing, invisible characters and the kind of line break don't matter" {
  lines = ["\u{feff}Pupil :  Ana\tMaría ", " \u{200b}", "\tYES:a\u{ad}dd", "no: SUBTRACT"]
  expect text_of(loaded(lines.join(each("\n", "\r\n", "\r", "\u{2028}"))))
    == "pupil: Ana María\nyes: Add\nno: Subtract\n"
}

test "the first line that's bad or stale is refused" {
  (line, problem): (Str, Problem) = each(
    ("Add", :bad_line),
    ("# Monday", :bad_line),
    ("maybe: Add", :bad_line),
    ("y: Add", :bad_line),
    ("yes; Add", :bad_line),
    ("yes: \u{200b}", :bad_line),
    ("yes: Add\u{1b}", :bad_line),
    ("pupil:", :bad_line),
    ("pupil: List", :bad_name),
    ("pupil: +7", :bad_name),
    ("pupil: ANA\u{200b}", :repeated("ANA\u{200b}")),
    ("learned: Shapes", :not_listed(Saved { pupil: "Ana", kind: :learned, skill: "Shapes" })),
    ("no: count", :contradicted(Saved { pupil: "Ana", kind: :no, skill: "count" })),
    ("yes: Divide", :contradicted(Saved { pupil: "Ana", kind: :yes, skill: "Divide" })),
  )

  _ = loaded("pupil: Ana\nyes: Add\n\nno: Subtract\n{line}\nworse\n") catch Refusal(refusal) {
    expect refusal == Refusal { line: 5, problem }
    return
  }

  panic("it was accepted")
}

expect loaded("\nyes: Shapes\npupil: Ana") fails Refusal { line: 2, problem: :no_pupil_yet }

expect loaded("yes: Shapes", drops_stale: true) fails Refusal { line: 1, problem: :no_pupil_yet }

expect loaded("pupil: Ana\nyes: x\nyes:", drops_stale: true) fails Refusal {
  line: 3,
  problem: :bad_line,
}

test "an entry that's left out is kept, until the one before it is taken back" {
  text = "pupil: Ana\nyes: Add\nyes: Count\nlearned: Add\nno: Subtract\nno: Divide\n"
  var classroom = loaded(text)
  expect text_of(classroom) == text and classroom.pupils[0].entries.size == 2

  classroom.call_up("Ana")
  expect classroom.take_back() == Entry { kind: :no, skill: 2 }
  expect text_of(classroom) == "pupil: Ana\nyes: Add\nyes: Count\nlearned: Add\n"
  expect loaded(text_of(classroom), "Add\nCount").pupils[0].placement.known == 0b11

  expect classroom.take_back() == Entry { kind: :yes, skill: 1 }
  expect text_of(classroom) == "pupil: Ana\n"
}

table Typed | written: Str {
  yes       | "y"
  no        | "n"
  undo      | "u"
  pause     | "p"
  lesson    | "+"
  two       | " 2"
  five      | "5"
  ana       | "Ana"
  heading   | "pupil:"
  invisible | "\u{feff}"
  accent    | "\u{301}"
  space     | "\u{a0}"
  line_end  | "\r"
}

type Line = pieces(Typed, Typed?, Typed?) | any_text(Text)

fn Line.written(self) -> Text {
  match self {
    :pieces(a, b, c) => "{a.written}{b?.written else ""}{c?.written else ""}"
    :any_text(text) => text
  }
}

test "whatever is typed, the class reads back exactly" (lines: List<Line>) {
  start = "pupil: Ana\nyes: Add\nyes: Count\nno: Multiply\nno: Divide\nyes: Add\n"
  var quiz = Quiz.new(loaded(start))
  for line in [Line.any_text("Ana")] + lines {
    _ = quiz.handle(Command.parse(line.written()))
    expect loaded(text_of(quiz.classroom)).pupils == quiz.classroom.pupils
  }
}
