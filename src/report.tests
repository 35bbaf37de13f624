import csv
import ./history { History }

fn four_skills() -> Curriculum {
  Curriculum.parse("Count\nAdd: Count\nSubtract: Count\nMultiply: Add")
}

fn pupil(name: Str, known: SkillSet, unsettled: SkillSet, ready: SkillSet) -> Pupil {
  Pupil { name, history: History.new(), placement: Placement { known, unsettled, ready } }
}

test "the report has each pupil, and then the groups and whoever is in none" {
  pupils = [
    pupil("Ana", 0b0011, 0, 0b1100),
    pupil("Luis", 0, 0, 0b0001),
    pupil("Killa", 0b0111, 0, 0b1000),
    pupil("Inti", 0b1111, 0, 0),
    pupil("Rosa", 0b0011, 0b1100, 0),
  ]

  expect of_class(four_skills(), pupils) == """
    WHAT EACH PUPIL KNOWS
    Ana knows 2 of 4 skills.
      Knows up to: Add
      Ready to learn: Subtract, Multiply
    Luis knows 0 of 4 skills.
      Ready to learn: Count
    Killa knows 3 of 4 skills.
      Knows up to: Add, Subtract
      Ready to learn: Multiply
    Inti knows 4 of 4 skills.
      Knows up to: Subtract, Multiply
    Rosa knows at least 2 of 4 skills.
      Knows up to: Add
      Not settled: Subtract, Multiply

    GROUPS THAT CAN LEARN TOGETHER
    Multiply: Ana, Killa
    Count: Luis
    No group, since every skill is known: Inti
    No group until more is asked: Rosa

    """
}

expect of_class(four_skills(), []) == "Nobody was tested.\n"
expect of_class(four_skills(), [], lesson: 0) == "Nobody was tested.\n"

test "today's lesson takes just the pupils who are ready for it, or says that it has none" {
  others = [
    pupil("Luis", 0b0001, 0, 0b0110),       // lacks Multiply, and Add too
    pupil("Sami", 0b0001, 0b0010, 0b0100),  // lacks Multiply, and may lack Add
    pupil("Rosa", 0b0011, 0b1000, 0b0100),  // may know Multiply
    pupil("Inti", 0b1111, 0, 0),
  ]

  rest = "Subtract: Luis, Sami, Rosa\nNo group, since every skill is known: Inti\n"
  expect of_class(four_skills(), others, lesson: 3)
    .ends_with("TOGETHER\nNo group for today's lesson: Multiply\n{rest}")
  expect of_class(four_skills(), others + [pupil("Ana", 0b0011, 0, 0b1100)], lesson: 3)
    .ends_with("TOGETHER\nMultiply: Ana\n{rest}")
}

table Piece | written: Str {
  surname   | "Quispe"
  given     | " Ana"
  comma     | ","
  colon     | ": "
  quote     | "\""
}

// Splits a line of the groups by the usual rules for a list with commas and quotes.
fn children_on(line: Str) -> List<Text> {
  (_, some(listed)) = line.cut(':') else panic("the line has no label")
  leniency = csv.Leniency { quotes: :allow_bare, trim_around_quotes: true }
  csv.rows(csv.repair(listed, ',', leniency), ',')[0].map(name => copy name.trim())
}

test "each line of the groups reads back as just its children, whatever their names" (
  spellings: List<List<Piece>>,
) {
  names = spellings
    .map(pieces => copy pieces.map(piece => piece.written).join("").trim())
    .filter(name => not name.is_empty())
  if names.is_empty() { return }

  // They're all ready for one skill, or all know every skill, or none has been asked anything.
  (known, unsettled, ready): (SkillSet, SkillSet, SkillSet) =
    each((0, 0, 0b0001), (0b1111, 0, 0), (0, 0b1111, 0))
  report = of_class(four_skills(), names.map(name => pupil(name, known, unsettled, ready)))
  line = report.lines().last() else panic("the report is empty")
  expect children_on(line) == names
}
