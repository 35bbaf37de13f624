fn sums() -> Curriculum {
  Curriculum.parse("Count\nAdd: Count\nSubtract: Count\nMultiply: Add")
}

fn pupil(name: Str, known: SkillSet, unsettled: SkillSet, ready: SkillSet) -> Pupil {
  Pupil { name, verdicts: [], placement: Placement { known, unsettled, ready } }
}

test "the report has each pupil, and then the groups and whoever is in none" {
  pupils = [
    pupil("Ana", 0b0011, 0, 0b1100),
    pupil("Luis", 0, 0, 0b0001),
    pupil("Killa", 0b0111, 0, 0b1000),
    pupil("Inti", 0b1111, 0, 0),
    pupil("Rosa", 0b0011, 0b1100, 0),
  ]

  expect of_class(sums(), pupils) == """
    WHAT EACH PUPIL KNOWS
    Ana knows 2 of 4 skills.
      Knows up to: Add
      Ready to learn: Subtract, Multiply
    Luis knows 0 of 4 skills.
      Ready to learn: Count
    Killa knows 3 of 4 skills.
      Knows up to: Add, Subtract
      Ready to learn: Multiply
    Inti knows 4 of 4 skills.
      Knows up to: Subtract, Multiply
    Rosa knows at least 2 of 4 skills.
      Knows up to: Add
      Not settled: Subtract, Multiply

    GROUPS THAT CAN LEARN TOGETHER
    Multiply: Ana, Killa
    Count: Luis
    No group, since every skill is known: Inti
    No group until more is asked: Rosa

    """
}

expect of_class(sums(), []) == "Nobody was tested.\n"
