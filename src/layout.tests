import ./samples

fn layout_of(prerequisites: [SkillSet]) -> Layout {
  implications = Implications.of(prerequisites)
  var census = Census.new(implications)
  Layout.choose(implications, edit census)
}

test "each skill has a bit of its own, and those that aren't listed come last" (set: SkillSet) {
  prerequisites = samples.any_prerequisites(500)
  layout = layout_of(prerequisites)
  listed = Implications.of(prerequisites).all
  expect layout.skill_at.sorted() == List.filled_by(max_skills, skill => skill)
  expect layout.mask(listed) == listed
  expect layout.set(layout.mask(set & listed)) == set & listed
}

test "the skills that are asked about first get the high bits" {
  // The lone skills 0 and 3 split the sets in half, and the strand of 1 and 2 only into thirds.
  expect layout_of([0, 0, 0b010, 0]).skill_at[..4] == [1, 2, 3, 0]
}

test "skills that hardly any set has don't take up the words" {
  // Ten skills in a chain come after all of eight lone ones.
  tower = List.filled_by(18, skill => if skill < 8 { 0 } else { only(skill) - 1 })
  expect layout_of(tower).set(0x7f) == 0x7f
}
