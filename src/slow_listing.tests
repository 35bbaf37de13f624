// Tries every combination of the skills, one skill at a time.
fn plain_sets(prerequisites: [SkillSet]) -> List<SkillSet> {
  List
    .filled_by(1 << prerequisites.size, n => u64(n))
    .filter(
      set => skills.members(set)
        .all(skill => skills.members(prerequisites[skill]).all(it => has(set, it)))
    )
}

test "it finds the same sets as trying them all, and refuses just when there are too many" (
  masks: List<u8>,
) {
  few = masks.first_items(8)
  prerequisites = List.filled_by(few.size, skill => u64(few[skill]) % (u64(1) << skill))
  expected = plain_sets(prerequisites)
  expect all_sets(prerequisites, expected.size) == expected
  if expected.size > 1 {
    expect all_sets(prerequisites, expected.size - 1) fails OverLimit {}
  }
}

test "forty skills in a chain have forty-one sets" {
  chain = List.filled_by(40, skill => (u64(1) << skill) / 2)
  expect all_sets(chain, 41) == List.filled_by(41, n => (u64(1) << n) - 1)
}

test "forty unrelated skills are refused without listing them all" {
  expect all_sets(List.filled(40, u64(0)), 1000) fails OverLimit {}
}
