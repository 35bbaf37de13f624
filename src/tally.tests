fn plain_tally(sets: [SkillSet]) -> Tally {
  var having: [Size; max_skills] = [0; max_skills]
  for set in sets {
    for skill in skills.members(set) { having[skill] += 1 }
  }

  Tally { total: sets.size, having }
}

test "it counts as the plain version does" (sets: List<SkillSet>) {
  expect Tally.of(sets) == plain_tally(sets)
}

test "so it does on a long list" {
  size = each(0, 1, 254, 255, 256, 510, 511, 1000)
  sets = List.filled(size, each(u64.max_value(), 0x55_aa00_ff0f))
  expect Tally.of(sets) == plain_tally(sets)
}

test "the question is the most even split, and the earliest in a tie" {
  expect Tally.of([0b000, 0b001, 0b011, 0b111]).best_question() == 1
  expect Tally.of([0b00, 0b01, 0b11]).best_question() == 0
  expect Tally.of([0, 1 << 39]).best_question() == 39
}

test "there's no question when one set is left" { expect Tally.of([0b101]).best_question() is none }

test "taking some sets away leaves the tally of the others" (
  gone: List<SkillSet>,
  kept: List<SkillSet>,
) {
  expect Tally.of(gone + kept).without(Tally.of(gone)) == Tally.of(kept)
}
