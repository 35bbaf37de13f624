import ./possibilities { Entry, unasked }

// Skills 1 and 2 need skill 0, and skill 3 needs both of them.
const diamond: List<SkillSet> = [0, 0b0001, 0b0001, 0b0110]

fn after(entries: [(skills.Skill, Bool)]) -> Placement {
  var possibilities = unasked(diamond)
  for (skill, is_known) in entries { possibilities.record(Entry.of_verdict(skill, is_known)) }
  Placement.of(possibilities, diamond)
}

test "a child is ready for a skill once all its prerequisites are known" {
  expect after([(0, false)]) == Placement { known: 0, unsettled: 0, ready: 0b0001 }
  expect after([(1, true), (2, false)]) == Placement { known: 0b0011, unsettled: 0, ready: 0b0100 }
  expect after([(1, true), (2, true), (3, false)])
    == Placement { known: 0b0111, unsettled: 0, ready: 0b1000 }
}

test "a child who knows everything is ready for nothing" {
  expect after([(3, true)]) == Placement { known: 0b1111, unsettled: 0, ready: 0 }
}

test "an unsettled skill is neither one to learn nor a prerequisite that's known" {
  expect after([]) == Placement { known: 0, unsettled: 0b1111, ready: 0 }
  expect after([(1, true), (3, false)]) == Placement { known: 0b0011, unsettled: 0b0100, ready: 0 }
  expect after([(0, true), (1, false)])
    == Placement { known: 0b0001, unsettled: 0b0100, ready: 0b0010 }
}
