test "the largest group is formed first, and a tie goes to the earlier skill" {
  expect form([0b001, 0b110, 0b101, 0b100, 0b010]) == [
    Group { skill: 2, pupils: [1, 2, 3] },
    Group { skill: 0, pupils: [0] },
    Group { skill: 1, pupils: [4] },
  ]
}

test "a pupil who is ready for nothing is in no group" {
  expect form([]).is_empty()
  expect form([0, 1 << 39, 0]) == [Group { skill: 39, pupils: [1] }]
}

test "no skill would have made a larger group of those who were left" (sets: List<u8>) {
  ready = sets.map(set => u64(set))
  var left = List.filled_by(ready.size, pupil => pupil)
  for group in form(ready) {
    expect group.pupils == left.filter(pupil => has(ready[pupil], group.skill))
    for skill in 0..8 {
      expect left.count(pupil => has(ready[pupil], skill)) <= group.pupils.size
    }

    left.retain(pupil => not group.pupils.has(pupil))
  }

  expect left.all(pupil => ready[pupil] == 0)
}

test "the lesson's group is first however small, and the rest are formed without its pupils" {
  expect form([0b110, 0b100, 0b001, 0b110, 0b001, 0b100, 0b100], lesson: 1) == [
    Group { skill: 1, pupils: [0, 3] },
    Group { skill: 2, pupils: [1, 5, 6] },
    Group { skill: 0, pupils: [2, 4] },
  ]

  expect form([0b01, 1 << 39 | 0b01, 0b10, 0b10], lesson: 39) == [
    Group { skill: 39, pupils: [1] },
    Group { skill: 1, pupils: [2, 3] },
    Group { skill: 0, pupils: [0] },
  ]
}

type FewSkills = Int where 0 <= it <= 8

test "the others are grouped as if the lesson's pupils were away" (
  sets: List<u8>,
  lesson: FewSkills,
) {
  ready = sets.map(set => u64(set))
  pupils = List.filled_by(ready.size, pupil => pupil).filter(pupil => has(ready[pupil], lesson))
  others = form(ready.map(set => if has(set, lesson) { 0 } else { set }))
  expect form(ready, lesson)
    == if pupils.is_empty() { others } else { [Group { skill: lesson, pupils }] + others }
}
