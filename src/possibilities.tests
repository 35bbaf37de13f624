// With only a few skills, the steps often meet the same one.
type FewSkills = Int where 0 <= it < 6
type Step = record(FewSkills, Bool) | take_back

fn Possibilities.sorted_remaining(self) -> List<SkillSet> { @sets[..@tally().total].sorted() }

test "it agrees with a stack of filtered copies" (steps: List<Step>, absent: List<u8>) {
  sets = List.filled_by(64, n => u64(n)).filter(set => set == 0 or not absent.has(u8(set)))
  var possibilities = Possibilities.new(sets), copies: List<List<SkillSet>> = [sets]
  for step in steps {
    match step {
      :record(skill, is_known) => {
        latest = copies[copies.size - 1]
        kept = latest.filter(set => skills.members(set).has(skill) == is_known)
        is_open = 0 < kept.size < latest.size
        expect possibilities.tally().is_open(skill) == is_open
        if is_open {
          possibilities.record(Verdict { skill, is_known })
          copies.push(kept)
        }
      }
      :take_back => {
        expect (possibilities.take_back() is none) == (copies.size == 1)
        if copies.size > 1 { _ = copies.pop() }
      }
    }

    expect possibilities.sorted_remaining() == copies[copies.size - 1]
    expect possibilities.tally() == Tally.of(copies[copies.size - 1])
  }
}

test "verdicts are taken back latest first" {
  var possibilities = Possibilities.new([0, 1, 1 << 39, 1 << 39 | 1])
  (first, second) = (Verdict { skill: 39, is_known: true }, Verdict { skill: 0, is_known: false })
  possibilities.record(first)
  possibilities.record(second)
  expect possibilities.sorted_remaining() == [1 << 39]
  expect possibilities.take_back() == second
  expect possibilities.take_back() == first
  expect possibilities.take_back() is none
  expect possibilities.sorted_remaining() == [0, 1, 1 << 39, 1 << 39 | 1]
}
