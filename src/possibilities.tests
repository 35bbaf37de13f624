import ./samples
import ./slow_listing

pub fn unasked(prerequisites: [SkillSet]) -> Possibilities {
  Possibilities.new(Catalog.of(prerequisites, 200), prerequisites)
}

// What a child who had one of the sets has after learning the skill.
fn with_learned(sets: [SkillSet], prerequisites: [SkillSet], learned: Skill) -> List<SkillSet> {
  var gained = only(learned)
  for skill, needs in reverse prerequisites {
    if has(gained, skill) { gained |= needs }
  }

  Set.of(sets.map(set => set | gained)).keys().sorted()
}

type Step = record(Skill, Bool) | answer(Bool) | learn(Skill) | take_back

// The real possibilities, beside a plain copy of the sets that are left after each entry.
type Pair { prerequisites: List<SkillSet>, real: Possibilities, copies: List<List<SkillSet>> }

fn any_pair() -> Pair {
  prerequisites = samples.any_prerequisites(200)
  copies: List<List<SkillSet>> = [slow_listing.all_sets(prerequisites, 200)]
  Pair { prerequisites, real: unasked(prerequisites), copies }
}

fn Pair.latest(self) -> [SkillSet] { @copies[@copies.size - 1] }

fn Pair.take_step(edit self, step: Step) {
  entry: Entry? = match step {
    :record(skill, is_known) => Entry.of_verdict(skill, is_known)
    :answer(is_known) => Entry.of_verdict(@real.question() else 0, is_known)
    :learn(skill) => Entry { kind: :learned, skill }
    :take_back => none
  }

  latest = copy @latest()
  if entry is some(given) and given.kind is :learned {
    is_new = given.skill < @prerequisites.size and not latest.all(set => has(set, given.skill))
    expect @real.can_record(given) == is_new
    if is_new {
      @real.record(given)
      @copies.push(with_learned(latest, @prerequisites, given.skill))
    }
  } else if entry is some(given) {
    kept = latest.filter(set => skills.members(set).has(given.skill) == given.is_known())
    is_open = 0 < kept.size < latest.size
    expect @real.tally().is_open(given.skill) == is_open
    if is_open {
      @real.record(given)
      @copies.push(kept)
    }
  } else {
    expect (@real.take_back() is none) == (@copies.size == 1)
    if @copies.size > 1 { _ = @copies.pop() }
  }

  // Possibilities claims that this filter passes just `remaining()`, so that spec is checked too.
  filter = @real.filters[@real.entries.size]
  expect @copies[0].filter(set => filter.allows(set)) == @latest()
  expect @real.tally() == Tally.of(@latest())
}

test "it agrees with a stack of filtered copies" (steps: List<Step>) {
  // A learned skill soon leaves little to ask about, so the steps are also tried without those.
  var pair = any_pair()
  for step in each(steps, steps.filter(it => it is not :learn(_))) { pair.take_step(step) }
}

test "verdicts are taken back latest first" {
  // Skills 0 to 38 are a chain, and 39 stands alone.
  prerequisites = List.filled_by(39, skill => (u64(1) << skill) / 2) + [u64(0)]
  var possibilities = unasked(prerequisites)
  (first, second) = (Entry { kind: :yes, skill: 39 }, Entry { kind: :no, skill: 0 })
  possibilities.record(first)
  possibilities.record(second)
  expect possibilities.tally() == Tally.of([1 << 39])
  expect possibilities.take_back() == second
  expect possibilities.take_back() == first
  expect possibilities.take_back() is none
  expect possibilities.tally() == Tally.of(slow_listing.all_sets(prerequisites, 80))
}

test "a remembered tally serves another child, whatever the verdict or the order" {
  var possibilities = unasked([0, 0, 0, 0b011])
  possibilities.record(Entry { kind: :yes, skill: 0 })
  possibilities.record(Entry { kind: :yes, skill: 1 })
  while possibilities.take_back() is not none {}

  possibilities.record(Entry { kind: :yes, skill: 1 })
  possibilities.record(Entry { kind: :no, skill: 0 })
  expect possibilities.tally() == Tally.of([0b010, 0b110])
  expect possibilities.remembered.size == 3
}

test "a skill that was only lacking for want of a learned one is still lacking" {
  // Skills 0 to 2 are a chain, and 3 stands alone.
  var possibilities = unasked([0, 0b001, 0b010, 0])
  possibilities.record(Entry { kind: :no, skill: 0 })
  possibilities.record(Entry { kind: :learned, skill: 1 })
  expect possibilities.tally() == Tally.of([0b0011, 0b1011])
  _ = possibilities.take_back()
  expect possibilities.tally() == Tally.of([0b0000, 0b1000])
}
