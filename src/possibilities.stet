// The skill sets that one child might still have, given the verdicts so far.
//
// There's one list of sets, with the possible ones at its front. A verdict moves those that it
// rules out to just behind them. Nothing is copied or lost, so taking it back only moves the
// boundary.
import ./skills { Skill, SkillSet, has, max_skills }
import ./tally { Tally, count_having }

pub data Verdict { skill: Skill, is_known: Bool }

pub inline fn Verdict.allows(self, set: SkillSet) -> Bool { has(set, @skill) == @is_known }

// `tallies[n]` is of the sets that the first n verdicts allow.
pub type Possibilities {
  sets: List<SkillSet>,
  tallies: List<Tally>,
  pub readonly verdicts: List<Verdict>,
}
  claim @tallies.size == @verdicts.size + 1
  claim every n, tally in @tallies {
    0 < tally.total <= @sets.size
      and tally.describes(@sets[..tally.total])
      and every i, set in @sets { (i < tally.total) == all_allow(@verdicts[..n], set) }
  }

pub spec fn all_allow(verdicts: [Verdict], set: SkillSet) -> Bool {
  every verdict in verdicts { verdict.allows(set) }
}

// Every set, whether or not it's been ruled out.
pub spec fn Possibilities.all(self) -> [SkillSet] { @sets }

pub spec fn Possibilities.remaining(self) -> [SkillSet] { @sets[..@tallies[@verdicts.size].total] }

pub fn Possibilities.new(take sets: List<SkillSet>) -> Possibilities {
  require sets.size > 0
  claim result.all() == old sets and result.verdicts.is_empty()

  tally = Tally.of(sets)
  Possibilities { sets, tallies: [tally], verdicts: [] }
}

pub fn Possibilities.tally(self) -> Tally {
  claim result.describes(@remaining())

  @tallies[@verdicts.size]
}

// The question comes from the tally, so this ties it to the sets themselves.
pub fn Possibilities.question(self) -> Skill? {
  claim (result is none) == every skill in 0..max_skills { not @is_open(skill) }
  claim if result is some(best) {
    @is_open(best) and every skill in 0..max_skills { @imbalance(best) <= @imbalance(skill) }
  }

  @tally().best_question()
}

pub spec fn Possibilities.is_open(self, skill: Skill) -> Bool {
  0 < count_having(@remaining(), skill) < @remaining().size
}

// The difference between the number of sets that have the skill and the number that don't.
pub spec fn Possibilities.imbalance(self, skill: Skill) -> Int {
  (2 * count_having(@remaining(), skill) - @remaining().size).abs()
}

// The skill has to be open, so a verdict always rules something out, and never everything.
pub fn Possibilities.record(edit self, verdict: Verdict) {
  require @tally().is_open(verdict.skill)
  claim @verdicts == old @verdicts + [verdict]
  claim is_permutation(@all(), (old self).all())
  claim @tallies[..@verdicts.size] == old @tallies
  claim every set: SkillSet {
    @remaining().has(set) == ((old self).remaining().has(set) and verdict.allows(set))
  }

  total = @tally().total
  spec before = @sets
  kept = move_allowed_to_front(edit @sets[..total], verdict)
  prove every tally in @tallies { tally.total >= total }
  prove every tally in @tallies { tally.describes(@sets[..tally.total]) } by {
    order_does_not_count(tally, before, @sets, total)
  }

  @tallies.push(Tally.of(@sets[..kept]))
  @verdicts.push(verdict)
}

// Returns the verdict that was taken back, which is the latest.
pub fn Possibilities.take_back(edit self) -> Verdict? {
  claim result == (old @verdicts).last()
  claim @verdicts == (old @verdicts)[..max(old @verdicts.size - 1, 0)]
  claim @all() == (old self).all() and @tallies == (old @tallies)[..@verdicts.size + 1]

  verdict = try @verdicts.pop()
  _ = @tallies.pop()
  verdict
}

// A good question makes the test a coin toss, so this always swaps, and has no branch to
// mispredict.
fn move_allowed_to_front(edit sets: [SkillSet], verdict: Verdict) -> Size {
  claim result <= sets.size and is_permutation(sets, old sets)
  claim every i, set in sets { (i < result) == verdict.allows(set) }

  var kept: Size = 0
  for at in 0..sets.size {
    // The sets before `kept` are allowed, and those from there up to `at` are ruled out.
    invariant every i in 0..at { (i < kept) == verdict.allows(sets[i]) }

    is_allowed = verdict.allows(sets[at])
    sets.swap(kept, at)
    kept += Int(is_allowed)
  }

  kept
}

// Reordering the first `moved` sets doesn't spoil a tally that covers them all.
proof fn order_does_not_count(tally: Tally, before: [SkillSet], after: [SkillSet], moved: Int) {
  require 0 <= moved <= tally.total <= before.size == after.size
  require is_permutation(after[..moved], before[..moved]), after[moved..] == before[moved..]
  require tally.describes(before[..tally.total])

  claim tally.describes(after[..tally.total])

  prove after[..tally.total] == after[..moved] + before[moved..tally.total]
}

// What remains depends only on the verdicts that stand, and not on any that were taken back.
pub proof fn only_verdicts_matter(possibilities: Possibilities, set: SkillSet) {
  claim possibilities.remaining().has(set)
    == (possibilities.all().has(set) and all_allow(possibilities.verdicts, set))
}

// This is never called. It states the rule about taking back, for the prover.
pub fn taking_back_restores(possibilities: Possibilities, verdict: Verdict) -> ProofOnly<Bool> {
  require possibilities.tally().is_open(verdict.skill)
  claim result

  var after = copy possibilities
  after.record(verdict)
  _ = after.take_back()
  proof_only(
    after.tally() == possibilities.tally()
      and after.verdicts == possibilities.verdicts
      and every set: SkillSet {
        after.remaining().has(set) == possibilities.remaining().has(set)
      }
  )
}
