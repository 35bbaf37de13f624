// The skill sets that one child might still have, given the verdicts so far.
//
// The catalog never changes. The verdicts are a filter on it, so taking one back only drops that
// verdict and its tally.
part proofs/verdicts

import ./catalog { Catalog, Filter }
import ./skills { Skill, SkillSet, has, max_skills, only }
import ./tally { Tally, count_having }

// A tally is only remembered if it's drawn from at least one in this many of all the sets.
const remembered_share = 256

pub data Verdict { skill: Skill, is_known: Bool }

pub inline fn Verdict.allows(self, set: SkillSet) -> Bool { has(set, @skill) == @is_known }

// `tallies[n]` is of the sets that the first n verdicts allow. Children start with the same
// questions, which are the slow ones, so those tallies are `remembered` from one child to the next.
pub type Possibilities {
  catalog: Catalog,
  remembered: Map<Filter, Tally>,
  tallies: List<Tally>,
  pub readonly verdicts: List<Verdict>,
}
  claim @tallies.size == @verdicts.size + 1
  claim every n, tally in @tallies {
    tally.total > 0 and tally.describes(allowed(@catalog.sets(), @verdicts[..n]))
  }
  claim every filter, tally in @remembered { tally.describes(filter.passing(@catalog.sets())) }

pub spec fn all_allow(verdicts: [Verdict], set: SkillSet) -> Bool {
  every verdict in verdicts { verdict.allows(set) }
}

// The sets that agree with every one of the verdicts.
pub spec fn allowed(sets: [SkillSet], verdicts: [Verdict]) -> List<SkillSet> {
  sets.filter(set => all_allow(verdicts, set))
}

// Every set, whether or not it's been ruled out.
pub spec fn Possibilities.all(self) -> List<SkillSet> { @catalog.sets() }

pub spec fn Possibilities.remaining(self) -> List<SkillSet> { allowed(@all(), @verdicts) }

pub fn Possibilities.new(take catalog: Catalog) -> Possibilities {
  proved require catalog.sets().size > 0
  claim result.all() == (old catalog).sets() and result.verdicts.is_empty()

  tally = catalog.tally(Filter {})
  Possibilities { catalog, remembered: Map(), tallies: [tally], verdicts: [] }
}

pub fn Possibilities.tally(self) -> Tally {
  claim result.total > 0 and result.describes(@remaining())

  @tallies[@verdicts.size]
}

// The question comes from the tally, so this ties it to the sets themselves.
pub fn Possibilities.question(self) -> Skill? {
  claim (result is none) == every skill in 0..max_skills { not is_open(@remaining(), skill) }
  claim if result is some(best) { is_best_question(@remaining(), best) }

  proof counts_decide(@remaining())
  @tally().best_question()
}

// Some of the sets have the skill, and some don't.
pub spec fn is_open(sets: [SkillSet], skill: Skill) -> Bool {
  (any set in sets { has(set, skill) }) and any set in sets { not has(set, skill) }
}

// No skill splits the sets more evenly, and no earlier one splits them as evenly.
pub spec fn is_best_question(sets: [SkillSet], best: Skill) -> Bool {
  is_open(sets, best) and every skill in 0..max_skills {
    imbalance(sets, best) < imbalance(sets, skill)
      or imbalance(sets, best) == imbalance(sets, skill) and best <= skill
  }
}

// The difference between the number of sets that have the skill and the number that don't.
pub spec fn imbalance(sets: [SkillSet], skill: Skill) -> Int {
  (2 * count_having(sets, skill) - sets.size).abs()
}

// The skill has to be open, so a verdict always rules something out, and never everything.
pub fn Possibilities.record(edit self, verdict: Verdict) {
  require @tally().is_open(verdict.skill)
  claim @verdicts == old @verdicts + [verdict]
  claim @all() == (old self).all()
  claim @remaining() == (old self).remaining().filter(set => verdict.allows(set))
  claim @tallies[..@verdicts.size] == old @tallies
  claim every set: SkillSet {
    @remaining().has(set) == ((old self).remaining().has(set) and verdict.allows(set))
  }

  proof one_more_verdict(@all(), @verdicts, verdict)
  proof verdict_splits(@remaining(), verdict)
  having = @tally_having(verdict.skill)
  @tallies.push(if verdict.is_known { having } else { @tally().without(having) })
  @verdicts.push(verdict)
}

// Counts the remaining sets that have this skill. That serves for either verdict on it.
fn Possibilities.tally_having(edit self, skill: Skill) -> Tally {
  proved require count_having(@remaining(), skill) > 0
  claim result.describes((old self).remaining().filter(set => has(set, skill)))
  claim @all() == (old self).all() and @tallies == old @tallies and @verdicts == old @verdicts

  filter = filter_for(@verdicts, skill)
  proof passes_those_having(@all(), @verdicts, skill, filter)
  if @tally().total < @tallies[0].total / remembered_share { return @catalog.tally(filter) }
  @remembered.get_or_insert_by(filter, () => @catalog.tally(filter))
}

// Returns a filter for the sets that agree with the verdicts and have the skill, if any does.
fn filter_for(verdicts: [Verdict], skill: Skill) -> Filter {
  claim stands_for(result, verdicts, skill)

  var filter = Filter { asked: only(skill), known: only(skill) }
  for verdict in verdicts {
    spec before = filter
    filter.asked |= only(verdict.skill)
    filter.known |= if verdict.is_known { only(verdict.skill) } else { 0 }
    proof adds_a_verdict(before, filter, verdict)
  }

  filter
}

// Returns the verdict that was taken back, which is the latest.
pub fn Possibilities.take_back(edit self) -> Verdict? {
  claim result == (old @verdicts).last()
  claim @verdicts == (old @verdicts)[..max(old @verdicts.size - 1, 0)]
  claim @all() == (old self).all() and @tallies == (old @tallies)[..@verdicts.size + 1]

  verdict = try @verdicts.pop()
  _ = @tallies.pop()
  verdict
}

// What remains depends only on the verdicts that stand, and not on any that were taken back.
pub proof fn only_verdicts_matter(possibilities: Possibilities, set: SkillSet) {
  claim possibilities.remaining().has(set)
    == (possibilities.all().has(set) and all_allow(possibilities.verdicts, set))
}

// This is never called. It states the rule about taking back, for the prover.
pub fn taking_back_restores(possibilities: Possibilities, verdict: Verdict) -> Possibilities {
  require possibilities.tally().is_open(verdict.skill)
  claim result.tally() == possibilities.tally() and result.verdicts == possibilities.verdicts
  claim result.remaining() == possibilities.remaining()

  var after = copy possibilities
  after.record(verdict)
  _ = after.take_back()
  after
}
