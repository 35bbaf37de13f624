// The skill sets that one child might still have, given the verdicts so far.
//
// The catalog never changes. The verdicts are a filter on it, so taking one back only drops that
// verdict and its tally.
import ./catalog { Catalog, Filter }
import ./skills { Skill, SkillSet, has, max_skills, only }
import ./tally { Tally, count_having }

// A tally is only remembered if it's drawn from at least one in this many of all the sets.
const remembered_share = 256

pub data Verdict { skill: Skill, is_known: Bool }

pub inline fn Verdict.allows(self, set: SkillSet) -> Bool { has(set, @skill) == @is_known }

// `tallies[n]` is of the sets that the first n verdicts allow. Children start with the same
// questions, which are the slow ones, so those tallies are `remembered` from one child to the next.
pub type Possibilities {
  catalog: Catalog,
  remembered: Map<Filter, Tally>,
  tallies: List<Tally>,
  pub readonly verdicts: List<Verdict>,
}
  claim @tallies.size == @verdicts.size + 1
  tested claim every n, tally in @tallies {
    tally.total > 0
      and tally.describes(@catalog.sets().filter(set => all_allow(@verdicts[..n], set)))
  }
  tested claim every filter, tally in @remembered { tally == @catalog.tally(filter) }

pub spec fn all_allow(verdicts: [Verdict], set: SkillSet) -> Bool {
  every verdict in verdicts { verdict.allows(set) }
}

// Every set, whether or not it's been ruled out.
pub spec fn Possibilities.all(self) -> List<SkillSet> { @catalog.sets() }

pub spec fn Possibilities.remaining(self) -> List<SkillSet> {
  @all().filter(set => all_allow(@verdicts, set))
}

pub fn Possibilities.new(take catalog: Catalog) -> Possibilities {
  claim result.all() == (old catalog).sets() and result.verdicts.is_empty()

  tally = catalog.tally(Filter {})
  Possibilities { catalog, remembered: Map(), tallies: [tally], verdicts: [] }
}

pub fn Possibilities.tally(self) -> Tally {
  tested claim result.describes(@remaining())

  @tallies[@verdicts.size]
}

// The question comes from the tally, so this ties it to the sets themselves.
pub fn Possibilities.question(self) -> Skill? {
  tested claim (result is none) == every skill in 0..max_skills { not @is_open(skill) }
  tested claim if result is some(best) {
    @is_open(best) and every skill in 0..max_skills { @imbalance(best) <= @imbalance(skill) }
  }

  @tally().best_question()
}

pub spec fn Possibilities.is_open(self, skill: Skill) -> Bool {
  0 < count_having(@remaining(), skill) < @remaining().size
}

// The difference between the number of sets that have the skill and the number that don't.
pub spec fn Possibilities.imbalance(self, skill: Skill) -> Int {
  (2 * count_having(@remaining(), skill) - @remaining().size).abs()
}

// The skill has to be open, so a verdict always rules something out, and never everything.
pub fn Possibilities.record(edit self, verdict: Verdict) {
  require @tally().is_open(verdict.skill)
  claim @verdicts == old @verdicts + [verdict]
  claim @all() == (old self).all()
  claim @tallies[..@verdicts.size] == old @tallies
  claim every set: SkillSet {
    @remaining().has(set) == ((old self).remaining().has(set) and verdict.allows(set))
  }

  having = @tally_having(verdict.skill)
  @tallies.push(if verdict.is_known { having } else { @tally().without(having) })
  @verdicts.push(verdict)
}

// Counts the remaining sets that have this skill. That serves for either verdict on it.
fn Possibilities.tally_having(edit self, skill: Skill) -> Tally {
  var filter = Filter { asked: only(skill), known: only(skill) }
  for verdict in @verdicts {
    filter.asked |= only(verdict.skill)
    filter.known |= if verdict.is_known { only(verdict.skill) } else { 0 }
  }

  if @tally().total < @tallies[0].total / remembered_share { return @catalog.tally(filter) }
  @remembered.get_or_insert_by(filter, () => @catalog.tally(filter))
}

// Returns the verdict that was taken back, which is the latest.
pub fn Possibilities.take_back(edit self) -> Verdict? {
  claim result == (old @verdicts).last()
  claim @verdicts == (old @verdicts)[..max(old @verdicts.size - 1, 0)]
  claim @all() == (old self).all() and @tallies == (old @tallies)[..@verdicts.size + 1]

  verdict = try @verdicts.pop()
  _ = @tallies.pop()
  verdict
}

// What remains depends only on the verdicts that stand, and not on any that were taken back.
pub proof fn only_verdicts_matter(possibilities: Possibilities, set: SkillSet) {
  claim possibilities.remaining().has(set)
    == (possibilities.all().has(set) and all_allow(possibilities.verdicts, set))
}

// This is never called. It states the rule about taking back, for the prover.
pub fn taking_back_restores(possibilities: Possibilities, verdict: Verdict) -> Possibilities {
  require possibilities.tally().is_open(verdict.skill)
  claim result.tally() == possibilities.tally() and result.verdicts == possibilities.verdicts
  claim every set: SkillSet {
    result.remaining().has(set) == possibilities.remaining().has(set)
  }

  var after = copy possibilities
  after.record(verdict)
  _ = after.take_back()
  after
}
