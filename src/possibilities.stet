// The skill sets that one child might still have, given the entries so far.
//
// The catalog never changes. The entries make a filter on it, so taking one back only drops that
// entry, with its filter and its tally.
part proofs/verdicts

import ./catalog { Catalog, Filter }
import ./skills { Skill, SkillSet, has, max_skills, only }
import ./tally { Tally, count_having }

// A tally is only remembered if it's drawn from at least one in this many of all the sets.
const remembered_share = 256

pub type Kind = yes | no

// One thing that the teacher has said about a child.
pub data Entry { kind: Kind, skill: Skill }

pub fn Entry.of_verdict(skill: Skill, is_known: Bool) -> Entry {
  Entry { kind: if is_known { :yes } else { :no }, skill }
}

pub inline fn Entry.is_known(self) -> Bool { @kind is not :no }

pub inline fn Entry.allows(self, set: SkillSet) -> Bool { has(set, @skill) == @is_known() }

// `filters[n]` passes the sets that the first n entries allow, and `tallies[n]` is of those sets.
// Children start with the same questions, which are the slow ones, so those tallies are
// `remembered` from one child to the next.
pub type Possibilities {
  catalog: Catalog,
  remembered: Map<Filter, Tally>,
  filters: List<Filter>,
  tallies: List<Tally>,
  pub readonly entries: List<Entry>,
}
  claim @tallies.size == @entries.size + 1 and @filters.size == @entries.size + 1
  claim every n, tally in @tallies {
    tally.total > 0 and tally.describes(allowed(@catalog.sets(), @entries[..n]))
  }
  claim every n, filter in @filters {
    filter.is_valid() and filter.passing(@catalog.sets()) == allowed(@catalog.sets(), @entries[..n])
  }
  claim every filter, tally in @remembered { tally.describes(filter.passing(@catalog.sets())) }

// The sets that the entries leave, when each is applied in turn.
pub spec fn allowed(sets: [SkillSet], entries: [Entry]) -> List<SkillSet> {
  last = entries.last() else return sets
  allowed(sets, entries[..entries.size - 1]).filter(set => last.allows(set))
}

// Every set, whether or not it's been ruled out.
pub spec fn Possibilities.all(self) -> List<SkillSet> { @catalog.sets() }

pub spec fn Possibilities.remaining(self) -> List<SkillSet> { allowed(@all(), @entries) }

pub fn Possibilities.new(take catalog: Catalog) -> Possibilities {
  proved require catalog.sets().size > 0
  claim result.all() == (old catalog).sets() and result.entries.is_empty()

  tally = catalog.tally(Filter {})
  Possibilities { catalog, remembered: Map(), filters: [Filter {}], tallies: [tally], entries: [] }
}

pub fn Possibilities.tally(self) -> Tally {
  claim result.total > 0 and result.describes(@remaining())

  @tallies[@entries.size]
}

// The question comes from the tally, so this ties it to the sets themselves.
pub fn Possibilities.question(self) -> Skill? {
  claim (result is none) == every skill in 0..max_skills { not is_open(@remaining(), skill) }
  claim if result is some(best) { is_best_question(@remaining(), best) }

  proof counts_decide(@remaining())
  @tally().best_question()
}

// Some of the sets have the skill, and some don't.
pub spec fn is_open(sets: [SkillSet], skill: Skill) -> Bool {
  (any set in sets { has(set, skill) }) and any set in sets { not has(set, skill) }
}

// No skill splits the sets more evenly, and no earlier one splits them as evenly.
pub spec fn is_best_question(sets: [SkillSet], best: Skill) -> Bool {
  is_open(sets, best) and every skill in 0..max_skills {
    imbalance(sets, best) < imbalance(sets, skill)
      or imbalance(sets, best) == imbalance(sets, skill) and best <= skill
  }
}

// The difference between the number of sets that have the skill and the number that don't.
pub spec fn imbalance(sets: [SkillSet], skill: Skill) -> Int {
  (2 * count_having(sets, skill) - sets.size).abs()
}

// The skill has to be open, so a verdict always rules something out, and never everything.
pub fn Possibilities.record(edit self, entry: Entry) {
  require @tally().is_open(entry.skill)
  claim @entries == old @entries + [entry]
  claim @all() == (old self).all()
  claim @remaining() == (old self).remaining().filter(set => entry.allows(set))
  claim @tallies[..@entries.size] == old @tallies
  claim every set: SkillSet {
    @remaining().has(set) == ((old self).remaining().has(set) and entry.allows(set))
  }

  proof verdict_splits(@remaining(), entry)
  filter = @filters[@entries.size]

  // The count of the sets that have the skill serves for either verdict.
  having = @count(narrowed(filter, Entry { ..entry, kind: :yes }))
  @tallies.push(if entry.is_known() { having } else { @tally().without(having) })
  @filters.push(narrowed(filter, entry))
  @entries.push(entry)
}

fn Possibilities.count(edit self, filter: Filter) -> Tally {
  proved require filter.is_valid()
  claim result.describes(filter.passing(@all()))
  claim @all() == (old self).all() and @entries == old @entries
  claim @filters == old @filters and @tallies == old @tallies

  if @tally().total < @tallies[0].total / remembered_share { return @catalog.tally(filter) }
  @remembered.get_or_insert_by(filter, () => @catalog.tally(filter))
}

fn narrowed(filter: Filter, verdict: Entry) -> Filter {
  bit = only(verdict.skill)
  Filter {
    asked: filter.asked | bit,
    known: filter.known | (if verdict.is_known() { bit } else { 0 }),
  }
}

// Returns the entry that was taken back, which is the latest.
pub fn Possibilities.take_back(edit self) -> Entry? {
  claim result == (old @entries).last()
  claim @entries == (old @entries)[..max(old @entries.size - 1, 0)]
  claim @all() == (old self).all() and @tallies == (old @tallies)[..@entries.size + 1]

  entry = try @entries.pop()
  _ = @filters.pop()
  _ = @tallies.pop()
  entry
}

// What remains depends only on the entries that stand, and not on any that were taken back.
pub proof fn only_entries_matter(possibilities: Possibilities, set: SkillSet) {
  claim possibilities.remaining().has(set)
    == (possibilities.all().has(set) and every entry in possibilities.entries { entry.allows(set) })
}

// This is never called. It states the rule about taking back, for the prover.
pub fn taking_back_restores(possibilities: Possibilities, entry: Entry) -> Possibilities {
  require possibilities.tally().is_open(entry.skill)
  claim result.tally() == possibilities.tally() and result.entries == possibilities.entries
  claim result.remaining() == possibilities.remaining()

  var after = copy possibilities
  after.record(entry)
  _ = after.take_back()
  after
}
