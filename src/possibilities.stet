// The skill sets that one child might still have, given the entries so far.
//
// The catalog never changes. The entries make a filter on it, so taking one back only drops that
// entry, with its filter and its tally.
part proofs/lessons, proofs/verdicts

import ./catalog { Catalog, Filter }
import ./consistent { lists_consistent }
import ./implications { Implications }
import ./skills { Skill, SkillSet, fits, has, max_skills, only }
import ./tally { Tally, count_having }

// A tally is only remembered if it's drawn from at least one in this many of all the sets.
const remembered_share = 256

// `yes` and `no` are verdicts.
pub type Kind = yes | no | learned

// One thing that the teacher has said about a child.
pub data Entry { kind: Kind, skill: Skill }

pub fn Entry.of_verdict(skill: Skill, is_yes: Bool) -> Entry {
  Entry { kind: if is_yes { :yes } else { :no }, skill }
}

pub inline fn Entry.is_known(self) -> Bool { @kind is not :no }

pub inline fn Entry.allows(self, set: SkillSet) -> Bool { has(set, @skill) == @is_known() }

// `filters[n]` passes the sets that the first n entries allow, and `tallies[n]` is of those sets.
// Children start with the same questions, which are the slow ones, so those tallies are
// `remembered` from one child to the next.
pub type Possibilities {
  catalog: Catalog,
  implications: Implications,
  remembered: Map<Filter, Tally>,
  filters: List<Filter>,
  tallies: List<Tally>,
  pub readonly entries: List<Entry>,
}
  claim lists_allowed(@catalog.sets(), @implications)
  claim @tallies.size == @entries.size + 1 and @filters.size == @entries.size + 1
  claim every n, tally in @tallies {
    tally.total > 0 and tally.describes(allowed(@catalog.sets(), @entries[..n]))
  }
  claim every n, filter in @filters {
    filter.is_valid() and filter.passing(@catalog.sets()) == allowed(@catalog.sets(), @entries[..n])
  }
  claim every filter, tally in @remembered { tally.describes(filter.passing(@catalog.sets())) }

// The sets that the entries leave, when each is applied in turn.
pub spec fn allowed(sets: [SkillSet], entries: [Entry]) -> List<SkillSet> {
  claim every set in result { sets.has(set) }

  last = entries.last() else return sets
  after_entry(sets, allowed(sets, entries[..entries.size - 1]), last)
}

// A verdict only rules sets out, but a learned skill can bring others in.
pub spec fn after_entry(all: [SkillSet], before: [SkillSet], entry: Entry) -> List<SkillSet> {
  if entry.kind is :learned {
    all.filter(set => suits_lesson(all, before, entry.skill, set))
  } else {
    before.filter(set => entry.allows(set))
  }
}

// The set has the learned skill and all that it builds on, and agrees with whatever was settled
// `before` about the other skills.
pub spec fn suits_lesson(
  all: [SkillSet],
  before: [SkillSet],
  learned: Skill,
  set: SkillSet,
) -> Bool {
  every skill in 0..max_skills {
    if builds_on(all, learned, skill) or is_known(before, skill) {
      has(set, skill)
    } else {
      not is_lacking(before, skill) or not has(set, skill)
    }
  }
}

// No set has the skill without the `other`. So a skill counts as building on itself.
pub spec fn builds_on(all: [SkillSet], skill: Skill, other: Skill) -> Bool {
  every set in all {
    if has(set, skill) { has(set, other) }
  }
}

pub spec fn is_known(sets: [SkillSet], skill: Skill) -> Bool {
  every set in sets { has(set, skill) }
}

pub spec fn is_lacking(sets: [SkillSet], skill: Skill) -> Bool {
  every set in sets { not has(set, skill) }
}

pub spec fn is_shown(sets: [SkillSet], entry: Entry) -> Bool {
  every set in sets { entry.allows(set) }
}

// Every set, whether or not it's been ruled out.
pub spec fn Possibilities.all(self) -> List<SkillSet> { @catalog.sets() }

pub spec fn Possibilities.remaining(self) -> List<SkillSet> { allowed(@all(), @entries) }

pub fn Possibilities.new(take catalog: Catalog, prerequisites: [SkillSet]) -> Possibilities {
  require prerequisites.size <= max_skills
  proved require every skill, needs in prerequisites { needs < only(skill) }
  proved require lists_consistent(catalog.sets(), prerequisites)
  claim result.all() == (old catalog).sets() and result.entries.is_empty()

  tally = catalog.tally(Filter {})
  implications = Implications.of(prerequisites)
  Possibilities {
    catalog,
    implications,
    remembered: Map(),
    filters: [Filter {}],
    tallies: [tally],
    entries: [],
  }
}

pub fn Possibilities.tally(self) -> Tally {
  claim result.total > 0 and result.describes(@remaining())

  @tallies[@entries.size]
}

// The question comes from the tally, so this ties it to the sets themselves.
pub fn Possibilities.question(self) -> Skill? {
  claim (result is none) == every skill in 0..max_skills { not is_open(@remaining(), skill) }
  claim if result is some(best) { is_best_question(@remaining(), best) }

  proof counts_decide(@remaining())
  @tally().best_question()
}

// Some of the sets have the skill, and some don't.
pub spec fn is_open(sets: [SkillSet], skill: Skill) -> Bool {
  (any set in sets { has(set, skill) }) and any set in sets { not has(set, skill) }
}

// No skill splits the sets more evenly, and no earlier one splits them as evenly.
pub spec fn is_best_question(sets: [SkillSet], best: Skill) -> Bool {
  is_open(sets, best) and every skill in 0..max_skills {
    imbalance(sets, best) < imbalance(sets, skill)
      or imbalance(sets, best) == imbalance(sets, skill) and best <= skill
  }
}

// The difference between the number of sets that have the skill and the number that don't.
pub spec fn imbalance(sets: [SkillSet], skill: Skill) -> Int {
  (2 * count_having(sets, skill) - sets.size).abs()
}

// The entries so far already say what this one does.
pub fn Possibilities.shows(self, entry: Entry) -> Bool {
  claim result == is_shown(@remaining(), entry)

  tally = @tally()
  tally.having[entry.skill] == if entry.is_known() { tally.total } else { 0 }
}

// A verdict is on an open skill, so it always rules something out, and never everything. A skill
// can be learned if it's listed, and isn't known yet.
pub fn Possibilities.can_record(self, entry: Entry) -> Bool {
  claim result
    == if entry.kind is :learned {
      not is_lacking(@all(), entry.skill) and not is_known(@remaining(), entry.skill)
    } else {
      is_open(@remaining(), entry.skill)
    }

  proof listed_is_had(@implications, @all(), entry.skill)
  tally = @tally()
  if entry.kind is not :learned { return tally.is_open(entry.skill) }
  has(@implications.all, entry.skill) and tally.having[entry.skill] < tally.total
}

pub fn Possibilities.record(edit self, entry: Entry) {
  require @can_record(entry)
  spec before = (old self).remaining()

  // These are the promises: what a verdict does to the sets, and what a learned skill does.
  claim if entry.kind is :learned {
    changes_just_lesson(@all(), before, @remaining(), entry.skill)
  } else {
    @remaining() == before.filter(set => entry.allows(set))
  }

  // These are steps in the callers' proofs, such as that taking the entry back undoes it.
  claim @entries == old @entries + [entry]
  claim @all() == (old self).all()
  claim @tallies[..@entries.size] == old @tallies

  proof one_more_entry(@all(), @entries, entry)
  (filter, tally) = if entry.kind is :learned {
    @after_lesson(entry.skill)
  } else {
    @after_verdict(entry)
  }

  @filters.push(filter)
  @tallies.push(tally)
  @entries.push(entry)
}

// The learned skill is known, with all that it builds on. Every other skill is known, lacking or
// unsettled, as it was.
pub spec fn changes_just_lesson(
  all: [SkillSet],
  before: [SkillSet],
  after: [SkillSet],
  learned: Skill,
) -> Bool {
  every skill in 0..max_skills {
    if builds_on(all, learned, skill) {
      is_known(after, skill)
    } else {
      is_known(after, skill) == is_known(before, skill)
        and is_lacking(after, skill) == is_lacking(before, skill)
    }
  }
}

// The count of the sets that have the skill serves for either verdict.
fn Possibilities.after_verdict(edit self, verdict: Entry) -> (Filter, Tally) {
  proved require verdict.kind is not :learned and @tally().is_open(verdict.skill)
  claim selects(result, @all(), (old self).remaining().filter(set => verdict.allows(set)))
  claim @has_same_history(old self)

  filter = @filters[@entries.size]
  yes = Entry { ..verdict, kind: :yes }
  proof counts_decide(@remaining())
  proof verdict_splits(@remaining(), verdict)
  proof verdict_splits(@remaining(), yes)
  proof narrowing_passes(@all(), filter, verdict)
  proof narrowing_passes(@all(), filter, yes)
  having = @count(narrowed(filter, yes))
  (narrowed(filter, verdict), if verdict.is_known() { having } else { @tally().without(having) })
}

// This starts from all that's settled, since a skill that was only lacking for want of the learned
// one still is.
fn Possibilities.after_lesson(edit self, learned: Skill) -> (Filter, Tally) {
  proved require has(@implications.all, learned)
  spec before = (old self).remaining()
  spec all = (old self).all()
  spec after = all.filter(set => suits_lesson(all, before, learned, set))
  claim selects(result, all, after) and changes_just_lesson(all, before, after, learned)
  claim @has_same_history(old self)

  tally = @tally()
  below = @implications.below[learned]
  known = skills.set_where(skill => tally.having[skill] == tally.total or has(below, skill))
  asked = skills.set_where(skill => tally.having[skill] == 0 or has(known, skill))
  filter = Filter { asked, known }
  proof counts_decide(@remaining())
  proof below_is_built_on(@implications, @all(), learned)
  proof lesson_passes(@all(), @remaining(), learned, filter)
  proof lesson_spares_the_rest(@implications, @all(), @remaining(), learned)
  (filter, @count(filter))
}

// The filter passes just these sets, there's at least one, and the tally is of them.
spec fn selects(step: (Filter, Tally), all: [SkillSet], sets: [SkillSet]) -> Bool {
  step.0.is_valid() and step.0.passing(all) == sets and step.1.total > 0 and step.1.describes(sets)
}

spec fn Possibilities.has_same_history(self, before: Possibilities) -> Bool {
  @all() == before.all()
    and @implications == before.implications
    and (@entries, @filters, @tallies) == (before.entries, before.filters, before.tallies)
}

fn Possibilities.count(edit self, filter: Filter) -> Tally {
  proved require filter.is_valid()
  claim result.describes(filter.passing(@all()))
  claim @has_same_history(old self)

  if @tally().total < @tallies[0].total / remembered_share { return @catalog.tally(filter) }
  @remembered.get_or_insert_by(filter, () => @catalog.tally(filter))
}

fn narrowed(filter: Filter, verdict: Entry) -> Filter {
  bit = only(verdict.skill)
  Filter {
    asked: filter.asked | bit,
    known: filter.known | (if verdict.is_known() { bit } else { 0 }),
  }
}

// Returns the entry that was taken back, which is the latest.
pub fn Possibilities.take_back(edit self) -> Entry? {
  claim result == (old @entries).last()
  claim @entries == (old @entries)[..max(old @entries.size - 1, 0)]
  claim @all() == (old self).all() and @tallies == (old @tallies)[..@entries.size + 1]

  entry = try @entries.pop()
  _ = @filters.pop()
  _ = @tallies.pop()
  entry
}
