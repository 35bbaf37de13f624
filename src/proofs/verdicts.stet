// Why a filter for the verdicts, and a subtraction for a "no", count the sets that remain.
part of possibilities

proof fn one_more_entry(sets: [SkillSet], entries: [Entry], entry: Entry) {
  claim allowed(sets, entries + [entry]) == after_entry(sets, allowed(sets, entries), entry)
}

// An open skill can't be one that the filter already asks about.
proof fn narrowing_passes(sets: [SkillSet], filter: Filter, verdict: Entry) {
  require filter.is_valid(), is_open(filter.passing(sets), verdict.skill)

  spec after = narrowed(filter, verdict)
  claim after.is_valid()
  claim after.passing(sets) == filter.passing(sets).filter(set => verdict.allows(set))

  prove every set in sets {
    after.allows(set) == (filter.allows(set) and verdict.allows(set))
  } by {
    narrowing_allows(filter, verdict, set)
  }

  filters_join(sets, filter, verdict, after)
}

proof fn narrowing_allows(filter: Filter, verdict: Entry, set: SkillSet) {
  require filter.is_valid(), not has(filter.asked, verdict.skill)
  claim narrowed(filter, verdict).allows(set)
    == (filter.allows(set) and verdict.allows(set)) by bits
}

proof fn filters_join(sets: [SkillSet], filter: Filter, verdict: Entry, after: Filter) {
  require every set in sets {
    after.allows(set) == (filter.allows(set) and verdict.allows(set))
  }

  claim after.passing(sets) == filter.passing(sets).filter(set => verdict.allows(set))
}

// What a "no" leaves is all that a "yes" wouldn't.
proof fn verdict_splits(sets: [SkillSet], verdict: Entry) {
  spec having = sets.filter(set => has(set, verdict.skill))
  spec kept = sets.filter(set => verdict.allows(set))
  claim having.size == count_having(sets, verdict.skill)
  claim if verdict.is_known() { kept == having } else { kept.size == sets.size - having.size }
  claim every skill in 0..max_skills {
    verdict.is_known()
      or count_having(kept, skill) == count_having(sets, skill) - count_having(having, skill)
  }
}

pub proof fn counts_decide(sets: [SkillSet]) {
  claim every skill in 0..max_skills {
    0 <= count_having(sets, skill) <= sets.size
      and (count_having(sets, skill) == 0) == (every set in sets { not has(set, skill) })
      and (count_having(sets, skill) == sets.size) == every set in sets { has(set, skill) }
  }
}
