// Why a filter for the verdicts, and a subtraction for a "no", count the sets that remain.
part of possibilities

// The filter asks about each of the verdicts, and for the skill.
spec fn stands_for(filter: Filter, verdicts: [Verdict], skill: Skill) -> Bool {
  filter.is_valid() and every n in 0..max_skills {
    has(filter.asked, n) == (n == skill or any verdict in verdicts { verdict.skill == n })
      and has(filter.known, n)
        == (n == skill or any verdict in verdicts { verdict.skill == n and verdict.is_known })
  }
}

proof fn adds_a_verdict(before: Filter, after: Filter, verdict: Verdict) {
  require before.is_valid(), after.asked == before.asked | only(verdict.skill)
  require after.known == before.known | (if verdict.is_known { only(verdict.skill) } else { 0 })
  claim after.is_valid()
  claim every n in 0..max_skills {
    has(after.asked, n) == (has(before.asked, n) or n == verdict.skill)
      and has(after.known, n) == (has(before.known, n) or n == verdict.skill and verdict.is_known)
  }
}

// Verdicts that `one` set agrees with can't clash.
proof fn filter_agrees(
  filter: Filter,
  verdicts: [Verdict],
  skill: Skill,
  one: SkillSet,
  set: SkillSet,
) {
  require stands_for(filter, verdicts, skill), all_allow(verdicts, one), has(one, skill)
  claim filter.allows(set) == (all_allow(verdicts, set) and has(set, skill))

  catalog.allows_by_skill(filter, set)
}

proof fn passes_those_having(sets: [SkillSet], verdicts: [Verdict], skill: Skill, filter: Filter) {
  require stands_for(filter, verdicts, skill), count_having(allowed(sets, verdicts), skill) > 0
  claim filter.passing(sets) == allowed(sets, verdicts).filter(set => has(set, skill))

  if allowed(sets, verdicts).first_where(set => has(set, skill)) is some(one) {
    prove every set in sets {
      filter.allows(set) == (all_allow(verdicts, set) and has(set, skill))
    } by {
      filter_agrees(filter, verdicts, skill, one, set)
    }

    filters_join(sets, verdicts, skill, filter)
  }
}

proof fn filters_join(sets: [SkillSet], verdicts: [Verdict], skill: Skill, filter: Filter) {
  require every set in sets {
    filter.allows(set) == (all_allow(verdicts, set) and has(set, skill))
  }

  claim filter.passing(sets) == allowed(sets, verdicts).filter(set => has(set, skill))
}

proof fn one_more_verdict(sets: [SkillSet], verdicts: [Verdict], verdict: Verdict) {
  decreases sets.size
  claim allowed(sets, verdicts + [verdict])
    == allowed(sets, verdicts).filter(set => verdict.allows(set))

  if sets.size > 0 {
    last = sets[sets.size - 1]
    one_more_verdict(sets[..sets.size - 1], verdicts, verdict)
    prove all_allow(verdicts + [verdict], last)
      == (all_allow(verdicts, last) and verdict.allows(last))
  }
}

// What a "no" leaves is all that a "yes" wouldn't.
proof fn verdict_splits(sets: [SkillSet], verdict: Verdict) {
  spec having = sets.filter(set => has(set, verdict.skill))
  spec kept = sets.filter(set => verdict.allows(set))
  claim having.size == count_having(sets, verdict.skill)
  claim if verdict.is_known { kept == having } else { kept.size == sets.size - having.size }
  claim every skill in 0..max_skills {
    verdict.is_known
      or count_having(kept, skill) == count_having(sets, skill) - count_having(having, skill)
  }
}

pub proof fn counts_decide(sets: [SkillSet]) {
  claim every skill in 0..max_skills {
    0 <= count_having(sets, skill) <= sets.size
      and (count_having(sets, skill) == 0) == (every set in sets { not has(set, skill) })
      and (count_having(sets, skill) == sets.size) == every set in sets { has(set, skill) }
  }
}
