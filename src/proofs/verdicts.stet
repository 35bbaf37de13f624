// Why a filter for the verdicts, and a subtraction for a "no", count the sets that remain.
part of possibilities

// What a "no" leaves is all that a "yes" wouldn't.
proof fn verdict_splits(sets: [SkillSet], verdict: Entry) {
  spec having = sets.filter(set => has(set, verdict.skill))
  spec kept = sets.filter(set => verdict.allows(set))
  claim having.size == count_having(sets, verdict.skill)
  claim if verdict.is_known() { kept == having } else { kept.size == sets.size - having.size }
  claim every skill in 0..max_skills {
    verdict.is_known()
      or count_having(kept, skill) == count_having(sets, skill) - count_having(having, skill)
  }
}

pub proof fn counts_decide(sets: [SkillSet]) {
  claim every skill in 0..max_skills {
    0 <= count_having(sets, skill) <= sets.size
      and (count_having(sets, skill) == 0) == (every set in sets { not has(set, skill) })
      and (count_having(sets, skill) == sets.size) == every set in sets { has(set, skill) }
  }
}
