// Defines the sets of skills that a child could have: those that hold the prerequisites of each
// skill that they hold. The proofs about the catalog and the class rest on these definitions. None
// of this is built into the program.
import ./skills { Skill, SkillSet, has, includes, max_skills, only }

// The set has only skills from the list, and has the prerequisites of each.
pub spec fn is_consistent(set: SkillSet, prerequisites: [SkillSet]) -> Bool {
  prerequisites.size <= max_skills
    and set < u64(1) << prerequisites.size
    and every skill, needs in prerequisites {
      if has(set, skill) { includes(set, needs) }
    }
}

// The list has each consistent set once, and no other.
pub spec fn lists_consistent(sets: [SkillSet], prerequisites: [SkillSet]) -> Bool {
  every set: SkillSet { sets.count_of(set) == Int(is_consistent(set, prerequisites)) }
}

// How many consistent sets there are, by trying every combination of the skills.
pub spec fn set_count(prerequisites: [SkillSet]) -> Int {
  opaque

  require prerequisites.size <= max_skills

  count_below(prerequisites, 1 << prerequisites.size)
}

spec fn count_below(prerequisites: [SkillSet], end: Int) -> Int {
  require 0 <= end <= 1 << max_skills

  if end == 0 { return 0 }
  count_below(prerequisites, end - 1) + Int(is_consistent(u64(end - 1), prerequisites))
}

// The set of all the skills is consistent.
pub proof fn some_set_has(sets: [SkillSet], prerequisites: [SkillSet], skill: Skill) {
  require skill < prerequisites.size <= max_skills, lists_consistent(sets, prerequisites)
  require every other, needs in prerequisites { needs < only(other) }
  claim any set in sets { has(set, skill) }

  prove is_consistent((u64(1) << prerequisites.size) - 1, prerequisites)
}

pub proof fn size_is_set_count(sets: [SkillSet], prerequisites: [SkillSet]) {
  require prerequisites.size <= max_skills, lists_consistent(sets, prerequisites)
  claim sets.size == set_count(prerequisites)

  listed_below(sets, prerequisites, 1 << prerequisites.size)
}

proof fn listed_below(sets: [SkillSet], prerequisites: [SkillSet], end: Int) {
  require 0 <= end <= 1 << max_skills, lists_consistent(sets, prerequisites)
  decreases end
  claim sets.count(set => set < end) == count_below(prerequisites, end)

  if end > 0 { listed_below(sets, prerequisites, end - 1) }
}
