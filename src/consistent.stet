// Lists every set of skills that a child could have: those that hold the prerequisites of each
// skill that they hold. This is the plain version. The program runs Catalog.of, which is tested
// against it.
import ./skills { Skill, SkillSet, has, includes, max_skills, only }

pub data TooMany {}

// The set has only skills from the list, and has the prerequisites of each.
pub spec fn is_consistent(set: SkillSet, prerequisites: [SkillSet]) -> Bool {
  prerequisites.size <= max_skills
    and set < u64(1) << prerequisites.size
    and every skill, needs in prerequisites {
      if has(set, skill) { includes(set, needs) }
    }
}

// The list has each consistent set once, and no other.
pub spec fn lists_consistent(sets: [SkillSet], prerequisites: [SkillSet]) -> Bool {
  every set: SkillSet { sets.count_of(set) == Int(is_consistent(set, prerequisites)) }
}

// How many consistent sets there are, by trying every combination of the skills.
pub spec fn set_count(prerequisites: [SkillSet]) -> Int {
  opaque

  require prerequisites.size <= max_skills

  count_below(prerequisites, 1 << prerequisites.size)
}

spec fn count_below(prerequisites: [SkillSet], end: Int) -> Int {
  require 0 <= end <= 1 << max_skills

  if end == 0 { return 0 }
  count_below(prerequisites, end - 1) + Int(is_consistent(u64(end - 1), prerequisites))
}

// Takes the skills in turn. The sets so far are those of the earlier skills, and each one that has
// the next skill's prerequisites gives one more set.
pub fn all_sets(prerequisites: [SkillSet], limit: Int) -> List<SkillSet> {
  require prerequisites.size <= max_skills, limit >= 1
  require every skill, needs in prerequisites { needs < only(skill) }

  claim if succeeds { result.size <= limit }
  claim if succeeds {
    every set: SkillSet { result.has(set) == is_consistent(set, prerequisites) }
  }

  claim if succeeds { is_ascending(result) }

  var sets: List<SkillSet> = [0]
  for skill, needs in prerequisites {
    invariant every set: SkillSet { sets.has(set) == is_consistent(set, prerequisites[..skill]) }

    add_skill(edit sets, skill, needs, limit)
    prove every set: SkillSet {
      sets.has(set) == is_consistent(set, prerequisites[..skill + 1])
    } by {
      one_more_skill(set, prerequisites, skill)
    }
  }

  sets
}

// A list that's strictly ascending has no set twice.
pub spec fn is_ascending(sets: [SkillSet]) -> Bool {
  every i in 1..sets.size { sets[i - 1] < sets[i] }
}

fn add_skill(edit sets: List<SkillSet>, skill: Skill, needs: SkillSet, limit: Int) {
  proved require sets.size <= limit and is_ascending(sets)
  proved require every set in sets { set < only(skill) }

  claim sets.size <= limit and is_ascending(sets)
  claim if succeeds {
    every set: SkillSet {
      sets.has(set)
        == if set < only(skill) {
          (old sets).has(set)
        } else {
          (old sets).has(set - only(skill)) and includes(set - only(skill), needs)
        }
    }
  }

  bit = only(skill)
  earlier = sets.size
  for i in 0..earlier {
    invariant i < earlier and sets[sets.size - 1] < sets[i] + bit or i == earlier
    invariant every set: SkillSet {
      sets.has(set)
        == if set < bit {
          (old sets).has(set)
        } else {
          (old sets)[..i].has(set - bit) and includes(set - bit, needs)
        }
    }

    if not includes(sets[i], needs) { continue }
    if sets.size == limit { fail TooMany {} }
    sets.push(sets[i] + bit)
  }
}

// The set of all the skills is consistent.
pub proof fn some_set_has(sets: [SkillSet], prerequisites: [SkillSet], skill: Skill) {
  require skill < prerequisites.size <= max_skills, lists_consistent(sets, prerequisites)
  require every other, needs in prerequisites { needs < only(other) }
  claim any set in sets { has(set, skill) }

  prove is_consistent((u64(1) << prerequisites.size) - 1, prerequisites)
}

pub proof fn size_is_set_count(sets: [SkillSet], prerequisites: [SkillSet]) {
  require prerequisites.size <= max_skills, lists_consistent(sets, prerequisites)
  claim sets.size == set_count(prerequisites)

  listed_below(sets, prerequisites, 1 << prerequisites.size)
}

proof fn listed_below(sets: [SkillSet], prerequisites: [SkillSet], end: Int) {
  require 0 <= end <= 1 << max_skills, lists_consistent(sets, prerequisites)
  decreases end
  claim sets.count(set => set < end) == count_below(prerequisites, end)

  if end > 0 { listed_below(sets, prerequisites, end - 1) }
}

proof fn one_more_skill(set: SkillSet, prerequisites: [SkillSet], skill: Skill) {
  require skill < prerequisites.size <= max_skills
  require every other, needs in prerequisites { needs < only(other) }

  claim is_consistent(set, prerequisites[..skill + 1])
    == if set < only(skill) {
      is_consistent(set, prerequisites[..skill])
    } else {
      is_consistent(set - only(skill), prerequisites[..skill])
        and includes(set - only(skill), prerequisites[skill])
    }

  top_bit(set, skill)
  if only(skill) <= set < 2 * only(skill) {
    prove every other in 0..=skill {
      includes(set, prerequisites[other]) == includes(set - only(skill), prerequisites[other])
    } by {
      below_top_bit(set, skill, other, prerequisites[other])
    }

    prove every other in 0..skill { has(set, other) == has(set - only(skill), other) } by {
      below_top_bit(set, skill, other, 0)
    }
  }
}

proof fn top_bit(set: SkillSet, skill: Skill) {
  claim u64(1) << (skill + 1) == 2 * only(skill) by bits
  claim if set < 2 * only(skill) { has(set, skill) == (set >= only(skill)) } by bits
}

proof fn below_top_bit(set: SkillSet, skill: Skill, other: Skill, needs: SkillSet) {
  require only(skill) <= set < 2 * only(skill), other <= skill, needs < only(other)

  claim includes(set, needs) == includes(set - only(skill), needs) by bits
  claim if other < skill { has(set, other) == has(set - only(skill), other) } by bits
}
