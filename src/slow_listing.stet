// The slow model of the catalog: a plain list of every consistent set. The program never calls it.
// The tests compare Catalog, Census and Ways with it, so keep it apart from their code.
import ./consistent { is_consistent }
import ./skills { Skill, SkillSet, has, includes, max_skills, only }

pub data OverLimit {}

// Takes the skills in turn. The sets so far are those of the earlier skills, and each one that has
// the next skill's prerequisites gives one more set.
pub fn all_sets(prerequisites: [SkillSet], limit: Int) -> List<SkillSet> {
  require prerequisites.size <= max_skills, limit >= 1
  require every skill, needs in prerequisites { needs < only(skill) }

  claim if succeeds { result.size <= limit }
  claim if succeeds {
    every set: SkillSet { result.has(set) == is_consistent(set, prerequisites) }
  }

  claim if succeeds { is_ascending(result) }

  var sets: List<SkillSet> = [0]
  for skill, needs in prerequisites {
    invariant every set: SkillSet { sets.has(set) == is_consistent(set, prerequisites[..skill]) }

    add_skill(edit sets, skill, needs, limit)
    prove every set: SkillSet {
      sets.has(set) == is_consistent(set, prerequisites[..skill + 1])
    } by {
      one_more_skill(set, prerequisites, skill)
    }
  }

  sets
}

// A list that's strictly ascending has no set twice.
pub spec fn is_ascending(sets: [SkillSet]) -> Bool {
  every i in 1..sets.size { sets[i - 1] < sets[i] }
}

fn add_skill(edit sets: List<SkillSet>, skill: Skill, needs: SkillSet, limit: Int) {
  proved require sets.size <= limit and is_ascending(sets)
  proved require every set in sets { set < only(skill) }

  claim sets.size <= limit and is_ascending(sets)
  claim if succeeds {
    every set: SkillSet {
      sets.has(set)
        == if set < only(skill) {
          (old sets).has(set)
        } else {
          (old sets).has(set - only(skill)) and includes(set - only(skill), needs)
        }
    }
  }

  bit = only(skill)
  earlier = sets.size
  for i in 0..earlier {
    invariant i < earlier and sets[sets.size - 1] < sets[i] + bit or i == earlier
    invariant every set: SkillSet {
      sets.has(set)
        == if set < bit {
          (old sets).has(set)
        } else {
          (old sets)[..i].has(set - bit) and includes(set - bit, needs)
        }
    }

    if not includes(sets[i], needs) { continue }
    if sets.size == limit { fail OverLimit {} }
    sets.push(sets[i] + bit)
  }
}

proof fn one_more_skill(set: SkillSet, prerequisites: [SkillSet], skill: Skill) {
  require skill < prerequisites.size <= max_skills
  require every other, needs in prerequisites { needs < only(other) }

  claim is_consistent(set, prerequisites[..skill + 1])
    == if set < only(skill) {
      is_consistent(set, prerequisites[..skill])
    } else {
      is_consistent(set - only(skill), prerequisites[..skill])
        and includes(set - only(skill), prerequisites[skill])
    }

  top_bit(set, skill)
  if only(skill) <= set < 2 * only(skill) {
    prove every other in 0..=skill {
      includes(set, prerequisites[other]) == includes(set - only(skill), prerequisites[other])
    } by {
      below_top_bit(set, skill, other, prerequisites[other])
    }

    prove every other in 0..skill { has(set, other) == has(set - only(skill), other) } by {
      below_top_bit(set, skill, other, 0)
    }
  }
}

proof fn top_bit(set: SkillSet, skill: Skill) {
  claim u64(1) << (skill + 1) == 2 * only(skill) by bits
  claim if set < 2 * only(skill) { has(set, skill) == (set >= only(skill)) } by bits
}

proof fn below_top_bit(set: SkillSet, skill: Skill, other: Skill, needs: SkillSet) {
  require only(skill) <= set < 2 * only(skill), other <= skill, needs < only(other)

  claim includes(set, needs) == includes(set - only(skill), needs) by bits
  claim if other < skill { has(set, other) == has(set - only(skill), other) } by bits
}
