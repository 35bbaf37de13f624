// Why following the prerequisites all the way down allows the same sets as the list itself does.
part of implications

// `below` is filled in for the first `count` skills. Each has itself and its prerequisites, and
// nothing that a consistent set could have it without.
spec fn is_closure(below: [SkillSet; max_skills], prerequisites: [SkillSet], count: Int) -> Bool {
  count <= prerequisites.size <= max_skills
    and is_transitive(below)
    and (every a in 0..max_skills {
      fits(below[a]) and every b in 0..max_skills {
        if has(below[a], b) {
          b <= a < count
        } else {
          a >= count or (a != b and not has(prerequisites[a], b))
        }
      }
    })
    and every set: SkillSet {
      if is_consistent(set, prerequisites) { is_closed(set, below) }
    }
}

spec fn is_closed(set: SkillSet, below: [SkillSet; max_skills]) -> Bool {
  every a in 0..max_skills {
    every b in 0..max_skills {
      if has(set, a) and has(below[a], b) { has(set, b) }
    }
  }
}

proof fn closure_grows(
  before: [SkillSet; max_skills],
  below: [SkillSet; max_skills],
  prerequisites: [SkillSet],
  skill: Skill,
) {
  require skill < prerequisites.size, prerequisites[skill] < only(skill)
  require is_closure(before, prerequisites, skill)
  require every other in 0..max_skills { other == skill or below[other] == before[other] }
  require fits(below[skill]) and every b in 0..max_skills {
    has(below[skill], b)
      == (b == skill
        or any a in 0..max_skills { has(prerequisites[skill], a) and has(before[a], b) })
  }

  claim is_closure(below, prerequisites, skill + 1)

  skills.is_below_by_skill(prerequisites[skill], skill)
}

proof fn closure_allows(implications: Implications, prerequisites: [SkillSet], set: SkillSet) {
  require is_closure(implications.below, prerequisites, prerequisites.size)
  require every skill, needs in prerequisites { needs < only(skill) }
  claim implications.allows(set) == is_consistent(set, prerequisites)

  skills.is_below_by_skill(set, prerequisites.size)
  if implications.allows(set) {
    prove every skill, needs in prerequisites {
      if has(set, skill) { skills.includes(set, needs) }
    } by {
      skills.is_below_by_skill(needs, skill)
    }
  }
}

proof fn arranged_allows(by_skill: Implications, by_bit: Implications, layout: Layout, mask: u64) {
  require every a in 0..max_skills {
    every b in 0..max_skills {
      has(by_bit.below[a], b) == has(by_skill.below[layout.skill_at[a]], layout.skill_at[b])
    }
  }

  claim by_bit.allows(mask) == (fits(mask) and by_skill.allows(layout.set(mask)))

  prove every bit in 0..max_skills {
    has(mask, bit) == has(layout.set(mask), layout.skill_at[bit])
  }

  prove every a in 0..max_skills {
    every b in 0..max_skills {
      has(by_skill.below[a], b) == has(by_bit.below[layout.bit_of[a]], layout.bit_of[b])
    }
  }
}
