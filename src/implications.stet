// What a verdict on one skill settles about the others, through any number of prerequisites.
part proofs/closure

import ./consistent { is_consistent }
import ./layout { Layout }
import ./skills { Skill, SkillSet, fits, has, max_skills, only }

// A child who knows a skill knows all of `below[skill]`, and one who lacks it lacks all of
// `above[skill]`. Both have the skill itself.
pub type Implications {
  pub readonly all: SkillSet,
  pub readonly below: [SkillSet; max_skills],
  pub readonly above: [SkillSet; max_skills],
}
  claim fits(@all) and every skill in 0..max_skills { fits(@below[skill]) and fits(@above[skill]) }
  claim every skill in 0..max_skills { has(@below[skill], skill) == has(@all, skill) }
  claim every a in 0..max_skills {
    every b in 0..max_skills {
      has(@above[b], a) == has(@below[a], b)
        and if has(@below[a], b) {
          has(@all, a) and has(@all, b) and (a == b or not has(@below[b], a))
        }
    }
  }
  claim is_transitive(@below)

pub spec fn is_transitive(below: [SkillSet; max_skills]) -> Bool {
  every a in 0..max_skills {
    every b in 0..max_skills {
      every c in 0..max_skills {
        if has(below[a], b) and has(below[b], c) { has(below[a], c) }
      }
    }
  }
}

// The set has only listed skills, and all that's below each of them.
pub spec fn Implications.allows(self, set: SkillSet) -> Bool {
  fits(set) and every a in 0..max_skills {
    if has(set, a) {
      has(@all, a) and every b in 0..max_skills {
        if has(@below[a], b) { has(set, b) }
      }
    }
  }
}

pub fn Implications.of(prerequisites: [SkillSet]) -> Implications {
  require prerequisites.size <= max_skills
  require every skill, needs in prerequisites { needs < only(skill) }
  claim every set: SkillSet { result.allows(set) == is_consistent(set, prerequisites) }

  var below = [SkillSet(0); max_skills]
  for skill in 0..prerequisites.size {
    // A skill's prerequisites come before it, so they're filled in by now.
    invariant is_closure(below, prerequisites, skill)

    spec before = below
    below[skill] = only(skill) | all_below(below, prerequisites[skill])
    proof closure_grows(before, below, prerequisites, skill)
  }

  all = (u64(1) << prerequisites.size) - 1
  implications = Implications { all, below, above: transposed(below) }
  prove every set: SkillSet {
    implications.allows(set) == is_consistent(set, prerequisites)
  } by {
    closure_allows(implications, prerequisites, set)
  }

  implications
}

// Returns what's below any skill in the set.
fn all_below(below: [SkillSet; max_skills], set: SkillSet) -> SkillSet {
  proved require every each in below { fits(each) }
  claim fits(result) and every b in 0..max_skills {
    has(result, b) == any a in 0..max_skills { has(set, a) and has(below[a], b) }
  }

  var found: SkillSet = 0
  for skill in 0..max_skills {
    invariant fits(found) and every b in 0..max_skills {
      has(found, b) == any a in 0..skill { has(set, a) and has(below[a], b) }
    }

    if has(set, skill) { found |= below[skill] }
  }

  found
}

fn transposed(below: [SkillSet; max_skills]) -> [SkillSet; max_skills] {
  claim every b in 0..max_skills {
    fits(result[b]) and every a in 0..max_skills { has(result[b], a) == has(below[a], b) }
  }

  var above = [SkillSet(0); max_skills]
  for b in 0..max_skills { above[b] = skills.set_where(a => has(below[a], b)) }
  above
}

// Returns the same implications, between bits in place of skills.
pub fn Implications.arranged(self, layout: Layout) -> Implications {
  claim every mask: u64 {
    result.allows(mask) == (fits(mask) and @allows(layout.set(mask)))
  }

  var below = [u64(0); max_skills]
  for bit, skill in layout.skill_at {
    invariant every a in 0..bit {
      fits(below[a]) and every b in 0..max_skills {
        has(below[a], b) == has(@below[layout.skill_at[a]], layout.skill_at[b])
      }
    }

    below[bit] = layout.mask(@below[skill])
  }

  by_bit = Implications { all: layout.mask(@all), below, above: transposed(below) }
  prove every mask: u64 {
    by_bit.allows(mask) == (fits(mask) and @allows(layout.set(mask)))
  } by {
    arranged_allows(self, by_bit, layout, mask)
  }

  by_bit
}
