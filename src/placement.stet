// What the entries so far, both verdicts and learned skills, say about one child. It has only
// what's true of every set that remains, so it's safe to act on even if the quiz was cut short.
import ./possibilities { Possibilities, counts_decide, is_open }
import ./skills { SkillSet, has, includes, max_skills }

// The `unsettled` skills are those that the child may or may not know.
pub data Placement { known: SkillSet, unsettled: SkillSet, ready: SkillSet }

pub spec fn Placement.describes(self, sets: [SkillSet], prerequisites: [SkillSet]) -> Bool {
  every skill in 0..max_skills {
    has(@known, skill) == (every set in sets { has(set, skill) })
      and has(@unsettled, skill) == is_open(sets, skill)
      and has(@ready, skill)
        == (skill < prerequisites.size
          and includes(@known, prerequisites[skill])
          and every set in sets { not has(set, skill) })
  }
}

pub simd fn Placement.of(possibilities: Possibilities, prerequisites: [SkillSet]) -> Placement {
  require prerequisites.size <= max_skills
  spec sets = possibilities.remaining()

  // This is the rule. The two promises after it follow from it, but are worded as the harm that
  // must never happen, so that they'd catch a slip in `describes`.
  claim result.describes(sets, prerequisites)

  // Whichever of the remaining sets is the child's, the child isn't set a lesson that's too hard.
  claim every skill, needs in prerequisites {
    every need in 0..max_skills {
      if has(result.ready, skill) and has(needs, need) {
        every set in sets { has(set, need) }
      }
    }
  }

  // Nor is the child set one that's already known, or may be.
  claim every skill in 0..max_skills {
    if has(result.ready, skill) {
      not has(result.known, skill) and not has(result.unsettled, skill)
    }
  }

  proof counts_decide(sets)
  tally = possibilities.tally()
  known = skills.set_where(skill => tally.having[skill] == tally.total)
  unsettled = skills.set_where(skill => tally.is_open(skill))
  ready = skills.set_where(
    skill => skill < prerequisites.size
      and tally.having[skill] == 0
      and includes(known, prerequisites[skill])
  )

  Placement { known, unsettled, ready }
}
