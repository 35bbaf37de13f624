// Puts children into groups that can share a lesson.
import ./skills { Skill, SkillSet, has }
import ./tally { Tally }

// Everyone in a group is ready for its skill. Pupils are positions in the class.
pub data Group { skill: Skill, pupils: List<Int> }

// `ready` has the skills that each pupil is ready for. This keeps taking the skill that suits the
// most pupils who have no group yet, so the largest group is first.
pub fn form(ready: [SkillSet]) -> List<Group> {
  claim every group in result {
    group.pupils.size > 0
      and every pupil in group.pupils { 0 <= pupil < ready.size and has(ready[pupil], group.skill) }
  }

  claim every pupil, set in ready { places(result, pupil) == Int(is_ready_for_something(set)) }

  var groups = List<Group>(), waiting = copy ready
  while most_wanted(waiting) is some(skill) {
    invariant every pupil, set in ready {
      places(groups, pupil) == 0 and waiting[pupil] == set
        or places(groups, pupil) == 1 and waiting[pupil] == 0 and is_ready_for_something(set)
    }

    groups.push(Group { skill, pupils: call_out(edit waiting, skill) })
  }

  groups
}

// How many of the groups have this pupil.
pub spec fn places(groups: [Group], pupil: Int) -> Int {
  groups.count(group => group.pupils.has(pupil))
}

pub spec fn is_ready_for_something(ready: SkillSet) -> Bool {
  any skill in 0..skills.max_skills { has(ready, skill) }
}

// In a tie, it's the earliest skill.
fn most_wanted(waiting: [SkillSet]) -> Skill? {
  claim if result is some(skill) {
    any set in waiting { has(set, skill) }
  } else {
    every set in waiting { not is_ready_for_something(set) }
  }

  tally = Tally.of(waiting)
  var best: Skill? = none, most = 0
  for skill in 0..skills.max_skills {
    invariant if best is some(chosen) {
      most > 0 and most == tally.having[chosen]
    } else {
      most == 0
    }

    invariant every earlier in 0..skill { tally.having[earlier] <= most }

    if tally.having[skill] > most { (best, most) = (skill, tally.having[skill]) }
  }

  best
}

// Returns the pupils who are waiting for this skill. They then wait for nothing.
fn call_out(edit waiting: [SkillSet], skill: Skill) -> List<Int> {
  claim every pupil: Int {
    result.has(pupil) == (0 <= pupil < waiting.size and has((old waiting)[pupil], skill))
  }

  claim every pupil, set in old waiting {
    waiting[pupil] == if has(set, skill) { 0 } else { set }
  }

  var pupils = List<Int>()
  for pupil in 0..waiting.size {
    if has(waiting[pupil], skill) {
      pupils.push(pupil)
      waiting[pupil] = 0
    }
  }

  pupils
}
