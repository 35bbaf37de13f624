// Puts children into groups that can share a lesson.
import ./skills { Skill, SkillSet, has, max_skills }
import ./tally { Tally, count_having }

// Everyone in a group is ready for its skill. Pupils are positions in the class.
pub data Group { skill: Skill, pupils: List<Int> }

// `ready` has the skills that each pupil is ready for. Today's `lesson` is first, if it suits
// anyone. Then this keeps taking the skill that suits the most pupils who have no group yet.
pub fn form(ready: [SkillSet], lesson: Skill? = none) -> List<Group> {
  claim every group in result {
    group.pupils.size > 0
      and every pupil in group.pupils { 0 <= pupil < ready.size and has(ready[pupil], group.skill) }
  }

  claim every pupil, set in ready { places(result, pupil) == Int(is_ready_for_something(set)) }
  claim every group in result { is_ascending(group.pupils) }
  claim result.all_distinct(group => group.skill)
  claim every at, group in result {
    group.is_best_for(still_waiting(ready, result[..at]), lesson)
  }

  // Nobody who is ready for the lesson misses it for the sake of a larger group.
  claim every pupil, set in ready {
    if lesson is some(skill) and has(set, skill) {
      result.size > 0 and result[0].skill == skill and result[0].pupils.has(pupil)
    }
  }

  var groups = List<Group>(), waiting = copy ready
  while next_skill(waiting, lesson) is some(skill) {
    invariant every pupil, set in ready {
      places(groups, pupil) == 0 and waiting[pupil] == set
        or places(groups, pupil) == 1 and waiting[pupil] == 0 and is_ready_for_something(set)
    }

    invariant waiting == still_waiting(ready, groups)
    invariant every at, group in groups {
      group.is_best_for(still_waiting(ready, groups[..at]), lesson)
    }

    // Nobody is left waiting for a skill that has a group, so it can't get a second.
    invariant every group in groups {
      every set in waiting { not has(set, group.skill) }
    }

    groups.push(Group { skill, pupils: call_out(edit waiting, skill) })
  }

  groups
}

// What each pupil is ready for, or nothing if one of the groups has them.
pub spec fn still_waiting(ready: [SkillSet], groups: [Group]) -> List<SkillSet> {
  range_list(0, ready.size).map(pupil => if places(groups, pupil) == 0 { ready[pupil] } else { 0 })
}

// The group has everyone who is waiting for its skill, and it's that skill's turn.
pub spec fn Group.is_best_for(self, waiting: [SkillSet], lesson: Skill?) -> Bool {
  is_next(waiting, lesson, @skill)
    and every pupil, set in waiting { @pupils.has(pupil) == has(set, @skill) }
}

// It's the lesson if anyone is waiting for that, and otherwise the skill that most are waiting for.
pub spec fn is_next(waiting: [SkillSet], lesson: Skill?, next: Skill) -> Bool {
  if lesson is some(skill) and any set in waiting { has(set, skill) } {
    next == skill
  } else {
    is_most_wanted(waiting, next)
  }
}

// In a tie, it's the earliest skill.
pub spec fn is_most_wanted(waiting: [SkillSet], best: Skill) -> Bool {
  every skill in 0..max_skills {
    count_having(waiting, skill) < count_having(waiting, best)
      or count_having(waiting, skill) == count_having(waiting, best) and best <= skill
  }
}

// They're in the order of the class, so none is there twice.
pub spec fn is_ascending(pupils: [Int]) -> Bool {
  every at in 1..pupils.size { pupils[at - 1] < pupils[at] }
}

// How many of the groups have this pupil.
pub spec fn places(groups: [Group], pupil: Int) -> Int {
  groups.count(group => group.pupils.has(pupil))
}

pub spec fn is_ready_for_something(ready: SkillSet) -> Bool {
  any skill in 0..max_skills { has(ready, skill) }
}

fn next_skill(waiting: [SkillSet], lesson: Skill?) -> Skill? {
  if lesson is some(skill) and waiting.any(set => has(set, skill)) { return skill }
  most_wanted(waiting)
}

fn most_wanted(waiting: [SkillSet]) -> Skill? {
  claim if result is some(skill) {
    is_most_wanted(waiting, skill) and any set in waiting { has(set, skill) }
  } else {
    every set in waiting { not is_ready_for_something(set) }
  }

  tally = Tally.of(waiting)
  var best: Skill? = none, most = 0
  for skill in 0..max_skills {
    invariant if best is some(chosen) {
      most > 0
        and most == tally.having[chosen]
        and every earlier in 0..chosen { tally.having[earlier] < most }
    } else {
      most == 0
    }

    invariant every earlier in 0..skill { tally.having[earlier] <= most }

    if tally.having[skill] > most { (best, most) = (skill, tally.having[skill]) }
  }

  best
}

// Returns the pupils who are waiting for this skill. They then wait for nothing.
fn call_out(edit waiting: [SkillSet], skill: Skill) -> List<Int> {
  claim every pupil: Int {
    result.has(pupil) == (0 <= pupil < waiting.size and has((old waiting)[pupil], skill))
  }

  claim every pupil, set in old waiting {
    waiting[pupil] == if has(set, skill) { 0 } else { set }
  }

  claim is_ascending(result)

  var pupils = List<Int>()
  for pupil in 0..waiting.size {
    if has(waiting[pupil], skill) {
      pupils.push(pupil)
      waiting[pupil] = 0
    }
  }

  pupils
}
