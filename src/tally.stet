// Counts how many of the possible sets have each skill, and picks the next question from that.
import masks
import ./skills { Skill, SkillSet, has, max_skills }

// Of `total` sets, `having[skill]` have that skill.
pub data Tally { total: Size, having: [Size; max_skills] }

pub spec fn Tally.describes(self, sets: [SkillSet]) -> Bool {
  @total == sets.size
    and every skill in 0..max_skills { @having[skill] == count_having(sets, skill) }
}

pub spec fn count_having(sets: [SkillSet], skill: Skill) -> Int {
  sets.count(set => has(set, skill))
}

// The program only uses this on the few skills that each child is ready for, so it visits just the
// skills that a set has. The possibilities are counted by Catalog.tally.
pub fn Tally.of(sets: [SkillSet]) -> Tally {
  claim result.describes(sets)

  var having: [Size; max_skills] = [0; max_skills]
  for at, set in sets {
    invariant every skill in 0..max_skills { having[skill] == count_having(sets[..at], skill) }

    var left = set % (1 << max_skills)
    while left != 0 {
      invariant skills.fits(left) and every skill in 0..max_skills {
        having[skill] + Int(has(left, skill)) == count_having(sets[..=at], skill)
      }

      having[masks.first_set_bit(left)] += 1
      left = masks.clear_first_set_bit(left)
    }
  }

  Tally { total: sets.size, having }
}

// Takes away the tally of some of the same sets.
pub fn Tally.without(self, part: Tally) -> Tally {
  claim result.total == @total - part.total
  claim every skill in 0..max_skills { result.having[skill] == @having[skill] - part.having[skill] }

  var having = copy @having
  for skill in 0..max_skills { having[skill] -= part.having[skill] }
  Tally { total: @total - part.total, having }
}

// A skill is open while some of the sets have it and some don't.
pub fn Tally.is_open(self, skill: Skill) -> Bool { 0 < @having[skill] < @total }

// Returns the skill that splits the sets most evenly, or the earliest of those that tie.
pub fn Tally.best_question(self) -> Skill? {
  claim (result is none) == every skill in 0..max_skills { not @is_open(skill) }
  claim if result is some(best) { @is_open(best) }
  claim if result is some(best) {
    every skill in 0..max_skills { @most_left_by(best) <= @most_left_by(skill) }
  }

  claim if result is some(best) {
    every skill in 0..best { @most_left_by(best) < @most_left_by(skill) }
  }

  var best: Skill? = none, best_split = 0
  for skill in 0..max_skills {
    invariant if best is some(chosen) {
      best_split > 0 and best_split == @total - @most_left_by(chosen)
    } else {
      best_split == 0
    }

    smaller_side = min(@having[skill], @total - @having[skill])
    if smaller_side > best_split { (best, best_split) = (skill, smaller_side) }
  }

  best
}

// How many sets are left after asking about this skill, if the verdict goes the worse way.
pub spec fn Tally.most_left_by(self, skill: Skill) -> Int {
  max(@having[skill], @total - @having[skill])
}
