// Generates lists of skills for the tests of other modules.
import sim
import ./census { Census }
import ./implications { Implications }
import ./skills { SkillSet, max_skills, only }
import ./slow_listing

// Returns up to forty skills, with random prerequisites that leave at most `most_sets` sets.
pub fn any_prerequisites(most_sets: Int) -> List<SkillSet> {
  require most_sets > max_skills

  size = max_skills - Sim.below(2) * Sim.below(max_skills)
  var prerequisites = List.filled(size, SkillSet(0))
  for skill in 1..size {
    for _ in 0..Sim.below(3) { prerequisites[skill] |= only(Sim.below(skill)) }

    // Each skill adds a set at least, so this leaves room for those to come.
    while has_more_sets(prerequisites[..=skill], (skill + 2) * most_sets / (size + 1)) {
      missing = skills.members(~prerequisites[skill] & (only(skill) - 1))
      prerequisites[skill] |= only(sim.one_of(missing))
    }
  }

  prerequisites
}

// Returns 24 to 40 skills. It adds one link at a time until they have at most `most_sets` sets,
// mostly between near neighbors, so that there are strands as in a real list.
pub fn any_large_prerequisites(most_sets: Int) -> List<SkillSet> {
  require 1000 <= most_sets < 1 << 24

  var prerequisites = List.filled(24 + Sim.below(17), SkillSet(0))
  var skill = 1 + Sim.below(prerequisites.size - 1)
  while count_sets(prerequisites) > most_sets {
    missing = skills.members(~prerequisites[skill] & (only(skill) - 1)).reversed()
    if not missing.is_empty() {
      prerequisites[skill] |= only(sim.one_of(missing.first_items(sim.one_of([1, 4, 40]))))
    }

    skill = 1 + (skill + Sim.below(3)) % (prerequisites.size - 1)
  }

  prerequisites
}

pub fn count_sets(prerequisites: [SkillSet]) -> Int {
  implications = Implications.of(prerequisites)
  var census = Census.new(implications)
  census.count(implications.all)
}

fn has_more_sets(prerequisites: [SkillSet], limit: Int) -> Bool {
  _ = slow_listing.all_sets(prerequisites, limit) catch _ { return true }
  false
}
