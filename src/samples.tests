// Generates lists of skills for the tests of other modules.
import sim
import ./consistent
import ./skills { SkillSet, max_skills, only }

// Returns up to forty skills, with random prerequisites that leave at most `most_sets` sets.
pub fn any_prerequisites(most_sets: Int) -> List<SkillSet> {
  require most_sets > max_skills

  size = max_skills - Sim.below(2) * Sim.below(max_skills)
  var prerequisites = List.filled(size, SkillSet(0))
  for skill in 1..size {
    for _ in 0..Sim.below(3) { prerequisites[skill] |= only(Sim.below(skill)) }

    // Each skill adds a set at least, so this leaves room for those to come.
    while has_more_sets(prerequisites[..=skill], (skill + 2) * most_sets / (size + 1)) {
      missing = skills.members(~prerequisites[skill] & (only(skill) - 1))
      prerequisites[skill] |= only(sim.one_of(missing))
    }
  }

  prerequisites
}

fn has_more_sets(prerequisites: [SkillSet], limit: Int) -> Bool {
  _ = consistent.all_sets(prerequisites, limit) catch _ { return true }
  false
}
