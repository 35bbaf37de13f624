// Says how many sets some of the skills have, without listing them, so the catalog can be planned.
import masks
import ./implications { Implications }
import ./skills { Skill, SkillSet }

pub type Census { implications: Implications, counted: Map<SkillSet, Int> = Map() }

pub fn Census.new(implications: Implications) -> Census { Census { implications } }

// Counts the consistent ways to settle just these skills. Skills with no link between them are
// settled independently, so their counts multiply.
pub fn Census.count(edit self, part: SkillSet) -> Int {
  var count = 1, left = part
  while left != 0 {
    linked = @linked_to_first(left)
    left &= ~linked
    count *= @count_linked(linked)
  }

  count
}

// Settling the skill that has the most links leaves the least to count.
fn Census.count_linked(edit self, part: SkillSet) -> Int {
  if part.count_ones() <= 2 { return part.count_ones() + 1 }
  if @counted.get(part) is some(count) { return count }

  var hub: Skill = 0, most = 0, left = part
  while left != 0 {
    skill = masks.first_set_bit(left)
    left = masks.clear_first_set_bit(left)
    links = (@related(skill) & part).count_ones()
    if links > most { (hub, most) = (skill, links) }
  }

  having = @count(part & ~@implications.below[hub])
  lacking = @count(part & ~@implications.above[hub])
  @counted[part] = having + lacking
  having + lacking
}

// Returns the skills in `part` that can be reached from its first, without leaving it.
fn Census.linked_to_first(self, part: SkillSet) -> SkillSet {
  var found = skills.only(masks.first_set_bit(part)), followed: SkillSet = 0
  while found != followed {
    skill = masks.first_set_bit(found & ~followed)
    followed |= skills.only(skill)
    found |= @related(skill) & part
  }

  found
}

fn Census.related(self, skill: Skill) -> SkillSet {
  @implications.below[skill] | @implications.above[skill]
}
