// Says how many sets some of the skills have, without listing them, so the catalog can be planned.
part proofs/census

import masks
import ./consistent { is_consistent, set_count }
import ./implications { Implications }
import ./skills { Skill, SkillSet, fits, has, max_skills, only }
import ./ways { Settled, all_ways, last_of }

pub type Census { pub readonly implications: Implications, counted: Map<SkillSet, Int> = Map() }
  claim every part, count in @counted { count == way_count(@implications, part) }

// How many consistent ways there are to settle just these skills.
pub spec fn way_count(implications: Implications, part: SkillSet) -> Int {
  opaque

  decreases part

  if part & implications.all == 0 { return 1 }
  skill = last_of(part & implications.all)
  proof both_are_smaller(implications, part, skill)
  way_count(implications, part & ~implications.below[skill])
    + way_count(implications, part & ~implications.above[skill])
}

pub fn Census.new(implications: Implications) -> Census { Census { implications } }

// Counts the consistent ways to settle just these skills. Skills with no link between them are
// settled independently, so their counts multiply.
pub fn Census.count(edit self, part: SkillSet) -> Int {
  claim result == way_count(@implications, part & @implications.all)
  claim @implications == old @implications

  spec listed = part & @implications.all
  var count = 1, left = part & @implications.all
  while left != 0 {
    invariant count * way_count(@implications, left) == way_count(@implications, listed)

    linked = @linked_to_first(left)
    proof counts_multiply(@implications, linked, left & ~linked)
    prove linked | (left & ~linked) == left
    left &= ~linked
    count *= @count_linked(linked)
  }

  count
}

// Settling the skill that has the most links leaves the least to count.
fn Census.count_linked(edit self, part: SkillSet) -> Int {
  proved require is_listed(@implications, part) and has_linked_first(@implications, part)
  claim result == way_count(@implications, part) and @implications == old @implications

  if part.count_ones() <= 2 {
    proof short_chain(@implications, part)
    return part.count_ones() + 1
  }

  if @counted.get(part) is some(count) { return count }

  var hub: Skill = 0, most = 0, left = part
  while left != 0 {
    invariant fits(left) and left & ~part == 0 and (left == part and most == 0 or has(part, hub))

    skill = masks.first_set_bit(left)
    prove skill < max_skills
    proof is_related_to_itself(@implications, part, skill)
    left = masks.clear_first_set_bit(left)
    links = (related(@implications, skill) & part).count_ones()
    if links > most { (hub, most) = (skill, links) }
  }

  proof any_skill_splits(@implications, part, hub)
  prove part & ~@implications.below[hub] & @implications.all == part & ~@implications.below[hub]
  prove part & ~@implications.above[hub] & @implications.all == part & ~@implications.above[hub]
  having = @count(part & ~@implications.below[hub])
  lacking = @count(part & ~@implications.above[hub])
  @counted[part] = having + lacking
  having + lacking
}

// Returns the skills in `part` that can be reached from its first, without leaving it.
fn Census.linked_to_first(self, part: SkillSet) -> SkillSet {
  proved require part != 0 and is_listed(@implications, part)
  claim result & ~part == 0 and has_linked_first(@implications, result)
  claim are_apart(@implications, result, part & ~result)

  first = masks.first_set_bit(part)
  var found = only(first), followed: SkillSet = 0
  while found != followed {
    invariant found & ~part == 0 and followed & ~found == 0 and has(found, first)
    invariant found == only(first) or related(@implications, first) & found & ~only(first) != 0
    invariant are_apart(@implications, followed, part & ~found)

    skill = masks.first_set_bit(found & ~followed)
    followed |= only(skill)

    // The search for the second invariant is slow without these.
    prove if found == only(first) { skill == first }
    spec (links, added) = (related(@implications, first), related(@implications, skill))
    proof stays_linked(found, links, added, part, first)
    found |= related(@implications, skill) & part
  }

  prove masks.first_set_bit(found) == first
  found
}

fn related(implications: Implications, skill: Skill) -> SkillSet {
  implications.below[skill] | implications.above[skill]
}
