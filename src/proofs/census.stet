// Why the census can split on any skill, and multiply the counts of skills that have no link.
part of census

spec fn is_listed(implications: Implications, part: SkillSet) -> Bool {
  part & ~implications.all == 0
}

// No skill of one part is below or above any of the other.
spec fn are_apart(implications: Implications, a: SkillSet, b: SkillSet) -> Bool {
  every skill in 0..max_skills {
    if has(a, skill) { related(implications, skill) & b == 0 }
  }
}

// The part's first skill is alone in it, or is related to another.
spec fn has_linked_first(implications: Implications, part: SkillSet) -> Bool {
  first = masks.first_set_bit(part)
  first < max_skills
    and (part == only(first) or related(implications, first) & part & ~only(first) != 0)
}

proof fn both_are_smaller(implications: Implications, part: SkillSet, skill: Skill) {
  require has(part & implications.all, skill)
  claim part & ~implications.below[skill] < part and part & ~implications.above[skill] < part
}

proof fn is_related_to_itself(implications: Implications, part: SkillSet, skill: Skill) {
  require is_listed(implications, part), has(part, skill)
  claim (related(implications, skill) & part).count_ones() > 0

  prove has(implications.below[skill], skill)
}

// While `first` is all that's been found, it's also the skill whose links are `added`.
proof fn stays_linked(
  found: SkillSet,
  links: SkillSet,
  added: SkillSet,
  part: SkillSet,
  first: Skill,
) {
  require found == only(first) and added == links or links & found & ~only(first) != 0

  spec more = found | (added & part)
  claim more == only(first) or links & more & ~only(first) != 0 by bits
}

// What's below the lower of two skills is below the higher, and the other way round.
proof fn nested(implications: Implications, a: Skill, b: Skill) {
  claim has(implications.above[b], a) == has(implications.below[a], b)
  claim if has(implications.below[a], b) {
    implications.below[b] & ~implications.below[a] == 0
      and implications.above[a] & ~implications.above[b] == 0
      and (a == b or not has(implications.below[b], a))
  }

  if has(implications.below[a], b) {
    is_subset(implications.below[b], implications.below[a])
    is_subset(implications.above[a], implications.above[b])
  }
}

proof fn is_subset(a: SkillSet, b: SkillSet) {
  require fits(a),
    every skill in 0..max_skills {
      if has(a, skill) { has(b, skill) }
    }

  claim a & ~b == 0 by bits
}

// The definition splits on the last skill. Splitting on that and then on the hub leaves the same
// parts as splitting in the other order.
proof fn any_skill_splits(implications: Implications, part: SkillSet, hub: Skill) {
  require is_listed(implications, part), has(part, hub)
  decreases part
  claim way_count(implications, part)
    == way_count(implications, part & ~implications.below[hub])
      + way_count(implications, part & ~implications.above[hub])

  prove part & implications.all == part

  last = last_of(part)
  if hub != last {
    (below, above) = (implications.below, implications.above)
    nested(implications, hub, last)
    nested(implications, last, hub)
    both_are_smaller(implications, part, last)
    if not has(below[last], hub) { any_skill_splits(implications, part & ~below[last], hub) }
    if not has(above[last], hub) { any_skill_splits(implications, part & ~above[last], hub) }
    if not has(below[hub], last) { splits_on_last(implications, part & ~below[hub], last) }
    if not has(above[hub], last) { splits_on_last(implications, part & ~above[hub], last) }
    in_either_order(part, below[last], below[hub])
    in_either_order(part, below[last], above[hub])
    in_either_order(part, above[last], below[hub])
    in_either_order(part, above[last], above[hub])
  }
}

proof fn splits_on_last(implications: Implications, part: SkillSet, last: Skill) {
  require is_listed(implications, part), part >> last == 1
  claim way_count(implications, part)
    == way_count(implications, part & ~implications.below[last])
      + way_count(implications, part & ~implications.above[last])

  prove part & implications.all == part
}

proof fn in_either_order(part: SkillSet, a: SkillSet, b: SkillSet) {
  claim part & ~a & ~b == part & ~b & ~a by bits
  claim if a & ~b == 0 { part & ~a & ~b == part & ~b } by bits
  claim if b & ~a == 0 { part & ~a & ~b == part & ~a } by bits
}

proof fn counts_multiply(implications: Implications, a: SkillSet, b: SkillSet) {
  require is_listed(implications, a), is_listed(implications, b), are_apart(implications, a, b)
  decreases a
  claim way_count(implications, a | b) == way_count(implications, a) * way_count(implications, b)

  if a != 0 {
    skill = last_of(a)
    (below, above) = (implications.below[skill], implications.above[skill])
    both_are_smaller(implications, a, skill)
    any_skill_splits(implications, a, skill)
    any_skill_splits(implications, a | b, skill)
    counts_multiply(implications, a & ~below, b)
    counts_multiply(implications, a & ~above, b)
    prove (below | above) & b == 0
    prove (a | b) & ~below == (a & ~below) | b and (a | b) & ~above == (a & ~above) | b
  }
}

proof fn lone_skill(implications: Implications, skill: Skill) {
  require has(implications.all, skill)
  claim way_count(implications, only(skill)) == 2

  any_skill_splits(implications, only(skill), skill)
  prove only(skill) & ~implications.below[skill] == 0
  prove only(skill) & ~implications.above[skill] == 0
}

proof fn one_less(part: SkillSet, skill: Skill) {
  require has(part, skill)
  claim part.count_ones() == (part & ~only(skill)).count_ones() + 1 by bits
}

proof fn one_or_two(part: SkillSet, first: Skill, last: Skill) {
  require has(part, first), has(part, last), part.count_ones() <= 2
  claim if first != last { part == only(first) | only(last) and part.count_ones() == 2 }
  claim only(first).count_ones() == 1 by bits

  if first != last {
    rest = part & ~only(first) & ~only(last)
    one_less(part, first)
    one_less(part & ~only(first), last)
    prove if rest.count_ones() == 0 { rest == 0 } by bits
  }
}

proof fn short_chain(implications: Implications, part: SkillSet) {
  require is_listed(implications, part), has_linked_first(implications, part)
  require part.count_ones() <= 2
  claim way_count(implications, part) == part.count_ones() + 1

  (first, last) = (masks.first_set_bit(part), last_of(part))
  one_or_two(part, first, last)
  prove if first == last { part == only(first) }
  lone_skill(implications, last)
  if first != last {
    (below, above) = (implications.below[first], implications.above[first])
    any_skill_splits(implications, part, first)
    nested(implications, first, last)
    nested(implications, last, first)
    prove has(implications.all, first)
    prove has(below, first) and has(above, first)
    prove has(below, last) != has(above, last)
    prove part & ~below == if has(below, last) { 0 } else { only(last) }
    prove part & ~above == if has(above, last) { 0 } else { only(last) }
    unfold way_count(implications, 0)
  }
}

proof fn counts_the_ways(implications: Implications, part: SkillSet, given: Settled) {
  decreases given.open(implications, part)
  claim all_ways(implications, part, given).size
    == way_count(implications, given.open(implications, part))

  open = given.open(implications, part)
  if open != 0 {
    skill = last_of(open)
    (lacking, knowing) = (given.lacking(implications, skill), given.knowing(implications, skill))
    ways.fewer_open(implications, part, given, skill)
    any_skill_splits(implications, open, skill)
    counts_the_ways(implications, part, lacking)
    counts_the_ways(implications, part, knowing)
    prove lacking.open(implications, part) == open & ~implications.above[skill]
    prove knowing.open(implications, part) == open & ~implications.below[skill]
  }
}

pub proof fn counts_every_set(implications: Implications, prerequisites: [SkillSet]) {
  require prerequisites.size <= max_skills
  require every set: SkillSet {
    implications.allows(set) == is_consistent(set, prerequisites)
  }

  claim way_count(implications, implications.all) == set_count(prerequisites)

  sets = ways.all_known(implications, implications.all, Settled {})
  counts_the_ways(implications, implications.all, Settled {})
  prove every set: SkillSet { sets.count_of(set) == Int(is_consistent(set, prerequisites)) } by {
    ways.each_set_once(implications, implications.all, Settled {}, set)
  }

  consistent.size_is_set_count(sets, prerequisites)
}
