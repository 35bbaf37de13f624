// Why the ways to settle every skill are the consistent sets, each once.
part of ways

spec fn ways_from(implications: Implications, part: SkillSet, put_off: [Settled]) -> List<Settled> {
  if put_off.size == 0 { return [] }
  last = put_off.size - 1
  all_ways(implications, part, put_off[last]) + ways_from(implications, part, put_off[..last])
}

pub proof fn fewer_open(implications: Implications, part: SkillSet, given: Settled, skill: Skill) {
  require has(given.open(implications, part), skill)

  spec open = given.open(implications, part)
  claim given.knowing(implications, skill).open(implications, part) < open
  claim given.lacking(implications, skill).open(implications, part) < open

  prove has(implications.all, skill)
  prove has(implications.below[skill], skill) and has(implications.above[skill], skill)
}

// No skill is both known and lacked, and each verdict has been followed as far as it reaches.
pub spec fn Settled.is_sound(self, implications: Implications) -> Bool {
  implications.allows(@known) and fits(@lacked) and every b in 0..max_skills {
    if has(@lacked, b) {
      not has(@known, b) and every a in 0..max_skills {
        if has(implications.below[a], b) { has(@lacked, a) }
      }
    }
  }
}

pub spec fn Settled.settles(self, part: SkillSet) -> Bool { part & ~(@known | @lacked) == 0 }

pub spec fn Settled.agrees_with(self, set: SkillSet) -> Bool {
  @known & ~set == 0 and @lacked & set == 0
}

proof fn stays_sound(implications: Implications, part: SkillSet, given: Settled, skill: Skill) {
  require given.is_sound(implications), has(given.open(implications, part), skill)
  claim given.knowing(implications, skill).is_sound(implications)
  claim given.lacking(implications, skill).is_sound(implications)

  joined(given.lacked, implications.above[skill])
}

proof fn joined(a: SkillSet, b: SkillSet) {
  require fits(a), fits(b)
  claim fits(a | b)
    and every n in 0..max_skills { has(a | b, n) == (has(a, n) or has(b, n)) } by bits
}

proof fn agrees_by_skill(given: Settled, set: SkillSet) {
  require fits(given.known), fits(given.lacked)
  claim given.agrees_with(set) == every n in 0..max_skills {
    if has(set, n) { not has(given.lacked, n) } else { not has(given.known, n) }
  } by bits
}

// A consistent set goes down just one of the two branches.
proof fn one_branch(implications: Implications, given: Settled, skill: Skill, set: SkillSet) {
  require implications.allows(set), has(implications.all, skill)
  claim given.knowing(implications, skill).agrees_with(set)
    == (given.agrees_with(set) and has(set, skill))
  claim given.lacking(implications, skill).agrees_with(set)
    == (given.agrees_with(set) and not has(set, skill))

  (below, above) = (implications.below[skill], implications.above[skill])
  agrees_by_skill(Settled { lacked: above }, set)
  prove has(below, skill) and has(above, skill)
  prove Settled { known: below }.agrees_with(set) == has(set, skill)
  prove Settled { lacked: above }.agrees_with(set) == not has(set, skill)
}

proof fn whole_set(implications: Implications, given: Settled, set: SkillSet) {
  require given.is_sound(implications), given.settles(implications.all)
  claim (given.known == set) == (implications.allows(set) and given.agrees_with(set))
}

pub spec fn all_known(implications: Implications, part: SkillSet, given: Settled) -> List<u64> {
  all_ways(implications, part, given).map(way => way.known)
}

pub proof fn each_set_once(
  implications: Implications,
  part: SkillSet,
  given: Settled,
  set: SkillSet,
) {
  require given.is_sound(implications), given.settles(implications.all & ~part)
  decreases given.open(implications, part)
  claim all_known(implications, part, given).count_of(set)
    == Int(implications.allows(set) and given.agrees_with(set))

  open = given.open(implications, part)
  if open == 0 {
    whole_set(implications, given, set)
  } else {
    skill = last_of(open)
    (lacking, knowing) = (given.lacking(implications, skill), given.knowing(implications, skill))
    fewer_open(implications, part, given, skill)
    stays_sound(implications, part, given, skill)
    each_set_once(implications, part, lacking, set)
    each_set_once(implications, part, knowing, set)
    if implications.allows(set) { one_branch(implications, given, skill, set) }
  }
}

// Each consistent set agrees with just one of the ways.
pub proof fn one_way_each(
  implications: Implications,
  part: SkillSet,
  given: Settled,
  set: SkillSet,
) {
  require implications.allows(set)
  decreases given.open(implications, part)
  claim all_ways(implications, part, given).count(way => way.agrees_with(set))
    == Int(given.agrees_with(set))

  open = given.open(implications, part)
  if open != 0 {
    skill = last_of(open)
    fewer_open(implications, part, given, skill)
    one_way_each(implications, part, given.lacking(implications, skill), set)
    one_way_each(implications, part, given.knowing(implications, skill), set)
    one_branch(implications, given, skill, set)
  }
}

// Each way settles the whole part, and goes back on nothing that was given.
pub proof fn ways_are_sound(implications: Implications, part: SkillSet, given: Settled) {
  require given.is_sound(implications)
  decreases given.open(implications, part)
  claim every way in all_ways(implications, part, given) {
    way.is_sound(implications)
      and way.settles(part & implications.all)
      and given.known & ~way.known == 0
      and given.lacked & ~way.lacked == 0
  }

  unfold all_ways(implications, part, given)
  open = given.open(implications, part)
  if open != 0 {
    skill = last_of(open)
    fewer_open(implications, part, given, skill)
    stays_sound(implications, part, given, skill)
    ways_are_sound(implications, part, given.lacking(implications, skill))
    ways_are_sound(implications, part, given.knowing(implications, skill))
  }
}

// The ways to settle a part depend only on what's settled in that part.
pub proof fn only_the_part_matters(
  implications: Implications,
  part: SkillSet,
  a: Settled,
  b: Settled,
) {
  require a.known & part == b.known & part, a.lacked & part == b.lacked & part
  decreases a.open(implications, part)
  claim all_ways(implications, part, a).map(way => way.known & part)
    == all_ways(implications, part, b).map(way => way.known & part)

  unfold all_ways(implications, part, a)
  unfold all_ways(implications, part, b)
  open = a.open(implications, part)
  prove open == b.open(implications, part)
  if open != 0 {
    skill = last_of(open)
    fewer_open(implications, part, a, skill)
    only_the_part_matters(
      implications,
      part,
      a.lacking(implications, skill),
      b.lacking(implications, skill),
    )
    only_the_part_matters(
      implications,
      part,
      a.knowing(implications, skill),
      b.knowing(implications, skill),
    )
  }
}
