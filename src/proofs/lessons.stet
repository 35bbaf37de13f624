// Why the filter for a learned skill passes the right sets, and settles no other skill.
part of possibilities

spec fn lists_allowed(all: [SkillSet], implications: Implications) -> Bool {
  every set: SkillSet { all.has(set) == implications.allows(set) }
}

// What's below a skill is itself a set, so the skill can't build on any more than that.
proof fn below_is_built_on(implications: Implications, all: [SkillSet], learned: Skill) {
  require lists_allowed(all, implications), has(implications.all, learned)
  claim every skill in 0..max_skills {
    has(implications.below[learned], skill) == builds_on(all, learned, skill)
  }

  prove implications.allows(implications.below[learned])
  prove all.has(implications.below[learned])
}

proof fn listed_is_had(implications: Implications, all: [SkillSet], skill: Skill) {
  require lists_allowed(all, implications)
  claim has(implications.all, skill) == not is_lacking(all, skill)
}

proof fn lesson_passes(all: [SkillSet], before: [SkillSet], learned: Skill, filter: Filter) {
  require fits(filter.asked), fits(filter.known)
  require every skill in 0..max_skills {
    has(filter.known, skill) == (builds_on(all, learned, skill) or is_known(before, skill))
      and has(filter.asked, skill) == (has(filter.known, skill) or is_lacking(before, skill))
  }

  claim filter.is_valid()
  claim filter.passing(all) == all.filter(set => suits_lesson(all, before, learned, set))

  prove every set in all {
    filter.allows(set) == suits_lesson(all, before, learned, set)
  } by {
    catalog.allows_by_skill(filter, set)
  }
}

// Each earlier set is still there once it has gained the lesson, so it still keeps a skill open.
proof fn lesson_spares_the_rest(
  implications: Implications,
  all: [SkillSet],
  before: [SkillSet],
  learned: Skill,
) {
  require lists_allowed(all, implications), has(implications.all, learned)
  require before.size > 0, every set in before { all.has(set) }

  spec after = all.filter(set => suits_lesson(all, before, learned, set))
  claim after.size > 0 and changes_just_lesson(all, before, after, learned)

  below_is_built_on(implications, all, learned)
  spec below = implications.below[learned]
  prove every set in before { after.has(set | below) } by {
    gains_lesson(implications, all, before, learned, set)
  }

  prove after.has(before[0] | below)
}

proof fn gains_lesson(
  implications: Implications,
  all: [SkillSet],
  before: [SkillSet],
  learned: Skill,
  set: SkillSet,
) {
  require lists_allowed(all, implications), has(implications.all, learned)
  require before.has(set), all.has(set)

  spec gained = set | implications.below[learned]
  claim all.has(gained) and suits_lesson(all, before, learned, gained)

  below_is_built_on(implications, all, learned)
  prove every skill in 0..max_skills {
    has(gained, skill) == (has(set, skill) or has(implications.below[learned], skill))
  }

  prove implications.allows(gained)
}
