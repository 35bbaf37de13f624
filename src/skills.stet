// A set of skills as one machine word, in which skill n is bit n.

pub const max_skills = 40

// A skill's position in the curriculum, counting from 0.
pub type Skill = Int where 0 <= it < max_skills
pub type SkillCount = Int where 0 <= it <= max_skills
pub type SkillSet = u64

pub inline fn has(set: SkillSet, skill: Skill) -> Bool { (set >> skill) & 1 == 1 }

// The set has no bits beyond those of the skills.
pub spec fn fits(set: SkillSet) -> Bool { set < 1 << max_skills }

pub inline fn only(skill: Skill) -> SkillSet {
  claim every other in 0..max_skills { has(result, other) == (other == skill) }

  u64(1) << skill
}

pub inline fn includes(set: SkillSet, part: SkillSet) -> Bool {
  claim result == every bit in 0..64 {
    if has_bit(part, bit) { has_bit(set, bit) }
  } by bits

  (set & part) == part
}

pub inline fn set_where(is_member: fn(Skill) -> Bool) -> SkillSet {
  claim every skill in 0..max_skills { has(result, skill) == is_member(skill) }
  claim fits(result)

  var set: SkillSet = 0
  for skill in 0..max_skills {
    set |= if is_member(skill) { only(skill) } else { 0 }
  }

  set
}

// Lists the skills in a set, lowest first.
pub fn members(set: SkillSet) -> List<Skill> {
  claim every skill in 0..max_skills { result.has(skill) == has(set, skill) }

  var found = List<Skill>()
  for skill in 0..max_skills {
    if has(set, skill) { found.push(skill) }
  }

  found
}

pub proof fn same_skills(a: SkillSet, b: SkillSet) {
  require fits(a), fits(b), every skill in 0..max_skills { has(a, skill) == has(b, skill) }
  claim a == b by bits
}

pub proof fn is_below_by_skill(set: SkillSet, count: Int) {
  require 0 <= count <= max_skills
  claim (set < u64(1) << count)
    == (fits(set) and every skill in 0..max_skills {
      if has(set, skill) { skill < count }
    }) by bits
}

expect members(only(0) | only(39)) == [0, 39]
expect includes(0b111, 0b101) and not includes(0b110, 0b101)
expect set_where(skill => skill % 39 == 0) == only(0) | only(39)
