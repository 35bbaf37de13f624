// What a verdict on one skill settles about the others, through any number of prerequisites.
import ./skills { SkillSet, has, max_skills, only }

// A child who knows a skill knows all of `below[skill]`, and one who lacks it lacks all of
// `above[skill]`. Both have the skill itself.
pub data Implications {
  all: SkillSet,
  below: [SkillSet; max_skills],
  above: [SkillSet; max_skills],
}

// The skills that are settled so far, on the way to a whole set.
pub data Settled { known: SkillSet = 0, lacked: SkillSet = 0 }

pub fn Implications.of(prerequisites: [SkillSet]) -> Implications {
  require prerequisites.size <= max_skills
  require every skill, needs in prerequisites { needs < only(skill) }

  var below = [SkillSet(0); max_skills], above = [SkillSet(0); max_skills]
  for skill, needs in prerequisites {
    below[skill] = only(skill)
    for need in 0..skill {
      if has(needs, need) { below[skill] |= below[need] }
    }

    for other in 0..=skill {
      if has(below[skill], other) { above[other] |= only(skill) }
    }
  }

  Implications { all: (u64(1) << prerequisites.size) - 1, below, above }
}

// Visits each consistent way to settle the skills in `part`, given those that are settled already,
// in ascending order. A skill that's still open can go either way, so there are no dead ends.
pub inline fn Implications.each_way<E>(
  self,
  part: SkillSet,
  given: Settled,
  visit: fn(Settled) fails E,
) {
  var put_off = [Settled {}; max_skills], depth = 0, way = given
  loop {
    open = part & ~(way.known | way.lacked)
    if open != 0 {
      skill = open.bit_width() - 1
      put_off[depth] = Settled { ..way, known: way.known | @below[skill] }
      depth += 1
      way.lacked |= @above[skill]
      continue
    }

    visit(way)
    if depth == 0 { return }
    depth -= 1
    way = copy put_off[depth]
  }
}
