// Walks the consistent ways to settle some of the skills, given those that are settled already.
part proofs/ways

import ./implications { Implications }
import ./skills { Skill, SkillSet, fits, has, max_skills }

// The skills that are settled so far, on the way to a whole set.
pub data Settled { known: SkillSet = 0, lacked: SkillSet = 0 }

pub inline fn Settled.within(self, part: SkillSet) -> Settled {
  Settled { known: @known & part, lacked: @lacked & part }
}

// Each way, in ascending order. A skill that's still open can go either way, so there are no dead
// ends.
pub spec fn all_ways(implications: Implications, part: SkillSet, given: Settled) -> List<Settled> {
  opaque

  decreases given.open(implications, part)
  claim result.size > 0

  open = given.open(implications, part)
  if open == 0 { return [given] }
  skill = last_of(open)
  proof fewer_open(implications, part, given, skill)
  all_ways(implications, part, given.lacking(implications, skill))
    + all_ways(implications, part, given.knowing(implications, skill))
}

pub inline fn Settled.open(self, implications: Implications, part: SkillSet) -> SkillSet {
  part & implications.all & ~(@known | @lacked)
}

pub inline fn Settled.knowing(self, implications: Implications, skill: Skill) -> Settled {
  Settled { ..self, known: @known | implications.below[skill] }
}

pub inline fn Settled.lacking(self, implications: Implications, skill: Skill) -> Settled {
  Settled { ..self, lacked: @lacked | implications.above[skill] }
}

pub inline fn last_of(set: SkillSet) -> Skill {
  require 0 < set < 1 << max_skills
  claim has(set, result)

  set.bit_width() - 1
}

// The first `depth` of `put_off` have yet to be followed, latest first.
pub type Ways {
  implications: read Implications,
  part: SkillSet,
  put_off: [Settled; max_skills],
  depth: Int,
} where 0 <= depth <= max_skills

pub spec fn Ways.remaining(self) -> List<Settled> {
  ways_from(@implications, @part, @put_off[..@depth])
}

pub inline fn Ways.new(implications: Implications, part: SkillSet, given: Settled) -> Ways {
  claim result.remaining() == all_ways(implications, part, given)

  Ways { implications, part, put_off: [given; max_skills], depth: 1 }
}

pub Ways is Iterator {
  inline fn next(edit self) -> Settled? {
    claim if result is some(way) {
      (old self).remaining() == [way] + @remaining()
    } else {
      (old self).remaining().is_empty() and @remaining().is_empty()
    }

    if @depth == 0 { return none }
    @depth -= 1
    var way = copy @put_off[@depth]
    loop {
      invariant (old self).remaining() == all_ways(@implications, @part, way) + @remaining()

      proof unfold all_ways(@implications, @part, way)
      open = way.open(@implications, @part)
      if open == 0 { return way }

      skill = last_of(open)
      spec before = @put_off[..@depth]
      @put_off[@depth] = way.knowing(@implications, skill)
      @depth += 1
      prove @put_off[..@depth - 1] == before
      way = way.lacking(@implications, skill)
    }
  }
}
