// Chooses which bit of the catalog's masks holds each skill. That only affects speed and size.
//
// The catalog is quickest if its runs are long, and if the early questions, which have the most
// sets to go through, are about the heads of runs. So the low bits go to skills that vary freely,
// but split the sets too unevenly to be asked about soon.
import masks
import ./census { Census }
import ./implications { Implications }
import ./skills { Skill, SkillSet, fits, has, max_skills, only }

// A strand is only worth its bits in the words if each makes the runs this many times as long.
const worthwhile_growth = 1.3

// The proofs need only that each skill has a bit of its own, which is checked as a layout is made.
pub type Layout {
  pub readonly skill_at: [Skill; max_skills],
  pub readonly bit_of: [Skill; max_skills],
} where every n in 0..max_skills { skill_at[bit_of[n]] == n and bit_of[skill_at[n]] == n }

// The `skills` build on one another. The best question among them has `split` sets on its smaller
// side, and each of them multiplies the number of sets by `growth`, on average.
type Strand { skills: SkillSet, split: Int, growth: F64 }

pub fn Layout.choose(implications: Implications, edit census: Census) -> Layout {
  // A tie between questions goes to the earlier skill, so the later strand gets the lower bits.
  var strands =
    strands_of(implications).reversed().map(set => Strand.of(set, implications, edit census))
  strands.sort_by(strand => if strand.growth >= worthwhile_growth {
    (0, F64(strand.split))
  } else {
    (1, -strand.growth)
  })

  var skill_at: [Skill; max_skills] = [0; max_skills], bit_of: [Skill; max_skills] = [0; max_skills]
  unused = skills.members(~implications.all)
  for bit, skill in strands.flat_map(strand => skills.members(strand.skills)) + unused {
    (skill_at[bit], bit_of[skill]) = (skill, bit)
  }

  Layout { skill_at, bit_of }
}

// Moves each of the skills to its bit.
pub fn Layout.mask(self, set: SkillSet) -> u64 {
  claim fits(result) and every bit in 0..max_skills { has(result, bit) == has(set, @skill_at[bit]) }

  var mask: u64 = 0, left = set
  while left != 0 {
    invariant fits(mask) and left & ~set == 0
    invariant every bit in 0..max_skills {
      has(mask, bit) == (has(set, @skill_at[bit]) and not has(left, @skill_at[bit]))
    }

    mask |= only(@bit_of[masks.first_set_bit(left)])
    left = masks.clear_first_set_bit(left)
  }

  mask
}

// Moves each of the bits back to its skill.
pub fn Layout.set(self, mask: u64) -> SkillSet {
  claim fits(result)
  claim every skill in 0..max_skills { has(result, skill) == has(mask, @bit_of[skill]) }

  skills.set_where(skill => has(mask, @bit_of[skill]))
}

// Each skill carries on the longest strand that it builds on, or else starts a new one.
fn strands_of(implications: Implications) -> List<SkillSet> {
  var strands = List<SkillSet>()
  for skill in skills.members(implications.all) {
    var best: Int? = none, longest = 0
    for at, strand in strands {
      if skills.includes(implications.below[skill], strand) and strand.count_ones() >= longest {
        (best, longest) = (at, strand.count_ones())
      }
    }

    if best is some(at) { strands[at] |= only(skill) } else { strands.push(only(skill)) }
  }

  strands
}

fn Strand.of(set: SkillSet, implications: Implications, edit census: Census) -> Strand {
  total = census.count(implications.all)
  var split = 0
  for skill in skills.members(set) {
    having = census.count(implications.all & ~implications.below[skill])
    split = max(split, min(having, total - having))
  }

  factor = F64(total) / F64(census.count(implications.all & ~set))
  Strand { skills: set, split, growth: factor.pow(1.0 / F64(set.count_ones())) }
}
