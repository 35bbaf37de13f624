// Counts how many of the possible sets have each skill, and picks the next question from that.
import ./skills { Skill, SkillSet, has, max_skills }

// Of `total` sets, `having[skill]` have that skill.
pub data Tally { total: Size, having: [Size; max_skills] }

pub spec fn Tally.describes(self, sets: [SkillSet]) -> Bool {
  @total == sets.size
    and every skill in 0..max_skills { @having[skill] == count_having(sets, skill) }
}

pub spec fn count_having(sets: [SkillSet], skill: Skill) -> Int {
  sets.count(set => has(set, skill))
}

// A byte can count this many sets before it would carry into its neighbor.
const block_size = 255
const low_bit_of_each_byte: u64 = 0x0101_0101_0101_0101

pub fn Tally.of(sets: [SkillSet]) -> Tally {
  claim result.describes(sets)

  var having: [Size; max_skills] = [0; max_skills], start = 0
  while start < sets.size {
    end = min(start + block_size, sets.size)
    counters = count_block(sets[start..end])
    for skill in 0..max_skills {
      having[skill] += Int(counter(counters[skill % 8], skill / 8))
    }

    start = end
  }

  Tally { total: sets.size, having }
}

// Counts all the skills at once, in one-byte counters. Byte b of word w counts skill 8 * b + w, so
// a set takes a shift, a mask and an add on each of the eight words, which fit in vector registers.
simd fn count_block(sets: [SkillSet]) -> [u64; 8] {
  require sets.size <= block_size
  claim every skill in 0..max_skills {
    counter(result[skill % 8], skill / 8) == count_having(sets, skill)
  }

  var counters = [u64(0); 8]
  for at, set in sets {
    invariant every skill in 0..max_skills {
      counter(counters[skill % 8], skill / 8) == count_having(sets[..at], skill)
    }

    spec before = counters
    for word in 0..8 {
      invariant every other in 0..8 {
        counters[other]
          == if other < word { counted(before[other], set, other) } else { before[other] }
      }

      counters[word] = counted(counters[word], set, word)
    }

    prove every skill in 0..max_skills {
      counter(counters[skill % 8], skill / 8) == count_having(sets[..at + 1], skill)
    } by {
      prove every byte in 0..5 {
        counter(before[skill % 8], byte) == count_having(sets[..at], 8 * byte + skill % 8)
      }

      counts_one_set(before[skill % 8], set, skill % 8, skill / 8)
    }
  }

  counters
}

// The add has no overflow check, so that it can be vectorized. No byte fills within a block.
inline fn counted(counters: u64, set: SkillSet, word: Int) -> u64 {
  require 0 <= word < 8

  counters +% ((set >> word) & low_bit_of_each_byte)
}

proof fn counts_one_set(counters: u64, set: SkillSet, word: Int, byte: Int) {
  require 0 <= word < 8, 0 <= byte < 5
  require every each in 0..5 { counter(counters, each) < 255 }

  claim counter(counted(counters, set, word), byte)
    == counter(counters, byte) + Int(has(set, 8 * byte + word)) by bits
}

inline fn counter(word: u64, byte: Int) -> u64 {
  require 0 <= byte < 8

  (word >> (8 * byte)) & 0xff
}

// Takes away the tally of some of the same sets.
pub fn Tally.without(self, part: Tally) -> Tally {
  claim result.total == @total - part.total
  claim every skill in 0..max_skills { result.having[skill] == @having[skill] - part.having[skill] }

  var having = copy @having
  for skill in 0..max_skills { having[skill] -= part.having[skill] }
  Tally { total: @total - part.total, having }
}

// A skill is open while some of the sets have it and some don't.
pub fn Tally.is_open(self, skill: Skill) -> Bool { 0 < @having[skill] < @total }

// Returns the skill that splits the sets most evenly, or the earliest of those that tie.
pub fn Tally.best_question(self) -> Skill? {
  claim (result is none) == every skill in 0..max_skills { not @is_open(skill) }
  claim if result is some(best) { @is_open(best) }
  claim if result is some(best) {
    every skill in 0..max_skills { @most_left_by(best) <= @most_left_by(skill) }
  }

  claim if result is some(best) {
    every skill in 0..best { @most_left_by(best) < @most_left_by(skill) }
  }

  var best: Skill? = none, best_split = 0
  for skill in 0..max_skills {
    invariant if best is some(chosen) {
      best_split > 0 and best_split == @total - @most_left_by(chosen)
    } else {
      best_split == 0
    }

    smaller_side = min(@having[skill], @total - @having[skill])
    if smaller_side > best_split { (best, best_split) = (skill, smaller_side) }
  }

  best
}

// How many sets are left after asking about this skill, if the verdict goes the worse way.
pub spec fn Tally.most_left_by(self, skill: Skill) -> Int {
  max(@having[skill], @total - @having[skill])
}
