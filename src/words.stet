// Filters runs of 16-bit words, a row of 32 at a time, and counts how many of those that match have
// each bit.
part proofs/words

import masks

pub const word_bits = 16
pub const row_size = 32

// A section has as many rows as can be looked over in one vector.
const section_size = 32 * row_size

// A word matches if it has all the `known` bits, and none of the `lacked` ones.
pub data Pattern { known: u16 = 0, lacked: u16 = 0 }

inline fn Pattern.matches(self, word: u16) -> Bool { word & (@known | @lacked) == @known }

pub spec fn Pattern.count(self, words: [u16]) -> Int {
  words.count(word => word & (@known | @lacked) == @known)
}

// How many of the words that match have this bit.
pub spec fn Pattern.count_with(self, words: [u16], bit: Int) -> Int {
  words.count(word => word & (@known | @lacked) == @known and has_bit(word, bit))
}

// These two are about some words that each have the bits `in_all`, and none outside `in_any`.
inline fn Pattern.matches_all(self, in_all: u16, in_any: u16) -> Bool {
  (@known & ~in_all) | (@lacked & in_any) == 0
}

inline fn Pattern.matches_none(self, in_all: u16, in_any: u16) -> Bool {
  (@known & ~in_any) | (@lacked & in_all) != 0
}

// The bits that all and any of the words have, in each row. Nothing matches a row that isn't there,
// except the pattern that asks for nothing.
type Section { in_all: [u16; 32] = [0xffff; 32], in_any: [u16; 32] = [0; 32] }

// Returns a bit for each row that's worth reading.
inline fn Section.rows_for(self, pattern: Pattern) -> u64 {
  claim every row in 0..64 {
    has_bit(result, row) == (row < 32 and not pattern.matches_none(@in_all[row], @in_any[row]))
  }

  masks.bitmask_x32(row => not pattern.matches_none(@in_all[row], @in_any[row]))
}

// Of a run's `size` words, `having[bit]` have that bit.
pub type Summary {
  pub readonly size: u32,
  having: [u32; word_bits],
  in_all: u16,
  in_any: u16,
  sections: List<Section>,
  pub readonly words: ProofOnly<List<u16>>,
}
  claim @size == @words.size and @size <= @sections.size * section_size
  claim every bit in 0..word_bits { @having[bit] == Pattern {}.count_with(@words, bit) }
  claim every word in @words { is_between(word, @in_all, @in_any) }
  claim every at, word in @words { is_in_row(word, @sections, at) }

pub simd fn Summary.of(words: [u16]) -> Summary {
  claim result.words == words

  var sections = List.filled(words.size.ceil_div(section_size), Section {})
  var in_all = u16.max_value(), in_any: u16 = 0, counter = Counter.new()
  for number in 0..words.size.ceil_div(row_size) {
    spec done = words[..min(number * row_size, words.size)]

    invariant every bit in 0..word_bits { counter.count(bit) == Pattern {}.count_with(done, bit) }
    invariant every word in done { is_between(word, in_all, in_any) }
    invariant every at, word in done { is_in_row(word, sections, at) }

    start = number * row_size
    listed = words[start..].first_items(row_size)
    var row = [u16(0); row_size], row_all = u16.max_value(), row_any: u16 = 0
    for k, word in listed {
      invariant every earlier in 0..k {
        row[earlier] == listed[earlier] and is_between(listed[earlier], row_all, row_any)
      }

      row[k] = word
      row_all &= word
      row_any |= word
    }

    edit section = sections[number / 32]
    (section.in_all[number % 32], section.in_any[number % 32]) = (row_all, row_any)
    (in_all, in_any) = (in_all & row_all, in_any | row_any)
    _ = counter.add_row(row, listed.size, Pattern {})
    proof counts_go_on(Pattern {}, words, start, start + listed.size)
  }

  var having = [u32(0); word_bits]
  for bit, count in counter.totals() { having[bit] = u32(count) }
  Summary { size: u32(words.size), having, in_all, in_any, sections, words: proof_only(words) }
}

// Starts to load the first rows that `add_run` will read, since they're seldom in the cache.
pub inline fn prefetch_run(words: [u16], summary: Summary, pattern: Pattern) {
  if pattern.matches_all(summary.in_all, summary.in_any) { return }

  var rows = summary.sections[0].rows_for(pattern)
  while rows != 0 {
    words.prefetch(masks.first_set_bit(rows) * row_size)
    rows = masks.clear_first_set_bit(rows)
  }
}

// The latest `rows` rows are counted in four bits, and added to `having` before those would carry.
// In each lane of `nibbles[r]`, nibble n counts bit 4 * n + r.
pub type Counter {
  nibbles: [[u16; row_size]; 4] = [[0; row_size]; 4],
  rows: Int = 0,
  having: [Int; word_bits] = [0; word_bits],
}
  claim 0 <= @rows < 15
  claim every bit in 0..word_bits {
    every lane in @nibbles[bit % 4] { nibble(lane, bit / 4) <= @rows }
  }

// How many of the words that have matched so far have this bit.
pub spec fn Counter.count(self, bit: Int) -> Int {
  require 0 <= bit < word_bits

  @having[bit] + nibble_sum(@nibbles[bit % 4], bit / 4)
}

pub inline fn Counter.new() -> Counter {
  claim every bit in 0..word_bits { result.count(bit) == 0 }

  Counter {}
}

// Counts the bits of the matches in the run at the start of `words`, and returns how many matched.
// Rows are read whole, so `words` has to go on to the end of the run's last one.
pub inline fn Counter.add_run(edit self, words: [u16], summary: Summary, pattern: Pattern) -> Size {
  spec run = summary.words
  proved require run.is_prefix_of(words) and pattern.known & pattern.lacked == 0
  claim result == pattern.count(run)
  claim every bit in 0..word_bits {
    @count(bit) == (old self).count(bit) + pattern.count_with(run, bit)
  }

  if pattern.matches_all(summary.in_all, summary.in_any) {
    proof all_match(pattern, run, summary.in_all, summary.in_any)
    for bit in 0..word_bits { @having[bit] += summary.having[bit] }
    return summary.size
  }

  var matches = 0
  spec var done = 0
  for number, section in summary.sections {
    // The first `done` words are counted, or were in rows that can't match.
    invariant done == min(number * section_size, run.size)
    invariant matches == pattern.count(run[..done])
    invariant every bit in 0..word_bits {
      @count(bit) == (old self).count(bit) + pattern.count_with(run[..done], bit)
    }

    spec first = number * section_size
    spec end = min(first + section_size, run.size)
    var rows = section.rows_for(pattern)
    prove every at in done..end {
      if pattern.matches(run[at]) { has_bit(rows, (at - first) / row_size) }
    } by {
      spec row = (at - first) / row_size
      bounds_decide(pattern, run[at], section.in_all[row], section.in_any[row])
    }

    while rows != 0 {
      invariant min(first, run.size) <= done <= end
      invariant every row in 0..64 {
        if has_bit(rows, row) { row < 32 and done <= first + row * row_size }
      }

      invariant every at in done..end {
        if pattern.matches(run[at]) { has_bit(rows, (at - first) / row_size) }
      }

      invariant matches == pattern.count(run[..done])
      invariant every bit in 0..word_bits {
        @count(bit) == (old self).count(bit) + pattern.count_with(run[..done], bit)
      }

      start = number * section_size + masks.first_set_bit(rows) * row_size
      rows = masks.clear_first_set_bit(rows)
      size = min(summary.size - start, row_size)
      matches += @add_row(words[start..start + row_size], size, pattern)
      proof counts_skip(pattern, run, done, start)
      proof counts_go_on(pattern, run, start, start + size)
      spec done = start + size
    }

    proof counts_skip(pattern, run, done, end)
    spec done = end
  }

  matches
}

// Only the first `size` words of the row belong to the run.
inline fn Counter.add_row(edit self, row: [u16], size: Size, pattern: Pattern) -> Size {
  require row.size == row_size, size <= row_size
  claim result == pattern.count(row[..size])
  claim every bit in 0..word_bits {
    @count(bit) == (old self).count(bit) + pattern.count_with(row[..size], bit)
  }

  // The add has no overflow check, which would take a fifth of the program's time. Counter's claims
  // say why it can't overflow.
  for k in 0..row_size {
    invariant every r in 0..4 {
      every lane in 0..row_size {
        @nibbles[r][lane]
          == if lane < k {
            counted((old @nibbles)[r][lane], pattern.kept(row, size, lane), r)
          } else {
            (old @nibbles)[r][lane]
          }
      }
    }

    word = if pattern.matches(row[k]) & (i16(k) < i16(size)) { row[k] } else { 0 }
    for r in 0..4 { @nibbles[r][k] +%= (word >> r) & 0x1111 }
  }

  prove every bit in 0..word_bits {
    nibble_sum(@nibbles[bit % 4], bit / 4)
        == nibble_sum((old @nibbles)[bit % 4], bit / 4) + pattern.count_with(row[..size], bit)
      and every lane in @nibbles[bit % 4] { nibble(lane, bit / 4) <= @rows + 1 }
  } by {
    row_is_counted(old @nibbles, @nibbles, @rows, row, size, pattern, bit)
  }

  @rows += 1
  if @rows == 15 {
    add_nibbles(edit @having, @nibbles)
    (@nibbles, @rows) = ([[0; row_size]; 4], 0)
  }

  matching = masks.bitmask_x32(k => pattern.matches(row[k]) & (i16(k) < i16(size)))
  proof ones_are_matches(pattern, row[..size], matching)
  matching.count_ones()
}

inline fn add_nibbles(edit having: [Int; word_bits], nibbles: [[u16; row_size]; 4]) {
  claim every bit in 0..word_bits {
    having[bit] == (old having)[bit] + nibble_sum(nibbles[bit % 4], bit / 4)
  }

  for bit in 0..word_bits {
    var sum: u16 = 0
    for k in 0..row_size {
      invariant sum == nibble_sum(nibbles[bit % 4][..k], bit / 4)

      sum += (nibbles[bit % 4][k] >> (bit / 4 * 4)) & 0xf
    }

    having[bit] += sum
  }
}

// Returns how many of the words that matched have each bit.
pub inline fn Counter.totals(self) -> [Int; word_bits] {
  claim every bit in 0..word_bits { result[bit] == @count(bit) }

  var having = copy @having
  add_nibbles(edit having, @nibbles)
  having
}
