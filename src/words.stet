// Filters runs of 16-bit words, a row of 32 at a time, and counts how many of those that match have
// each bit.
import masks

pub const word_bits = 16
pub const row_size = 32

// A section has as many rows as can be looked over in one vector.
const section_size = 32 * row_size

// A word matches if it has all the `known` bits, and none of the `lacked` ones.
pub data Pattern { known: u16 = 0, lacked: u16 = 0 }

inline fn Pattern.matches(self, word: u16) -> Bool { word & (@known | @lacked) == @known }

// These two are about some words that each have the bits `in_all`, and none outside `in_any`.
inline fn Pattern.matches_all(self, in_all: u16, in_any: u16) -> Bool {
  (@known & ~in_all) | (@lacked & in_any) == 0
}

inline fn Pattern.matches_none(self, in_all: u16, in_any: u16) -> Bool {
  (@known & ~in_any) | (@lacked & in_all) != 0
}

// The bits that all and any of the words have, in each row. Nothing matches a row that isn't there,
// except the pattern that asks for nothing.
type Section { in_all: [u16; 32] = [0xffff; 32], in_any: [u16; 32] = [0; 32] }

// Returns a bit for each row that's worth reading.
inline fn Section.rows_for(self, pattern: Pattern) -> u64 {
  masks.bitmask_x32(row => not pattern.matches_none(@in_all[row], @in_any[row]))
}

// Of a run's `size` words, `having[bit]` have that bit.
pub type Summary {
  pub readonly size: u32,
  having: [u32; word_bits],
  in_all: u16,
  in_any: u16,
  sections: List<Section>,
}

pub simd fn Summary.of(words: [u16]) -> Summary {
  var sections = List.filled(words.size.ceil_div(section_size), Section {})
  var in_all = u16.max_value(), in_any: u16 = 0, counter = Counter {}
  for start in 0..words.size by row_size {
    listed = words[start..].first_items(row_size)
    var row = [u16(0); row_size], row_all = u16.max_value(), row_any: u16 = 0
    for k, word in listed {
      row[k] = word
      row_all &= word
      row_any |= word
    }

    edit section = sections[start / section_size]
    number = start % section_size / row_size
    (section.in_all[number], section.in_any[number]) = (row_all, row_any)
    (in_all, in_any) = (in_all & row_all, in_any | row_any)
    _ = counter.add_row(row, listed.size, Pattern {})
  }

  var having = [u32(0); word_bits]
  for bit, count in counter.totals() { having[bit] = u32(count) }
  Summary { size: u32(words.size), having, in_all, in_any, sections }
}

// Starts to load the first rows that `add_run` will read, since they're seldom in the cache.
pub inline fn prefetch_run(words: [u16], summary: Summary, pattern: Pattern) {
  if pattern.matches_all(summary.in_all, summary.in_any) { return }

  var rows = summary.sections[0].rows_for(pattern)
  while rows != 0 {
    words.prefetch(masks.first_set_bit(rows) * row_size)
    rows = masks.clear_first_set_bit(rows)
  }
}

// The latest `rows` rows are counted in four bits, and added to `having` before those would carry.
// In each lane of `nibbles[r]`, nibble n counts bit 4 * n + r.
pub type Counter {
  nibbles: [[u16; row_size]; 4] = [[0; row_size]; 4],
  rows: Int = 0,
  having: [Int; word_bits] = [0; word_bits],
}
  claim 0 <= @rows < 15
  claim every r in 0..4 {
    every k in 0..row_size { @nibbles[r][k] <= @rows * 0x1111 }
  }

pub inline fn Counter.new() -> Counter { Counter {} }

// Counts the bits of the matches in the run at the start of `words`, and returns how many matched.
// Rows are read whole, so `words` has to go on to the end of the run's last one.
pub inline fn Counter.add_run(edit self, words: [u16], summary: Summary, pattern: Pattern) -> Size {
  if pattern.matches_all(summary.in_all, summary.in_any) {
    for bit in 0..word_bits { @having[bit] += summary.having[bit] }
    return summary.size
  }

  var matches = 0
  for number, section in summary.sections {
    var rows = section.rows_for(pattern)
    while rows != 0 {
      start = number * section_size + masks.first_set_bit(rows) * row_size
      rows = masks.clear_first_set_bit(rows)
      size = min(summary.size - start, row_size)
      matches += @add_row(words[start..start + row_size], size, pattern)
    }
  }

  matches
}

// Only the first `size` words of the row belong to the run.
inline fn Counter.add_row(edit self, row: [u16], size: Size, pattern: Pattern) -> Size {
  require row.size == row_size, size <= row_size

  // The add has no overflow check, which would take a fifth of the program's time. Counter's claims
  // say why it can't overflow.
  for k in 0..row_size {
    invariant every r in 0..4 {
      every lane in 0..row_size { @nibbles[r][lane] <= (@rows + Int(lane < k)) * 0x1111 }
    }

    word = if pattern.matches(row[k]) & (i16(k) < i16(size)) { row[k] } else { 0 }
    for r in 0..4 { @nibbles[r][k] +%= (word >> r) & 0x1111 }
  }

  @rows += 1
  if @rows == 15 {
    add_nibbles(edit @having, @nibbles)
    (@nibbles, @rows) = ([[0; row_size]; 4], 0)
  }

  masks.bitmask_x32(k => pattern.matches(row[k]) & (i16(k) < i16(size))).count_ones()
}

inline fn add_nibbles(edit having: [Int; word_bits], nibbles: [[u16; row_size]; 4]) {
  for bit in 0..word_bits {
    var sum: u16 = 0
    for k in 0..row_size { sum += (nibbles[bit % 4][k] >> (bit / 4 * 4)) & 0xf }
    having[bit] += sum
  }
}

// Returns how many of the words that matched have each bit.
pub inline fn Counter.totals(self) -> [Int; word_bits] {
  var having = copy @having
  add_nibbles(edit having, @nibbles)
  having
}
