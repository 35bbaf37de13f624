// Why the rows that are skipped, and the four-bit counters, give the counts of a plain filter.
part of words

// The word has the bits `in_all`, and none outside `in_any`.
spec fn is_between(word: u16, in_all: u16, in_any: u16) -> Bool {
  in_all & ~word == 0 and word & ~in_any == 0
}

// The word is within the bounds of the row that has position `at`.
spec fn is_in_row(word: u16, sections: [Section], at: Int) -> Bool {
  row = at % section_size / row_size
  0 <= at < sections.size * section_size
    and is_between(
      word,
      sections[at / section_size].in_all[row],
      sections[at / section_size].in_any[row],
    )
}

proof fn bounds_decide(pattern: Pattern, word: u16, in_all: u16, in_any: u16) {
  require pattern.known & pattern.lacked == 0, is_between(word, in_all, in_any)
  claim if pattern.matches_all(in_all, in_any) { pattern.matches(word) } by bits
  claim if pattern.matches_none(in_all, in_any) { not pattern.matches(word) } by bits
}

proof fn all_match(pattern: Pattern, words: [u16], in_all: u16, in_any: u16) {
  require pattern.known & pattern.lacked == 0, pattern.matches_all(in_all, in_any)
  require every word in words { is_between(word, in_all, in_any) }
  claim pattern.count(words) == words.size
  claim every bit in 0..word_bits {
    pattern.count_with(words, bit) == Pattern {}.count_with(words, bit)
  }
}

proof fn counts_go_on(pattern: Pattern, words: [u16], from: Int, to: Int) {
  require 0 <= from <= to <= words.size
  claim pattern.count(words[..to]) == pattern.count(words[..from]) + pattern.count(words[from..to])
  claim every bit in 0..word_bits {
    pattern.count_with(words[..to], bit)
      == pattern.count_with(words[..from], bit) + pattern.count_with(words[from..to], bit)
  }
}

proof fn counts_skip(pattern: Pattern, words: [u16], from: Int, to: Int) {
  require 0 <= from <= to <= words.size, every at in from..to { not pattern.matches(words[at]) }
  claim pattern.count(words[..to]) == pattern.count(words[..from])
  claim every bit in 0..word_bits {
    pattern.count_with(words[..to], bit) == pattern.count_with(words[..from], bit)
  }
}

spec fn nibble(lane: u16, n: Int) -> Int {
  require 0 <= n < 4

  (lane >> (n * 4)) & 0xf
}

spec fn nibble_sum(lanes: [u16], n: Int) -> Int {
  require 0 <= n < 4

  lanes.sum(lane => nibble(lane, n))
}

// What a lane is given to count.
spec fn Pattern.kept(self, row: [u16], size: Int, k: Int) -> u16 {
  require 0 <= k < row.size

  if k < size and @matches(row[k]) { row[k] } else { 0 }
}

spec fn counted(lane: u16, word: u16, r: Int) -> u16 {
  require 0 <= r < 4

  lane +% ((word >> r) & 0x1111)
}

// No nibble is full, so none carries into the next.
proof fn word_is_counted(lane: u16, word: u16, bit: Int) {
  require 0 <= bit < word_bits, every n in 0..4 { nibble(lane, n) < 15 }
  claim nibble(counted(lane, word, bit % 4), bit / 4)
    == nibble(lane, bit / 4) + Int(has_bit(word, bit)) by bits
}

proof fn row_is_counted(
  before: [[u16; row_size]; 4],
  after: [[u16; row_size]; 4],
  rows: Int,
  row: [u16],
  size: Int,
  pattern: Pattern,
  bit: Int,
) {
  require 0 <= size <= row.size == row_size, 0 <= bit < word_bits, rows < 15
  require every other in 0..word_bits {
    every lane in before[other % 4] { nibble(lane, other / 4) <= rows }
  }

  require every k in 0..row_size {
    after[bit % 4][k] == counted(before[bit % 4][k], pattern.kept(row, size, k), bit % 4)
  }

  claim nibble_sum(after[bit % 4], bit / 4)
    == nibble_sum(before[bit % 4], bit / 4) + pattern.count_with(row[..size], bit)
  claim every lane in after[bit % 4] { nibble(lane, bit / 4) <= rows + 1 }

  (r, n) = (bit % 4, bit / 4)
  prove every k in 0..row_size {
    nibble(after[r][k], n)
      == nibble(before[r][k], n)
        + Int(k < size and pattern.matches(row[k]) and has_bit(row[k], bit))
  } by {
    word_is_counted(before[r][k], pattern.kept(row, size, k), bit)
  }

  lanes_add_up(before[r], after[r], row[..size], pattern, bit)
}

proof fn lanes_add_up(before: [u16], after: [u16], words: [u16], pattern: Pattern, bit: Int) {
  require 0 <= bit < word_bits, words.size <= before.size == after.size
  require every k in 0..after.size {
    nibble(after[k], bit / 4)
      == nibble(before[k], bit / 4)
        + Int(k < words.size and pattern.matches(words[k]) and has_bit(words[k], bit))
  }

  claim nibble_sum(after, bit / 4) == nibble_sum(before, bit / 4) + pattern.count_with(words, bit)

  if after.size > 0 {
    last = after.size - 1
    lanes_add_up(before[..last], after[..last], words[..min(last, words.size)], pattern, bit)
  }
}

proof fn ones_are_matches(pattern: Pattern, words: [u16], mask: u32) {
  require words.size <= 32
  require every k in 0..32 {
    has_bit(mask, k) == (k < words.size and pattern.matches(words[k]))
  }

  decreases words.size
  claim mask.count_ones() == pattern.count(words)

  if words.size > 0 {
    last = words.size - 1
    rest = mask & ~(u32(1) << last)
    one_less(mask, last)
    ones_are_matches(pattern, words[..last], rest)
  }
}

proof fn one_less(mask: u32, bit: Int) {
  require 0 <= bit < 32

  spec rest = mask & ~(u32(1) << bit)
  claim mask.count_ones() == rest.count_ones() + Int(has_bit(mask, bit)) by bits
  claim every k in 0..32 { has_bit(rest, k) == (k != bit and has_bit(mask, k)) } by bits
}
