// Filters a run of 16-bit words, sixteen at a time, and counts how many of them have each bit.

pub const word_bits = 16
pub const lanes = 16
const block_size = 15 * lanes

// A word matches if it has just the `known` ones of the `asked` bits.
pub data Pattern { asked: u16, known: u16 }

// Of `size` words, `having[bit]` have that bit. Each has the bits `in_all`, and none outside
// `in_any`.
pub data Summary { size: u32, in_all: u16, in_any: u16, having: [u32; word_bits] }

pub simd fn Summary.of(words: [u16]) -> Summary {
  var in_all = u16.max_value(), in_any: u16 = 0, having = [u32(0); word_bits]
  for word in words {
    in_all &= word
    in_any |= word
  }

  size =
    count_matches(words + [u16(0); lanes], words.size, Pattern { asked: 0, known: 0 }, edit having)
  Summary { size, in_all, in_any, having }
}

pub inline fn count_run(
  words: [u16],
  summary: Summary,
  pattern: Pattern,
  edit having: [u32; word_bits],
) -> u32 {
  lacked = pattern.asked & ~pattern.known
  if (pattern.known & ~summary.in_any) | (lacked & summary.in_all) != 0 { return 0 }
  if (pattern.known & ~summary.in_all) | (lacked & summary.in_any) != 0 {
    return count_matches(words, summary.size, pattern, edit having)
  }

  for bit in 0..word_bits { having[bit] +%= summary.having[bit] }
  summary.size
}

// Counts the matches among the first `size` words, and adds their bits to `having`. It may read on
// past them to fill a vector, so there must be `lanes` more.
inline fn count_matches(
  words: [u16],
  size: Size,
  pattern: Pattern,
  edit having: [u32; word_bits],
) -> u32 {
  require size <= words.size - lanes

  var matches: u32 = 0
  for start in 0..size by block_size {
    block = words[start..]
    end = min(block_size, size - start)

    // Nibble n of a lane in row r counts bit 4 * n + r. No nibble fills within a block.
    var counters = [[u16(0); lanes]; 4], found = [u16(0); lanes]
    for at in 0..end by lanes {
      row = block[at..at + lanes]
      left = i16(end - at)
      for k in 0..lanes {
        is_match = (row[k] & pattern.asked == pattern.known) & (i16(k) < left)
        found[k] +%= u16(is_match)
        word = if is_match { row[k] } else { 0 }
        for r in 0..4 { counters[r][k] +%= (word >> r) & 0x1111 }
      }
    }

    var in_block: u16 = 0
    for k in 0..lanes { in_block +%= found[k] }
    if in_block == 0 { continue }
    matches += in_block

    // A block's count fits in a byte, so each of these sums holds two.
    for bit in 0..8 {
      var sum: u16 = 0
      for k in 0..lanes { sum +%= (counters[bit % 4][k] >> (bit / 4 * 4)) & 0x0f0f }
      having[bit] +%= u32(sum & 0xff)
      having[bit + 8] +%= u32(sum >> 8)
    }
  }

  matches
}
