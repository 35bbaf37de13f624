fn plain_counts(words: [u16]) -> List<u32> {
  List.filled_by(word_bits, bit => u32(words.count(word => (word >> bit) & 1 == 1)))
}

// The words that follow the run all match, so it would show if any were counted.
fn expect_plain_count(words: [u16], pattern: Pattern) {
  matches = words.filter(word => word & pattern.asked == pattern.known)
  var having = [u32(0); word_bits]
  size = count_run(words + [pattern.known; lanes], Summary.of(words), pattern, edit having)
  expect size == u32(matches.size) and having[..] == plain_counts(matches)
}

test "it counts as a plain filter does" (words: List<u16>, known: u16, bits: List<u8>) {
  var asked: u16 = 0
  for bit in bits.first_items(3) { asked |= u16(1) << (bit % 16) }
  expect_plain_count(words, Pattern { asked, known: known & asked })
}

test "a full counter doesn't spill into the next one" {
  size = each(1, 15, 16, 17, 239, 240, 241, 480, 1000)
  words = List.filled(size, each(u16.max_value(), 0x55af)) + [u16(0)]
  expect_plain_count(words, Pattern { asked: 1, known: 1 })
}

test "a run can have every word" {
  expect_plain_count(List.filled_by(1 << 16, n => u16(n)), Pattern { asked: 0x8001, known: 1 })
}
