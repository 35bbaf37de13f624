fn plain_counts(words: [u16]) -> List<Int> {
  List.filled_by(word_bits, bit => words.count(word => (word >> bit) & 1 == 1))
}

// The words that follow each run all match, so it would show if any were counted.
fn expect_plain_count(runs: [List<u16>], pattern: Pattern) {
  var counter = Counter.new(), all_matches = List<u16>()
  for words in runs {
    matches =
      words.filter(word => word & pattern.known == pattern.known and word & pattern.lacked == 0)
    padded = words + [pattern.known; row_size]
    expect counter.add_run(padded, Summary.of(words), pattern) == matches.size
    all_matches.extend(matches)
  }

  expect counter.totals()[..] == plain_counts(all_matches)
}

test "it counts as a plain filter does" (runs: List<List<u16>>, known: u16, bits: List<u8>) {
  var asked: u16 = 0
  for bit in bits.first_items(3) { asked |= u16(1) << (bit % 16) }
  pattern = Pattern { known: asked & known, lacked: asked & ~known }
  expect_plain_count(runs + runs.map(words => words.sorted()), pattern)
}

test "a full counter doesn't spill into the next one" {
  size = each(1, 15, 16, 17, 31, 32, 33, 239, 240, 241, 479, 480, 481, 1000, 1023, 1024, 1025)
  words = List.filled(size, each(u16.max_value(), 0x55af)) + [u16(0)]
  expect_plain_count([words, words], Pattern { known: 1 })
}

test "a run can have every word" {
  pattern = each(Pattern {}, Pattern { known: 1, lacked: 0x8000 }, Pattern { known: 0x4040 })
  expect_plain_count([List.filled_by(1 << 16, n => u16(n))], pattern)
}
