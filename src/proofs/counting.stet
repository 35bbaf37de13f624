// Why counting heads and words apart, in just the runs that pass, counts the sets that pass.
part of catalog

// The masks in the first `run_count` runs that pass a filter on bits.
spec fn Catalog.found(self, by_bit: Filter, run_count: Int) -> List<u64> {
  opaque

  require 0 <= run_count <= @runs.size

  @masks(run_count).filter(mask => by_bit.allows(mask))
}

// The filter's high bits are `asked` and `known`, and its low bits are the `pattern`.
spec fn is_split(by_bit: Filter, asked: u32, known: u32, pattern: Pattern) -> Bool {
  by_bit.asked == u64(asked) << word_bits | u64(pattern.known | pattern.lacked)
    and by_bit.known == u64(known) << word_bits | u64(pattern.known)
    and known & ~asked == 0
    and pattern.known & pattern.lacked == 0
}

// The `numbers` are those of the heads before `end` that pass, in order.
spec fn lists_passing(numbers: [u32], heads: [u32], asked: u32, known: u32, end: Int) -> Bool {
  (every n in numbers { n < end and n < heads.size and heads[n] & asked == known })
    and (every j in 0..numbers.size {
      every i in 0..j { numbers[i] < numbers[j] }
    })
    and every at in 0..min(end, heads.size) {
      if heads[at] & asked == known {
        any n in numbers { n == at }
      }
    }
}

proof fn page_may_pass(page: Page, head: u32, asked: u32, known: u32) {
  require page.bounds(head), head & asked == known
  claim (known & ~page.in_any) | (asked & ~known & page.in_all) == 0 by bits
}

proof fn split_mask(
  by_bit: Filter,
  asked: u32,
  known: u32,
  pattern: Pattern,
  head: u32,
  word: u16,
) {
  require is_split(by_bit, asked, known, pattern)

  spec mask = u64(head) << word_bits | u64(word)
  claim by_bit.allows(mask)
    == (head & asked == known and word & (pattern.known | pattern.lacked) == pattern.known) by bits
  claim every bit in 0..word_bits { has(mask, bit) == has_bit(word, bit) } by bits
  claim every bit in 0..head_bits { has(mask, word_bits + bit) == has_bit(head, bit) } by bits
}

proof fn split_run(
  by_bit: Filter,
  asked: u32,
  known: u32,
  pattern: Pattern,
  head: u32,
  words: [u16],
  bit: Skill,
) {
  require is_split(by_bit, asked, known, pattern)
  decreases words.size

  spec found = run_masks(head, words).filter(mask => by_bit.allows(mask))
  claim found.size == if head & asked == known { pattern.count(words) } else { 0 }
  claim if head & asked == known {
    count_having(found, bit)
      == if bit < word_bits {
        pattern.count_with(words, bit)
      } else if has_bit(head, bit - word_bits) {
        found.size
      } else {
        0
      }
  }

  if words.size > 0 {
    last = words.size - 1
    split_run(by_bit, asked, known, pattern, head, words[..last], bit)
    split_mask(by_bit, asked, known, pattern, head, words[last])
    prove run_masks(head, words)
      == run_masks(head, words[..last]) + [u64(head) << word_bits | u64(words[last])]
  }
}

proof fn one_more_run(catalog: Catalog, by_bit: Filter, at: Int) {
  require 0 <= at < catalog.runs.size

  spec words = catalog.summaries[catalog.runs[at].summary].words
  claim catalog.found(by_bit, at + 1)
    == catalog.found(by_bit, at)
      + run_masks(catalog.heads[at], words).filter(mask => by_bit.allows(mask))
}

proof fn skip_runs(
  catalog: Catalog,
  by_bit: Filter,
  asked: u32,
  known: u32,
  pattern: Pattern,
  from: Int,
  to: Int,
) {
  require is_split(by_bit, asked, known, pattern), 0 <= from <= to <= catalog.runs.size
  require every at in from..to { catalog.heads[at] & asked != known }
  decreases to - from
  claim catalog.found(by_bit, to) == catalog.found(by_bit, from)

  if from < to {
    words = catalog.summaries[catalog.runs[to - 1].summary].words
    skip_runs(catalog, by_bit, asked, known, pattern, from, to - 1)
    split_run(by_bit, asked, known, pattern, catalog.heads[to - 1], words, 0)
  }
}

proof fn count_run(
  catalog: Catalog,
  by_bit: Filter,
  asked: u32,
  known: u32,
  pattern: Pattern,
  at: Int,
) {
  require is_split(by_bit, asked, known, pattern)
  require 0 <= at < catalog.runs.size, catalog.heads[at] & asked == known

  spec words = catalog.summaries[catalog.runs[at].summary].words
  spec before = catalog.found(by_bit, at)
  spec after = catalog.found(by_bit, at + 1)
  claim after.size == before.size + pattern.count(words)
  claim every bit in 0..word_bits {
    count_having(after, bit) == count_having(before, bit) + pattern.count_with(words, bit)
  } by {
    split_run(by_bit, asked, known, pattern, catalog.heads[at], words, bit)
  }

  claim every bit in 0..head_bits {
    count_having(after, word_bits + bit)
      == count_having(before, word_bits + bit)
        + if has_bit(catalog.heads[at], bit) { pattern.count(words) } else { 0 }
  } by {
    split_run(by_bit, asked, known, pattern, catalog.heads[at], words, word_bits + bit)
  }

  one_more_run(catalog, by_bit, at)
  split_run(by_bit, asked, known, pattern, catalog.heads[at], words, 0)
}

// `by_bit` is the filter, with each skill moved to its bit.
spec fn is_moved(layout: Layout, filter: Filter, by_bit: Filter) -> Bool {
  filter.is_valid() and fits(by_bit.asked) and fits(by_bit.known) and every bit in 0..max_skills {
    has(by_bit.asked, bit) == has(filter.asked, layout.skill_at[bit])
      and has(by_bit.known, bit) == has(filter.known, layout.skill_at[bit])
  }
}

proof fn filter_moves(layout: Layout, filter: Filter, by_bit: Filter) {
  require is_moved(layout, filter, by_bit)
  claim by_bit.is_valid()
}

pub proof fn allows_by_skill(filter: Filter, set: SkillSet) {
  require filter.is_valid()
  claim filter.allows(set) == every skill in 0..max_skills {
    if has(filter.asked, skill) { has(set, skill) == has(filter.known, skill) }
  } by bits
}

proof fn moved_filter_agrees(layout: Layout, filter: Filter, by_bit: Filter, mask: u64) {
  require is_moved(layout, filter, by_bit)
  claim filter.allows(layout.set(mask)) == by_bit.allows(mask)

  allows_by_skill(by_bit, mask)
}

proof fn moved_counts(layout: Layout, filter: Filter, by_bit: Filter, all: [u64], skill: Skill) {
  require is_moved(layout, filter, by_bit)
  decreases all.size

  spec sets = all.map(mask => layout.set(mask)).filter(set => filter.allows(set))
  spec found = all.filter(mask => by_bit.allows(mask))
  claim sets.size == found.size
  claim count_having(sets, skill) == count_having(found, layout.bit_of[skill])

  if all.size > 0 {
    last = all.size - 1
    moved_counts(layout, filter, by_bit, all[..last], skill)
    moved_filter_agrees(layout, filter, by_bit, all[last])
    prove all.map(mask => layout.set(mask))
      == all[..last].map(mask => layout.set(mask)) + [layout.set(all[last])]
  }
}

proof fn found_sets(catalog: Catalog, filter: Filter, by_bit: Filter) {
  require is_moved(catalog.layout, filter, by_bit)

  spec sets = catalog.sets().filter(set => filter.allows(set))
  spec found = catalog.found(by_bit, catalog.runs.size)
  claim sets.size == found.size
  claim every skill in 0..max_skills {
    count_having(sets, skill) == count_having(found, catalog.layout.bit_of[skill])
  } by {
    moved_counts(catalog.layout, filter, by_bit, catalog.masks(catalog.runs.size), skill)
  }

  moved_counts(catalog.layout, filter, by_bit, catalog.masks(catalog.runs.size), 0)
}
