// Holds every consistent skill set, and counts those that pass a filter.
//
// The sets are bit masks in ascending order, so long runs of them differ only in their low 16 bits.
// Each set has its own word for those, and the high bits are held once, as the head of the run.
part proofs/counting, proofs/listing

import masks
import ./census { Census, counts_every_set }
import ./consistent { lists_consistent, set_count }
import ./implications { Implications }
import ./layout { Layout }
import ./skills { Skill, SkillSet, fits, has, max_skills }
import ./tally { Tally, count_having }
import ./ways { Settled, Ways, all_ways }
import ./words { Counter, Pattern, Summary, row_size, word_bits }

const head_bits = max_skills - word_bits
const page_size = 64
const prefetch_distance = 3  // in runs

pub data TooMany {}

// A set passes if it has just the `known` ones of the skills that were `asked` about.
pub data Filter { asked: SkillSet = 0, known: SkillSet = 0 }

pub fn Filter.allows(self, set: SkillSet) -> Bool { set & @asked == @known }

pub spec fn Filter.passing(self, sets: [SkillSet]) -> List<SkillSet> {
  sets.filter(set => @allows(set))
}

pub spec fn Filter.is_valid(self) -> Bool { @known & ~@asked == 0 and fits(@asked) }

// A run's words begin at `start`. Many runs have the same `summary`, which is a position.
type Run { start: Size, summary: u32 }

// The heads of 64 runs in a row. Each of them has the bits `in_all`, and none outside `in_any`.
type Page { in_all: u32, in_any: u32 }

pub type Catalog {
  layout: Layout,
  words: List<u16>,
  runs: List<Run>,
  heads: List<u32>,
  pages: List<Page>,
  summaries: List<Summary>,
}
  where heads.size == runs.size and every run in runs {
    run.summary < summaries.size
      and run.start + summaries[run.summary].size <= words.size - row_size
  }
  claim are_pages_of(@pages, @heads)
  claim every run in @runs { is_stored(run, @summaries, @words) }

// Every set, as a whole mask.
pub spec fn Catalog.sets(self) -> List<SkillSet> {
  opaque
  @masks(@runs.size).map(mask => @layout.set(mask))
}

// The masks in the first `run_count` runs, with each skill at the bit that the layout gives it.
spec fn Catalog.masks(self, run_count: Int) -> List<u64> {
  require 0 <= run_count <= @runs.size

  if run_count == 0 { return [] }
  @masks(run_count - 1) + run_masks(@heads[run_count - 1], @words_of(@runs[run_count - 1]))
}

spec fn run_masks(head: u32, words: [u16]) -> List<u64> {
  words.map(word => u64(head) << word_bits | u64(word))
}

spec fn Catalog.words_of(self, run: Run) -> [u16] {
  require run.summary < @summaries.size, run.start + @summaries[run.summary].size <= @words.size

  @words[run.start..run.start + @summaries[run.summary].size]
}

// The run's words are those that its summary describes.
spec fn is_stored(run: Run, summaries: [Summary], words: [u16]) -> Bool {
  run.summary < summaries.size
    and run.start + summaries[run.summary].size <= words.size
    and words[run.start..run.start + summaries[run.summary].size] == summaries[run.summary].words
}

spec fn are_pages_of(pages: [Page], heads: [u32]) -> Bool {
  heads.size <= pages.size * page_size
    and every at, head in heads { pages[at / page_size].bounds(head) }
}

spec fn Page.bounds(self, head: u32) -> Bool { @in_all & ~head == 0 and head & ~@in_any == 0 }

pub fn Catalog.of(prerequisites: [SkillSet], limit: Int) -> Catalog {
  require prerequisites.size <= max_skills, limit >= 1
  proved require every skill, needs in prerequisites { needs < skills.only(skill) }
  claim if succeeds { lists_consistent(result.sets(), prerequisites) }
  claim fails == (set_count(prerequisites) > limit)

  by_skill = Implications.of(prerequisites)
  var census = Census.new(by_skill)
  total = census.count(by_skill.all)
  proof counts_every_set(by_skill, prerequisites)
  if total > limit { fail TooMany {} }

  layout = Layout.choose(by_skill, edit census)
  implications = by_skill.arranged(layout)
  low = implications.all & 0xffff
  run_count = census.count(layout.set(implications.all & ~low))
  var runs = List<Run>(), heads = List<u32>(), summaries = List<Summary>()
  runs.reserve_exact(run_count)
  heads.reserve_exact(run_count)

  // A run's words depend only on what its head settles about the low skills, so most runs are
  // copied from an earlier one.
  var all_words = List.filled(total + row_size, u16(0)), end: Size = 0
  var first_runs = Map<Settled, Run>()
  spec head_ways = all_ways(implications, implications.all & ~low, Settled {})
  for head in Ways.new(implications, implications.all & ~low, Settled {}) {
    invariant heads.size == runs.size <= head_ways.size and end <= all_words.size
    invariant _rest.remaining() == head_ways[runs.size..]
    invariant every run in runs { is_stored(run, summaries, all_words[..end]) }
    invariant are_runs_of(implications, head_ways, heads, runs, summaries)
    invariant every given, run in first_runs {
      is_stored(run, summaries, all_words[..end])
        and summaries[run.summary].words == words_for(implications, given)
    }

    prove head == head_ways[runs.size]
    spec earlier = all_words[..end]
    given = head.within(low)
    start = end
    heads.push(u32(head.known >> word_bits))
    if first_runs.get(given) is some(first) {
      end += summaries[first.summary].size
      all_words.copy_items(first.start, start, end - start)
      prove all_words[..start] == earlier
      prove all_words[start..end] == summaries[first.summary].words
      runs.push(Run { ..first, start })
    } else {
      end += write_words(edit all_words[start..], implications, given)
      prove all_words[..start] == earlier
      prove all_words[start..end] == words_for(implications, given)
      run = Run { start, summary: u32(summaries.size) }
      summaries.push(Summary.of(all_words[start..end]))
      first_runs[given] = run
      runs.push(run)
    }
  }

  pages = pages_of(heads)
  prove every run in runs { is_stored(run, summaries, all_words) }
  catalog = Catalog { layout, words: all_words, runs, heads, pages, summaries }
  prove every set: SkillSet { catalog.sets().count_of(set) == Int(by_skill.allows(set)) } by {
    holds_each_set_once(catalog, by_skill, implications, set)
  }

  catalog
}

// Writes a run at the start of `out`, and returns its size.
fn write_words(edit out: [u16], implications: Implications, given: Settled) -> Size {
  claim result <= out.size and out[..result] == words_for(implications, given)

  low = implications.all & 0xffff
  spec low_ways = all_ways(implications, low, given)
  var size: Size = 0
  for way in Ways.new(implications, low, given) {
    invariant size <= low_ways.size and size <= out.size and _rest.remaining() == low_ways[size..]
    invariant every at in 0..size { out[at] == low_ways[at].known & low }

    out[size] = u16(way.known & low)
    size += 1
  }

  size
}

fn pages_of(heads: [u32]) -> List<Page> {
  claim are_pages_of(result, heads)

  var pages = List<Page>()
  for number in 0..heads.size.ceil_div(page_size) {
    pages.push(Page.of(heads[number * page_size..].first_items(page_size)))
  }

  pages
}

fn Page.of(heads: [u32]) -> Page {
  claim every head in heads { result.bounds(head) }

  var page = Page { in_all: u32.max_value(), in_any: 0 }
  for head in heads {
    page.in_all &= head
    page.in_any |= head
  }

  page
}

// Counts the sets that pass the filter.
pub simd fn Catalog.tally(self, filter: Filter) -> Tally {
  require skills.includes(filter.asked, filter.known), filter.asked < 1 << max_skills
  claim result.describes(filter.passing(@sets()))

  (all_asked, all_known) = (@layout.mask(filter.asked), @layout.mask(filter.known))
  (asked, known) = (u32(all_asked >> word_bits), u32(all_known >> word_bits))
  pattern = Pattern { known: u16(all_known & 0xffff), lacked: u16(all_asked & ~all_known & 0xffff) }

  spec by_bit = Filter { asked: all_asked, known: all_known }
  proof filter_moves(@layout, filter, by_bit)
  prove is_split(by_bit, asked, known, pattern) by bits

  var total: Size = 0, in_words = Counter.new(), in_heads = [0; head_bits]
  passing = @runs_that_pass(asked, known)
  spec var done = 0
  for at, number in passing {
    invariant done == if at == 0 { 0 } else { passing[at - 1] + 1 }
    invariant 0 <= done <= @runs.size
    invariant every count in in_heads { 0 <= count <= total }
    invariant total == @found(by_bit, done).size
    invariant every bit in 0..word_bits {
      in_words.count(bit) == count_having(@found(by_bit, done), bit)
    }

    invariant every bit in 0..head_bits {
      in_heads[bit] == count_having(@found(by_bit, done), word_bits + bit)
    }

    proof skip_runs(self, by_bit, asked, known, pattern, done, number)
    proof count_run(self, by_bit, asked, known, pattern, number)

    if at + prefetch_distance < passing.size {
      next = @runs[passing[at + prefetch_distance]]
      words.prefetch_run(@words[next.start..], @summaries[next.summary], pattern)
    }

    run = @runs[number]
    size = in_words.add_run(@words[run.start..], @summaries[run.summary], pattern)
    total += size
    head = u64(@heads[number])
    spec before = in_heads
    for bit in 0..head_bits {
      invariant every other in 0..head_bits {
        in_heads[other]
          == before[other] + if other < bit and has_bit(head, other) { size } else { 0 }
      }

      in_heads[bit] += if head & (u64(1) << bit) != 0 { size } else { 0 }
    }

    spec done = number + 1
  }

  proof skip_runs(self, by_bit, asked, known, pattern, done, @runs.size)
  proof found_sets(self, filter, by_bit)
  totals = in_words.totals()
  var having = [Size(0); max_skills]
  for skill, bit in @layout.bit_of {
    invariant every earlier in 0..skill {
      having[earlier] == count_having(@found(by_bit, @runs.size), @layout.bit_of[earlier])
    }

    having[skill] = if bit < word_bits { totals[bit] } else { in_heads[bit - word_bits] }
  }

  Tally { total, having }
}

simd fn Catalog.runs_that_pass(self, asked: u32, known: u32) -> List<u32> {
  proved require known & ~asked == 0
  claim lists_passing(result, @heads, asked, known, @heads.size)

  var found = List<u32>()
  for number, page in @pages {
    // Skipping a page loses nothing, since none of its heads can pass.
    invariant lists_passing(found, @heads, asked, known, number * page_size)

    prove every at in number * page_size..min((number + 1) * page_size, @heads.size) {
      if @heads[at] & asked == known {
        (known & ~page.in_any) | (asked & ~known & page.in_all) == 0
      }
    } by {
      page_may_pass(page, @heads[at], asked, known)
    }

    if (known & ~page.in_any) | (asked & ~known & page.in_all) != 0 { continue }

    first = number * page_size
    heads = @heads[first..min(first + page_size, @heads.size)]
    var passing: u64 = 0
    if heads.size == page_size {
      passing = masks.bitmask_x64(k => heads[k] & asked == known)
    } else {
      for k, head in heads {
        invariant every bit in 0..64 {
          has_bit(passing, bit) == (bit < k and heads[bit] & asked == known)
        }

        passing |= u64(head & asked == known) << k
      }
    }

    spec var from = 0
    while passing != 0 {
      invariant 0 <= from <= page_size and lists_passing(found, @heads, asked, known, first + from)
      invariant every k in 0..64 {
        has_bit(passing, k) == (from <= k < heads.size and @heads[first + k] & asked == known)
      }

      spec from = masks.first_set_bit(passing) + 1
      found.push(u32(first + masks.first_set_bit(passing)))
      passing = masks.clear_first_set_bit(passing)
    }
  }

  found
}
