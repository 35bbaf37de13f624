// Holds every consistent skill set, and counts those that pass a filter.
//
// The sets are bit masks in ascending order, so long runs of them differ only in their low 16 bits.
// Each set has its own word for those, and the high bits are held once, as the head of the run.
import masks
import ./census { Census }
import ./consistent { TooMany }
import ./implications { Implications, Settled }
import ./layout { Layout }
import ./skills { SkillSet, max_skills }
import ./tally { Tally }
import ./words { Counter, Pattern, Summary, row_size, word_bits }

const head_bits = max_skills - word_bits
const page_size = 64
const prefetch_distance = 3  // in runs

// A set passes if it has just the `known` ones of the skills that were `asked` about.
pub data Filter { asked: SkillSet = 0, known: SkillSet = 0 }

pub fn Filter.allows(self, set: SkillSet) -> Bool { set & @asked == @known }

// A run's words begin at `start`. Many runs have the same `summary`, which is a position.
type Run { start: Size, summary: u32 }

// The heads of 64 runs in a row. Each of them has the bits `in_all`, and none outside `in_any`.
type Page { in_all: u32, in_any: u32 }

pub type Catalog {
  layout: Layout,
  words: List<u16>,
  runs: List<Run>,
  heads: List<u32>,
  pages: List<Page>,
  summaries: List<Summary>,
}
  where heads.size == runs.size and every run in runs {
    run.summary < summaries.size
      and run.start + summaries[run.summary].size <= words.size - row_size
  }
  tested claim @pages == @heads.chunks(page_size).map(page => Page.of(page))
  tested claim @runs.size > 0
  tested claim every run in @runs {
    @words_of(run).size > 0 and @summaries[run.summary] == Summary.of(@words_of(run))
  }

// Every set, as a whole mask.
pub spec fn Catalog.sets(self) -> List<SkillSet> {
  range_list(0, @runs.size).flat_map(
    at => @words_of(@runs[at]).map(word => @layout.set(u64(@heads[at]) << word_bits | u64(word)))
  )
}

pub fn Catalog.of(prerequisites: [SkillSet], limit: Int) -> Catalog {
  require prerequisites.size <= max_skills, limit >= 1
  require every skill, needs in prerequisites { needs < skills.only(skill) }
  tested claim if succeeds {
    result.sets().sorted() == consistent.all_sets(prerequisites, limit)
  }

  by_skill = Implications.of(prerequisites)
  var census = Census.new(by_skill)
  total = census.count(by_skill.all)
  if total > limit { fail TooMany {} }

  layout = Layout.choose(by_skill, edit census)
  implications = layout.arrange(by_skill)
  low = implications.all & 0xffff
  run_count = census.count(layout.set(implications.all & ~low))
  var runs = List<Run>(), heads = List<u32>(), summaries = List<Summary>()
  runs.reserve_exact(run_count)
  heads.reserve_exact(run_count)

  // A run's words depend only on what its head settles about the low skills, so most runs are
  // copied from an earlier one.
  var all_words = List.filled(total + row_size, u16(0)), end: Size = 0
  var first_runs = Map<Settled, Run>()
  implications.each_way(implications.all & ~low, Settled {}, head => {
    given = Settled { known: head.known & low, lacked: head.lacked & low }
    start = end
    heads.push(u32(head.known >> word_bits))
    if first_runs.get(given) is some(first) {
      end += summaries[first.summary].size
      all_words.copy_items(first.start, start, end - start)
      runs.push(Run { ..first, start })
    } else {
      implications.each_way(low, given, way => {
        all_words[end] = u16(way.known & low)
        end += 1
      })

      run = Run { start, summary: u32(summaries.size) }
      summaries.push(Summary.of(all_words[start..end]))
      first_runs[given] = run
      runs.push(run)
    }
  })

  pages = heads.chunks(page_size).map(page => Page.of(page))
  Catalog { layout, words: all_words, runs, heads, pages, summaries }
}

fn Page.of(heads: [u32]) -> Page {
  var page = Page { in_all: u32.max_value(), in_any: 0 }
  for head in heads {
    page.in_all &= head
    page.in_any |= head
  }

  page
}

fn Catalog.words_of(self, run: Run) -> [u16] {
  @words[run.start..run.start + @summaries[run.summary].size]
}

// Counts the sets that pass the filter.
pub simd fn Catalog.tally(self, filter: Filter) -> Tally {
  require skills.includes(filter.asked, filter.known), filter.asked < 1 << max_skills
  tested claim result.describes(@sets().filter(set => filter.allows(set)))

  (all_asked, all_known) = (@layout.mask(filter.asked), @layout.mask(filter.known))
  (asked, known) = (u32(all_asked >> word_bits), u32(all_known >> word_bits))
  pattern = Pattern { known: u16(all_known & 0xffff), lacked: u16(all_asked & ~all_known & 0xffff) }

  var total: Size = 0, in_words = Counter.new(), in_heads = [0; head_bits]
  passing = @runs_that_pass(asked, known)
  for at, number in passing {
    invariant every count in in_heads { 0 <= count <= total }

    if at + prefetch_distance < passing.size {
      next = @runs[passing[at + prefetch_distance]]
      words.prefetch_run(@words[next.start..], @summaries[next.summary], pattern)
    }

    run = @runs[number]
    size = in_words.add_run(@words[run.start..], @summaries[run.summary], pattern)
    total += size
    head = u64(@heads[number])
    for bit in 0..head_bits {
      in_heads[bit] += if head & (u64(1) << bit) != 0 { size } else { 0 }
    }
  }

  var having = [Size(0); max_skills]
  for bit, count in in_words.totals() { having[@layout.skill(bit)] = count }
  for bit, count in in_heads { having[@layout.skill(word_bits + bit)] = count }
  Tally { total, having }
}

simd fn Catalog.runs_that_pass(self, asked: u32, known: u32) -> List<u32> {
  var found = List<u32>()
  for number, page in @pages {
    if (known & ~page.in_any) | (asked & ~known & page.in_all) != 0 { continue }

    first = number * page_size
    heads = @heads[first..min(first + page_size, @heads.size)]
    var passing: u64 = 0
    if heads.size == page_size {
      passing = masks.bitmask_x64(k => heads[k] & asked == known)
    } else {
      for k, head in heads { passing |= u64(head & asked == known) << k }
    }

    while passing != 0 {
      found.push(u32(first + masks.first_set_bit(passing)))
      passing = masks.clear_first_set_bit(passing)
    }
  }

  found
}
