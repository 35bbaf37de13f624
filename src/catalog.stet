// Holds every consistent skill set, and counts those that pass a filter.
//
// The sets are bit masks in ascending order, so long runs of them differ only in their low 16 bits.
// Each set has its own word for those, and the high bits are held once, as the head of the run.
import masks
import ./consistent { TooMany }
import ./implications { Implications, Settled }
import ./skills { SkillSet, max_skills }
import ./tally { Tally }
import ./words { Pattern, Summary, word_bits }

const head_bits = max_skills - word_bits
const page_size = 64

// A set passes if it has just the `known` ones of the skills that were `asked` about.
pub data Filter { asked: SkillSet = 0, known: SkillSet = 0 }

pub fn Filter.allows(self, set: SkillSet) -> Bool { set & @asked == @known }

// A run's words begin at `start`. Many runs have the same `summary`, which is a position.
type Run { start: Size, summary: u32 }

// The heads of 64 runs in a row. Each of them has the bits `in_all`, and none outside `in_any`.
type Page { in_all: u32, in_any: u32 }

pub type Catalog {
  words: List<u16>,
  runs: List<Run>,
  heads: List<u32>,
  pages: List<Page>,
  summaries: List<Summary>,
}
  tested claim @heads.size == @runs.size > 0
  tested claim @pages == @heads.chunks(page_size).map(page => Page.of(page))
  tested claim every run in @runs {
    run.summary < @summaries.size
      and run.start < run.start + @summaries[run.summary].size <= @words.size - words.lanes
      and @summaries[run.summary] == Summary.of(@words_of(run))
  }

// Every set, as a whole mask.
pub spec fn Catalog.sets(self) -> List<SkillSet> {
  range_list(0, @runs.size)
    .flat_map(at => @words_of(@runs[at]).map(word => u64(@heads[at]) << word_bits | u64(word)))
}

pub fn Catalog.of(prerequisites: [SkillSet], limit: Int) -> Catalog {
  require prerequisites.size <= max_skills, limit >= 1
  require every skill, needs in prerequisites { needs < skills.only(skill) }
  tested claim if succeeds {
    result.sets().sorted() == consistent.all_sets(prerequisites, limit)
  }

  implications = Implications.of(prerequisites)
  low = implications.all & 0xffff
  var runs = List<Run>(), heads = List<u32>(), summaries = List<Summary>(), total = 0

  // A run's words depend only on what its head settles about the low skills.
  var seen = Map<Settled, u32>(), first_runs = List<List<u16>>()
  implications.each_way(implications.all & ~low, Settled {}, head => {
    given = Settled { known: head.known & low, lacked: head.lacked & low }
    summary = seen.get_or_insert_by(given, () => {
      var listed = List<u16>()
      implications.each_way(low, given, way => listed.push(u16(way.known)))
      summaries.push(Summary.of(listed))
      first_runs.push(listed)
      u32(summaries.size - 1)
    })

    runs.push(Run { start: total, summary })
    heads.push(u32(head.known >> word_bits))
    total += summaries[summary].size
    if total > limit { fail TooMany {} }
  })

  var all_words = List<u16>()
  all_words.reserve_exact(total + words.lanes)
  for run in runs { all_words.extend(first_runs[run.summary]) }
  all_words.grow_by(words.lanes, 0)

  pages = heads.chunks(page_size).map(page => Page.of(page))
  Catalog { words: all_words, runs, heads, pages, summaries }
}

fn Page.of(heads: [u32]) -> Page {
  var page = Page { in_all: u32.max_value(), in_any: 0 }
  for head in heads {
    page.in_all &= head
    page.in_any |= head
  }

  page
}

fn Catalog.words_of(self, run: Run) -> [u16] {
  @words[run.start..run.start + @summaries[run.summary].size]
}

// Counts the sets that pass the filter.
pub simd fn Catalog.tally(self, filter: Filter) -> Tally {
  require skills.includes(filter.asked, filter.known), filter.asked < 1 << max_skills
  tested claim result.describes(@sets().filter(set => filter.allows(set)))

  asked = u32(filter.asked >> word_bits)
  known = u32(filter.known >> word_bits)
  pattern = Pattern { asked: u16.wrap(filter.asked), known: u16.wrap(filter.known) }

  var tally = Tally { total: 0, having: [0; max_skills] }
  for number, page in @pages {
    if (known & ~page.in_any) | (asked & ~known & page.in_all) != 0 { continue }

    first = number * page_size
    heads = @heads[first..min(first + page_size, @heads.size)]
    var passing: u64 = 0
    for k, head in heads { passing |= u64(head & asked == known) << k }

    // A page has at most 2^22 sets, so these can't wrap.
    var in_words = [u32(0); word_bits], in_heads = [u32(0); head_bits]
    while passing != 0 {
      at = masks.first_set_bit(passing)
      passing = masks.clear_first_set_bit(passing)
      run = @runs[first + at]
      size = words.count_run(@words[run.start..], @summaries[run.summary], pattern, edit in_words)
      tally.total += size
      head = heads[at]
      for bit in 0..head_bits {
        in_heads[bit] +%= if head & (u32(1) << bit) != 0 { size } else { 0 }
      }
    }

    for bit in 0..word_bits { tally.having[bit] += in_words[bit] }
    for bit in 0..head_bits { tally.having[word_bits + bit] += in_heads[bit] }
  }

  tally
}
