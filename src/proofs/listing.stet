// Why a run for each way to settle the high bits adds up to each consistent set once.
part of catalog

// The words of a run whose head settles this much of the low bits.
spec fn words_for(implications: Implications, given: Settled) -> List<u16> {
  low = implications.all & 0xffff
  all_ways(implications, low, given).map(way => u16.wrap(way.known & low))
}

// There's a run for each of the first few `head_ways`.
spec fn are_runs_of(
  implications: Implications,
  head_ways: [Settled],
  heads: [u32],
  runs: [Run],
  summaries: [Summary],
) -> Bool {
  heads.size == runs.size <= head_ways.size and every at, run in runs {
    heads[at] == head_ways[at].known >> word_bits
      and run.summary < summaries.size
      and summaries[run.summary].words
        == words_for(implications, head_ways[at].within(implications.all & 0xffff))
  }
}

// Settling the low bits can't change the high ones, since those are all settled already.
proof fn keeps_its_head(implications: Implications, head: Settled, way: Settled) {
  require head.settles(implications.all & ~0xffff), way.is_sound(implications)
  require head.known & ~way.known == 0, head.lacked & ~way.lacked == 0
  claim way.known
    == (head.known >> word_bits) <<% word_bits | (way.known & (implications.all & 0xffff))
}

proof fn run_is_whole(implications: Implications, head: Settled, high_bits: u32) {
  require head.is_sound(implications), head.settles(implications.all & ~0xffff)
  require high_bits == head.known >> word_bits

  spec low = implications.all & 0xffff
  claim run_masks(high_bits, words_for(implications, head.within(low)))
    == ways.all_known(implications, low, head)

  (whole, apart) =
    (all_ways(implications, low, head), all_ways(implications, low, head.within(low)))
  ways.only_the_part_matters(implications, low, head, head.within(low))
  ways.ways_are_sound(implications, low, head)
  prove every at, way in whole {
    run_masks(high_bits, words_for(implications, head.within(low)))[at] == way.known
  } by {
    keeps_its_head(implications, head, way)
  }
}

spec fn Catalog.follows(self, implications: Implications, head_ways: [Settled]) -> Bool {
  are_runs_of(implications, head_ways, @heads, @runs, @summaries) and every way in head_ways {
    way.is_sound(implications) and way.settles(implications.all & ~0xffff)
  }
}

proof fn masks_so_far(
  catalog: Catalog,
  implications: Implications,
  head_ways: [Settled],
  run_count: Int,
  mask: u64,
) {
  require catalog.follows(implications, head_ways), 0 <= run_count <= catalog.runs.size
  decreases run_count
  claim catalog.masks(run_count).count_of(mask)
    == if implications.allows(mask) {
      head_ways[..run_count].count(way => way.agrees_with(mask))
    } else {
      0
    }

  if run_count > 0 {
    (last, low) = (run_count - 1, implications.all & 0xffff)
    masks_so_far(catalog, implications, head_ways, last, mask)
    run_is_whole(implications, head_ways[last], catalog.heads[last])
    ways.each_set_once(implications, low, head_ways[last], mask)
  }
}

proof fn holds_each_mask_once(catalog: Catalog, implications: Implications, mask: u64) {
  spec head_ways =
    all_ways(implications, implications.all & ~(implications.all & 0xffff), Settled {})

  require are_runs_of(implications, head_ways, catalog.heads, catalog.runs, catalog.summaries)
  require catalog.runs.size == head_ways.size

  claim catalog.masks(catalog.runs.size).count_of(mask) == Int(implications.allows(mask))

  high = implications.all & ~(implications.all & 0xffff)
  ways.ways_are_sound(implications, high, Settled {})
  masks_so_far(catalog, implications, head_ways, catalog.runs.size, mask)
  if implications.allows(mask) { ways.one_way_each(implications, high, Settled {}, mask) }
}

// No two masks stand for the same set.
proof fn same_count(layout: Layout, all: [u64], mask: u64) {
  require fits(mask), every each in all { fits(each) }
  decreases all.size
  claim all.map(each => layout.set(each)).count_of(layout.set(mask)) == all.count_of(mask)

  if all.size > 0 {
    last = all.size - 1
    same_count(layout, all[..last], mask)
    if layout.set(all[last]) == layout.set(mask) {
      prove every bit in 0..max_skills { has(all[last], bit) == has(mask, bit) } by {
        prove has(layout.set(mask), layout.skill_at[bit]) == has(mask, bit)
      }

      skills.same_skills(all[last], mask)
    }
  }
}

proof fn holds_each_set_once(
  catalog: Catalog,
  by_skill: Implications,
  by_bit: Implications,
  set: SkillSet,
) {
  spec head_ways = all_ways(by_bit, by_bit.all & ~(by_bit.all & 0xffff), Settled {})

  require are_runs_of(by_bit, head_ways, catalog.heads, catalog.runs, catalog.summaries)
  require catalog.runs.size == head_ways.size
  require every mask: u64 {
    by_bit.allows(mask) == (fits(mask) and by_skill.allows(catalog.layout.set(mask)))
  }

  claim catalog.sets().count_of(set) == Int(by_skill.allows(set))

  all = catalog.masks(catalog.runs.size)
  if fits(set) {
    prove every each in all { fits(each) } by { holds_each_mask_once(catalog, by_bit, each) }

    mask = skills.set_where(bit => has(set, catalog.layout.skill_at[bit]))
    skills.same_skills(catalog.layout.set(mask), set)
    same_count(catalog.layout, all, mask)
    holds_each_mask_once(catalog, by_bit, mask)
  }
}
