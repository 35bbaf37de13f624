import ./samples
import ./slow_listing

test "settling some skills and then the rest gives each consistent set once" (split: u8) {
  prerequisites = samples.any_prerequisites(300)
  implications = Implications.of(prerequisites)
  low = implications.all >> (split % 41)
  var sets = List<SkillSet>()
  for given in Ways.new(implications, implications.all & ~low, Settled {}) {
    for way in Ways.new(implications, low, given) { sets.push(way.known) }
  }

  expect sets == slow_listing.all_sets(prerequisites, 300)
}

test "forty skills can be put off at once" {
  implications = Implications.of(List.filled(40, u64(0)))
  expect Ways.new(implications, implications.all, Settled {}).get(2)?.known == 2
}
