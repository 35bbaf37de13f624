import ./consistent
import ./samples

test "a verdict reaches through any number of prerequisites" {
  implications = Implications.of([0, 0b0001, 0b0010, 0b0001])
  expect implications.below[..4] == [0b0001, 0b0011, 0b0111, 0b1001]
  expect implications.above[..4] == [0b1111, 0b0110, 0b0100, 0b1000]
}

test "settling some skills and then the rest gives each consistent set once" (split: u8) {
  prerequisites = samples.any_prerequisites(300)
  implications = Implications.of(prerequisites)
  low = implications.all >> (split % 41)
  var sets = List<SkillSet>()
  implications.each_way(implications.all & ~low, Settled {}, given => {
    implications.each_way(low, given, way => sets.push(way.known))
  })

  expect sets == consistent.all_sets(prerequisites, 300)
}
