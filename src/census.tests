import ./samples
import ./slow_listing

test "it counts the different ways that the plain list has of settling a part" (part: SkillSet) {
  prerequisites = samples.any_prerequisites(500)
  sets = slow_listing.all_sets(prerequisites, 500)
  implications = Implications.of(prerequisites)
  var census = Census.new(implications)
  expect census.count(implications.all) == sets.size
  expect census.count(implications.all & part) == Set.of(sets.map(set => set & part)).size
}

test "it counts far more sets than could be listed" {
  expect samples.count_sets(List.filled(40, u64(0))) == 1 << 40

  // Each of the last twenty skills needs two neighbors among the first, so it's a Fibonacci number.
  zigzag = List.filled_by(40, n => if n < 20 { 0 } else { (u64(0b11) << (n - 20)) & 0xf_ffff })
  expect samples.count_sets(zigzag) == 267_914_296
}
