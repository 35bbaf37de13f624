import sim
import ./curriculum { Curriculum }
import ./samples
import ./slow_listing

const arithmetic: [u8] = embed "../arithmetic.txt"

test "it holds the plain list's sets, and refuses just when there are too many" (_: u8) {
  prerequisites = samples.any_prerequisites(500)
  sets = slow_listing.all_sets(prerequisites, 500)
  catalog = Catalog.of(prerequisites, sets.size)
  claim catalog.sets().sorted() == sets
  expect Catalog.of(prerequisites, sets.size - 1) fails TooMany {}
}

// Each filter has one more verdict than the last, and agrees with one of the sets.
fn expect_plain_tallies(prerequisites: [SkillSet], child: Size, asked: [skills.Skill]) {
  sets = slow_listing.all_sets(prerequisites, 1 << 20)
  catalog = Catalog.of(prerequisites, 1 << 20)
  var filter = Filter {}
  for skill in asked {
    expect catalog.tally(filter) == Tally.of(sets.filter(set => filter.allows(set)))
    filter.asked |= skills.only(skill)
    filter.known = filter.asked & sets[child % sets.size]
  }
}

test "a tally is that of the plain list, filtered" (child: Size, asked: List<skills.Skill>) {
  expect_plain_tallies(samples.any_prerequisites(sim.one_of([100, 3000])), child, asked)
}

test "so is one of a large list" (child: Size, asked: [skills.Skill; 8]) {
  set_time_limit(120s)
  prerequisites = samples.any_large_prerequisites(sim.one_of([20_000, 400_000]))
  expect_plain_tallies(prerequisites, child, asked)
}

test "so is one of many pages of long runs" {
  // These are nine strands of three, and the last of them builds on the first.
  var prerequisites = List.filled_by(27, n => if n % 3 == 0 { 0 } else { skills.only(n - 1) })
  prerequisites[25] |= skills.only(1)
  expect_plain_tallies(prerequisites, each(100_000, 200_000), [26, 0, 13, 20, 4, 7, 22, 17, 10])
}

test "so is one of the sample list" {
  prerequisites = Curriculum.parse(arithmetic.utf8_lossy()).prerequisites
  asked: List<skills.Skill> = List.filled_by(max_skills, n => (20 + 7 * n) % max_skills)
  expect_plain_tallies(prerequisites, each(100, 25_000, 49_000), asked.first_items(12))
}

test "a filter that nothing passes has an empty tally" {
  catalog = Catalog.of(List.filled_by(40, skill => (u64(1) << skill) / 2), 41)
  (lacked, known) = (skills.only(each(0, 20)), skills.only(each(21, 39)))
  expect catalog.tally(Filter { asked: lacked | known, known }) == Tally.of([])
}

test "forty unrelated skills are refused without listing them all" {
  expect Catalog.of(List.filled(40, u64(0)), 1000) fails TooMany {}
}
