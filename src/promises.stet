// Two promises about the possibilities that no one function could claim, since each is about
// several calls. Nothing calls these, and no other proof needs them. They're here for `stet prove`
// to check.
import ./possibilities { Entry, Possibilities, allowed }
import ./skills { SkillSet }

// Taking back an entry restores exactly the earlier possibilities.
pub fn taking_back_restores(possibilities: Possibilities, entry: Entry) -> Possibilities {
  require possibilities.can_record(entry)
  claim result.tally() == possibilities.tally() and result.entries == possibilities.entries
  claim result.remaining() == possibilities.remaining()

  var after = copy possibilities
  after.record(entry)
  _ = after.take_back()
  after
}

// Until a skill is learned, what remains is just what agrees with each verdict that stands.
pub proof fn only_verdicts_matter(possibilities: Possibilities, set: SkillSet) {
  claim if every entry in possibilities.entries { entry.kind is not :learned } {
    possibilities.remaining().has(set)
      == (possibilities.all().has(set)
        and every entry in possibilities.entries { entry.allows(set) })
  }

  verdicts_only_filter(possibilities.all(), possibilities.entries, set)
}

// This is the induction that `only_verdicts_matter` needs, and not a promise of its own.
proof fn verdicts_only_filter(sets: [SkillSet], entries: [Entry], set: SkillSet) {
  decreases entries.size
  claim if every entry in entries { entry.kind is not :learned } {
    allowed(sets, entries).has(set)
      == (sets.has(set) and every entry in entries { entry.allows(set) })
  }

  if entries.size > 0 { verdicts_only_filter(sets, entries[..entries.size - 1], set) }
}
