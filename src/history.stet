// A child's history: every entry, oldest first. That's the order that the class file has them in,
// so saving just writes the lines out.
//
// After the list of skills is edited, the entries before a saved one may already show it. It's then
// left out. It counts for nothing today, but keeps its place, since it may count under another
// list.
import ./possibilities { Entry, Possibilities, allowed, is_shown }
import ./skills { SkillSet }

pub data Line { entry: Entry, is_left_out: Bool }

pub type History { pub readonly lines: List<Line> = [] }

// The entries that count, which are those that aren't left out.
pub spec fn counted(lines: [Line]) -> List<Entry> {
  lines.filter(line => not line.is_left_out).map(line => line.entry)
}

// Each left-out entry is shown by the entries before it, so it's left out again when the class is
// reopened. Classroom claims this of every child. It holds because an entry is only added as left
// out if it's shown, and `take_back` drops each one that no longer is.
pub spec fn History.shows_its_left_out(self, all: [SkillSet]) -> Bool {
  every at, line in @lines {
    if line.is_left_out { is_shown(allowed(all, counted(@lines[..at])), line.entry) }
  }
}

// The latest entry that counts is gone. Of the left-out ones that followed it, those that the
// `sets` still show have stayed, and the others are `dropped`. Nothing else has changed or moved.
pub spec fn takes_back(
  before: History,
  after: History,
  sets: [SkillSet],
  dropped: [Entry],
) -> Bool {
  latest = before.lines.find_last_where(line => not line.is_left_out) else return false
  later = before.lines[latest + 1..]
  after.lines == before.lines[..latest] + later.filter(line => is_shown(sets, line.entry))
    and dropped == later.filter(line => not is_shown(sets, line.entry)).map(line => line.entry)
}

pub fn History.new() -> History { History {} }

pub fn History.add(edit self, entry: Entry) { @lines.push(Line { entry, is_left_out: false }) }

pub fn History.add_left_out(edit self, entry: Entry) {
  @lines.push(Line { entry, is_left_out: true })
}

// Removes the latest entry that counts, and returns the left-out ones that go with it. `earlier` is
// what was possible before that entry.
pub fn History.take_back(edit self, earlier: Possibilities) -> List<Entry> {
  spec given = counted(old @lines)
  claim given.size > 0 and counted(@lines) == given[..given.size - 1]
  claim takes_back(old self, self, earlier.remaining(), result)

  latest = @lines.find_last_where(line => not line.is_left_out) else panic("no entry counts")
  later = @lines.split_off(latest + 1)
  prove old @lines == @lines[..latest] + [@lines[latest]] + later
  prove counted(later).is_empty()
  prove given == counted(@lines[..latest]) + [@lines[latest].entry]
  @lines.truncate(latest)
  var dropped = List<Entry>()
  for line in later {
    invariant counted(@lines) == given[..given.size - 1]

    if earlier.shows(line.entry) { @lines.push(line) } else { dropped.push(line.entry) }
  }

  dropped
}
