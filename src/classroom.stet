// The whole class. One pupil at a time is called up, and has the use of the one catalog of sets.
import ./catalog { Catalog }
import ./consistent { lists_consistent }
import ./curriculum { Curriculum }
import ./placement { Placement }
import ./possibilities { Possibilities, Entry, allowed, is_shown }
import ./skills { SkillSet }
import ./writing

pub data Pupil {
  name: Text,
  entries: List<Entry>,
  placement: Placement,
  left_out: List<LeftOut> = [],
}

// A saved entry that came `after` this many of the pupil's entries, which already showed it. It
// counts for nothing today, but it's saved again, since it may under another list of skills.
pub data LeftOut { after: Size, entry: Entry }

pub type Restored = recorded | left_out | contradicted

// The left-out entries that were `dropped` had followed the `entry`, and only held because of it.
pub data TakenBack { entry: Entry, dropped: List<Entry> }

// `possibilities` are those of the pupil at the position `current`. `positions` has each pupil's
// position under the key of their name.
pub type Classroom {
  pub readonly curriculum: Curriculum,
  pub readonly possibilities: Possibilities,
  pub readonly pupils: List<Pupil> = [],
  pub readonly current: Int? = none,
  positions: Map<Text, Int> = Map(),
}
  claim lists_consistent(@possibilities.all(), @curriculum.prerequisites)
  claim if @current is some(at) {
    0 <= at < @pupils.size and @possibilities.entries == @pupils[at].entries
  } else {
    @possibilities.entries.is_empty()
  }
  // Each pupil is placed by their own entries, as they stand now, and by nothing else.
  claim every pupil in @pupils {
    pupil.placement.describes(
      allowed(@possibilities.all(), pupil.entries),
      @curriculum.prerequisites,
    )
  }
  // A left-out entry is shown by the entries that it's saved after, so it's left out again when the
  // class is reopened.
  claim every pupil in @pupils {
    every left in pupil.left_out {
      left.after <= pupil.entries.size
        and is_shown(allowed(@possibilities.all(), pupil.entries[..left.after]), left.entry)
    }
  }
  // Each name leads to its own pupil, so no two have the same name.
  claim every at, pupil in @pupils { @positions.get(writing.name_key(pupil.name)) == at }
  claim every key, at in @positions {
    0 <= at < @pupils.size and writing.name_key(@pupils[at].name) == key
  }
  claim every method {
    @possibilities.all() == (old @possibilities).all() and @curriculum == old @curriculum
  }
  claim every method { keeps_the_others(old self, self) }

// Every pupil but the one who was called up is still there, just as before.
pub spec fn keeps_the_others(before: Classroom, after: Classroom) -> Bool {
  every at, pupil in before.pupils { at == before.current or after.pupils.has(pupil) }
}

// The same pupil is called up and has these entries, and nobody else has changed.
pub spec fn changes_entries(before: Classroom, after: Classroom, entries: [Entry]) -> Bool {
  after.current == before.current
    and after.possibilities.entries == entries
    and after.pupils.size == before.pupils.size
    and every at, pupil in before.pupils {
      if at == before.current {
        after.pupils[at].name == pupil.name
      } else {
        after.pupils[at] == pupil
      }
    }
}

// The pupil of that name is called up, and only joins the class if there was none.
pub spec fn calls_up(before: Classroom, after: Classroom, name: Str) -> Bool {
  key = writing.name_key(name)
  after.current is some(at)
    and writing.name_key(after.pupils[at].name) == key
    and if any pupil in before.pupils { writing.name_key(pupil.name) == key } {
      after.pupils == before.pupils
    } else {
      at == before.pupils.size
        and after.pupils == before.pupils + [after.pupils[at]]
        and after.pupils[at].name == name
        and after.pupils[at].entries.is_empty()
    }
}

pub fn Classroom.new(take curriculum: Curriculum, take catalog: Catalog) -> Classroom {
  proved require lists_consistent(catalog.sets(), curriculum.prerequisites)
  claim result.curriculum == old curriculum and result.pupils.is_empty()

  possibilities = Possibilities.new(catalog, curriculum.prerequisites)
  Classroom { curriculum, possibilities }
}

pub fn Classroom.current_pupil(self) -> read Pupil? { @pupils[try @current] }

pub fn Classroom.dismiss(edit self) {
  claim @current is none and @pupils == old @pupils

  @current = none
  while @possibilities.take_back() is not none {
    invariant @possibilities.all() == (old @possibilities).all()
  }
}

// A new name joins the class, and one that's already there carries on from its entries.
pub fn Classroom.call_up(edit self, name: Str) {
  claim calls_up(old self, self, name)

  @dismiss()
  position = @positions.get_or_insert(writing.name_key(name), @pupils.size)
  @current = position
  if position < @pupils.size {
    for at, entry in @pupils[position].entries {
      invariant @possibilities.all() == (old @possibilities).all()
      invariant @possibilities.entries == @pupils[position].entries[..at]

      @possibilities.record(entry)
    }
  } else {
    placement = Placement.of(@possibilities, @curriculum.prerequisites)
    @pupils.push(Pupil { name, entries: [], placement })
  }
}

pub fn Classroom.record(edit self, entry: Entry) {
  claim changes_entries(old self, self, old @possibilities.entries + [entry])

  position = @position()
  @possibilities.record(entry)
  @pupils[position].entries.push(entry)
  @pupils[position].placement = Placement.of(@possibilities, @curriculum.prerequisites)
}

// Applies an entry from an earlier sitting, when the list of skills may have been another.
pub fn Classroom.restore(edit self, entry: Entry) -> Restored {
  require entry.skill < @curriculum.names.size
  spec sets = (old @possibilities).remaining()
  spec given = old @possibilities.entries
  claim (result is :left_out) == every set in sets { entry.allows(set) }
  claim (result is :contradicted)
    == (entry.kind is not :learned and every set in sets { not entry.allows(set) })
  claim changes_entries(old self, self, if result is :recorded { given + [entry] } else { given })

  proof consistent.some_set_has(@possibilities.all(), @curriculum.prerequisites, entry.skill)
  if @possibilities.can_record(entry) {
    @record(entry)
    return :recorded
  }

  if not @possibilities.shows(entry) { return :contradicted }

  edit pupil = @pupils[@position()]
  pupil.left_out.push(LeftOut { after: pupil.entries.size, entry })
  :left_out
}

// A left-out entry outlasts the last of `count` entries if it came before that one, or if the
// `sets` that are left without it still show it.
spec fn stays(left: LeftOut, count: Int, sets: [SkillSet]) -> Bool {
  left.after < count or is_shown(sets, left.entry)
}

spec fn entries_of(left_out: [LeftOut]) -> List<Entry> { left_out.map(left => left.entry) }

// Returns none if the current pupil has no entries.
pub fn Classroom.take_back(edit self) -> TakenBack? {
  spec given = old @possibilities.entries
  claim result?.entry == given.last()
  claim changes_entries(old self, self, given[..max(given.size - 1, 0)])
  claim if result is none { @pupils == old @pupils }
  claim if result is some(taken) and @current is some(at) {
    before = (old @pupils)[at].left_out
    sets = @possibilities.remaining()
    taken.dropped == entries_of(before.filter(left => not stays(left, given.size, sets)))
      and entries_of(@pupils[at].left_out)
        == entries_of(before.filter(left => stays(left, given.size, sets)))
  }

  position = try @current
  entry = try @possibilities.take_back()
  count = @possibilities.entries.size
  var kept = List<LeftOut>(), dropped = List<Entry>()
  for left in @pupils[position].left_out {
    if left.after <= count {
      kept.push(left)
    } else if @possibilities.shows(left.entry) {
      kept.push(LeftOut { ..left, after: count })
    } else {
      dropped.push(left.entry)
    }
  }

  _ = @pupils[position].entries.pop()
  @pupils[position].left_out = kept
  @pupils[position].placement = Placement.of(@possibilities, @curriculum.prerequisites)
  TakenBack { entry, dropped }
}

// This is for a name that was mistyped, so the pupil mustn't have any entries to lose.
pub fn Classroom.remove_current_pupil(edit self) {
  require @possibilities.entries.is_empty()
  claim old @current is some(at) and @pupils == (old @pupils).without(at) and @current is none

  removed = @current.take() else panic("nobody is called up")
  _ = @pupils.remove(removed)
  @positions.retain((_, position) => position != removed)
  for _, edit position in @positions {
    if position > removed { position -= 1 }
  }
}

fn Classroom.position(self) -> Int { @current else panic("nobody is called up") }
