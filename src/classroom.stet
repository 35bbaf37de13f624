// The whole class. One pupil at a time is called up, and has the use of the one catalog of sets.
import ./catalog { Catalog }
import ./consistent { lists_consistent }
import ./curriculum { Curriculum }
import ./history { History, counted, takes_back }
import ./placement { Placement }
import ./possibilities { Possibilities, Entry, allowed }
import ./writing

pub data Pupil { name: Text, history: History, placement: Placement }

pub type Restored = recorded | left_out | contradicted

// The left-out entries that were `dropped` had followed the `entry`, and only held because of it.
pub data TakenBack { entry: Entry, dropped: List<Entry> }

// `possibilities` are those of the pupil at the position `current`. `positions` has each pupil's
// position under the key of their name.
pub type Classroom {
  pub readonly curriculum: Curriculum,
  pub readonly possibilities: Possibilities,
  pub readonly pupils: List<Pupil> = [],
  pub readonly current: Int? = none,
  positions: Map<Text, Int> = Map(),
}
  claim lists_consistent(@possibilities.all(), @curriculum.prerequisites)
  claim if @current is some(at) {
    0 <= at < @pupils.size and @possibilities.entries == counted(@pupils[at].history.lines)
  } else {
    @possibilities.entries.is_empty()
  }
  // Each pupil is placed by their own entries, as they stand now, and by nothing else.
  claim every pupil in @pupils {
    pupil.placement.describes(
      allowed(@possibilities.all(), counted(pupil.history.lines)),
      @curriculum.prerequisites,
    )
  }
  claim every pupil in @pupils { pupil.history.shows_its_left_out(@possibilities.all()) }
  // Each name leads to its own pupil, so no two have the same name.
  claim every at, pupil in @pupils { @positions.get(writing.name_key(pupil.name)) == at }
  claim every key, at in @positions {
    0 <= at < @pupils.size and writing.name_key(@pupils[at].name) == key
  }
  claim every method {
    @possibilities.all() == (old @possibilities).all() and @curriculum == old @curriculum
  }
  claim every method { keeps_the_others(old self, self) }

// Every pupil but the one who was called up is still there, just as before.
pub spec fn keeps_the_others(before: Classroom, after: Classroom) -> Bool {
  every at, pupil in before.pupils { at == before.current or after.pupils.has(pupil) }
}

// The same pupil is called up and has these entries, and nobody else has changed.
pub spec fn changes_entries(before: Classroom, after: Classroom, entries: [Entry]) -> Bool {
  after.current == before.current
    and after.possibilities.entries == entries
    and after.pupils.size == before.pupils.size
    and every at, pupil in before.pupils {
      if at == before.current {
        after.pupils[at].name == pupil.name
      } else {
        after.pupils[at] == pupil
      }
    }
}

// The pupil of that name is called up, and only joins the class if there was none.
pub spec fn calls_up(before: Classroom, after: Classroom, name: Str) -> Bool {
  key = writing.name_key(name)
  after.current is some(at)
    and writing.name_key(after.pupils[at].name) == key
    and if any pupil in before.pupils { writing.name_key(pupil.name) == key } {
      after.pupils == before.pupils
    } else {
      at == before.pupils.size
        and after.pupils == before.pupils + [after.pupils[at]]
        and after.pupils[at].name == name
        and after.pupils[at].history.lines.is_empty()
    }
}

pub fn Classroom.new(take curriculum: Curriculum, take catalog: Catalog) -> Classroom {
  proved require lists_consistent(catalog.sets(), curriculum.prerequisites)
  claim result.curriculum == old curriculum and result.pupils.is_empty()

  possibilities = Possibilities.new(catalog, curriculum.prerequisites)
  Classroom { curriculum, possibilities }
}

pub fn Classroom.current_pupil(self) -> read Pupil? { @pupils[try @current] }

pub fn Classroom.dismiss(edit self) {
  claim @current is none and @pupils == old @pupils

  @current = none
  while @possibilities.take_back() is not none {
    invariant @possibilities.all() == (old @possibilities).all()
  }
}

// A new name joins the class, and one that's already there carries on from its entries.
pub fn Classroom.call_up(edit self, name: Str) {
  claim calls_up(old self, self, name)

  @dismiss()
  position = @positions.get_or_insert(writing.name_key(name), @pupils.size)
  @current = position
  if position < @pupils.size {
    lines = @pupils[position].history.lines
    for at, line in lines {
      invariant @possibilities.all() == (old @possibilities).all()
      invariant @possibilities.entries == counted(lines[..at])

      if not line.is_left_out { @possibilities.record(line.entry) }
    }
  } else {
    placement = Placement.of(@possibilities, @curriculum.prerequisites)
    @pupils.push(Pupil { name, history: History.new(), placement })
  }
}

pub fn Classroom.record(edit self, entry: Entry) {
  claim changes_entries(old self, self, old @possibilities.entries + [entry])

  position = @position()
  @possibilities.record(entry)
  @pupils[position].history.add(entry)

  // The proof that the pupil is still rightly placed is slow without this.
  prove counted(@pupils[position].history.lines) == @possibilities.entries
  @pupils[position].placement = Placement.of(@possibilities, @curriculum.prerequisites)
}

// Applies an entry from an earlier sitting, when the list of skills may have been another.
pub fn Classroom.restore(edit self, entry: Entry) -> Restored {
  require entry.skill < @curriculum.names.size
  spec sets = (old @possibilities).remaining()
  spec given = old @possibilities.entries
  claim (result is :left_out) == every set in sets { entry.allows(set) }
  claim (result is :contradicted)
    == (entry.kind is not :learned and every set in sets { not entry.allows(set) })
  claim changes_entries(old self, self, if result is :recorded { given + [entry] } else { given })

  proof consistent.some_set_has(@possibilities.all(), @curriculum.prerequisites, entry.skill)
  if @possibilities.can_record(entry) {
    @record(entry)
    return :recorded
  }

  if not @possibilities.shows(entry) { return :contradicted }

  @pupils[@position()].history.add_left_out(entry)
  :left_out
}

// Returns none if the current pupil has no entries.
pub fn Classroom.take_back(edit self) -> TakenBack? {
  spec given = old @possibilities.entries
  claim result?.entry == given.last()
  claim changes_entries(old self, self, given[..max(given.size - 1, 0)])
  claim if result is none { @pupils == old @pupils }
  claim if result is some(taken) and @current is some(at) {
    takes_back(
      (old @pupils)[at].history,
      @pupils[at].history,
      @possibilities.remaining(),
      taken.dropped,
    )
  }

  position = try @current
  entry = try @possibilities.take_back()
  dropped = @pupils[position].history.take_back(@possibilities)
  @pupils[position].placement = Placement.of(@possibilities, @curriculum.prerequisites)
  TakenBack { entry, dropped }
}

// This is for a name that was mistyped, so the pupil mustn't have any entries to lose.
pub fn Classroom.remove_current_pupil(edit self) {
  require @possibilities.entries.is_empty()
  claim old @current is some(at) and @pupils == (old @pupils).without(at) and @current is none

  removed = @current.take() else panic("nobody is called up")
  _ = @pupils.remove(removed)
  @positions.retain((_, position) => position != removed)
  for _, edit position in @positions {
    if position > removed { position -= 1 }
  }
}

fn Classroom.position(self) -> Int { @current else panic("nobody is called up") }
