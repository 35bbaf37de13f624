// The whole class. One pupil at a time is called up, and has the use of the one catalog of sets.
import unicode
import ./catalog { Catalog }
import ./curriculum { Curriculum }
import ./placement { Placement }
import ./possibilities { Possibilities, Verdict }

pub data Pupil { name: Text, verdicts: List<Verdict>, placement: Placement }

// `possibilities` are those of the pupil at the position `current`. `positions` has each pupil's
// position under the key of their name.
pub type Classroom {
  pub readonly curriculum: Curriculum,
  pub readonly possibilities: Possibilities,
  pub readonly pupils: List<Pupil> = [],
  pub readonly current: Int? = none,
  positions: Map<Text, Int> = Map(),
}

pub fn Classroom.new(take curriculum: Curriculum, take catalog: Catalog) -> Classroom {
  Classroom { curriculum, possibilities: Possibilities.new(catalog) }
}

pub fn Classroom.current_pupil(self) -> read Pupil? { @pupils[try @current] }

// A new name joins the class, and one that's already there carries on from its verdicts.
pub fn Classroom.call_up(edit self, name: Str) {
  while @possibilities.take_back() is not none {}

  position = @positions.get_or_insert(unicode.name_key(name), @pupils.size)
  @current = position
  if position < @pupils.size {
    for verdict in @pupils[position].verdicts { @possibilities.record(verdict) }
  } else {
    @pupils.push(Pupil { name, verdicts: [], placement: @placement() })
  }
}

pub fn Classroom.record(edit self, verdict: Verdict) {
  position = @position()
  @possibilities.record(verdict)
  @pupils[position].verdicts.push(verdict)
  @pupils[position].placement = @placement()
}

// Returns none if the current pupil has no verdicts.
pub fn Classroom.take_back(edit self) -> Verdict? {
  verdict = try @possibilities.take_back()
  position = @position()
  _ = @pupils[position].verdicts.pop()
  @pupils[position].placement = @placement()
  verdict
}

// This is for a name that was mistyped, so the pupil mustn't have any verdicts to lose.
pub fn Classroom.remove_current_pupil(edit self) {
  require @possibilities.verdicts.is_empty()

  removed = @current.take() else panic("nobody is called up")
  _ = @pupils.remove(removed)
  @positions.retain((_, position) => position != removed)
  for _, edit position in @positions {
    if position > removed { position -= 1 }
  }
}

fn Classroom.position(self) -> Int { @current else panic("nobody is called up") }

fn Classroom.placement(self) -> Placement {
  Placement.of(@possibilities, @curriculum.prerequisites)
}
