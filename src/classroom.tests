import ./helpers { loaded }

const diamond = "a\nb: a\nc: a\nd: b, c\ne"

type Child = ana | luis | killa
type Step = call_up(Child) | answer(Bool) | learn(u8) | take_back

fn Classroom.answer(edit self, is_known: Bool) {
  if @possibilities.question() is some(skill) { @record(Entry.of_verdict(skill, is_known)) }
}

fn Classroom.take_step(edit self, step: Step) {
  match step {
    :call_up(child) => @call_up(child.name)
    :answer(is_known) => @answer(is_known)
    :learn(number) => {
      entry = Entry { kind: :learned, skill: number % 5 }
      if @possibilities.can_record(entry) { @record(entry) }
    }
    :take_back => _ = @take_back()
  }
}

test "each pupil fares just as they would in a class of their own" (steps: List<Step>) {
  var together = loaded(list: diamond), alone = Map<Child, Classroom>(), current = Child.ana
  for step in [Step.call_up(:ana)] + steps {
    together.take_step(step)
    if step is :call_up(child) { current = child }
    edit own = alone.get_or_insert_by(current, () => loaded(list: diamond))
    if own.pupils.is_empty() or step is not :call_up(_) { own.take_step(step) }

    expect together.possibilities.tally() == own.possibilities.tally()
    expect together.pupils == alone.values().map(classroom => classroom.pupils[0])
  }
}

test "a name is the same in any case, and keeps its first spelling" {
  var classroom = loaded(list: diamond)
  classroom.call_up("María")
  classroom.call_up("MARÍA")
  expect classroom.pupils.map(pupil => pupil.name) == ["María"]
}

test "a mistyped name can be removed" {
  var classroom = loaded(list: diamond)
  classroom.call_up("Anna")
  classroom.call_up("Ana")
  classroom.answer(true)
  classroom.call_up("Anna")
  classroom.remove_current_pupil()
  expect classroom.pupils.map(pupil => pupil.name) == ["Ana"]
  expect classroom.current_pupil() is none

  classroom.call_up("Anna")
  classroom.call_up("Ana")
  expect classroom.pupils.map(pupil => (pupil.name, pupil.history.lines.size))
    == [("Ana", 1), ("Anna", 0)]
  expect classroom.current == 0
}
