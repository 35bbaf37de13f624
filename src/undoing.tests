// Compares taking back with a plain model, which calls none of the program's code.
import ./command { Command }
import ./helpers { loaded, text_of }
import ./possibilities { Kind }
import ./quiz { Quiz }

const list = "count\nadd: count\ntimes: add\nshapes\narea: add, shapes\n"

// `with_needs` has the bits of the skill and of all that it builds on.
table Listed | with_needs: u8 {
  count      | 0b00001
  add        | 0b00011
  times      | 0b00111
  shapes     | 0b01000
  area       | 0b11011
}

const all_sets: List<u8> = [0b0, 0b1, 0b11, 0b111, 0b1000, 0b1001, 0b1011, 0b1111, 0b11011, 0b11111]

data Said { kind: Kind, skill: Listed }

fn Said.line(self) -> Text { "{@kind.name}: {@skill.name}" }

fn Said.fits(self, set: u8) -> Bool { ((set >> Int(@skill)) & 1 == 1) == (@kind is not :no) }

fn sets_after(history: [Said]) -> List<u8> {
  var sets = copy all_sets
  for said in history {
    sets = if said.kind is :learned {
      Set.of(sets.map(set => set | said.skill.with_needs)).keys()
    } else {
      sets.filter(set => said.fits(set))
    }
  }

  sets
}

fn shows(history: [Said], said: Said) -> Bool { sets_after(history).all(set => said.fits(set)) }

fn last_that_counts(history: [Said]) -> Int? {
  List.filled_by(history.size, at => at).last_where(at => not shows(history[..at], history[at]))
}

fn file_of(history: [Said]) -> Text {
  "pupil: Ana\n" + history.map(said => "{said.line()}\n").join("")
}

type Step = undo | learn(Listed)

test "u deletes just the entries that it names, and restores the earlier sets, even on reopening" (
  given: List<Said>,
  steps: List<Step>,
) {
  var history = List<Said>()
  for said in given {
    if not sets_after(history + [said]).is_empty() { history.push(said) }
  }

  var quiz = Quiz.new(loaded(file_of(history), list))
  _ = quiz.handle(:name("Ana"))
  for step in steps + List.filled(history.size + steps.size, Step.undo) {
    if step is :learn(skill) {
      said = Said { kind: :learned, skill }
      if not shows(history, said) { history.push(said) }
      _ = quiz.handle(Command.parse("+ {Int(skill) + 1}"))
      continue
    }

    at = last_that_counts(history) else continue
    (earlier, later) = (copy history[..at], copy history[at + 1..])
    history = earlier + later.filter(said => shows(earlier, said))
    named =
      later.filter(said => not shows(earlier, said)).map(said => "Dropped for Ana: {said.line()}\n")

    (first_line, some(rest)) = quiz.handle(:undo).cut('\n') else panic("there was no reply")
    expect first_line.starts_with("Taken back: ")
    expect rest.starts_with(named.join("")) and rest.count("Dropped") == named.size

    saved = text_of(quiz.classroom)
    expect saved == file_of(history)

    var reopened = loaded(saved, list)
    reopened.call_up("Ana")
    expect reopened.pupils == quiz.classroom.pupils
    sets = sets_after(earlier)
    for tally in [quiz.classroom.possibilities.tally(), reopened.possibilities.tally()] {
      expect tally.total == sets.size
      for skill in Listed.all {
        expect tally.having[Int(skill)] == sets.count(set => Said { kind: :yes, skill }.fits(set))
      }
    }
  }
}
