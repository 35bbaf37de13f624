// A saved entry is left out if the child's earlier entries already show it. These tests are on how
// it's kept, and what `u` does with it.
import server/scenarios { CommandResult, read_file, write_file }
import ./command { Command }
import ./helpers { loaded, sit, text_of, with_tool }
import ./possibilities { Entry, Kind }
import ./quiz { Quiz }

test "an entry that's left out is kept, until what showed it is taken back" {
  text = "pupil: Ana\nyes: Add\nyes: Count\nlearned: Add\nno: Subtract\nno: Divide\n"
  var classroom = loaded(text)
  expect text_of(classroom) == text
  expect classroom.pupils[0].history.lines.map(line => line.is_left_out)
    == [false, true, true, false, true]

  classroom.call_up("Ana")
  expect classroom.take_back()?.entry == Entry { kind: :no, skill: 2 }
  expect text_of(classroom) == "pupil: Ana\nyes: Add\nyes: Count\nlearned: Add\n"
  expect loaded(text_of(classroom), "Add\nCount").pupils[0].placement.known == 0b11

  expect classroom.take_back()?.entry == Entry { kind: :yes, skill: 1 }
  expect text_of(classroom) == "pupil: Ana\n"
}

test "u keeps the left-out entries that still hold, and names the others" with scenarios {
  class = """
    pupil: Luis
    yes: Add
    yes: Shapes
    yes: Count

    pupil: Ana
    no: Count
    yes: Shapes
    no: add

    pupil: Rosa
    yes: Shapes
    no: Count
    learned: Add
    learned: Count
    yes: Shapes

    """

  undoing = """
    3 skills, and 6 possible sets of them. Type ? for help.
    Class: Luis, Ana, Rosa

    Name of the next pupil? (q to finish)
    Going back to Luis. Another child of that name needs a fuller one.
    Luis knows 3 of 3 skills.
      Knows up to: Add, Shapes

    Name of the next pupil? (q to finish)
    Taken back: Luis knows "Shapes".
    Does Luis know "Shapes"? (y/n; 1 of 2 possibilities have it)
    Luis knows 3 of 3 skills.
      Knows up to: Add, Shapes

    Name of the next pupil? (q to finish)
    Going back to Ana. Another child of that name needs a fuller one.
    Ana knows 1 of 3 skills.
      Knows up to: Shapes
      Ready to learn: Count

    Name of the next pupil? (q to finish)
    Taken back: Ana knows "Shapes".
    Does Ana know "Shapes"? (y/n; 1 of 2 possibilities have it)
    Taken back: Ana doesn't know "Count".
    Dropped for Ana: no: Add
    Does Ana know "Shapes"? (y/n; 3 of 6 possibilities have it)
    Ana knows at least 0 of 3 skills.
      Not settled: Count, Add, Shapes
    To carry on later, type this pupil's name.

    Name of the next pupil? (q to finish)
    Going back to Rosa. Another child of that name needs a fuller one.
    Rosa knows 3 of 3 skills.
      Knows up to: Add, Shapes

    Name of the next pupil? (q to finish)
    Taken back: Rosa has learned "Add".
    Dropped for Rosa: learned: Count
    Rosa knows 1 of 3 skills.
      Knows up to: Shapes
      Ready to learn: Count

    Name of the next pupil? (q to finish)

    WHAT EACH PUPIL KNOWS
    Luis knows 3 of 3 skills.
      Knows up to: Add, Shapes
    Ana knows at least 0 of 3 skills.
      Not settled: Count, Add, Shapes
    Rosa knows 1 of 3 skills.
      Knows up to: Shapes
      Ready to learn: Count

    GROUPS THAT CAN LEARN TOGETHER
    Count: Rosa
    No group, since every skill is known: Luis
    No group until more is asked: Ana

    """

  with_the_old_list = """
    3 skills, and 8 possible sets of them. Type ? for help.
    Class: Luis, Ana, Rosa

    Name of the next pupil? (q to finish)

    WHAT EACH PUPIL KNOWS
    Luis knows 3 of 3 skills.
      Knows up to: Count, Add, Shapes
    Ana knows at least 0 of 3 skills.
      Not settled: Count, Add, Shapes
    Rosa knows at least 1 of 3 skills.
      Knows up to: Shapes
      Ready to learn: Count
      Not settled: Add

    GROUPS THAT CAN LEARN TOGETHER
    Count: Rosa
    No group, since every skill is known: Luis
    No group until more is asked: Ana

    """

  with_tool("Count\nAdd: Count\nShapes\n", () => {
    write_file("class.txt", class)
    expect sit("Luis\nu\ny\nAna\nu\nu\np\nRosa\nu\nq\n") == CommandResult { stdout: undoing }
    expect read_file("class.txt.before-drop-1") is none

    write_file("skills.txt", "Count\nAdd\nShapes\n")
    expect sit("q\n") == CommandResult { stdout: with_the_old_list }
  })
}

// The rest compares taking back with a plain model, which calls none of the program's code.
const list = "count\nadd: count\ntimes: add\nshapes\narea: add, shapes\n"

// `with_needs` has the bits of the skill and of all that it builds on.
table Listed | with_needs: u8 {
  count      | 0b00001
  add        | 0b00011
  times      | 0b00111
  shapes     | 0b01000
  area       | 0b11011
}

const all_sets: List<u8> = [0b0, 0b1, 0b11, 0b111, 0b1000, 0b1001, 0b1011, 0b1111, 0b11011, 0b11111]

data Said { kind: Kind, skill: Listed }

fn Said.line(self) -> Text { "{@kind.name}: {@skill.name}" }

fn Said.fits(self, set: u8) -> Bool { ((set >> Int(@skill)) & 1 == 1) == (@kind is not :no) }

fn sets_after(history: [Said]) -> List<u8> {
  var sets = copy all_sets
  for said in history {
    sets = if said.kind is :learned {
      Set.of(sets.map(set => set | said.skill.with_needs)).keys()
    } else {
      sets.filter(set => said.fits(set))
    }
  }

  sets
}

fn shows(history: [Said], said: Said) -> Bool { sets_after(history).all(set => said.fits(set)) }

fn last_that_counts(history: [Said]) -> Int? {
  List.filled_by(history.size, at => at).last_where(at => not shows(history[..at], history[at]))
}

fn file_of(history: [Said]) -> Text {
  "pupil: Ana\n" + history.map(said => "{said.line()}\n").join("")
}

type Step = undo | learn(Listed)

test "u deletes just the entries that it names, and restores the earlier sets, even on reopening" (
  given: List<Said>,
  steps: List<Step>,
) {
  var history = List<Said>()
  for said in given {
    if not sets_after(history + [said]).is_empty() { history.push(said) }
  }

  var quiz = Quiz.new(loaded(file_of(history), list))
  _ = quiz.handle(:name("Ana"))
  for step in steps + List.filled(history.size + steps.size, Step.undo) {
    if step is :learn(skill) {
      said = Said { kind: :learned, skill }
      if not shows(history, said) { history.push(said) }
      _ = quiz.handle(Command.parse("+ {Int(skill) + 1}"))
      continue
    }

    at = last_that_counts(history) else continue
    (earlier, later) = (copy history[..at], copy history[at + 1..])
    history = earlier + later.filter(said => shows(earlier, said))
    named =
      later.filter(said => not shows(earlier, said)).map(said => "Dropped for Ana: {said.line()}\n")

    (first_line, some(rest)) = quiz.handle(:undo).cut('\n') else panic("there was no reply")
    expect first_line.starts_with("Taken back: ")
    expect rest.starts_with(named.join("")) and rest.count("Dropped") == named.size

    saved = text_of(quiz.classroom)
    expect saved == file_of(history)

    var reopened = loaded(saved, list)
    reopened.call_up("Ana")
    expect reopened.pupils == quiz.classroom.pupils
    sets = sets_after(earlier)
    for tally in [quiz.classroom.possibilities.tally(), reopened.possibilities.tally()] {
      expect tally.total == sets.size
      for skill in Listed.all {
        expect tally.having[Int(skill)] == sets.count(set => Said { kind: :yes, skill }.fits(set))
      }
    }
  }
}
