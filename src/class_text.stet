// Reads and writes the text of the class file. Each child is followed by their entries, oldest
// first, and an entry names its skill, so it outlasts an edit of the list:
//
//     pupil: Luis
//     no: Subtract
//     learned: Subtract
import ./classroom { Classroom, Pupil }
import ./command { Command }
import ./curriculum { Curriculum }
import ./possibilities { Entry, Kind }
import ./writing

pub data Refusal { line: Int, problem: Problem }

pub type Problem =
  | bad_line
  | bad_name
  | no_pupil_yet
  | repeated(name: Text)
  | not_listed(Saved)
  | contradicted(Saved)

// An entry as the file has it.
pub data Saved { pupil: Text, kind: Kind, skill: Text }

// An entry can go stale with no mistake in the class file, when the list of skills is edited.
fn Problem.stale_entry(self) -> Saved? {
  if self is :not_listed(saved) | :contradicted(saved) { saved } else { none }
}

pub fn Refusal.message(self) -> Text {
  problem = match @problem {
    :bad_line => "expected \"pupil:\" and a name, or \"yes:\", \"no:\" or \"learned:\" and a skill"
    :bad_name => "a pupil's name can't be a command"
    :no_pupil_yet => "this entry comes before the first \"pupil:\" line"
    :repeated(name) => "\"{name}\" is in the class twice"
    :not_listed(saved) => "\"{saved.skill}\" isn't in the list of skills"
    :contradicted(saved) => "earlier entries contradict \"{saved.kind.name}: {saved.skill}\""
  }

  var message = "line {@line}: {problem}"
  if @problem is :contradicted(saved) and saved.kind is :yes {
    message.add(". If the pupil has since learned it, change \"yes\" to \"learned\"")
  }

  if @problem.stale_entry() is not none { message.add(". To drop such entries, add --drop-stale.") }
  message
}

// Fills an empty classroom, and leaves nobody called up. Returns the entries that it dropped.
pub fn load(edit classroom: Classroom, text: Str, drops_stale: Bool) -> List<Saved> {
  require classroom.pupils.is_empty()
  claim if succeeds and not drops_stale { result.is_empty() }

  var dropped = List<Saved>()
  for index, content in writing.lines(text) {
    load_line(edit classroom, content) catch problem {
      if drops_stale and problem.stale_entry() is some(saved) {
        dropped.push(saved)
      } else {
        fail Refusal { line: index + 1, problem }
      }
    }
  }

  classroom.dismiss()
  dropped
}

fn load_line(edit classroom: Classroom, content: Str) {
  if writing.is_blank(content) { return }

  (before, some(after)) = content.cut(':') else fail Problem.bad_line
  word = writing.visible(before).lower_ascii()
  name = writing.read_name(after) catch _ { fail Problem.bad_line }
  if word == "pupil" { return add_pupil(edit classroom, name) }

  kind = Kind.from_name(word) else fail Problem.bad_line

  // No list can have such a skill. The line may have run on to the next child's, so it isn't stale.
  if name.has(':') or name.has(',') { fail Problem.bad_line }

  pupil = classroom.current_pupil() else fail Problem.no_pupil_yet
  saved = Saved { pupil: pupil.name, kind, skill: name }
  skill = classroom.curriculum.find(name) else fail Problem.not_listed(saved)
  if classroom.restore(Entry { kind, skill }) is :contradicted { fail Problem.contradicted(saved) }
}

fn add_pupil(edit classroom: Classroom, name: Str) {
  // A child with such a name could never be called up.
  if Command.parse(name) is not :name(_) { fail Problem.bad_name }

  class_size = classroom.pupils.size
  classroom.call_up(name)
  if classroom.pupils.size == class_size { fail Problem.repeated(name) }
}

pub fn of_class(curriculum: Curriculum, pupils: [Pupil]) -> Text {
  pupils.map(pupil => of_pupil(curriculum, pupil)).join("\n")
}

fn of_pupil(curriculum: Curriculum, pupil: Pupil) -> Text {
  var text = "pupil: {pupil.name}\n"
  for line in pupil.history.lines {
    text.add("{line.entry.kind.name}: {curriculum.names[line.entry.skill]}\n")
  }

  text
}
