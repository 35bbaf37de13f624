// Reads and writes the text of the class file. Each child is followed by their entries, oldest
// first, and an entry names its skill, so it outlasts an edit of the list:
//
//     pupil: Luis
//     no: Subtract
//     learned: Subtract
import ./classroom { Classroom, Pupil }
import ./command { Command }
import ./curriculum { Curriculum }
import ./possibilities { Entry, Kind }
import ./writing

pub data Refusal { line: Int, problem: Problem }

pub type Problem =
  | bad_line
  | bad_name
  | no_pupil_yet
  | repeated(name: Text)
  | not_listed(skill: Text)
  | contradicted(skill: Text)

pub fn Refusal.message(self) -> Text {
  problem = match @problem {
    :bad_line => "expected \"pupil:\" and a name, or \"yes:\", \"no:\" or \"learned:\" and a skill"
    :bad_name => "a pupil's name can't be a command"
    :no_pupil_yet => "this entry comes before the first \"pupil:\" line"
    :repeated(name) => "\"{name}\" is in the class twice"
    :not_listed(skill) => "\"{skill}\" isn't in the list of skills"
    :contradicted(skill) => "earlier entries contradict this one on \"{skill}\""
  }

  "line {@line}: {problem}"
}

// Fills an empty classroom, and leaves nobody called up.
pub fn load(edit classroom: Classroom, text: Str) {
  require classroom.pupils.is_empty()

  for index, content in writing.lines(text) {
    load_line(edit classroom, content) catch problem { fail Refusal { line: index + 1, problem } }
  }

  classroom.dismiss()
}

fn load_line(edit classroom: Classroom, content: Str) {
  if writing.tidy(content).is_empty() { return }

  (before, some(after)) = content.cut(':') else fail Problem.bad_line
  (word, name) = (writing.visible(before).lower_ascii(), writing.tidy(after))
  if name.is_empty() or name.chars.any(c => c.is_unsafe_to_print()) { fail Problem.bad_line }
  if word == "pupil" { return add_pupil(edit classroom, name) }

  kind = Kind.from_name(word) else fail Problem.bad_line
  if classroom.current is none { fail Problem.no_pupil_yet }
  skill = classroom.curriculum.find(name) else fail Problem.not_listed(name)
  if classroom.restore(Entry { kind, skill }) is :contradicted { fail Problem.contradicted(name) }
}

fn add_pupil(edit classroom: Classroom, name: Str) {
  // A child with such a name could never be called up.
  if Command.parse(name) is not :name(_) { fail Problem.bad_name }

  class_size = classroom.pupils.size
  classroom.call_up(name)
  if classroom.pupils.size == class_size { fail Problem.repeated(name) }
}

pub fn of_class(curriculum: Curriculum, pupils: [Pupil]) -> Text {
  pupils.map(pupil => of_pupil(curriculum, pupil)).join("\n")
}

fn of_pupil(curriculum: Curriculum, pupil: Pupil) -> Text {
  var text = "pupil: {pupil.name}\n"
  for at, entry in pupil.entries {
    text.add(of_entry(curriculum, entry))
    for left in pupil.left_out {
      if left.after == at + 1 { text.add(of_entry(curriculum, left.entry)) }
    }
  }

  text
}

fn of_entry(curriculum: Curriculum, entry: Entry) -> Text {
  "{entry.kind.name}: {curriculum.names[entry.skill]}\n"
}
