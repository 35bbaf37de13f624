// knows SKILLS [--limit N] [--class FILE [--drop-stale]] [--lesson SKILL]
import cli
import io
import system
import ./catalog { Catalog }
import ./class_file { ClassFile, NotCopied }
import ./class_text { Refusal }
import ./classroom { Classroom }
import ./command { Command }
import ./curriculum { Curriculum }
import ./quiz { Quiz }
import ./report
import ./skills { Skill }
import ./writing

const lost_output: u8 = 101

type Limit = Int where it >= 1

// Finds what each pupil is ready to learn. SKILLS is a text file with a line for each skill, such
// as "Add with carrying: Add within 20, Place value".
data Options {
  skills: cli.File,
  limit: Limit = 10_000_000,  // the most skill sets to hold, at about 2 bytes each
  class: cli.File?,           // keep the class in this file, from one sitting to the next
  drop_stale: Bool,           // copy the class file, and remove the entries that no longer fit
  lesson: cli.AnyText?,       // form the group for this skill first
} where class is not none or not drop_stale, "--drop-stale needs --class"

Options is cli.Cli {
  skills as "SKILLS", class as "--class FILE", lesson as "--lesson SKILL"
}

fn report_error(exit_code: u8, message: Str) -> u8 {
  io.report(exit_code, "knows: {system.unquoted_line(message)}")
}

fn report_class_error(doing: Str, failure: io.Error) -> u8 {
  reason = match failure.reason {
    :busy => "another run is using it"
    :changed => "it was changed or removed during this run"
    else => "{failure}"
  }

  report_error(2, "can't {doing} the class file: {reason}")
}

fn print(text: Str) { Console.print(text.trim_suffix("\n")) }

// Goes on until the teacher quits, the input ends or something fails, and returns the exit code.
fn converse(edit quiz: Quiz, edit kept_in: ClassFile?) -> u8 {
  var input = io.stdin()
  var reply = report.greeting(quiz.classroom, kept_in?.dropped)
  while not quiz.is_over {
    print(if reply.is_empty() { quiz.prompt() } else { reply + quiz.prompt() })

    // The file mustn't get more than one change ahead of what has been shown.
    if kept_in is not none and Stdout.flush() is not :done { return lost_output }

    line = (input.read_line() catch e { return report_error(2, "{e}") }) else return 0
    reply = quiz.handle(Command.parse(line))
    if edit kept_in is some(file) {
      file.keep(quiz.classroom) catch e { return report_class_error("save", e) }
    }
  }

  0
}

fn main() -> u8 {
  options = cli.read<Options>("knows") catch e { return cli.report(e) }
  file = options.skills
  text = io.read_text(file.path()) catch e { return report_error(2, "{e}") }
  curriculum = Curriculum.parse(text) catch mistake {
    return report_error(1, "{file.text()}: {mistake.message()}")
  }

  catalog = Catalog.of(curriculum.prerequisites, options.limit) catch _ {
    problem = "there are more possible skill sets than the limit of {options.limit.with_commas()}"
    return report_error(1, "{file.text()}: {problem}. Add prerequisites, or raise --limit.")
  }

  var lesson: Skill? = none
  if options.lesson?.text() is some(typed) {
    name = writing.without_direction_marks(typed)
    lesson = curriculum.find(name)
    if lesson is none {
      return report_error(2, "--lesson: \"{name}\" isn't in the list of skills")
    }
  }

  var classroom = Classroom.new(curriculum, catalog), kept_in: ClassFile? = none
  if options.class is some(class) {
    kept_in = ClassFile.open(class, edit classroom, options.drop_stale) catch e {
      return match e {
        Refusal(refusal) => report_error(1, "{class.text()}: {refusal.message()}")
        NotCopied(failure) => report_class_error("copy", failure.cause)
        io.Error(failure) => report_class_error("open", failure)
      }
    }
  }

  var quiz = Quiz.new(classroom)
  exit_code = converse(edit quiz, edit kept_in)

  // After a failure the entries so far are still worth a report, but not one that wasn't saved.
  print(
    if kept_in is some(kept) { quiz.report_on(kept.pupils, lesson) } else { quiz.report(lesson) }
  )
  exit_code
}
