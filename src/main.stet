// knows SKILLS [--limit N] [--class FILE [--drop-stale]] [--lesson SKILL]
import cli
import io
import system
import ./catalog { Catalog }
import ./class_file { ClassFile, NotCopied }
import ./class_text { Refusal }
import ./classroom { Classroom }
import ./curriculum { Curriculum }
import ./sitting { Interruption, Sitting }
import ./skills { Skill }
import ./writing

type Limit = Int where it >= 1

// Finds what each pupil is ready to learn. SKILLS is a text file with a line for each skill, such
// as "Add with carrying: Add within 20, Place value".
data Options {
  skills: cli.File,
  limit: Limit = 10_000_000,  // the most skill sets to hold, at about 2 bytes each
  class: cli.File?,           // keep the class in this file, from one sitting to the next
  drop_stale: Bool,           // copy the class file, and remove the entries that no longer fit
  lesson: cli.AnyText?,       // form the group for this skill first
} where class is not none or not drop_stale, "--drop-stale needs --class"

Options is cli.Cli {
  skills as "SKILLS", class as "--class FILE", lesson as "--lesson SKILL"
}

// Why the sitting can't begin.
data Stop { exit_code: u8, message: Text }

fn main() -> u8 {
  options = cli.read<Options>("knows") catch e { return cli.report(e) }
  var sitting = prepare(options) catch stop { return report_error(stop.exit_code, stop.message) }
  var exit_code: u8 = 0
  sitting.converse() catch interruption { exit_code = report_interruption(interruption) }

  // Even after an interruption, the entries so far are worth a report.
  sitting.show_report()
  exit_code
}

// The class file comes last, so that it isn't made or touched if anything else is refused.
fn prepare(options: Options) -> Sitting {
  var classroom = empty_classroom(options.skills, options.limit)
  lesson = find_lesson(classroom.curriculum, options.lesson)
  file = open_class(options.class, edit classroom, options.drop_stale)
  Sitting.new(classroom, lesson, file)
}

fn empty_classroom(list: cli.File, limit: Limit) -> Classroom {
  text = io.read_text(list.path()) catch e { fail Stop { exit_code: 2, message: "{e}" } }
  curriculum = Curriculum.parse(text) catch mistake { fail refused(list, mistake.message()) }
  catalog = Catalog.of(curriculum.prerequisites, limit) catch _ {
    problem = "there are more possible skill sets than the limit of {limit.with_commas()}"
    fail refused(list, "{problem}. Add prerequisites, or raise --limit.")
  }

  Classroom.new(curriculum, catalog)
}

fn find_lesson(curriculum: Curriculum, option: cli.AnyText?) -> Skill? {
  name = writing.as_written(try option?.text())
  curriculum.find(name)
    else fail Stop { exit_code: 2, message: "--lesson: \"{name}\" isn't in the list of skills" }
}

fn open_class(option: cli.File?, edit classroom: Classroom, drops_stale: Bool) -> ClassFile? {
  named = try option
  ClassFile.open(named, edit classroom, drops_stale) catch e {
    fail match e {
      Refusal(refusal) => refused(named, refusal.message())
      NotCopied(failure) => Stop { exit_code: 2, message: class_trouble("copy", failure.cause) }
      io.Error(failure) => Stop { exit_code: 2, message: class_trouble("open", failure) }
    }
  }
}

fn refused(file: cli.File, problem: Str) -> Stop {
  Stop { exit_code: 1, message: "{file.text()}: {problem}" }
}

fn class_trouble(doing: Str, failure: io.Error) -> Text {
  reason = match failure.reason {
    :busy => "another run is using it"
    :changed => "it was changed or removed during this run"
    else => "{failure}"
  }

  "can't {doing} the class file: {reason}"
}

fn report_interruption(interruption: Interruption) -> u8 {
  match interruption {
    :not_read(failure) => report_error(2, "{failure}")
    :not_saved(failure) => report_error(2, class_trouble("save", failure))
    :output_lost => 101
  }
}

fn report_error(exit_code: u8, message: Str) -> u8 {
  io.report(exit_code, "knows: {system.unquoted_line(message)}")
}
