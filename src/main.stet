// knows SKILLS [--limit N]
import cli
import io
import system
import ./catalog { Catalog }
import ./classroom { Classroom }
import ./command { Command }
import ./curriculum { Curriculum }
import ./quiz { Quiz }

type Limit = Int where it >= 1

// Finds what each pupil is ready to learn. SKILLS is a text file with a line for each skill, such
// as "Add with carrying: Add within 20, Place value".
data Options {
  skills: cli.File,
  limit: Limit = 10_000_000,  // the most skill sets to hold, at about 2 bytes each
}

Options is cli.Cli { skills as "SKILLS" }

fn report_error(exit_code: u8, message: Str) -> u8 {
  io.report(exit_code, "knows: {system.unquoted_line(message)}")
}

fn print(text: Str) { Console.print(text.trim_suffix("\n")) }

// Goes on until the teacher quits, or the input ends.
fn converse(edit quiz: Quiz) {
  var input = io.stdin(), reply = quiz.greeting()
  while not quiz.is_over {
    print(if reply.is_empty() { quiz.prompt() } else { reply + quiz.prompt() })
    line = input.read_line() else return
    reply = quiz.handle(Command.parse(line))
  }
}

fn main() -> u8 {
  options = cli.read<Options>("knows") catch e { return cli.report(e) }
  file = options.skills
  text = io.read_text(file.path()) catch e { return report_error(2, "{e}") }
  curriculum = Curriculum.parse(text) catch mistake {
    return report_error(1, "{file.text()}: {mistake.message()}")
  }

  catalog = Catalog.of(curriculum.prerequisites, options.limit) catch _ {
    problem = "there are more possible skill sets than the limit of {options.limit.with_commas()}"
    return report_error(1, "{file.text()}: {problem}. Add prerequisites, or raise --limit.")
  }

  var quiz = Quiz.new(Classroom.new(curriculum, catalog))
  var exit_code: u8 = 0

  // If the input breaks off, the verdicts so far are still worth a report.
  converse(edit quiz) catch e { exit_code = report_error(2, "{e}") }
  print(quiz.report())
  exit_code
}
