// knows SKILLS
import cli
import io
import system
import ./curriculum { Curriculum }

// Finds what each pupil is ready to learn. SKILLS is a text file with a line for each skill, such
// as "Add with carrying: Add within 20, Place value".
data Options { skills: cli.File }

Options is cli.Cli { skills as "SKILLS" }

fn report_error(exit_code: u8, message: Str) -> u8 {
  io.report(exit_code, "knows: {system.unquoted_line(message)}")
}

fn main() -> u8 {
  options = cli.read<Options>("knows") catch e { return cli.report(e) }
  file = options.skills
  text = io.read_text(file.path()) catch e { return report_error(2, "{e}") }
  curriculum = Curriculum.parse(text) catch mistake {
    return report_error(1, "{file.text()}: {mistake.message()}")
  }

  Console.print("{curriculum.names.size.with_noun("skill", "skills")}.")
  0
}
