// One sitting at the terminal: the greeting, the quiz and the report.
import io
import ./class_file { ClassFile }
import ./classroom { Classroom }
import ./command { Command }
import ./quiz { Quiz }
import ./report
import ./skills { Skill }

// The quiz isn't told today's `lesson`, so that can change nothing but the report.
pub type Sitting { quiz: Quiz, lesson: Skill?, file: ClassFile? }

pub type Interruption = not_read(io.Error) | not_saved(io.Error) | output_lost

pub fn Sitting.new(take classroom: Classroom, lesson: Skill?, take file: ClassFile?) -> Sitting {
  Sitting { quiz: Quiz.new(classroom), lesson, file }
}

// Goes on until the teacher quits or the input ends.
pub fn Sitting.converse(edit self) {
  var input = io.stdin()
  var reply = report.greeting(@quiz.classroom, @file?.dropped)
  while not @quiz.is_over {
    @save_and_show(if reply.is_empty() { @quiz.prompt() } else { reply + @quiz.prompt() })
    line = (input.read_line() catch e { fail Interruption.not_read(e) }) else return
    reply = @quiz.handle(Command.parse(line))
  }
}

// It leaves out a change that couldn't be saved.
pub fn Sitting.show_report(self) {
  pupils = if @file is some(file) { file.pupils[..] } else { @quiz.classroom.pupils[..] }
  show("\n" + report.of_class(@quiz.classroom.curriculum, pupils, @lesson))
}

// A change is saved before its reply is shown, and the reply is flushed before the next change. So
// the class file is never behind what the teacher has seen, or more than one change ahead of it.
fn Sitting.save_and_show(edit self, text: Str) {
  edit file = @file else return show(text)
  file.keep(@quiz.classroom) catch e { fail Interruption.not_saved(e) }
  show(text)
  if Stdout.flush() is not :done { fail Interruption.output_lost }
}

fn show(text: Str) { Console.print(text.trim_suffix("\n")) }
