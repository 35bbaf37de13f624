// The set-up that the tests of several subjects share. Generated lists are in samples.tests.
import server/scenarios { CommandResult, HostProcess, run_command, start_command }
import ./catalog { Catalog }
import ./class_text
import ./classroom { Classroom }
import ./curriculum { Curriculum }
import ./main as knows

pub const sums = "Count\nAdd: Count\nSubtract: Count\nMultiply: Add\nDivide: Multiply, Subtract\n"
pub const with_class = "skills.txt --class class.txt"

// The class that a class file with this text holds. Nobody is called up.
pub fn loaded(text: Str = "", list: Str = sums, drops_stale: Bool = false) -> Classroom {
  curriculum = Curriculum.parse(list)
  var classroom = Classroom.new(curriculum, Catalog.of(curriculum.prerequisites, 100))
  _ = class_text.load(edit classroom, text, drops_stale)
  classroom
}

pub fn text_of(classroom: Classroom) -> Text {
  class_text.of_class(classroom.curriculum, classroom.pupils)
}

// Plays a scene on a simulated machine, which runs the real main and has the list in skills.txt.
pub fn with_tool(list: Str = sums, scene: fn()) {
  scenarios.run(knows.main, autostart: false, files: [("skills.txt", list.bytes)], scene)
}

// Runs one whole quiz with no class file, on a machine of its own.
pub fn run_on(list: Str, input: Str) -> CommandResult {
  var ran = CommandResult {}
  with_tool(list, () => { ran = run_command("skills.txt", input: input) })
  ran
}

// Runs one whole sitting with the class file.
pub fn sit(input: Str) -> CommandResult { run_command(with_class, input: input) }

// Starts a sitting with the class file, and waits until it has taken in these lines.
pub fn start_sitting(input: Str) -> HostProcess {
  process = start_command(with_class)
  process.type_text(input)
  scenarios.wait(1s)
  process
}
