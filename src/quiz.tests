import ./helpers { loaded }

// Types each of the lines, which are separated by commas, and returns the last reply.
fn Quiz.enter(edit self, lines: Str) -> Text {
  var reply = ""
  for line in lines.split(',') { reply = @handle(Command.parse(line)) }
  reply
}

fn Quiz.report(self) -> Text { report.of_class(@classroom.curriculum, @classroom.pupils) }

const asks_for_a_name = "\nName of the next pupil? (q to finish)\n"

test "the last verdict can be taken back, after the result is shown" {
  var quiz = Quiz.new(loaded())
  _ = quiz.enter("Ana,n,n")
  last_question = quiz.prompt()
  expect quiz.enter("n") == "Ana knows 0 of 5 skills.\n  Ready to learn: Count\n"
  expect quiz.prompt() == asks_for_a_name
  expect quiz.enter("u") == "Taken back: Ana doesn't know \"Count\".\n"
  expect quiz.prompt() == last_question
}

test "an earlier pupil's verdict can be mended" {
  var quiz = Quiz.new(loaded())
  expect quiz.enter("Ana,n,n,n,Luis,n,n,n,ana")
    == "Going back to Ana. Another child of that name needs a fuller one.\n"
      + "Ana knows 0 of 5 skills.\n  Ready to learn: Count\n"
  _ = quiz.enter("u,y")
  expect quiz.report().ends_with("TOGETHER\nCount: Luis\nAdd: Ana\n")
}

test "undoing past the first verdict takes back the name, and stops there" {
  var quiz = Quiz.new(loaded())
  _ = quiz.enter("Luis,n,n,n")
  before = quiz.report()
  expect quiz.enter("Anna,y,u,u") == "Anna had no verdicts, so the name is taken back.\n"
  expect quiz.enter("u") == "There's nothing to take back.\n"
  expect quiz.prompt() == asks_for_a_name and quiz.report() == before
}

test "a pupil who is paused is placed as far as is certain, and can carry on later" {
  var quiz = Quiz.new(loaded())
  _ = quiz.enter("Ana,n,y")
  question = quiz.prompt()
  expect quiz.enter("p") == """
    Ana knows at least 2 of 5 skills.
      Knows up to: Add
      Ready to learn: Subtract
      Not settled: Multiply
    To carry on later, type this pupil's name.

    """
  expect quiz.prompt() == asks_for_a_name
  expect quiz.enter("p") == "Nobody is being asked.\n"
  expect quiz.enter("y").starts_with("No question is waiting.")

  _ = quiz.enter("Luis,y,p,Ana")
  expect quiz.prompt() == question
  _ = quiz.enter("p,u")
  expect quiz.prompt().starts_with("Does Ana know \"Add\"?")
}

test "the teacher can test a skill of her own choice" {
  var quiz = Quiz.new(loaded())
  expect quiz.enter("l") == "1  Count\n2  Add\n3  Subtract\n4  Multiply\n5  Divide\n"
  expect quiz.enter("y 1") == no_question
  expect quiz.enter("Ana,y 1") == "Noted: Ana knows \"Count\".\n"
  expect quiz.enter("n 2,l") == """
    1  Count     known
    2  Add       ready to learn
    3  Subtract  ?
    4  Multiply  not yet
    5  Divide    not yet

    """
  expect quiz.enter("y 3").ends_with("Ready to learn: Add\n")
}

test "a verdict on a skill that's settled, or isn't there, changes nothing" {
  var quiz = Quiz.new(loaded())
  _ = quiz.enter("Ana,y 4")
  before = (quiz.prompt(), quiz.report())
  settled = "Earlier verdicts already show that Ana knows \"Count\"."
  expect quiz.enter("y 1") == "{settled}\n"
  expect quiz.enter("n 1") == "{settled} If that's wrong, undo with u.\n"
  for number in ["0", "6", "41", "18446744073709551615"] {
    expect quiz.enter("y {number}") == "There's no skill {number}. Type l to list them.\n"
  }

  expect (quiz.prompt(), quiz.report()) == before
  expect quiz.enter("u") == "Taken back: Ana knows \"Multiply\".\n"
}

test "a learned skill that's known, or isn't there, changes nothing, even in a pause" {
  var quiz = Quiz.new(loaded())
  _ = quiz.enter(each("Ana,y 4", "Ana,y 4,p", "Ana,y 4,n"))
  before = (quiz.prompt(), quiz.report())
  expect quiz.enter("+ 1") == "Earlier verdicts already show that Ana knows \"Count\".\n"
  for number in ["0", "6", "41", "18446744073709551615"] {
    expect quiz.enter("+{number}") == "There's no skill {number}. Type l to list them.\n"
  }

  expect (quiz.prompt(), quiz.report()) == before
}

test "a line that doesn't fit changes nothing" {
  var quiz = Quiz.new(loaded())
  expect quiz.enter("y") == "No question is waiting. Type a name, or u to undo a verdict.\n"
  expect quiz.report() == "Nobody was tested.\n"

  _ = quiz.enter("Ana")
  before = (quiz.prompt(), quiz.report())
  expect quiz.enter("yy") == "Please answer y or n, or type ? for help.\n"
  expect quiz.enter("") == "" and quiz.enter("?") == command.help
  expect quiz.enter("\u{7}").starts_with("That line has a character")
  expect (quiz.prompt(), quiz.report()) == before
}

test "a name that's written surname first reads as one child in the groups" {
  var quiz = Quiz.new(loaded())
  for name in ["Quispe, Ana", "Rosa"] { _ = quiz.handle(Command.parse(name)) + quiz.enter("n,n,n") }

  _ = quiz.enter("Ana,n,n,y")
  expect quiz.report().ends_with("TOGETHER\nCount: \"Quispe, Ana\", Rosa\nAdd: Ana\n")
}

test "no run of commands makes it panic" (commands: List<Command>) {
  var quiz = Quiz.new(loaded())
  for typed in commands { _ = quiz.handle(typed) + quiz.prompt() + quiz.report() }
}
