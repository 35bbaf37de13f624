// The conversation with the teacher. It takes her commands and returns text, and uses no ports.
import ./classroom { Classroom }
import ./command { Command }
import ./possibilities { Verdict }
import ./report
import ./skills { Skill }

const no_question = "No question is waiting. Type a name, or u to undo a verdict.\n"

// `question` is the one that's waiting for a verdict. It's none between pupils.
pub type Quiz { classroom: Classroom, question: Skill? = none, pub readonly is_over: Bool = false }

pub fn Quiz.new(take classroom: Classroom) -> Quiz { Quiz { classroom } }

pub fn Quiz.greeting(self) -> Text {
  skill_count = @classroom.curriculum.names.size.with_noun("skill", "skills")
  set_count = @classroom.possibilities.tally().total.with_commas()
  "{skill_count}, and {set_count} possible sets of them. Type ? for help.\n"
}

pub fn Quiz.prompt(self) -> Text {
  skill = @question else return "\nName of the next pupil? (q to finish)\n"
  tally = @classroom.possibilities.tally()
  (having, total) = (tally.having[skill].with_commas(), tally.total.with_commas())
  (pupil, name) = (@pupil_name(), @skill_name(skill))
  "Does {pupil} know \"{name}\"? (y/n; {having} of {total} possibilities have it)\n"
}

// Returns the reply, which comes before the next prompt.
pub fn Quiz.handle(edit self, typed: Command) -> Text {
  match typed {
    :verdict(is_known) => @answer(is_known)
    :verdict_on(number, is_known) => @answer_on(number, is_known)
    :list => report.of_skills(@classroom.curriculum, @classroom.current_pupil()?.placement)
    :undo => @undo()
    :pause => @pause()
    :name(name) => @call_up(name)
    :help => command.help
    :blank => ""
    :unreadable => "That line has a character that can't be read. Please type it again.\n"
    :quit => {
      @is_over = true
      ""
    }
  }
}

pub fn Quiz.report(self) -> Text {
  "\n" + report.of_class(@classroom.curriculum, @classroom.pupils)
}

fn Quiz.choose_question(edit self) { @question = @classroom.possibilities.question() }

fn Quiz.record(edit self, verdict: Verdict) {
  @classroom.record(verdict)
  @choose_question()
}

fn Quiz.call_up(edit self, name: Str) -> Text {
  if @question is not none { return "Please answer y or n, or type ? for help.\n" }

  class_size = @classroom.pupils.size
  @classroom.call_up(name)
  @choose_question()
  if @classroom.pupils.size > class_size { return "" }
  "Going back to {@pupil_name()}. Another child of that name needs a fuller one.\n"
    + @result_if_any()
}

fn Quiz.answer(edit self, is_known: Bool) -> Text {
  skill = @question else return no_question
  @record(Verdict { skill, is_known })
  @result_if_any()
}

fn Quiz.answer_on(edit self, number: u64, is_known: Bool) -> Text {
  if @question is none { return no_question }
  if not 1 <= number <= u64(@classroom.curriculum.names.size) {
    return "There's no skill {number}. Type l to list them.\n"
  }

  verdict = Verdict { skill: Int(number) - 1, is_known }
  if not @classroom.possibilities.tally().is_open(verdict.skill) {
    settled = Verdict { ..verdict, is_known: skills.has(@pupil().placement.known, verdict.skill) }
    advice = if settled == verdict { "" } else { " If that's wrong, undo with u." }
    return "Earlier verdicts already show that {@in_words(settled)}.{advice}\n"
  }

  @record(verdict)
  "Noted: {@in_words(verdict)}.\n" + @result_if_any()
}

// A pupil stays called up after the last question, so that its verdict can be taken back too.
fn Quiz.undo(edit self) -> Text {
  if @classroom.current is none { return "There's nothing to take back.\n" }

  name = copy @pupil_name()
  verdict = @classroom.take_back() else {
    @classroom.remove_current_pupil()
    @question = none
    return "{name} had no verdicts, so the name is taken back.\n"
  }

  @choose_question()
  "Taken back: {@in_words(verdict)}.\n"
}

fn Quiz.pause(edit self) -> Text {
  if @question is none { return "Nobody is being asked.\n" }

  @question = none
  @result_if_any() + "To carry on later, type this pupil's name.\n"
}

// Describes the current pupil, once there's no more to ask.
fn Quiz.result_if_any(self) -> Text {
  if @question is none { report.of_pupil(@classroom.curriculum, @pupil()) } else { "" }
}

fn Quiz.in_words(self, verdict: Verdict) -> Text {
  verb = if verdict.is_known { "knows" } else { "doesn't know" }
  "{@pupil_name()} {verb} \"{@skill_name(verdict.skill)}\""
}

fn Quiz.pupil(self) -> read classroom.Pupil {
  @classroom.current_pupil() else panic("nobody is called up")
}

fn Quiz.pupil_name(self) -> Str { @pupil().name }

fn Quiz.skill_name(self, skill: Skill) -> Str { @classroom.curriculum.names[skill] }
