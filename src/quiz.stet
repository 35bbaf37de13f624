// The conversation with the teacher. It takes her commands and returns text, and uses no ports.
import ./classroom { Classroom, calls_up, changes_entries, keeps_the_others }
import ./command { Command }
import ./consistent
import ./possibilities { Entry, Kind, is_best_question, is_open }
import ./report
import ./skills { Skill, SkillSet, max_skills }
import ./tally { count_having }

const no_question = "No question is waiting. Type a name, or u to undo a verdict.\n"

// `question` is the one that's waiting for a verdict. It's none between pupils.
pub type Quiz {
  pub readonly classroom: Classroom,
  question: Skill? = none,
  pub readonly is_over: Bool = false,
}
  claim if @question is some(skill) {
    @classroom.current is not none and is_best_question(@remaining(), skill)
  }
  claim every method { keeps_the_others(old @classroom, @classroom) }

// The sets that are left by the entries of the pupil who is called up.
spec fn Quiz.remaining(self) -> List<SkillSet> { @classroom.possibilities.remaining() }

spec fn Quiz.entries(self) -> [Entry] { @classroom.possibilities.entries }

// There's a question, unless every skill is settled.
spec fn Quiz.asks_on(self) -> Bool {
  (@question is none) == every skill in 0..max_skills { not is_open(@remaining(), skill) }
}

spec fn Quiz.has_recorded(self, before: Quiz, entry: Entry) -> Bool {
  changes_entries(before.classroom, @classroom, before.entries() + [entry]) and @asks_on()
}

spec fn Quiz.has_same_class(self, before: Quiz) -> Bool {
  @classroom.pupils == before.classroom.pupils and @classroom.current == before.classroom.current
}

spec fn Quiz.is_as(self, before: Quiz) -> Bool {
  @has_same_class(before) and @question == before.question
}

// What each command does. None has any other effect on the class or the question.
spec fn Quiz.follows(self, before: Quiz, typed: Command) -> Bool {
  is_asking = before.question is not none
  given = before.entries()
  match typed {
    :verdict(is_known) if before.question is some(skill) =>
      @has_recorded(before, Entry.of_verdict(skill, is_known))
    :verdict_on(number, is_known)
      if is_asking
        and 1 <= number <= before.classroom.curriculum.names.size
        and is_open(before.remaining(), number - 1) =>
          @has_recorded(before, Entry.of_verdict(number - 1, is_known))
    :learned(number)
      if before.classroom.current is not none
        and 1 <= number <= before.classroom.curriculum.names.size
        and not possibilities.is_known(before.remaining(), number - 1) =>
          @has_recorded(before, Entry { kind: :learned, skill: number - 1 })
    :undo if given.size > 0 =>
      changes_entries(before.classroom, @classroom, given[..given.size - 1]) and @asks_on()
    :undo if before.classroom.current is some(at) =>
      @classroom.pupils == before.classroom.pupils.without(at) and @classroom.current is none
    :name(name) if not is_asking => calls_up(before.classroom, @classroom, name) and @asks_on()
    :pause => @has_same_class(before) and @question is none
    else => @is_as(before)
  }
}

pub fn Quiz.new(take classroom: Classroom) -> Quiz { Quiz { classroom } }

pub fn Quiz.prompt(self) -> Text {
  claim if @question is some(skill) {
    result == question_text(
      @pupil_name(),
      @skill_name(skill),
      count_having(@remaining(), skill),
      @remaining().size,
    )
  }

  skill = @question else return "\nName of the next pupil? (q to finish)\n"
  tally = @classroom.possibilities.tally()
  question_text(@pupil_name(), @skill_name(skill), tally.having[skill], tally.total)
}

fn question_text(pupil: Str, skill: Str, having: Size, total: Size) -> Text {
  split = "{having.with_commas()} of {total.with_commas()} possibilities have it"
  "Does {pupil} know \"{skill}\"? (y/n; {split})\n"
}

// Returns the reply, which comes before the next prompt.
pub fn Quiz.handle(edit self, typed: Command) -> Text {
  claim @follows(old self, typed)
  claim @is_over == (old @is_over or typed is :quit)

  match typed {
    :verdict(is_known) => @answer(is_known)
    :verdict_on(number, is_known) => @answer_on(number, is_known)
    :learned(number) => @note_learned(number)
    :list => report.of_skills(@classroom.curriculum, @classroom.current_pupil()?.placement)
    :undo => @undo()
    :pause => @pause()
    :name(name) => @call_up(name)
    :help => command.help
    :blank => ""
    :unreadable => "That line has a character that can't be read. Please type it again.\n"
    :quit => {
      @is_over = true
      ""
    }
  }
}

fn Quiz.record(edit self, entry: Entry) {
  proved require @classroom.current is not none
  claim @has_recorded(old self, entry)

  @classroom.record(entry)
  @question = @classroom.possibilities.question()
}

fn Quiz.call_up(edit self, name: Str) -> Text {
  claim @follows(old self, :name(name))

  if @question is not none { return "Please answer y or n, or type ? for help.\n" }

  class_size = @classroom.pupils.size
  @classroom.call_up(name)
  @question = @classroom.possibilities.question()
  if @classroom.pupils.size > class_size { return "" }
  "Going back to {@pupil_name()}. Another child of that name needs a fuller one.\n"
    + @result_if_any()
}

fn Quiz.answer(edit self, is_known: Bool) -> Text {
  claim @follows(old self, :verdict(is_known))

  skill = @question else return no_question
  @record(Entry.of_verdict(skill, is_known))
  @result_if_any()
}

fn Quiz.answer_on(edit self, number: u64, is_known: Bool) -> Text {
  claim @follows(old self, :verdict_on(number, is_known))

  if @question is none { return no_question }
  @enter_by_number(if is_known { :yes } else { :no }, number)
}

fn Quiz.note_learned(edit self, number: u64) -> Text {
  claim @follows(old self, :learned(number))

  if @classroom.current is none { return "Type a pupil's name first.\n" }
  @enter_by_number(:learned, number)
}

fn Quiz.enter_by_number(edit self, kind: Kind, number: u64) -> Text {
  proved require @classroom.current is not none

  if not 1 <= number <= u64(@classroom.curriculum.names.size) {
    return "There's no skill {number}. Type l to list them.\n"
  }

  entry = Entry { kind, skill: Int(number) - 1 }
  proof consistent.some_set_has(
    @classroom.possibilities.all(),
    @classroom.curriculum.prerequisites,
    entry.skill,
  )
  if not @classroom.possibilities.can_record(entry) {
    settled = Entry.of_verdict(entry.skill, skills.has(@pupil().placement.known, entry.skill))
    advice = if settled.is_known() == entry.is_known() {
      ""
    } else {
      " If that's wrong, undo with u."
    }

    return "Earlier verdicts already show that {@in_words(settled)}.{advice}\n"
  }

  @record(entry)
  "Noted: {@in_words(entry)}.\n" + @result_if_any()
}

// A pupil stays called up after the last question, so that its verdict can be taken back too.
fn Quiz.undo(edit self) -> Text {
  claim @follows(old self, :undo)

  if @classroom.current is none { return "There's nothing to take back.\n" }

  name = copy @pupil_name()
  taken = @classroom.take_back() else {
    @classroom.remove_current_pupil()
    @question = none
    return "{name} had no verdicts, so the name is taken back.\n"
  }

  @question = @classroom.possibilities.question()
  "Taken back: {@in_words(taken.entry)}.\n"
    + taken.dropped.map(it => report.of_dropped(name, it.kind, @skill_name(it.skill))).join("")
    + @result_if_any()
}

fn Quiz.pause(edit self) -> Text {
  if @question is none { return "Nobody is being asked.\n" }

  @question = none
  @result_if_any() + "To carry on later, type this pupil's name.\n"
}

// Describes the current pupil, once there's no more to ask.
fn Quiz.result_if_any(self) -> Text {
  if @question is none { report.of_pupil(@classroom.curriculum, @pupil()) } else { "" }
}

fn Quiz.in_words(self, entry: Entry) -> Text {
  verb = match entry.kind {
    :yes => "knows"
    :no => "doesn't know"
    :learned => "has learned"
  }

  "{@pupil_name()} {verb} \"{@skill_name(entry.skill)}\""
}

fn Quiz.pupil(self) -> read classroom.Pupil {
  @classroom.current_pupil() else panic("nobody is called up")
}

fn Quiz.pupil_name(self) -> Str { @pupil().name }

fn Quiz.skill_name(self, skill: Skill) -> Str { @classroom.curriculum.names[skill] }
