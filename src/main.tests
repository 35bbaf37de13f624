// Whole quizzes with no class file, and the limit. These tests run the real main.
import sim
import server/scenarios { CommandResult, becomes_true, run_command, start_command }
import ./helpers { run_on, sums, with_tool }
import ./model { Child, Model, Step }
import ./samples
import ./skills

test "a whole quiz, which ends with q or with the input" with scenarios {
  input = "Ana\ny\nn\nu\ny\nn\nLuis\nn\ny\nn\n" + each("", "q\nRosa\n")
  expected = """
    5 skills, and 8 possible sets of them. Type ? for help.

    Name of the next pupil? (q to finish)
    Does Ana know "Subtract"? (y/n; 4 of 8 possibilities have it)
    Does Ana know "Multiply"? (y/n; 2 of 4 possibilities have it)
    Does Ana know "Add"? (y/n; 1 of 2 possibilities have it)
    Taken back: Ana doesn't know "Multiply".
    Does Ana know "Multiply"? (y/n; 2 of 4 possibilities have it)
    Does Ana know "Divide"? (y/n; 1 of 2 possibilities have it)
    Ana knows 4 of 5 skills.
      Knows up to: Subtract, Multiply
      Ready to learn: Divide

    Name of the next pupil? (q to finish)
    Does Luis know "Subtract"? (y/n; 4 of 8 possibilities have it)
    Does Luis know "Add"? (y/n; 2 of 4 possibilities have it)
    Does Luis know "Multiply"? (y/n; 1 of 2 possibilities have it)
    Luis knows 2 of 5 skills.
      Knows up to: Add
      Ready to learn: Subtract, Multiply

    Name of the next pupil? (q to finish)

    WHAT EACH PUPIL KNOWS
    Ana knows 4 of 5 skills.
      Knows up to: Subtract, Multiply
      Ready to learn: Divide
    Luis knows 2 of 5 skills.
      Knows up to: Add
      Ready to learn: Subtract, Multiply

    GROUPS THAT CAN LEARN TOGETHER
    Subtract: Luis
    Divide: Ana

    """

  expect run_on(sums, input) == CommandResult { stdout: expected }
}

test "a skill can be noted as learned, even after the result or a pause" with scenarios {
  input = "+ 1\n?\nAna\nn 1\n+ 6\n+4\n+ 2\nl\nu\nSami\nn 2\np\n+ 2\nn\nq\n"
  expected = """
    5 skills, and 8 possible sets of them. Type ? for help.

    Name of the next pupil? (q to finish)
    Type a pupil's name first.

    Name of the next pupil? (q to finish)
    Type one of these, and then Enter.
      y           the pupil knows the skill
      n           the pupil doesn't know it yet
      y 7 or n 7  the same for a skill of your own choice, by its number
      + 7         the pupil has since learned that skill
      l           list the skills, with their numbers
      u           undo this pupil's latest verdict
      p           pause this pupil, and go on to another
      q           finish, and show the groups
    When you're asked for a name, you can give an earlier pupil's to go back to them.

    Name of the next pupil? (q to finish)
    Does Ana know "Subtract"? (y/n; 4 of 8 possibilities have it)
    Noted: Ana doesn't know "Count".
    Ana knows 0 of 5 skills.
      Ready to learn: Count

    Name of the next pupil? (q to finish)
    There's no skill 6. Type l to list them.

    Name of the next pupil? (q to finish)
    Noted: Ana has learned "Multiply".
    Ana knows 3 of 5 skills.
      Knows up to: Multiply
      Ready to learn: Subtract

    Name of the next pupil? (q to finish)
    Earlier verdicts already show that Ana knows "Add".

    Name of the next pupil? (q to finish)
    1  Count     known
    2  Add       known
    3  Subtract  ready to learn
    4  Multiply  known
    5  Divide    not yet

    Name of the next pupil? (q to finish)
    Taken back: Ana has learned "Multiply".
    Ana knows 0 of 5 skills.
      Ready to learn: Count

    Name of the next pupil? (q to finish)
    Does Sami know "Subtract"? (y/n; 4 of 8 possibilities have it)
    Noted: Sami doesn't know "Add".
    Does Sami know "Count"? (y/n; 2 of 3 possibilities have it)
    Sami knows at least 0 of 5 skills.
      Not settled: Count, Subtract
    To carry on later, type this pupil's name.

    Name of the next pupil? (q to finish)
    Noted: Sami has learned "Add".
    Does Sami know "Subtract"? (y/n; 1 of 2 possibilities have it)
    Sami knows 2 of 5 skills.
      Knows up to: Add
      Ready to learn: Subtract, Multiply

    Name of the next pupil? (q to finish)

    WHAT EACH PUPIL KNOWS
    Ana knows 0 of 5 skills.
      Ready to learn: Count
    Sami knows 2 of 5 skills.
      Knows up to: Add
      Ready to learn: Subtract, Multiply

    GROUPS THAT CAN LEARN TOGETHER
    Count: Ana
    Subtract: Sami

    """

  expect run_on(sums, input) == CommandResult { stdout: expected }
}

test "a command can be a whole word, and one that doesn't fit is answered" with scenarios {
  input =
    "list\nyes\npause\nAna\nLuis\n\nYES 4\ny 1\nno 2\nn 0\nno\nn 3\nundo\nyes\nno\nquit\nRosa\n"
  expected = """
    5 skills, and 8 possible sets of them. Type ? for help.

    Name of the next pupil? (q to finish)
    1  Count
    2  Add
    3  Subtract
    4  Multiply
    5  Divide

    Name of the next pupil? (q to finish)
    No question is waiting. Type a name, or u to undo a verdict.

    Name of the next pupil? (q to finish)
    Nobody is being asked.

    Name of the next pupil? (q to finish)
    Does Ana know "Subtract"? (y/n; 4 of 8 possibilities have it)
    Please answer y or n, or type ? for help.
    Does Ana know "Subtract"? (y/n; 4 of 8 possibilities have it)
    Does Ana know "Subtract"? (y/n; 4 of 8 possibilities have it)
    Noted: Ana knows "Multiply".
    Does Ana know "Subtract"? (y/n; 2 of 3 possibilities have it)
    Earlier verdicts already show that Ana knows "Count".
    Does Ana know "Subtract"? (y/n; 2 of 3 possibilities have it)
    Earlier verdicts already show that Ana knows "Add". If that's wrong, undo with u.
    Does Ana know "Subtract"? (y/n; 2 of 3 possibilities have it)
    There's no skill 0. Type l to list them.
    Does Ana know "Subtract"? (y/n; 2 of 3 possibilities have it)
    Ana knows 3 of 5 skills.
      Knows up to: Multiply
      Ready to learn: Subtract

    Name of the next pupil? (q to finish)
    No question is waiting. Type a name, or u to undo a verdict.

    Name of the next pupil? (q to finish)
    Taken back: Ana doesn't know "Subtract".
    Does Ana know "Subtract"? (y/n; 2 of 3 possibilities have it)
    Does Ana know "Divide"? (y/n; 1 of 2 possibilities have it)
    Ana knows 4 of 5 skills.
      Knows up to: Subtract, Multiply
      Ready to learn: Divide

    Name of the next pupil? (q to finish)

    WHAT EACH PUPIL KNOWS
    Ana knows 4 of 5 skills.
      Knows up to: Subtract, Multiply
      Ready to learn: Divide

    GROUPS THAT CAN LEARN TOGETHER
    Divide: Ana

    """

  expect run_on(sums, input) == CommandResult { stdout: expected }
}

test "whatever isn't a command is a name, whose accents count but not its case" with scenarios {
  list = "Divide: multiply,  SUBTRACT\nMultiply: Add\nSubtract: Count\nAdd: Count\nCount\n"
  input = "l\nMaría\nn 1\nMaria\nn 1\n\"Tito\" Apaza\nn 1\n+ Add\ny 5\nMARÍA\n+ 1\nq\n"
  expected = """
    5 skills, and 8 possible sets of them. Type ? for help.

    Name of the next pupil? (q to finish)
    1  Count
    2  Subtract
    3  Add
    4  Multiply
    5  Divide

    Name of the next pupil? (q to finish)
    Does María know "Subtract"? (y/n; 4 of 8 possibilities have it)
    Noted: María doesn't know "Count".
    María knows 0 of 5 skills.
      Ready to learn: Count

    Name of the next pupil? (q to finish)
    Does Maria know "Subtract"? (y/n; 4 of 8 possibilities have it)
    Noted: Maria doesn't know "Count".
    Maria knows 0 of 5 skills.
      Ready to learn: Count

    Name of the next pupil? (q to finish)
    Does "Tito" Apaza know "Subtract"? (y/n; 4 of 8 possibilities have it)
    Noted: "Tito" Apaza doesn't know "Count".
    "Tito" Apaza knows 0 of 5 skills.
      Ready to learn: Count

    Name of the next pupil? (q to finish)
    Does + Add know "Subtract"? (y/n; 4 of 8 possibilities have it)
    Noted: + Add knows "Divide".
    + Add knows 5 of 5 skills.
      Knows up to: Divide

    Name of the next pupil? (q to finish)
    Going back to María. Another child of that name needs a fuller one.
    María knows 0 of 5 skills.
      Ready to learn: Count

    Name of the next pupil? (q to finish)
    Noted: María has learned "Count".
    María knows 1 of 5 skills.
      Knows up to: Count
      Ready to learn: Subtract, Add

    Name of the next pupil? (q to finish)

    WHAT EACH PUPIL KNOWS
    María knows 1 of 5 skills.
      Knows up to: Count
      Ready to learn: Subtract, Add
    Maria knows 0 of 5 skills.
      Ready to learn: Count
    "Tito" Apaza knows 0 of 5 skills.
      Ready to learn: Count
    + Add knows 5 of 5 skills.
      Knows up to: Divide

    GROUPS THAT CAN LEARN TOGETHER
    Count: Maria, \"\"\"Tito"" Apaza"
    Subtract: María
    No group, since every skill is known: + Add

    """

  with_tool(list, () => {
    expect run_command("skills.txt --limit 8", input: input) == CommandResult { stdout: expected }
  })
}

test "each question is shown before its answer is awaited" with scenarios {
  with_tool(() => {
    process = start_command("skills.txt")
    process.type_text("Ana\n")
    expect becomes_true(1s, () => process.stdout().contains("Does Ana know"))
    process.close_input()
    expect process.wait_for_exit(1s) == 0
    expect process.stdout().ends_with("No group until more is asked: Ana\n")
  })
}

test "the limit is exact, and a list that's over it is refused" with scenarios {
  with_tool(() => {
    expect run_command("skills.txt --limit 8").exit_code == 0
    expect run_command("skills.txt --limit 7") == CommandResult {
      exit_code: 1,
      stderr: "knows: skills.txt: there are more possible skill sets than the limit of 7. "
        + "Add prerequisites, or raise --limit.\n",
    }

    expect run_command("skills.txt --limit 0").exit_code == 2
  })
}

// Types the steps at the real main, and expects the model's questions and its whole report. It does
// that both with no lesson and with one.
fn expect_as_model(needs: [List<Int>], steps: [Step]) {
  var model = Model.new(needs), input = "", questions = List<Text>()
  for step in steps {
    input.add(step.typed())
    model.take_step(step)
    if model.prompt() is some(question) { questions.push(question) }
  }

  with_tool(model.file(), () => {
    lessons: List<Int?> = [none, Sim.below(needs.size)]
    for lesson in lessons {
      option = if lesson is some(skill) { " --lesson {skill}" } else { "" }
      ran = run_command("skills.txt{option}", input: input)
      report = model.report(lesson)
      expect ran.exit_code == 0 and ran.stdout.last_bytes(report.size) == report
      expect ran.stdout.lines().filter(line => line.starts_with("Does ")).map(line => copy line)
        == questions
    }
  })
}

type FewSkills = Int where 0 <= it < 6

test "a quiz on six skills matches the model" (
  pairs: List<(FewSkills, FewSkills)>,
  steps: List<Step>,
) with scenarios {
  links = pairs.filter(((a, b)) => a != b).map(((a, b)) => (max(a, b), min(a, b)))
  needs = List.filled_by(6, skill => links.filter(link => link.0 == skill).map(link => Int(link.1)))

  // Most of the skills that are chosen have to be on the list.
  on_the_list = steps.map(step => step.within(7))
  expect_as_model(needs, [Step.switch_to(:ana)] + on_the_list)
}

type FewSteps = List<Step> where it.size <= 40

test "so does a quiz on up to forty" (later: FewSteps) with scenarios {
  set_time_limit(120s)
  needs = samples.any_prerequisites(300).map(set => skills.members(set).map(skill => Int(skill)))

  // Each child starts with enough verdicts that many are placed, and can be grouped.
  var steps = List<Step>()
  for child in Child.all {
    steps.push(:switch_to(child))
    for _ in 0..Sim.below(12) { steps.push(:answer(sim.one_of([true, false]))) }
  }

  expect_as_model(needs, steps + later)
}
