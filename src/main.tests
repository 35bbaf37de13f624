// These tests run the real main on a simulated machine.
import server/scenarios { CommandResult, becomes_true, run_command, start_command }

const files = [
  ("sums", "Count\nAdd: Count\nSubtract: Count\nMultiply: Add\nDivide: Multiply, Subtract\n"),
  ("circle", "Add: Count\nCount: Add\n"),
]

fn with_tool(scene: fn()) {
  scenarios.run(
    main,
    autostart: false,
    files: files.map(((name, text)) => (name, text.bytes)),
    scene,
  )
}

test "a whole quiz, which ends with q or with the input" with scenarios {
  input = "Ana\ny\nn\nu\ny\nn\nLuis\nn\ny\nn\n" + each("", "q\nRosa\n")
  expected = """
    5 skills, and 8 possible sets of them. Type ? for help.

    Name of the next pupil? (q to finish)
    Does Ana know "Subtract"? (y/n; 4 of 8 possibilities have it)
    Does Ana know "Multiply"? (y/n; 2 of 4 possibilities have it)
    Does Ana know "Add"? (y/n; 1 of 2 possibilities have it)
    Taken back: Ana doesn't know "Multiply".
    Does Ana know "Multiply"? (y/n; 2 of 4 possibilities have it)
    Does Ana know "Divide"? (y/n; 1 of 2 possibilities have it)
    Ana knows 4 of 5 skills.
      Knows up to: Subtract, Multiply
      Ready to learn: Divide

    Name of the next pupil? (q to finish)
    Does Luis know "Subtract"? (y/n; 4 of 8 possibilities have it)
    Does Luis know "Add"? (y/n; 2 of 4 possibilities have it)
    Does Luis know "Multiply"? (y/n; 1 of 2 possibilities have it)
    Luis knows 2 of 5 skills.
      Knows up to: Add
      Ready to learn: Subtract, Multiply

    Name of the next pupil? (q to finish)

    WHAT EACH PUPIL KNOWS
    Ana knows 4 of 5 skills.
      Knows up to: Subtract, Multiply
      Ready to learn: Divide
    Luis knows 2 of 5 skills.
      Knows up to: Add
      Ready to learn: Subtract, Multiply

    GROUPS THAT CAN LEARN TOGETHER
    Subtract: Luis
    Divide: Ana

    """

  with_tool(() => {
    expect run_command("sums", input: input) == CommandResult { stdout: expected }
  })
}

test "each question is shown before its answer is awaited" with scenarios {
  with_tool(() => {
    process = start_command("sums")
    process.type_text("Ana\n")
    expect becomes_true(1s, () => process.stdout().contains("Does Ana know"))
    process.close_input()
    expect process.wait_for_exit(1s) == 0
    expect process.stdout().ends_with("No group until more is asked: Ana\n")
  })
}

test "a list that can't be used is refused" with scenarios {
  with_tool(() => {
    expect run_command("circle") == CommandResult {
      exit_code: 1,
      stderr: "knows: circle: the prerequisites go in a circle: Add needs Count needs Add\n",
    }

    expect run_command("x")
      == CommandResult { exit_code: 2, stderr: "knows: \"x\": no such file or folder\n" }
  })
}

test "the limit is exact, and a list that's over it is refused" with scenarios {
  with_tool(() => {
    expect run_command("sums --limit 8").exit_code == 0
    expect run_command("sums --limit 7") == CommandResult {
      exit_code: 1,
      stderr: "knows: sums: there are more possible skill sets than the limit of 7. "
        + "Add prerequisites, or raise --limit.\n",
    }

    expect run_command("sums --limit 0").exit_code == 2
  })
}

// A model of the spec, which calls none of the program's code. A set of skills is a list of their
// numbers, and a child's possibilities are worked out afresh from the verdicts each time.
type FewSkills = Int where 0 <= it < 6
type Child = ana | luis | killa
type Step = answer(Bool) | choose(FewSkills, Bool) | undo | switch_to(Child)

// A link (a, b) says that skill a needs skill b.
type Model { links: List<(Int, Int)>, verdicts: Map<Child, List<(Int, Bool)>> }

const all_skills: List<Int> = [0, 1, 2, 3, 4, 5]

fn Model.needs(self, skill: Int) -> List<Int> {
  @links.filter(link => link.0 == skill).map(link => link.1)
}

fn Model.possible(self, child: Child) -> List<List<Int>> {
  var subsets: List<List<Int>> = [[]]
  for skill in all_skills { subsets.append(subsets.map(subset => subset + [skill])) }
  subsets.filter(
    subset => @links.all(((skill, need)) => not subset.has(skill) or subset.has(need))
      and @verdicts[child].all(((skill, is_known)) => subset.has(skill) == is_known)
  )
}

fn having(sets: [List<Int>], skill: Int) -> Int { sets.count(set => set.has(skill)) }

fn most_even(sets: [List<Int>]) -> Int? {
  if sets.size == 1 { return none }
  all_skills.min_by(skill => (2 * having(sets, skill) - sets.size).abs())
}

fn Model.ready(self, child: Child) -> List<Int> {
  sets = @possible(child)
  all_skills.filter(
    skill => sets.all(set => not set.has(skill) and @needs(skill).all(need => set.has(need)))
  )
}

test "the questions and what each child is ready for match the model" (
  pairs: List<(FewSkills, FewSkills)>,
  steps: List<Step>,
) with scenarios {
  links = pairs.filter(((a, b)) => a != b).map(((a, b)) => (max(a, b), min(a, b)))
  var model = Model { links, verdicts: Map() }, child = Child.ana
  var input = "", questions = List<Text>()
  for step in [Step.switch_to(:ana)] + steps {
    match step {
      :switch_to(next) => {
        input.add("p\n{next.name}\n")
        child = next
        _ = model.verdicts.get_or_insert(child, [])
      }
      :answer(is_known) => {
        input.add(if is_known { "y\n" } else { "n\n" })
        if most_even(model.possible(child)) is some(skill) {
          model.verdicts[child].push((skill, is_known))
        }
      }
      :choose(skill, is_known) => {
        input.add("{if is_known { "y" } else { "n" }} {skill + 1}\n")
        sets = model.possible(child)
        if 0 < having(sets, skill) < sets.size { model.verdicts[child].push((skill, is_known)) }
      }
      :undo => {
        // With no verdict to take back, it would take back the name, which quiz.tests covers.
        if model.verdicts[child].pop() is none { continue }
        input.add("u\n")
      }
    }

    sets = model.possible(child)
    if most_even(sets) is some(skill) {
      split = "{having(sets, skill)} of {sets.size} possibilities have it"
      questions.push("Does {child.name} know \"{skill}\"? (y/n; {split})")
    }
  }

  ready = model.verdicts.keys().map(each_child => model.ready(each_child))
  ready_lines =
    ready.filter(list => not list.is_empty()).map(list => "  Ready to learn: {numbers(list)}")
  listed = all_skills.map(skill => "{skill}: {numbers(model.needs(skill))}\n").join("")
  scenarios.run(main, autostart: false, files: [("skills", listed.bytes)], () => {
    output = run_command("skills", input: input).stdout
    (quiz, some(report)) = output.cut_text("WHAT EACH PUPIL KNOWS") else panic("no report")
    expect lines_that_start("Does ", quiz) == questions
    expect lines_that_start("  Ready", report) == ready_lines
  })
}

fn numbers(skills: [Int]) -> Text { skills.map(skill => "{skill}").join(", ") }

fn lines_that_start(start: Str, text: Str) -> List<Text> {
  text.lines().filter(line => line.starts_with(start)).map(line => copy line)
}
