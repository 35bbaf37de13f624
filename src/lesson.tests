// These tests run the real main with --lesson, on a simulated machine.
import server/scenarios { CommandResult, read_file, run_command, start_command, write_file }
import ./helpers { with_class, with_tool }
import ./model { Step }

test "the lesson's group is first, as the children stand at the end, and isn't saved"
    with scenarios {
  class = """
    pupil: Luis
    no: Subtract
    yes: Add
    no: Multiply

    pupil: Ana
    no: Subtract
    no: Add
    yes: Count

    pupil: Rosa
    yes: Subtract
    yes: Add
    no: Multiply

    pupil: Sami
    yes: Subtract
    yes: Add
    no: Multiply

    """

  opening = """
    5 skills, and 8 possible sets of them. Type ? for help.
    Class: Luis, Ana, Rosa, Sami

    Name of the next pupil? (q to finish)

    """

  report_before = """

    WHAT EACH PUPIL KNOWS
    Luis knows 2 of 5 skills.
      Knows up to: Add
      Ready to learn: Subtract, Multiply
    Ana knows 1 of 5 skills.
      Knows up to: Count
      Ready to learn: Add, Subtract
    Rosa knows 3 of 5 skills.
      Knows up to: Add, Subtract
      Ready to learn: Multiply
    Sami knows 3 of 5 skills.
      Knows up to: Add, Subtract
      Ready to learn: Multiply

    GROUPS THAT CAN LEARN TOGETHER

    """

  learning = """
    Going back to Luis. Another child of that name needs a fuller one.
    Luis knows 2 of 5 skills.
      Knows up to: Add
      Ready to learn: Subtract, Multiply

    Name of the next pupil? (q to finish)
    Noted: Luis has learned "Subtract".
    Luis knows 3 of 5 skills.
      Knows up to: Add, Subtract
      Ready to learn: Multiply

    Name of the next pupil? (q to finish)
    Going back to Ana. Another child of that name needs a fuller one.
    Ana knows 1 of 5 skills.
      Knows up to: Count
      Ready to learn: Add, Subtract

    Name of the next pupil? (q to finish)
    Noted: Ana has learned "Subtract".
    Ana knows 2 of 5 skills.
      Knows up to: Subtract
      Ready to learn: Add

    Name of the next pupil? (q to finish)
    Taken back: Ana has learned "Subtract".
    Ana knows 1 of 5 skills.
      Knows up to: Count
      Ready to learn: Add, Subtract

    Name of the next pupil? (q to finish)

    """

  report_after = """

    WHAT EACH PUPIL KNOWS
    Luis knows 3 of 5 skills.
      Knows up to: Add, Subtract
      Ready to learn: Multiply
    Ana knows 1 of 5 skills.
      Knows up to: Count
      Ready to learn: Add, Subtract
    Rosa knows 3 of 5 skills.
      Knows up to: Add, Subtract
      Ready to learn: Multiply
    Sami knows 3 of 5 skills.
      Knows up to: Add, Subtract
      Ready to learn: Multiply

    GROUPS THAT CAN LEARN TOGETHER

    """

  with_tool(() => {
    write_file("class.txt", class)
    expect run_command("{with_class} --lesson Subtract", input: "q\n") == CommandResult {
      stdout: opening + report_before + "Subtract: Luis, Ana\nMultiply: Rosa, Sami\n",
    }

    expect run_command(with_class, input: "q\n") == CommandResult {
      stdout: opening + report_before + "Multiply: Luis, Rosa, Sami\nAdd: Ana\n",
    }

    expect read_file("class.txt") == class

    typed = "Luis\n+ 3\nAna\n+ 3\nu\nq\n"
    expect run_command("{with_class} --lesson ' subTRACT '", input: typed) == CommandResult {
      stdout: opening + learning + report_after + "Subtract: Ana\nMultiply: Luis, Rosa, Sami\n",
    }

    groups = "No group for today's lesson: Count\nMultiply: Luis, Rosa, Sami\nAdd: Ana\n"
    expect run_command("{with_class} --lesson count", input: "q\n")
      == CommandResult { stdout: opening + report_after + groups }
  })
}

test "it needs no class file, and leaves out a child for whom it's unsettled" with scenarios {
  input = "Inti\ny 5\nKilla\ny 2\nn 4\np\nQuispe, Ana\nn\ny\ny\nTito\n"
  expected = """
    5 skills, and 8 possible sets of them. Type ? for help.

    Name of the next pupil? (q to finish)
    Does Inti know "Subtract"? (y/n; 4 of 8 possibilities have it)
    Noted: Inti knows "Divide".
    Inti knows 5 of 5 skills.
      Knows up to: Divide

    Name of the next pupil? (q to finish)
    Does Killa know "Subtract"? (y/n; 4 of 8 possibilities have it)
    Noted: Killa knows "Add".
    Does Killa know "Subtract"? (y/n; 3 of 5 possibilities have it)
    Noted: Killa doesn't know "Multiply".
    Does Killa know "Subtract"? (y/n; 1 of 2 possibilities have it)
    Killa knows at least 2 of 5 skills.
      Knows up to: Add
      Ready to learn: Multiply
      Not settled: Subtract
    To carry on later, type this pupil's name.

    Name of the next pupil? (q to finish)
    Does Quispe, Ana know "Subtract"? (y/n; 4 of 8 possibilities have it)
    Does Quispe, Ana know "Add"? (y/n; 2 of 4 possibilities have it)
    Does Quispe, Ana know "Multiply"? (y/n; 1 of 2 possibilities have it)
    Quispe, Ana knows 3 of 5 skills.
      Knows up to: Multiply
      Ready to learn: Subtract

    Name of the next pupil? (q to finish)
    Does Tito know "Subtract"? (y/n; 4 of 8 possibilities have it)

    WHAT EACH PUPIL KNOWS
    Inti knows 5 of 5 skills.
      Knows up to: Divide
    Killa knows at least 2 of 5 skills.
      Knows up to: Add
      Ready to learn: Multiply
      Not settled: Subtract
    Quispe, Ana knows 3 of 5 skills.
      Knows up to: Multiply
      Ready to learn: Subtract
    Tito knows at least 0 of 5 skills.
      Not settled: Count, Add, Subtract, Multiply, Divide

    GROUPS THAT CAN LEARN TOGETHER
    Subtract: "Quispe, Ana"
    Multiply: Killa
    No group, since every skill is known: Inti
    No group until more is asked: Tito

    """

  with_tool(() => {
    expect run_command("skills.txt --lesson Subtract", input: input)
      == CommandResult { stdout: expected }
  })
}

test "with no children, there's no line for the lesson" with scenarios {
  expected = """
    5 skills, and 8 possible sets of them. Type ? for help.

    Name of the next pupil? (q to finish)

    Nobody was tested.

    """

  with_tool(() => {
    expect run_command("skills.txt --lesson Add", input: "q\n")
      == CommandResult { stdout: expected }
  })
}

test "a child who lacks the lesson's skill only joins its group when ready for it" with scenarios {
  // Ana lacks Add, and may lack Count. Luis lacks both. Rosa lacks Add, but knows Count.
  (unready, ready) = ("Ana\nn 2\np\nLuis\nn 1\n", "Rosa\ny 1\nn 2\n")
  rest = "Count: Luis\nNo group until more is asked: Ana\n"
  with_tool(() => {
    expect run_command("skills.txt --lesson Add", input: unready).stdout
      .ends_with("TOGETHER\nNo group for today's lesson: Add\n{rest}")
    expect run_command("skills.txt --lesson Add", input: unready + ready).stdout
      .ends_with("TOGETHER\nAdd: Rosa\n{rest}")
  })
}

test "a lesson that isn't listed is refused before the class file is made or touched"
    with scenarios {
  class = "pupil: Luis\nyes: Add\nno: Halves\n"
  name = each("Fractions", "Add, Subtract", "3", "")
  command = "{with_class} --drop-stale --lesson '{name}'"
  refused = CommandResult {
    exit_code: 2,
    stderr: "knows: --lesson: \"{name}\" isn't in the list of skills\n",
  }

  with_tool(() => {
    expect run_command(command, input: "Ana\ny\nq\n") == refused and read_file("class.txt") is none

    write_file("class.txt", class)
    expect run_command(command, input: "Ana\ny\nq\n") == refused and read_file("class.txt") == class

    stale = run_command("{with_class} --lesson Add", input: "q\n")
    expect stale.exit_code == 1 and stale.stdout == "" and stale.stderr.contains("line 3:")
  })
}

test "a list that's refused is reported before the lesson" with scenarios {
  with_tool(() => {
    write_file("circle.txt", "Add: Count\nCount: Add\n")
    command = each("circle.txt", "skills.txt --limit 7")
    refused = run_command(command)
    expect refused.exit_code == 1 and run_command("{command} --lesson Fractions") == refused
  })
}

test "any listed skill can be the lesson, and is spelled as in the list" with scenarios {
  (typed, listed) = each(("-1 and less", "-1 and Less"), ("AÑOS  y\u{200b} días", "Años y días"))
  with_tool(() => {
    write_file("skills.txt", "{listed}\n")
    expect run_command("skills.txt --lesson '{typed}'", input: "Ana\nn\n").stdout
      .ends_with("TOGETHER\n{listed}: Ana\n")
  })
}

test "after a change that can't be saved, the lesson's group is as it was saved" with scenarios {
  with_tool(() => {
    process = start_command("{with_class} --lesson Subtract")
    process.type_text("Ana\nn\nn\ny\n")
    scenarios.wait(1s)
    scenarios.set_disk_fault(:full)
    process.type_text("+ 3\n")
    expect process.wait_for_exit(1s) == 2
      and process.stdout().ends_with("TOGETHER\nSubtract: Ana\n")
  })
}

table Lesson | listed: Str {
  count      | "Count"
  add        | "Add"
  subtract   | "Subtract"
  multiply   | "Multiply"
  divide     | "Divide"
}

type FewSteps = List<Step> where it.size <= 30

fn split_at_groups(ran: CommandResult) -> (Str, Str?) {
  ran.stdout.cut_text("GROUPS THAT CAN LEARN TOGETHER\n")
}

test "a lesson changes only the groups, and its group has nobody who knows it" (
  lesson: Lesson,
  steps: FewSteps,
) with scenarios {
  input = ([Step.switch_to(:ana)] + steps).map(step => step.within(5).typed()).join("")
  with_tool(() => {
    plain = run_command("skills.txt --class plain.txt", input: input)
    ran = run_command("{with_class} --lesson {lesson.listed}", input: input)
    expect plain.exit_code == 0 and ran.exit_code == 0
    expect split_at_groups(ran).0 == split_at_groups(plain).0
    expect read_file("class.txt") == read_file("plain.txt")

    groups = split_at_groups(ran).1 else return
    group = groups.lines()[0].strip_prefix("{lesson.listed}: ") else return
    for name in group.split(',') {
      listing = run_command(with_class, input: "{name}\nl\n").stdout
      expect listing.contains("  {lesson.listed.pad_end(8)}  ready to learn\n")
    }
  })
}
