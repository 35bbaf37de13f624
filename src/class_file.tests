// These tests run the real main with --class, on a simulated machine.
import sim
import tasks
import server/scenarios {
  CommandResult, becomes_true, read_file, run_command, start_command, write_file,
}
import ./helpers { sit, start_sitting, with_class, with_tool }

test "a class carries on over three sittings" with scenarios {
  first = """
    5 skills, and 8 possible sets of them. Type ? for help.

    Name of the next pupil? (q to finish)
    Does Luis know "Subtract"? (y/n; 4 of 8 possibilities have it)
    Does Luis know "Add"? (y/n; 2 of 4 possibilities have it)
    Does Luis know "Multiply"? (y/n; 1 of 2 possibilities have it)
    Luis knows 2 of 5 skills.
      Knows up to: Add
      Ready to learn: Subtract, Multiply

    Name of the next pupil? (q to finish)
    Does Lius know "Subtract"? (y/n; 4 of 8 possibilities have it)
    Lius had no verdicts, so the name is taken back.

    Name of the next pupil? (q to finish)
    Does Quispe, Ana know "Subtract"? (y/n; 4 of 8 possibilities have it)
    Does Quispe, Ana know "Multiply"? (y/n; 2 of 4 possibilities have it)

    WHAT EACH PUPIL KNOWS
    Luis knows 2 of 5 skills.
      Knows up to: Add
      Ready to learn: Subtract, Multiply
    Quispe, Ana knows at least 2 of 5 skills.
      Knows up to: Subtract
      Not settled: Add, Multiply, Divide

    GROUPS THAT CAN LEARN TOGETHER
    Subtract: Luis
    No group until more is asked: "Quispe, Ana"

    """

  second = """
    5 skills, and 8 possible sets of them. Type ? for help.
    Class: Luis, "Quispe, Ana"

    Name of the next pupil? (q to finish)
    There's nothing to take back.

    Name of the next pupil? (q to finish)
    Going back to Luis. Another child of that name needs a fuller one.
    Luis knows 2 of 5 skills.
      Knows up to: Add
      Ready to learn: Subtract, Multiply

    Name of the next pupil? (q to finish)
    Noted: Luis has learned "Subtract".
    Luis knows 3 of 5 skills.
      Knows up to: Add, Subtract
      Ready to learn: Multiply

    Name of the next pupil? (q to finish)
    Going back to Quispe, Ana. Another child of that name needs a fuller one.
    Does Quispe, Ana know "Multiply"? (y/n; 2 of 4 possibilities have it)
    Does Quispe, Ana know "Divide"? (y/n; 1 of 2 possibilities have it)
    Quispe, Ana knows 4 of 5 skills.
      Knows up to: Subtract, Multiply
      Ready to learn: Divide

    Name of the next pupil? (q to finish)

    WHAT EACH PUPIL KNOWS
    Luis knows 3 of 5 skills.
      Knows up to: Add, Subtract
      Ready to learn: Multiply
    Quispe, Ana knows 4 of 5 skills.
      Knows up to: Subtract, Multiply
      Ready to learn: Divide

    GROUPS THAT CAN LEARN TOGETHER
    Multiply: Luis
    Divide: "Quispe, Ana"

    """

  third = """
    5 skills, and 8 possible sets of them. Type ? for help.
    Class: Luis, "Quispe, Ana"

    Name of the next pupil? (q to finish)
    Going back to Luis. Another child of that name needs a fuller one.
    Luis knows 3 of 5 skills.
      Knows up to: Add, Subtract
      Ready to learn: Multiply

    Name of the next pupil? (q to finish)
    Taken back: Luis has learned "Subtract".
    Luis knows 2 of 5 skills.
      Knows up to: Add
      Ready to learn: Subtract, Multiply

    Name of the next pupil? (q to finish)
    Taken back: Luis doesn't know "Multiply".
    Does Luis know "Multiply"? (y/n; 1 of 2 possibilities have it)
    Luis knows 3 of 5 skills.
      Knows up to: Multiply
      Ready to learn: Subtract

    Name of the next pupil? (q to finish)

    WHAT EACH PUPIL KNOWS
    Luis knows 3 of 5 skills.
      Knows up to: Multiply
      Ready to learn: Subtract
    Quispe, Ana knows 4 of 5 skills.
      Knows up to: Subtract, Multiply
      Ready to learn: Divide

    GROUPS THAT CAN LEARN TOGETHER
    Subtract: Luis
    Divide: "Quispe, Ana"

    """

  with_tool(() => {
    expect sit("Luis\nn\ny\nn\nLius\nu\nQuispe, Ana\ny\n") == CommandResult { stdout: first }
    expect sit("u\nLUIS\n+ 3\nquispe, ana\ny\nn\nq\n") == CommandResult { stdout: second }
    expect sit("Luis\nu\nu\ny\nq\n") == CommandResult { stdout: third }
  })
}

test "a missing file is made at once, and each change is saved before its reply" with scenarios {
  with_tool(() => {
    process = start_command(with_class)
    for (typed, saved) in [
      ("", ""),
      ("Luis", "pupil: Luis\n"),
      ("n", "pupil: Luis\nno: Subtract\n"),
      ("+ 3", "pupil: Luis\nno: Subtract\nlearned: Subtract\n"),
      ("u", "pupil: Luis\nno: Subtract\n"),
      ("u", "pupil: Luis\n"),
      ("u", ""),
    ] {
      printed = process.stdout()
      process.type_text("{typed}\n")
      expect becomes_true(1s, () => process.stdout() != printed)
      expect read_file("class.txt") == saved
    }

    process.close_input()
    expect process.wait_for_exit(1s) == 0
  })
}

test "a file is left as it is if it's refused, or if nothing changes" with scenarios {
  with_tool(() => {
    write_file("class.txt", "pupil: Ana\nyes: add\npupil: ana")
    expect sit("Luis\n") == CommandResult {
      exit_code: 1,
      stderr: "knows: class.txt: line 3: \"ana\" is in the class twice\n",
    }

    expect read_file("class.txt") == "pupil: Ana\nyes: add\npupil: ana"

    write_file("class.txt", "pupil: Ana\r\nyes: add")
    expect sit("ana\ny 1\nl\np\nq\n").exit_code == 0
    expect read_file("class.txt") == "pupil: Ana\r\nyes: add"
  })
}

test "a file that can't be read is never taken for an empty class" with scenarios {
  with_tool(() => {
    write_file("class.txt", concat(["pupil: Mar", [0xed], "a\n"]))
    ran = sit("Luis\n")
    expect ran.exit_code == 2 and ran.stdout == "" and ran.stderr.contains("UTF-8")
    expect scenarios.read_file_bytes("class.txt") == concat(["pupil: Mar", [0xed], "a\n"])
  })
}

const in_use = CommandResult {
  exit_code: 2,
  stderr: "knows: can't open the class file: another run is using it\n",
}

test "a second run is kept out until the first has ended" with scenarios {
  with_tool(() => {
    first = start_sitting(each("", "Ana\ny\n"))
    expect sit("Luis\n") == in_use
    expect run_command("skills.txt --class other.txt").exit_code == 0
    first.signal(:kill)
    expect first.wait_for_exit(1s) is not none and sit("Luis\n").exit_code == 0
  })
}

test "it's kept out at every moment of a save too" with scenarios {
  with_tool(() => {
    first = start_sitting("")
    scenarios.set_disk_fault(:slow(10ms))
    first.type_text("Ana\ny\nn\nu\nn\nu\nn\nu\n")
    scenarios.wait(1ms * each(0..40))
    expect sit("Luis\n") == in_use
    first.close_input()
    expect first.wait_for_exit(5s) == 0 and read_file("class.txt") == "pupil: Ana\nyes: Subtract\n"
  })
}

test "however two runs are held up, neither loses a child that it has shown" with scenarios {
  with_tool(() => {
    names = ["Ana", "Luis"]
    runs = simulate(only: [], () => tasks.map(names, name => sit("{name}\ny\n")))
    saved = read_file("class.txt") else panic("no file was made")
    expect runs.any(ran => ran.exit_code == 0)
    for at, ran in runs {
      expect ran.exit_code == 0 or ran.exit_code == 2 and ran.stderr.contains("class file")
      if ran.stdout.contains("Does ") { expect saved.contains("pupil: {names[at]}\n") }
      if ran.stdout.contains("know \"Multiply\"?") {
        expect saved.contains("{names[at]}\nyes: Subtract\n")
      }
    }
  })
}

test "a change that can't be saved ends the quiz, with a report on what was saved" with scenarios {
  with_tool(() => {
    process = start_sitting("Ana\ny\n")
    printed = process.stdout()
    scenarios.set_disk_fault(each(:full, :error))
    process.type_text(each("y\n", "u\n", "+ 5\n") + "n\n")
    expect process.wait_for_exit(1s) == 2
    expect process.stderr().starts_with("knows: can't save the class file: ")

    scenarios.set_disk_fault(:ok)
    expect read_file("class.txt") == "pupil: Ana\nyes: Subtract\n"
    expect process.stdout() == printed + report_in(sit(""))
  })
}

fn report_in(ran: CommandResult) -> Str {
  (_, some(report)) = ran.stdout.cut_text("(q to finish)\n") else panic("there was no quiz")
  report
}

test "an edit that's made during a run isn't overwritten" with scenarios {
  with_tool(() => {
    process = start_sitting("Ana\n")
    write_file("class.txt", "pupil: Ana\npupil: Rosa\n")
    process.type_text("y\n")
    expect process.wait_for_exit(1s) == 2 and process.stdout().ends_with("is asked: Ana\n")
    expect process.stderr()
      == "knows: can't save the class file: it was changed or removed during this run\n"
    expect read_file("class.txt") == "pupil: Ana\npupil: Rosa\n"
  })
}

test "however it stops, the file is as last printed, or one change further on" with scenarios {
  rosa = "pupil: Rosa\nyes: Divide\n"
  ana = "{rosa}\npupil: Ana\n"
  states = [
    rosa,
    ana,
    "{ana}no: Subtract\n",
    "{ana}no: Subtract\nlearned: Subtract\n",
    "{ana}no: Subtract\n",
  ]

  with_tool(() => {
    write_file("class.txt", rosa)
    ran = simulate(() => sit("Ana\nn\n+ 3\nu\n"))
    scenarios.power_loss()

    // Each change is answered with one question.
    shown = ran.stdout.count("Does Ana know")
    saved = read_file("class.txt") else panic("the file is gone")
    expect states[shown..].first_items(2).has(saved)
    if ran.exit_code == 0 { expect shown == 4 }
    if ran.stdout.contains("WHAT EACH PUPIL KNOWS") {
      write_file("class.txt", states[shown])
      expect ran.stdout.ends_with(report_in(sit("")))
    }
  })
}
