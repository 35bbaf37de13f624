// When each change reaches the class file, and what's there if a save fails or the program is
// stopped. These tests run the real main.
import sim
import server/scenarios { CommandResult, becomes_true, read_file, start_command, write_file }
import ./helpers { sit, start_sitting, with_class, with_tool }

test "a missing file is made at once, and each change is saved before its reply" with scenarios {
  with_tool(() => {
    process = start_command(with_class)
    for (typed, saved) in [
      ("", ""),
      ("Luis", "pupil: Luis\n"),
      ("n", "pupil: Luis\nno: Subtract\n"),
      ("+ 3", "pupil: Luis\nno: Subtract\nlearned: Subtract\n"),
      ("u", "pupil: Luis\nno: Subtract\n"),
      ("u", "pupil: Luis\n"),
      ("u", ""),
    ] {
      printed = process.stdout()
      process.type_text("{typed}\n")
      expect becomes_true(1s, () => process.stdout() != printed)
      expect read_file("class.txt") == saved
    }

    process.close_input()
    expect process.wait_for_exit(1s) == 0
  })
}

test "a change that can't be saved ends the quiz, with a report on what was saved" with scenarios {
  with_tool(() => {
    process = start_sitting("Ana\ny\n")
    printed = process.stdout()
    scenarios.set_disk_fault(each(:full, :error))
    process.type_text(each("y\n", "u\n", "+ 5\n") + "n\n")
    expect process.wait_for_exit(1s) == 2
    expect process.stderr().starts_with("knows: can't save the class file: ")

    scenarios.set_disk_fault(:ok)
    expect read_file("class.txt") == "pupil: Ana\nyes: Subtract\n"
    expect process.stdout() == printed + report_in(sit(""))
  })
}

fn report_in(ran: CommandResult) -> Str {
  (_, some(report)) = ran.stdout.cut_text("(q to finish)\n") else panic("there was no quiz")
  report
}

test "an edit that's made during a run isn't overwritten" with scenarios {
  with_tool(() => {
    process = start_sitting("Ana\n")
    write_file("class.txt", "pupil: Ana\npupil: Rosa\n")
    process.type_text("y\n")
    expect process.wait_for_exit(1s) == 2 and process.stdout().ends_with("is asked: Ana\n")
    expect process.stderr()
      == "knows: can't save the class file: it was changed or removed during this run\n"
    expect read_file("class.txt") == "pupil: Ana\npupil: Rosa\n"
  })
}

test "however it stops, the file is as last printed, or one change further on" with scenarios {
  rosa = "pupil: Rosa\nyes: Divide\n"
  ana = "{rosa}\npupil: Ana\n"
  states = [
    rosa,
    ana,
    "{ana}no: Subtract\n",
    "{ana}no: Subtract\nlearned: Subtract\n",
    "{ana}no: Subtract\n",
  ]

  with_tool(() => {
    write_file("class.txt", rosa)
    ran = simulate(() => sit("Ana\nn\n+ 3\nu\n"))
    scenarios.power_loss()

    // Each change is answered with one question.
    shown = ran.stdout.count("Does Ana know")
    saved = read_file("class.txt") else panic("the file is gone")
    expect states[shown..].first_items(2).has(saved)
    if ran.exit_code == 0 { expect shown == 4 }
    if ran.stdout.contains("WHAT EACH PUPIL KNOWS") {
      write_file("class.txt", states[shown])
      expect ran.stdout.ends_with(report_in(sit("")))
    }
  })
}
