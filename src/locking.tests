// Only one run can use a class file at a time. These tests run the real main twice at once.
import sim
import tasks
import server/scenarios { CommandResult, read_file, run_command }
import ./helpers { sit, start_sitting, with_tool }

const in_use = CommandResult {
  exit_code: 2,
  stderr: "knows: can't open the class file: another run is using it\n",
}

test "a second run is kept out until the first has ended" with scenarios {
  with_tool(() => {
    first = start_sitting(each("", "Ana\ny\n"))
    expect sit("Luis\n") == in_use
    expect run_command("skills.txt --class other.txt").exit_code == 0
    first.signal(:kill)
    expect first.wait_for_exit(1s) is not none and sit("Luis\n").exit_code == 0
  })
}

test "it's kept out at every moment of a save too" with scenarios {
  with_tool(() => {
    first = start_sitting("")
    scenarios.set_disk_fault(:slow(10ms))
    first.type_text("Ana\ny\nn\nu\nn\nu\nn\nu\n")
    scenarios.wait(1ms * each(0..40))
    expect sit("Luis\n") == in_use
    first.close_input()
    expect first.wait_for_exit(5s) == 0 and read_file("class.txt") == "pupil: Ana\nyes: Subtract\n"
  })
}

test "however two runs are held up, neither loses a child that it has shown" with scenarios {
  with_tool(() => {
    names = ["Ana", "Luis"]
    runs = simulate(only: [], () => tasks.map(names, name => sit("{name}\ny\n")))
    saved = read_file("class.txt") else panic("no file was made")
    expect runs.any(ran => ran.exit_code == 0)
    for at, ran in runs {
      expect ran.exit_code == 0 or ran.exit_code == 2 and ran.stderr.contains("class file")
      if ran.stdout.contains("Does ") { expect saved.contains("pupil: {names[at]}\n") }
      if ran.stdout.contains("know \"Multiply\"?") {
        expect saved.contains("{names[at]}\nyes: Subtract\n")
      }
    }
  })
}
