// Opening a class file, and coming back to it. These tests run the real main. There are more on the
// class file in class_text.tests, saving.tests, locking.tests, left_out.tests and drop_stale.tests.
import server/scenarios { CommandResult, read_file, run_command, write_file }
import ./helpers { sit, sums, with_class, with_tool }

test "a class carries on over three sittings" with scenarios {
  first = """
    5 skills, and 8 possible sets of them. Type ? for help.

    Name of the next pupil? (q to finish)
    Does Luis know "Subtract"? (y/n; 4 of 8 possibilities have it)
    Does Luis know "Add"? (y/n; 2 of 4 possibilities have it)
    Does Luis know "Multiply"? (y/n; 1 of 2 possibilities have it)
    Luis knows 2 of 5 skills.
      Knows up to: Add
      Ready to learn: Subtract, Multiply

    Name of the next pupil? (q to finish)
    Does Lius know "Subtract"? (y/n; 4 of 8 possibilities have it)
    Lius had no verdicts, so the name is taken back.

    Name of the next pupil? (q to finish)
    Does Quispe, Ana know "Subtract"? (y/n; 4 of 8 possibilities have it)
    Does Quispe, Ana know "Multiply"? (y/n; 2 of 4 possibilities have it)

    WHAT EACH PUPIL KNOWS
    Luis knows 2 of 5 skills.
      Knows up to: Add
      Ready to learn: Subtract, Multiply
    Quispe, Ana knows at least 2 of 5 skills.
      Knows up to: Subtract
      Not settled: Add, Multiply, Divide

    GROUPS THAT CAN LEARN TOGETHER
    Subtract: Luis
    No group until more is asked: "Quispe, Ana"

    """

  second = """
    5 skills, and 8 possible sets of them. Type ? for help.
    Class: Luis, "Quispe, Ana"

    Name of the next pupil? (q to finish)
    There's nothing to take back.

    Name of the next pupil? (q to finish)
    Going back to Luis. Another child of that name needs a fuller one.
    Luis knows 2 of 5 skills.
      Knows up to: Add
      Ready to learn: Subtract, Multiply

    Name of the next pupil? (q to finish)
    Noted: Luis has learned "Subtract".
    Luis knows 3 of 5 skills.
      Knows up to: Add, Subtract
      Ready to learn: Multiply

    Name of the next pupil? (q to finish)
    Going back to Quispe, Ana. Another child of that name needs a fuller one.
    Does Quispe, Ana know "Multiply"? (y/n; 2 of 4 possibilities have it)
    Does Quispe, Ana know "Divide"? (y/n; 1 of 2 possibilities have it)
    Quispe, Ana knows 4 of 5 skills.
      Knows up to: Subtract, Multiply
      Ready to learn: Divide

    Name of the next pupil? (q to finish)

    WHAT EACH PUPIL KNOWS
    Luis knows 3 of 5 skills.
      Knows up to: Add, Subtract
      Ready to learn: Multiply
    Quispe, Ana knows 4 of 5 skills.
      Knows up to: Subtract, Multiply
      Ready to learn: Divide

    GROUPS THAT CAN LEARN TOGETHER
    Multiply: Luis
    Divide: "Quispe, Ana"

    """

  third = """
    5 skills, and 8 possible sets of them. Type ? for help.
    Class: Luis, "Quispe, Ana"

    Name of the next pupil? (q to finish)
    Going back to Luis. Another child of that name needs a fuller one.
    Luis knows 3 of 5 skills.
      Knows up to: Add, Subtract
      Ready to learn: Multiply

    Name of the next pupil? (q to finish)
    Taken back: Luis has learned "Subtract".
    Luis knows 2 of 5 skills.
      Knows up to: Add
      Ready to learn: Subtract, Multiply

    Name of the next pupil? (q to finish)
    Taken back: Luis doesn't know "Multiply".
    Does Luis know "Multiply"? (y/n; 1 of 2 possibilities have it)
    Luis knows 3 of 5 skills.
      Knows up to: Multiply
      Ready to learn: Subtract

    Name of the next pupil? (q to finish)

    WHAT EACH PUPIL KNOWS
    Luis knows 3 of 5 skills.
      Knows up to: Multiply
      Ready to learn: Subtract
    Quispe, Ana knows 4 of 5 skills.
      Knows up to: Subtract, Multiply
      Ready to learn: Divide

    GROUPS THAT CAN LEARN TOGETHER
    Subtract: Luis
    Divide: "Quispe, Ana"

    """

  with_tool(() => {
    expect sit("Luis\nn\ny\nn\nLius\nu\nQuispe, Ana\ny\n") == CommandResult { stdout: first }
    expect sit("u\nLUIS\n+ 3\nquispe, ana\ny\nn\nq\n") == CommandResult { stdout: second }
    expect sit("Luis\nu\nu\ny\nq\n") == CommandResult { stdout: third }
  })
}

test "a file is left as it is if it's refused, or if nothing changes" with scenarios {
  with_tool(() => {
    write_file("class.txt", "pupil: Ana\nyes: add\npupil: ana")
    expect sit("Luis\n") == CommandResult {
      exit_code: 1,
      stderr: "knows: class.txt: line 3: \"ana\" is in the class twice\n",
    }

    expect read_file("class.txt") == "pupil: Ana\nyes: add\npupil: ana"

    write_file("class.txt", "pupil: Ana\r\nyes: add")
    expect sit("ana\ny 1\nl\np\nq\n").exit_code == 0
    expect read_file("class.txt") == "pupil: Ana\r\nyes: add"
  })
}

test "no file is made if the list is refused" with scenarios {
  (list, problem) =
    each((sums, "limit"), ("Count\nAdd: Count, Multiply\nMultiply: Add\n", "circle"))
  with_tool(list, () => {
    ran = run_command("{with_class} --limit 7", input: "Ana\nq\n")
    expect ran.exit_code == 1 and ran.stdout == "" and ran.stderr.contains(problem)
    expect read_file("class.txt") is none
  })
}

test "a file that can't be read is never taken for an empty class" with scenarios {
  with_tool(() => {
    write_file("class.txt", concat(["pupil: Mar", [0xed], "a\n"]))
    ran = sit("Luis\n")
    expect ran.exit_code == 2 and ran.stdout == "" and ran.stderr.contains("UTF-8")
    expect scenarios.read_file_bytes("class.txt") == concat(["pupil: Mar", [0xed], "a\n"])
  })
}
