// These tests run the real main on a simulated machine.
import server/scenarios { CommandResult, becomes_true, run_command, start_command }

const files = [
  ("sums", "Count\nAdd: Count\nSubtract: Count\nMultiply: Add\nDivide: Multiply, Subtract\n"),
  ("circle", "Add: Count\nCount: Add\n"),
]

fn with_tool(scene: fn()) {
  scenarios.run(
    main,
    autostart: false,
    files: files.map(((name, text)) => (name, text.bytes)),
    scene,
  )
}

test "a whole quiz, which ends with q or with the input" with scenarios {
  input = "Ana\ny\nn\nu\ny\nn\nLuis\nn\ny\nn\n" + each("", "q\nRosa\n")
  expected = """
    5 skills, and 8 possible sets of them. Type ? for help.

    Name of the next pupil? (q to finish)
    Does Ana know "Subtract"? (y/n; 4 of 8 possibilities have it)
    Does Ana know "Multiply"? (y/n; 2 of 4 possibilities have it)
    Does Ana know "Add"? (y/n; 1 of 2 possibilities have it)
    Taken back: Ana doesn't know "Multiply".
    Does Ana know "Multiply"? (y/n; 2 of 4 possibilities have it)
    Does Ana know "Divide"? (y/n; 1 of 2 possibilities have it)
    Ana knows 4 of 5 skills.
      Knows up to: Subtract, Multiply
      Ready to learn: Divide

    Name of the next pupil? (q to finish)
    Does Luis know "Subtract"? (y/n; 4 of 8 possibilities have it)
    Does Luis know "Add"? (y/n; 2 of 4 possibilities have it)
    Does Luis know "Multiply"? (y/n; 1 of 2 possibilities have it)
    Luis knows 2 of 5 skills.
      Knows up to: Add
      Ready to learn: Subtract, Multiply

    Name of the next pupil? (q to finish)

    WHAT EACH PUPIL KNOWS
    Ana knows 4 of 5 skills.
      Knows up to: Subtract, Multiply
      Ready to learn: Divide
    Luis knows 2 of 5 skills.
      Knows up to: Add
      Ready to learn: Subtract, Multiply

    GROUPS THAT CAN LEARN TOGETHER
    Subtract: Luis
    Divide: Ana

    """

  with_tool(() => {
    expect run_command("sums", input: input) == CommandResult { stdout: expected }
  })
}

test "each question is shown before its answer is awaited" with scenarios {
  with_tool(() => {
    process = start_command("sums")
    process.type_text("Ana\n")
    expect becomes_true(1s, () => process.stdout().contains("Does Ana know"))
    process.close_input()
    expect process.wait_for_exit(1s) == 0
    expect process.stdout().ends_with("No group until more is asked: Ana\n")
  })
}

test "a list that can't be used is refused" with scenarios {
  with_tool(() => {
    expect run_command("circle") == CommandResult {
      exit_code: 1,
      stderr: "knows: circle: the prerequisites go in a circle: Add needs Count needs Add\n",
    }

    expect run_command("x")
      == CommandResult { exit_code: 2, stderr: "knows: \"x\": no such file or folder\n" }
  })
}

test "the limit is exact, and a list that's over it is refused" with scenarios {
  with_tool(() => {
    expect run_command("sums --limit 8").exit_code == 0
    expect run_command("sums --limit 7") == CommandResult {
      exit_code: 1,
      stderr: "knows: sums: there are more possible skill sets than the limit of 7. "
        + "Add prerequisites, or raise --limit.\n",
    }

    expect run_command("sums --limit 0").exit_code == 2
  })
}
