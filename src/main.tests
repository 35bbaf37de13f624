// These tests run the real main on a simulated machine.
import server/scenarios { CommandResult, run_command }

const files = [
  ("sums", "Count\nAdd: Count\nSubtract: Count\nMultiply: Add\nDivide: Multiply, Subtract\n"),
  ("circle", "Add: Count\nCount: Add\n"),
]

fn with_tool(scene: fn()) {
  scenarios.run(
    main,
    autostart: false,
    files: files.map(((name, text)) => (name, text.bytes)),
    scene,
  )
}

test "it counts the skills and their sets" with scenarios {
  with_tool(() => {
    expect run_command("sums")
      == CommandResult { stdout: "5 skills, and 8 possible sets of them.\n" }
  })
}

test "a list that can't be used is refused" with scenarios {
  with_tool(() => {
    expect run_command("circle") == CommandResult {
      exit_code: 1,
      stderr: "knows: circle: the prerequisites go in a circle: Add needs Count needs Add\n",
    }

    expect run_command("x")
      == CommandResult { exit_code: 2, stderr: "knows: \"x\": no such file or folder\n" }
  })
}

test "the limit is exact, and a list that's over it is refused" with scenarios {
  with_tool(() => {
    expect run_command("sums --limit 8").exit_code == 0
    expect run_command("sums --limit 7") == CommandResult {
      exit_code: 1,
      stderr: "knows: sums: there are more possible skill sets than the limit of 7. "
        + "Add prerequisites, or raise --limit.\n",
    }

    expect run_command("sums --limit 0").exit_code == 2
  })
}
