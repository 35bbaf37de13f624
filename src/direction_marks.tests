// These tests run the real main on text that was pasted with direction marks in it.
import server/scenarios { CommandResult, read_file, run_command, write_file }
import ./main as knows

test "direction marks are neither refused, shown nor saved" with scenarios {
  expected = """
    2 skills, and 3 possible sets of them. Type ? for help.
    Class: Ana

    Name of the next pupil? (q to finish)
    Going back to Ana. Another child of that name needs a fuller one.
    Does Ana know "Add"? (y/n; 1 of 2 possibilities have it)
    Ana knows 1 of 2 skills.
      Knows up to: Count
      Ready to learn: Add

    Name of the next pupil? (q to finish)
    Does Luis know "Count"? (y/n; 2 of 3 possibilities have it)
    Luis knows 0 of 2 skills.
      Ready to learn: Count

    Name of the next pupil? (q to finish)

    WHAT EACH PUPIL KNOWS
    Ana knows 1 of 2 skills.
      Knows up to: Count
      Ready to learn: Add
    Luis knows 0 of 2 skills.
      Ready to learn: Count

    GROUPS THAT CAN LEARN TOGETHER
    Count: Luis
    Add: Ana

    """

  scenarios.run(knows.main, autostart: false, () => {
    write_file(
      "skills.txt",
      "\u{200f}# First term\nCount\u{200e}\n\u{2067}Add\u{2069}: Count\n\u{200e}\n",
    )
    write_file("class.txt", "pupil: Ana\u{200f}\nyes: \u{61c}Count\n")
    ran = run_command(
      "skills.txt --class class.txt --lesson Count\u{200f}",
      input: "\u{202a}Ana\u{202c}\nn\u{200e}\nLu\u{200f}is\nn\nq\n",
    )

    expect ran == CommandResult { stdout: expected }
    expect read_file("class.txt") == "pupil: Ana\nyes: Count\nno: Add\n\npupil: Luis\nno: Count\n"
  })
}
