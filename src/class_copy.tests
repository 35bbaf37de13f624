// These tests run the real main with --drop-stale, and look at the copy that it keeps.
import server/scenarios { CommandResult, read_file, run_command, write_file }
import ./main as knows

const sums = "Count\nAdd: Count\nSubtract: Count\nMultiply: Add\nDivide: Multiply, Subtract\n"
const reading = "Letters\nWords: Letters\n"
const sums_class = "pupil: Luis\nno: Subtract\nyes: add\nno: Multiply\n\npupil: Ana\nyes: Divide\n"
const with_wrong_list = "reading.txt --class class.txt --drop-stale"

fn with_tool(scene: fn()) {
  files = [("skills.txt", sums.bytes), ("reading.txt", reading.bytes)]
  scenarios.run(knows.main, autostart: false, files: files, scene)
}

test "a class that's opened with the wrong list can be had back from its copy" with scenarios {
  dropping = """
    2 skills, and 3 possible sets of them. Type ? for help.
    Dropped for Luis: no: Subtract
    Dropped for Luis: yes: add
    Dropped for Luis: no: Multiply
    Dropped for Ana: yes: Divide
    The class as it was is kept in class.txt.before-drop-2
    Class: Luis, Ana

    Name of the next pupil? (q to finish)
    Going back to Luis. Another child of that name needs a fuller one.
    Does Luis know "Letters"? (y/n; 2 of 3 possibilities have it)
    Does Luis know "Words"? (y/n; 1 of 2 possibilities have it)

    WHAT EACH PUPIL KNOWS
    Luis knows at least 1 of 2 skills.
      Knows up to: Letters
      Not settled: Words
    Ana knows at least 0 of 2 skills.
      Not settled: Letters, Words

    GROUPS THAT CAN LEARN TOGETHER
    No group until more is asked: Luis, Ana

    """

  from_the_copy = """
    5 skills, and 8 possible sets of them. Type ? for help.
    Class: Luis, Ana

    Name of the next pupil? (q to finish)

    WHAT EACH PUPIL KNOWS
    Luis knows 2 of 5 skills.
      Knows up to: Add
      Ready to learn: Subtract, Multiply
    Ana knows 5 of 5 skills.
      Knows up to: Divide

    GROUPS THAT CAN LEARN TOGETHER
    Subtract: Luis
    No group, since every skill is known: Ana

    """

  with_tool(() => {
    write_file("class.txt", sums_class)
    write_file("class.txt.before-drop-1", "pupil: Rosa\n")
    write_file("class.txt.before-drop-3", "pupil: Inti\n")
    expect run_command(with_wrong_list, input: "Luis\ny\nq\n") == CommandResult { stdout: dropping }
    expect run_command("skills.txt --class class.txt.before-drop-2 --drop-stale", input: "q\n")
      == CommandResult { stdout: from_the_copy }
    expect List.filled_by(4, at => read_file("class.txt.before-drop-{at + 1}"))
      == ["pupil: Rosa\n", sums_class, "pupil: Inti\n", none]
  })
}
