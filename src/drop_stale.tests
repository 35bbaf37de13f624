// These tests run the real main on a class that has stale entries, and look at what --drop-stale
// removes and at the copy that it keeps.
import server/scenarios { CommandResult, read_file, run_command, write_file }
import ./helpers { sit, sums, with_class, with_tool }

const reading = "Letters\nWords: Letters\n"
const sums_class = "pupil: Luis\nno: Subtract\nyes: add\nno: Multiply\n\npupil: Ana\nyes: Divide\n"
const dropping_stale = "{with_class} --drop-stale"

test "after the skills are edited, stale entries are refused until they're dropped" with scenarios {
  class = """
    pupil: Luis
    no: Subtract
    yes: add
    no: Multiply
    learned: Subtract

    pupil: Rosa
    yes: Subtract
    no: Add
    yes: Count
    no: Divide

    pupil: Inti

    """

  dropping = """
    5 skills, and 10 possible sets of them. Type ? for help.
    Dropped for Luis: no: Multiply
    Dropped for Rosa: no: Add
    The class as it was is kept in class.txt.before-drop-1
    Class: Luis, Rosa, Inti

    Name of the next pupil? (q to finish)

    WHAT EACH PUPIL KNOWS
    Luis knows at least 3 of 5 skills.
      Knows up to: Subtract
      Ready to learn: Divide
      Not settled: Shapes
    Rosa knows at least 3 of 5 skills.
      Knows up to: Subtract
      Ready to learn: Divide
      Not settled: Shapes
    Inti knows at least 0 of 5 skills.
      Not settled: Shapes, Count, Add, Subtract, Divide

    GROUPS THAT CAN LEARN TOGETHER
    Divide: Luis, Rosa
    No group until more is asked: Inti

    """

  afterward = """
    5 skills, and 10 possible sets of them. Type ? for help.
    Class: Luis, Rosa, Inti

    Name of the next pupil? (q to finish)
    Going back to Rosa. Another child of that name needs a fuller one.
    Does Rosa know "Shapes"? (y/n; 1 of 2 possibilities have it)
    Taken back: Rosa doesn't know "Divide".
    Does Rosa know "Shapes"? (y/n; 2 of 4 possibilities have it)
    Taken back: Rosa knows "Subtract".
    Dropped for Rosa: yes: Count
    Does Rosa know "Shapes"? (y/n; 5 of 10 possibilities have it)
    Rosa knows at least 0 of 5 skills.
      Not settled: Shapes, Count, Add, Subtract, Divide
    To carry on later, type this pupil's name.

    Name of the next pupil? (q to finish)
    Going back to Luis. Another child of that name needs a fuller one.
    Does Luis know "Shapes"? (y/n; 1 of 2 possibilities have it)
    Luis knows 3 of 5 skills.
      Knows up to: Subtract
      Ready to learn: Shapes, Divide

    Name of the next pupil? (q to finish)

    WHAT EACH PUPIL KNOWS
    Luis knows 3 of 5 skills.
      Knows up to: Subtract
      Ready to learn: Shapes, Divide
    Rosa knows at least 0 of 5 skills.
      Not settled: Shapes, Count, Add, Subtract, Divide
    Inti knows at least 0 of 5 skills.
      Not settled: Shapes, Count, Add, Subtract, Divide

    GROUPS THAT CAN LEARN TOGETHER
    Shapes: Luis
    No group until more is asked: Rosa, Inti

    """

  with_tool("Shapes\nCount\nSubtract: Add\nAdd: Count\nDivide: Subtract\n", () => {
    write_file("class.txt", class)
    expect sit("Sami\ny\nq\n") == CommandResult {
      exit_code: 1,
      stderr: "knows: class.txt: line 4: \"Multiply\" isn't in the list of skills. "
        + "To drop such entries, add --drop-stale.\n",
    }

    expect read_file("class.txt") == class
    expect run_command(dropping_stale, input: "q\n") == CommandResult { stdout: dropping }
    expect read_file("class.txt")
      == class.replace("no: Multiply\n", "").replace("no: Add\n", "").replace("add", "Add")
    expect sit("Rosa\nu\nu\np\nLuis\nn\nq\n") == CommandResult { stdout: afterward }
  })
}

test "--drop-stale excuses no bad line, and needs --class" with scenarios {
  class = "pupil: Ana\nyes: Fractions\n\npupil: Luis\nno: Add\npupil: ANA\nmaybe: Add\n"
  with_tool(() => {
    write_file("class.txt", class)
    expect run_command(dropping_stale, input: "q\n") == CommandResult {
      exit_code: 1,
      stderr: "knows: class.txt: line 6: \"ANA\" is in the class twice\n",
    }

    expect read_file("class.txt") == class
    alone = run_command("skills.txt --drop-stale")
    expect alone.exit_code == 2 and alone.stdout == "" and alone.stderr.contains("needs --class")
  })
}

test "stale entries are dropped all at once or not at all" with scenarios {
  with_tool(() => {
    write_file("class.txt", "pupil: Ana\nyes: Shapes\nyes: Add\nno: Count\n")
    scenarios.check_all_or_nothing(dropping_stale, reads: [with_class])
  })
}

test "a class that's opened with the wrong list can be had back from its copy" with scenarios {
  dropping = """
    2 skills, and 3 possible sets of them. Type ? for help.
    Dropped for Luis: no: Subtract
    Dropped for Luis: yes: add
    Dropped for Luis: no: Multiply
    Dropped for Ana: yes: Divide
    The class as it was is kept in class.txt.before-drop-2
    Class: Luis, Ana

    Name of the next pupil? (q to finish)
    Going back to Luis. Another child of that name needs a fuller one.
    Does Luis know "Letters"? (y/n; 2 of 3 possibilities have it)
    Does Luis know "Words"? (y/n; 1 of 2 possibilities have it)

    WHAT EACH PUPIL KNOWS
    Luis knows at least 1 of 2 skills.
      Knows up to: Letters
      Not settled: Words
    Ana knows at least 0 of 2 skills.
      Not settled: Letters, Words

    GROUPS THAT CAN LEARN TOGETHER
    No group until more is asked: Luis, Ana

    """

  from_the_copy = """
    5 skills, and 8 possible sets of them. Type ? for help.
    Class: Luis, Ana

    Name of the next pupil? (q to finish)

    WHAT EACH PUPIL KNOWS
    Luis knows 2 of 5 skills.
      Knows up to: Add
      Ready to learn: Subtract, Multiply
    Ana knows 5 of 5 skills.
      Knows up to: Divide

    GROUPS THAT CAN LEARN TOGETHER
    Subtract: Luis
    No group, since every skill is known: Ana

    """

  with_tool(reading, () => {
    write_file("class.txt", sums_class)
    write_file("class.txt.before-drop-1", "pupil: Rosa\n")
    write_file("class.txt.before-drop-3", "pupil: Inti\n")
    expect run_command(dropping_stale, input: "Luis\ny\nq\n") == CommandResult { stdout: dropping }

    write_file("skills.txt", sums)
    expect run_command("skills.txt --class class.txt.before-drop-2 --drop-stale", input: "q\n")
      == CommandResult { stdout: from_the_copy }
    expect List.filled_by(4, at => read_file("class.txt.before-drop-{at + 1}"))
      == ["pupil: Rosa\n", sums_class, "pupil: Inti\n", none]
  })
}

test "the copy is beside a class file in another folder, and is still stale" with scenarios {
  class = "Pupil :  Luis\r\nYES: add\r\nyes: Count\r\nLearned: halves\r\nno: COUNT\r\nno: Multiply"
  expected = """
    5 skills, and 8 possible sets of them. Type ? for help.
    Dropped for Luis: learned: halves
    Dropped for Luis: no: COUNT
    The class as it was is kept in year2/class.txt.before-drop-1
    Class: Luis

    Name of the next pupil? (q to finish)
    Going back to Luis. Another child of that name needs a fuller one.
    Does Luis know "Subtract"? (y/n; 1 of 2 possibilities have it)
    Taken back: Luis doesn't know "Multiply".
    Does Luis know "Subtract"? (y/n; 3 of 5 possibilities have it)
    Taken back: Luis knows "Add".
    Dropped for Luis: yes: Count
    Does Luis know "Subtract"? (y/n; 4 of 8 possibilities have it)
    Luis had no verdicts, so the name is taken back.

    Name of the next pupil? (q to finish)

    Nobody was tested.

    """

  with_tool(() => {
    write_file("year2/class.txt", class)
    expect run_command(
      "skills.txt --class year2/class.txt --drop-stale",
      input: "luis\nu\nu\nu\nq\n",
    ) == CommandResult { stdout: expected }

    ran = run_command("skills.txt --class year2/class.txt.before-drop-1", input: "q\n")
    expect ran.exit_code == 1 and ran.stdout == "" and ran.stderr.contains("line 4:")
  })
}

test "however it stops, what it drops is in the class file or in a whole copy" with scenarios {
  with_tool(reading, () => {
    write_file("class.txt", sums_class)
    ran = simulate(() => run_command(dropping_stale))
    scenarios.power_loss()

    (class, kept) = (read_file("class.txt"), read_file("class.txt.before-drop-1"))
    expect class == sums_class or kept == sums_class
    expect kept is none or kept == sums_class
    if ran.stdout.contains("is kept in") { expect kept == sums_class }
  })
}

// Only the first of these is saved just as it's written here.
table Line    | written: Str                 | is_stale: Bool {
  plain       | "yes: Count\n"               | false
  oddly_typed | "\u{feff} YES :\tadd \r\n\r" | false
  not_listed  | "no: Halves\n"               | true
  contradicts | "yes: Count\nno: Count\n"    | true
}

type Lines = List<Line> where it.size <= 6

test "a run that drops something makes one exact copy, and no other run makes any" (
  lines: Lines,
  has_bad_line: Bool,
  is_asked: Bool,
  taken: [Bool; 3],
) with scenarios {
  class = "pupil: Ana\n"
    + lines.map(line => line.written).join("")
    + if has_bad_line { "Add" } else { "" }
  path = "./year 2/class.txt"
  copies = List.filled_by(5, at => "{path}.before-drop-{at + 1}")
  var expected =
    List.filled_by(5, at => if taken.get(at) == true { some("old {at}") } else { none })
  with_tool(() => {
    write_file(path, class)
    for at, held in expected {
      if held is some(text) { write_file(copies[at], text) }
    }

    option = if is_asked { " --drop-stale" } else { "" }
    ran = run_command("skills.txt --class '{path}'{option}")
    if is_asked and not has_bad_line and lines.any(line => line.is_stale) {
      free = expected.find(none) else panic("every name is taken")
      expected[free] = class
      expect ran.stdout.contains("\nThe class as it was is kept in {copies[free]}\nClass: Ana\n")
    } else {
      expect read_file(path) == class and not ran.stdout.contains("is kept in")
    }

    expect copies.map(name => read_file(name)) == expected
  })
}

test "if the copy can't be made, the class file is left as it is" with scenarios {
  with_tool(reading, () => {
    write_file("class.txt", sums_class)
    scenarios.main_host().edit_disk(disk => { disk.free_bytes = sums_class.size - 1 })
    ran = run_command(dropping_stale, input: "Rosa\n")
    expect ran.exit_code == 2 and ran.stdout == ""
    expect ran.stderr.starts_with("knows: can't copy the class file: ")
    expect read_file("class.txt") == sums_class and read_file("class.txt.before-drop-1") is none
  })
}
