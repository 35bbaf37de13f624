// These tests run the real main with --drop-stale, and look at the copy that it keeps.
import server/scenarios { CommandResult, read_file, run_command, write_file }
import ./helpers { sums, with_class, with_tool }

const reading = "Letters\nWords: Letters\n"
const sums_class = "pupil: Luis\nno: Subtract\nyes: add\nno: Multiply\n\npupil: Ana\nyes: Divide\n"
const dropping_stale = "{with_class} --drop-stale"

test "a class that's opened with the wrong list can be had back from its copy" with scenarios {
  dropping = """
    2 skills, and 3 possible sets of them. Type ? for help.
    Dropped for Luis: no: Subtract
    Dropped for Luis: yes: add
    Dropped for Luis: no: Multiply
    Dropped for Ana: yes: Divide
    The class as it was is kept in class.txt.before-drop-2
    Class: Luis, Ana

    Name of the next pupil? (q to finish)
    Going back to Luis. Another child of that name needs a fuller one.
    Does Luis know "Letters"? (y/n; 2 of 3 possibilities have it)
    Does Luis know "Words"? (y/n; 1 of 2 possibilities have it)

    WHAT EACH PUPIL KNOWS
    Luis knows at least 1 of 2 skills.
      Knows up to: Letters
      Not settled: Words
    Ana knows at least 0 of 2 skills.
      Not settled: Letters, Words

    GROUPS THAT CAN LEARN TOGETHER
    No group until more is asked: Luis, Ana

    """

  from_the_copy = """
    5 skills, and 8 possible sets of them. Type ? for help.
    Class: Luis, Ana

    Name of the next pupil? (q to finish)

    WHAT EACH PUPIL KNOWS
    Luis knows 2 of 5 skills.
      Knows up to: Add
      Ready to learn: Subtract, Multiply
    Ana knows 5 of 5 skills.
      Knows up to: Divide

    GROUPS THAT CAN LEARN TOGETHER
    Subtract: Luis
    No group, since every skill is known: Ana

    """

  with_tool(reading, () => {
    write_file("class.txt", sums_class)
    write_file("class.txt.before-drop-1", "pupil: Rosa\n")
    write_file("class.txt.before-drop-3", "pupil: Inti\n")
    expect run_command(dropping_stale, input: "Luis\ny\nq\n") == CommandResult { stdout: dropping }

    write_file("skills.txt", sums)
    expect run_command("skills.txt --class class.txt.before-drop-2 --drop-stale", input: "q\n")
      == CommandResult { stdout: from_the_copy }
    expect List.filled_by(4, at => read_file("class.txt.before-drop-{at + 1}"))
      == ["pupil: Rosa\n", sums_class, "pupil: Inti\n", none]
  })
}

test "however it stops, what it drops is in the class file or in a whole copy" with scenarios {
  with_tool(reading, () => {
    write_file("class.txt", sums_class)
    ran = simulate(() => run_command(dropping_stale))
    scenarios.power_loss()

    (class, kept) = (read_file("class.txt"), read_file("class.txt.before-drop-1"))
    expect class == sums_class or kept == sums_class
    expect kept is none or kept == sums_class
    if ran.stdout.contains("is kept in") { expect kept == sums_class }
  })
}

// Only the first of these is saved just as it's written here.
table Line    | written: Str                 | is_stale: Bool {
  plain       | "yes: Count\n"               | false
  oddly_typed | "\u{feff} YES :\tadd \r\n\r" | false
  not_listed  | "no: Halves\n"               | true
  contradicts | "yes: Count\nno: Count\n"    | true
}

type Lines = List<Line> where it.size <= 6

test "a run that drops something makes one exact copy, and no other run makes any" (
  lines: Lines,
  has_bad_line: Bool,
  is_asked: Bool,
  taken: [Bool; 3],
) with scenarios {
  class = "pupil: Ana\n"
    + lines.map(line => line.written).join("")
    + if has_bad_line { "Add" } else { "" }
  path = "./year 2/class.txt"
  copies = List.filled_by(5, at => "{path}.before-drop-{at + 1}")
  var expected =
    List.filled_by(5, at => if taken.get(at) == true { some("old {at}") } else { none })
  with_tool(() => {
    write_file(path, class)
    for at, held in expected {
      if held is some(text) { write_file(copies[at], text) }
    }

    option = if is_asked { " --drop-stale" } else { "" }
    ran = run_command("skills.txt --class '{path}'{option}")
    if is_asked and not has_bad_line and lines.any(line => line.is_stale) {
      free = expected.find(none) else panic("every name is taken")
      expected[free] = class
      expect ran.stdout.contains("\nThe class as it was is kept in {copies[free]}\nClass: Ana\n")
    } else {
      expect read_file(path) == class and not ran.stdout.contains("is kept in")
    }

    expect copies.map(name => read_file(name)) == expected
  })
}

test "if the copy can't be made, the class file is left as it is" with scenarios {
  with_tool(reading, () => {
    write_file("class.txt", sums_class)
    scenarios.main_host().edit_disk(disk => { disk.free_bytes = sums_class.size - 1 })
    ran = run_command(dropping_stale, input: "Rosa\n")
    expect ran.exit_code == 2 and ran.stdout == ""
    expect ran.stderr.starts_with("knows: can't copy the class file: ")
    expect read_file("class.txt") == sums_class and read_file("class.txt.before-drop-1") is none
  })
}
