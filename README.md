# What Each Pupil Knows

A terminal quiz planner for placing children in arithmetic. You list up to forty skills and their
prerequisites. It holds every set of skills that a child could have, suggests the skill whose verdict
rules out closest to half of them, and ends with what each child is ready to learn and the groups
that can learn together.

    stet build -o tmp/knows
    tmp/knows arithmetic.txt --class class.txt

## The list of skills

It's a UTF-8 text file with one skill on each line, in any order and any language. Prerequisites
follow a colon, with commas between them, so a name can't have either mark. A line that begins with #
is a comment. [arithmetic.txt](arithmetic.txt) has forty skills, and places a child in about 16
questions.

    Count
    Add: Count
    Subtract: Count
    Multiply: Add
    Divide: Multiply, Subtract

Only `:` counts as the colon. A list is refused if a line has no `:`, and has a semicolon, a full-width
`：`, or a tab with visible text on both sides, as columns pasted from a spreadsheet do. The message
gives the number of the first such line. Comments are exempt, and tabs that only indent a line or trail
after it are harmless. A name can have a semicolon if its line has a colon, so such a skill with no
prerequisites is written as `Count; by ones:`.

No other mark is guessed at. `Multiply - Add` is one skill's name, with no prerequisites and no warning.

Pasted text can have invisible direction marks, such as U+200E. They're removed from the list, typed
lines, the class file and the lesson's name as they're read.

## The quiz

Type a child's name, test the skill that's suggested, and give your verdict. With the list above:

    Name of the next pupil? (q to finish)
    Luis
    Does Luis know "Subtract"? (y/n; 4 of 8 possibilities have it)
    n
    Does Luis know "Add"? (y/n; 2 of 4 possibilities have it)
    y
    Does Luis know "Multiply"? (y/n; 1 of 2 possibilities have it)
    n
    Luis knows 2 of 5 skills.
      Knows up to: Add
      Ready to learn: Subtract, Multiply

| Type | To |
|-|-|
| `y` or `n` | say that the child knows the skill, or doesn't yet |
| `y 7` or `n 7` | give a verdict on a skill of your own choice, by its number |
| `+ 7` or `+7` | note that the child has since learned that skill |
| `l` | list the skills, with their numbers and where the child stands |
| `u` | take back the child's latest verdict or `+`, even after the result is shown |
| `p` | pause this child, and go on to another |
| an earlier name | go back to that child, when you're asked for a name |
| `q` or Ctrl-D | finish, and show every child and the groups |
| `?` | show these commands |

After a lesson, call the child up and type `+` and the skill's number. That skill and all that it builds
on become known, whatever you said before. Every other skill stays known, lacking or unsettled, so a
child who was fully placed needs no more questions. Like `u`, it works after the result or a pause too,
and needs no class file.

## Today's lesson

The report forms the largest group first. If you've prepared a lesson, name its skill, in any case or
spacing, and its group is formed first instead, however small it is:

    tmp/knows arithmetic.txt --class class.txt --lesson "Add with carrying"

It's the first line of the groups, and has each child who is ready to learn that skill when the report
is printed: they haven't learned it yet, and they know all that it builds on. The other children are
then grouped as usual. That includes a child for whom the skill is unsettled, and one who lacks it but
has a prerequisite that's lacking or unsettled. If nobody is ready for it, the line is
`No group for today's lesson: Add with carrying`.

Only the groups change. The option needs no class file, and isn't saved in one. A skill that isn't
listed is a wrong option, and the class file is then neither made nor touched.

## The class file

`--class FILE` keeps the class in FILE, which is made if it's missing. Without it nothing is written,
and Ctrl-C loses everything. With it, each change is saved before its reply is printed, so you can stop
at any time. At the next sitting the saved children are listed and are all in the report. Type a name
to go back to that child, and `u` reaches their entries from earlier sittings.

It's UTF-8 text that you can edit between sittings. It has the children in the order they joined, each
followed by their entries, oldest first. Blank lines are ignored.

    pupil: Luis
    no: Subtract
    yes: Add
    learned: Subtract

Any other line, an entry before the first child, or a repeated child is refused. So is an entry whose
skill has a colon or a comma, as when it has run on to the next line. A child's name can have either
mark. You're told the first bad line's number, and the file is left as it is.

Only one run can use a class file at a time. If a change can't be saved, or the file is edited during a
run, the quiz stops at that change, and prints the report as it was just before.

### When you edit the skills

Each child's entries are applied in order, by the skill's name, to today's list, so you can add and
reorder skills.

- An entry is quietly left out if the child's earlier entries already show it. `u` passes over it. It
  stays in the file, in case a later list needs it. When `u` takes back an entry before it, it still
  stays if the child's remaining entries show it. Otherwise it's deleted, with no copy, and gets a line
  such as `Dropped for Luis: yes: Count`, spelled as in today's list.
- An entry is stale if its skill isn't listed, or if it's a `yes` or `no` that the earlier entries
  contradict. It's refused like a bad line. If you renamed a skill, rename it in the class file too.
  If a `yes` is contradicted and the child has since learned the skill, change it to `learned`.
- With `--drop-stale`, stale entries count for nothing and are removed from the file at once. Each gets
  a line such as `Dropped for Luis: no: Subtract`. Bad lines are still refused.
- Before it removes anything, `--drop-stale` keeps an exact copy of the file as `FILE.before-drop-N`,
  with the first N from 1 that isn't taken, and tells you that name. If the copy can't be made, the
  class file is left as it is.

## What to watch for

- `learned` goes by today's list. A new prerequisite of that skill becomes known, and removing the skill
  can undo what was learned with it.
- A change that "can't be saved" may be in the file after all, so look before you type it again.
- A class file that's cut short, or has a line run on to a child's name, may open with no warning.
- A missing space, or another kind of apostrophe, makes a different name.

## The limit

A list with more than ten million sets is refused, which happens when many skills have no
prerequisites between them. `--limit N` changes that number.

It exits with 1 for a list that has a mistake or is over the limit, or a class file with a refused line.
It exits with 2 for a wrong option, input that can't be read, or a class file that can't be saved or
copied, or that another run is using. It stops with 101 if its output can't be written, and with 102 if
`--limit` lets in more sets than it can get memory for.

## Speed and size

The sets are bit masks in ascending order. Each has its own 16-bit word for its low bits, and a run of
sets that share their high bits holds those once, so a set takes about two bytes. The skills that are
asked about first get the high bits, so an early verdict keeps or drops whole runs.

[test/school.py](test/school.py) places sixty children on a list with seven million sets, and says how
to time that. On the machine it was tuned on, the whole sitting took 5 to 9 ms and 15 MB. The slowest
that was tried had ten million sets and half of its verdicts on skills picked at random, and took a
quarter of a second and 21 MB for sixty children.

With a class file, each change waits for the disk, which made that sitting of 1,800 lines take 0.9 s.
Reopening it took 0.07 s, and sixty children with random entries on ten million sets took 0.4 s.

## What's proved

These hold for every list of skills and every run of commands. They're about the sets that the program
really holds, and the vector code that counts them. `stet prove --list-claims` prints the claims, and
the longer arguments are in src/proofs/.

- **The sets.** Every set that respects the prerequisites is held once, and no other set is. A list is
  refused for its size exactly when it has more such sets than the limit. The skills are always
  numbered so that each comes after its prerequisites.
- **The counts.** A child's entries are your verdicts and each `+`. In "4 of 8 possibilities", both
  numbers are exact counts of the sets that those entries leave. A verdict rules out just the sets
  that disagree with it, and at least one set is always left.
- **Since learned.** `+` makes that skill known, with all that it builds on, and leaves every other skill
  known, lacking or unsettled, as it was.
- **The question.** No skill splits the remaining sets more evenly than the one you're asked about, and
  a tie goes to the earliest. It's never a settled skill. After an entry is made or taken back, or a
  child is called up, there's a question unless every skill is settled.
- **Readiness.** A skill is known exactly when every remaining set has it, and unsettled when only
  some do. A child is ready for it exactly when its prerequisites are known and no remaining set has
  it, so never when it's known or unsettled. Each child's result always follows from that child's
  entries as they stand.
- **Taking back.** Of the entries that count under today's list, `u` drops the latest and no other.
  That restores exactly the earlier sets and counts. It deletes just those left-out entries that
  followed that one and that the remaining entries don't show, and keeps the others in their order.
  Every left-out entry that's kept is shown by the entries before it. That the reply names each one
  that's deleted, and that the class reopens the same, are only tested.
- **The class.** No command changes or removes any child but the one who was called up. A name leads
  to its own child, even after another is removed, and that child carries on from just their own
  entries. `y`, `n` and `+` record that entry on the skill that was asked about or chosen, and a command
  that's refused changes nothing about the class or the question. No command but `q` ends the quiz.
- **A saved entry.** An entry for a listed skill is left out exactly when the child's earlier entries
  already show it, and is stale exactly when it's a `yes` or `no` that they contradict. Otherwise it
  counts, and changes no other child. Reading and saving the file are only tested.
- **The copy.** If any entries are dropped as the class is opened, the class file isn't replaced, and
  the quiz doesn't start, until a call that copies it to a new file has succeeded. The copy's name, and
  that it's whole and outlasts a power cut, are only tested.
- **The groups.** Everyone in a group is ready for its skill, and each child who is ready for something
  is in exactly one group, once. No skill has two groups. If anyone is ready for today's lesson, the
  first group is for that, and has all of them. Each other group is the largest that could be made of
  the children who were left, and a tie goes to the earliest skill.

The proofs start from the prerequisites and commands as they've been read, and stop short of the
printed words. They're about calls that return, so they don't rule out a crash or a hang.

## What's checked as it runs

The program stops with an error, and no report, if one of these checks fails. No test has made one.

- That the layout gives each skill a bit of its own. The proofs rely on this, and on nothing else about
  how the layout is chosen.
- That each run of sets lies within the list, and that each verdict is on an unsettled skill and
  each `+` on one that isn't known, including those that are replayed for a child who is called back.
- Indexes and sums that aren't proved safe.

## What's only tested

- Reading the names and prerequisites from the file, refusing a line with another mark in place of its
  colon, reading a typed line as a command, removing direction marks, and which spellings count as the
  same name.
- The printed text: the wording of a question and the names in it, the replies, the report and its
  "Knows up to", and that the report gives the right children to the grouping and names them rightly.
- `--lesson`: that the skill you name is the one that's given to the grouping, and that the questions,
  each child's result and the class file are the same with it or without.
- The class file: that each line goes to its own child and skill, that an entry which has run on to the
  next line is refused, the advice in a refusal, that a class reads back exactly, that left-out entries
  are saved, that `--drop-stale` drops only stale ones, and that each change is saved before its reply.
  Kills, power cuts, a failing disk and a second run are simulated, and the built program is really
  killed as it saves.
- The options and exit codes, that the sets are in ascending order, and that nothing crashes or hangs.

Whole quizzes on up to forty skills are compared with a plain model, on every question and the whole
report, with a lesson and without. Counts are compared with a plain listing on generated lists of up to
400,000 sets. The scripts in test/ run the built program at up to ten million sets, and one checks its
every question and count on random lists. Another compares saved classes under edited lists with a plain
model. Speed and memory were measured by hand, and no test holds them to a limit.
