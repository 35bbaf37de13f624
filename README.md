# What Each Pupil Knows

This program helps a teacher find out, in a few minutes for each child, what a class is ready to
learn. You list up to forty skills and their prerequisites. It suggests a skill to test, you say
whether the child knows it, and each verdict rules out about half of the possibilities. At the end
it says what each child is ready for, and who can learn together.

## Placing a class

Build the program once, by running `stet build -o tmp/knows` in this folder. Then write a list with
one skill on each line, and its prerequisites after a colon. Any text editor will do, or you can
paste this:

```sh
cat > skills.txt <<'END'
Count
Add: Count
Subtract: Count
Multiply: Add
Divide: Multiply, Subtract
END
```

Start the quiz with the command after the `$`. Type a child's name, test the skill that's suggested,
and answer `y` or `n`. Here the teacher places Luis and Ana, and then types `q`.

```console
$ tmp/knows skills.txt --class class.txt
5 skills, and 8 possible sets of them. Type ? for help.

Name of the next pupil? (q to finish)
Luis
Does Luis know "Subtract"? (y/n; 4 of 8 possibilities have it)
n
Does Luis know "Add"? (y/n; 2 of 4 possibilities have it)
y
Does Luis know "Multiply"? (y/n; 1 of 2 possibilities have it)
n
Luis knows 2 of 5 skills.
  Knows up to: Add
  Ready to learn: Subtract, Multiply

Name of the next pupil? (q to finish)
Ana
Does Ana know "Subtract"? (y/n; 4 of 8 possibilities have it)
y
Does Ana know "Multiply"? (y/n; 2 of 4 possibilities have it)
n
Does Ana know "Add"? (y/n; 1 of 2 possibilities have it)
n
Ana knows 2 of 5 skills.
  Knows up to: Subtract
  Ready to learn: Add

Name of the next pupil? (q to finish)
q

WHAT EACH PUPIL KNOWS
Luis knows 2 of 5 skills.
  Knows up to: Add
  Ready to learn: Subtract, Multiply
Ana knows 2 of 5 skills.
  Knows up to: Subtract
  Ready to learn: Add

GROUPS THAT CAN LEARN TOGETHER
Add: Ana
Subtract: Luis
```

For a real class, try [arithmetic.txt](arithmetic.txt), whose forty skills take about 16 questions.

## Coming back to the class

`--class` saves each change before you see its reply, so you can stop at any time. Without it,
nothing is kept. The same command opens the class again. Here Ana has since learned Add, which is
skill 2.

```console
$ tmp/knows skills.txt --class class.txt
5 skills, and 8 possible sets of them. Type ? for help.
Class: Luis, Ana

Name of the next pupil? (q to finish)
Ana
Going back to Ana. Another child of that name needs a fuller one.
Ana knows 2 of 5 skills.
  Knows up to: Subtract
  Ready to learn: Add

Name of the next pupil? (q to finish)
+ 2
Noted: Ana has learned "Add".
Ana knows 3 of 5 skills.
  Knows up to: Add, Subtract
  Ready to learn: Multiply

Name of the next pupil? (q to finish)
q

WHAT EACH PUPIL KNOWS
Luis knows 2 of 5 skills.
  Knows up to: Add
  Ready to learn: Subtract, Multiply
Ana knows 3 of 5 skills.
  Knows up to: Add, Subtract
  Ready to learn: Multiply

GROUPS THAT CAN LEARN TOGETHER
Multiply: Luis, Ana
```

| Type | To |
|-|-|
| `y` or `n` | say that the child knows the skill, or doesn't yet |
| `y 7` or `n 7` | give a verdict on a skill of your own choice, by its number |
| `+ 7` | note that the child has since learned that skill and all that it builds on |
| `l` | list the skills, with their numbers |
| `u` | take back the child's latest verdict or `+`, even from an earlier sitting |
| `p` | pause this child, and go on to another |
| `q` or Ctrl-D | finish, and show every child and the groups |
| `?` | show these commands |

The largest group is formed first. If you've prepared a lesson, add `--lesson "Subtract"` to the
command, and the children who are ready for that skill form the first group instead, however few
they are.

## Your files

The list of skills is UTF-8 text, in any order and any language. A skill's name can't have a colon
or a comma, and a line that begins with # is a comment. A line with a semicolon, a `：` or a tab in
place of its colon is refused. No other mark is guessed at, so `Multiply - Add` is one skill, with
no warning.

The class file is text too, and you can edit it between sittings. Each child is followed by their
*entries*, which are your verdicts and each `+`, oldest first.

```console
$ cat class.txt
pupil: Luis
no: Subtract
yes: Add
no: Multiply

pupil: Ana
yes: Subtract
no: Multiply
no: Add
learned: Add
```

You can add and reorder skills, since the entries are applied afresh to today's list.

- An entry that the child's earlier entries now show is *left out*. It counts for nothing, but stays
  in the file. If `u` takes back what showed it, it's deleted, and you're told.
- An entry is *stale* if its skill isn't listed, or if it's a `yes` or `no` that the earlier entries
  contradict. The file is then refused, with that line's number. Mend the line, or add
  `--drop-stale`, which copies the file and then removes every stale entry.

The program writes only the class file and those copies, which go beside it as
`class.txt.before-drop-1` and so on. Each is first written under a hidden name in the same folder.
Without `--class` it writes no file.

## Limits

- A list with more than ten million possible sets is refused, which happens when many skills have no
  prerequisites between them. `--limit N` changes that number.
- Only one run can use a class file at a time. If a change can't be saved, the quiz stops.
- `learned` goes by today's list. A new prerequisite of that skill becomes known, and removing the
  skill can undo what was learned with it.
- A change that "can't be saved" may be in the file after all, so look before you type it again.
- A class file that's cut short, or has a line run on to a child's name, may open with no warning.
- A missing space, or another kind of apostrophe, makes a different name.

[NOTES.md](NOTES.md) has the finer rules, and the exit codes.

## What's proved

These hold for every list of skills and every run of commands.

- Every set of skills that respects the prerequisites is held once, and no other set is. A list is
  refused for its size exactly when it has more such sets than the limit.
- A verdict rules out just the sets that disagree with it, and always leaves at least one. In "4 of
  8 possibilities", both numbers are exact.
- `+` makes a skill known, with all that it builds on, and leaves every other skill known, lacking
  or unsettled, as it was.
- No skill splits the remaining sets more evenly than the one you're asked about, and that's never a
  settled one.
- A skill is known exactly when every remaining set has it. A child is ready for it exactly when no
  remaining set has it and its prerequisites are known.
- `u` takes back the latest entry that counts, and restores exactly the earlier sets. It also
  deletes just those left-out entries that are no longer shown, and keeps the rest in order.
- Each child's result follows from that child's entries alone. A name leads to its own child, and no
  command changes another child. A command that's refused changes nothing.
- A saved entry for a listed skill is left out or found stale exactly as described above.
- `--drop-stale` doesn't replace the class file until a call that copies it has succeeded.
- Everyone in a group is ready for its skill, and each child who is ready for something is in
  exactly one group. If anyone is ready for today's lesson, the first group has all of them. Each
  other group is the largest that could be made of the children who were left.

The proofs start from the prerequisites and commands as they've been read, and stop short of the
printed words. They don't rule out a crash or a hang. A few things are checked as the program runs,
and would stop it with an error: that each skill has a bit of its own, that each recorded verdict is
on an unsettled skill and each `+` on one that isn't known, and that indexes and sums are in range.

## What's only tested

- Reading the list, the options and the typed lines is only tested, and so is which spellings count
  as the same name.
- So is all the printed text, including that `u` names what it deletes, and that the report gives
  the right children and lesson to the grouping. Whole quizzes are compared with a plain model, and
  the built program is run on ten million sets.
- So is reading and saving the class file: that a class reads back exactly, that each change is
  saved before its reply, that only stale entries are dropped, and that the copy is whole. Kills,
  power cuts, a failing disk and a second run are simulated, and the built program is really killed
  as it saves.

## For the next programmer

Start at src/main.stet, which prepares a sitting. sitting.stet runs it, and quiz.stet answers each
command. classroom.stet has the children, history.stet their entries, and possibilities.stet the
sets that those leave. catalog.stet holds every set in about two bytes, as a 16-bit word under
shared high bits, which the owner accepts as meeting the brief.

Run `stet prove --thorough` and then `stet test --thorough --scripts` to check a change. The claims
are beside their code, except for two in promises.stet, and the longer arguments are in src/proofs/.
The tests are filed by subject, and share src/helpers.tests and test/teacher.py. Keep the slow
models, such as slow_listing.stet and model.tests, apart from the code that they check.

package.stet allows edits anywhere under `/`, since a copy can be in any folder, but lets only
class_file.stet write.

Placing sixty children on seven million sets takes about 10 ms and 15 MB, or about a second with a
class file. [test/school.py](test/school.py) says how to time that. No test holds speed or memory to
a limit.
