# Reviews

## 2027-01-07, at d6387a4
One small bug. No wrong placement, wrong group, panic or slow case was found.

### Bug: an invisible direction mark in a name is refused
- **Input:** a list with U+200E or U+200F in a name, as pasted text can have, above all in Arabic or
  Hebrew: `printf 'Count\xe2\x80\x8e\nAdd: Count\n' > skills.txt; tmp/main skills.txt`
- **Right answer:** two skills and three sets. NOTES.md says that invisible characters don't count in a
  name, with no exception, and README.md allows any language.
- **What it did:** exit 1, with `line 1: a skill's name has a control character`, for a line that looks
  right. A child's name with U+200F gets `That line has a character that can't be read` when it's typed,
  and is a bad line in the class file. Nothing is lost.

### For the owner to decide
Each of these follows README.md or NOTES.md, but could hurt.

1. **`u` silently deletes left-out entries, even on an unrelated skill.** With `Count`, `Add` and `Shapes`
   unlinked, give Luis `y 2`, `y 3` and `y 1`. Change the list to `Add: Count`, call him up, and type `u`
   and `y`. The reply names only Shapes, but `yes: Count` is gone from the file. With the old list again,
   Count is unsettled. Rule 10 says that no entry that still matters is dropped unless you ask.
2. **A new prerequisite silently overrides a `no`.** Luis has `yes: Count`, `no: Add`, `no: Place` and
   `learned: Add`, and is ready for Place. Make Place a prerequisite of Add, and he "knows 3 of 3 skills"
   and is in no group, though you never said that he'd learned it. A `yes: Add` after `no: Place` is
   refused as stale.
3. **Today's lesson leaves out a child who isn't ready for it,** which is NOTES.md's open question. With
   README.md's five skills, `--lesson Subtract` and Ana answering `n`, `n`, `n`, the line is
   `No group for today's lesson: Subtract`, though she hasn't learned it. Nothing says why.
4. **`u` after calling up the wrong saved child takes back that child's last entry,** and not the name,
   as it would for a new child. The reply says which entry, so it can be given again.
5. **Names that look alike are two children,** such as `Ch'aska` and `Ch’aska`, or `Işık` and `IŞIK`.
6. **`Multiply - Add` is one skill,** as you decided, so a child who can't count is called ready for it.

### What was tried
- 1,000 random classes of four sittings each, on up to forty skills, against a model written for this
  review. They mixed verdicts, `+`, `u`, pauses, edited lists, `--drop-stale` and `--lesson`. Every
  question, count, dropped entry, class file and report agreed.
- Thousands of odd names for children, and hundreds for skills, saved and read back. Byte-order marks,
  CR LF, a line of a megabyte, odd options, Ctrl-D at a terminal, and the program piped into itself.
- A class file that's a link, a folder, a pipe, the list of skills or the program's own output. One
  edited or replaced during a run, four runs at once, 150 kills while saving, and a save that fails.
  A read-only file and a real power cut weren't tried.
- Sixty children on tangled lists of up to 8.9 million sets took about 0.1 s. Opening a class of 50,000
  and making two changes took 1.1 s.

## 2027-01-07, a second review, at ed8f660
One bug, which needs a damaged class file. No panic or slow case was found. The code hasn't changed since
the review above, so its bug and its six points stand.

### Bug: `--drop-stale` can give one child's entries to another
- **Input:** a class file in which a `pupil:` line has run on to the entry before it. That happens when a
  line break is deleted, or when two class files are joined and the first was edited and has no final
  line break. Each of these two files opens by itself:

      printf 'Count\nAdd: Count\n' > skills.txt
      printf 'pupil: Luis\nyes: Count' > a.txt
      printf 'pupil: Ana\nyes: Add\n' > b.txt
      cat a.txt b.txt > class.txt
      tmp/main skills.txt --class class.txt < /dev/null
      tmp/main skills.txt --class class.txt --drop-stale < /dev/null

- **Right answer:** both runs refuse line 2, and leave the file as it is. Rule 10 says that an entry only
  ever counts for the child it was given for. No skill's name can have a colon, so no edit of the list
  made `yes: Countpupil: Ana` stale, and README.md says that bad lines are still refused.
- **What it did:** the first run says `"Countpupil: Ana" isn't in the list of skills. To drop such entries,
  add --drop-stale.` The second prints `Dropped for Luis: yes: Countpupil: Ana`, and exits with 0. Ana is
  gone, and her verdict is saved as Luis's, so he "knows 2 of 2 skills" though he was never tested on Add.
  The odd text in those two messages is the only warning.

### For the owner to decide
Each of these can be squared with README.md and NOTES.md, but could hurt.

1. **`--drop-stale` with the wrong list erases every entry, and keeps no copy.** Open the arithmetic class
   with a list of reading skills. The refusal names one entry and suggests the option, which then leaves
   just the children's names. The `Dropped for` lines are the only record, and come after the save. If
   the output can't be written, or the disk fails at the end of that save, there are none.
2. **A true history can become stale.** With `Count` and `Shapes` unlinked, give Luis `n`, `+1` and `y`.
   Change the list to `Shapes: Count`, and `yes: Shapes` is refused as contradicted, though he'd learned
   Count by then. With `--drop-stale` he's put in the group for Shapes, which you last said that he knows.
3. **Removing a skill can undo what was learned with it.** With README.md's five skills, `no: Count` and
   `learned: Add` mean that Luis knows Count. Take Add out of the list, and use `--drop-stale`. The one
   line that's dropped names Add, but he now lacks Count, and is put in its group without a question.
4. **A change that "can't be saved" may be in the file,** if the disk fails at the end of the save. Rule 9
   allows that, but the message and the report both say that it wasn't made. If it was a `u`, typing it
   again at the next sitting takes back a second entry.
5. **"Whatever their spacing" doesn't cover a missing space.** `Quispe, Ana` and `Quispe,Ana` are two
   children, and `--lesson "Add 1+1"` doesn't find `Add 1 + 1`.
6. **A class file that's cut short may open with no warning,** as after a bad copy. If the cut is in
   `yes: Count to 100`, it can count as `yes: Count to 10`. The program's own saves never left such a file.

### What was tried
- 467 runs of the built program, each with one file, input or output call made to fail by strace. The
  class file was always as last printed, or one change on. Each save syncs the file, renames it and syncs
  the folder before its reply. A full disk, and one with no locks or no permissions, lost nothing.
- Closed standard streams, a full output, and input that doesn't block. At a terminal: Ctrl-C, a hang-up,
  a resize, an arrow key, Ctrl-D in mid-line, and a second run while the first is suspended.
- A class file's mode, which is kept, a dangling link, a name of 255 bytes or not in UTF-8, and a hard
  link, whose other name keeps the old class. Lists in UTF-16 and Latin-1, and repeated options.
- A search through about 75,000 lists of forty skills for the slowest and the largest. The worst took
  28 MB, and 0.44 s for sixty children with random entries. With `--limit` raised, every count in a quiz
  on 2^31 and 2^32 sets was right, and 2^40 sets stopped at once with 102.
- Not tried: a real power cut, or a really read-only file, since this review ran as root. When the open
  was made to fail as it would for such a file, the run was refused at the start.
