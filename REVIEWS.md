# Reviews

## 2027-01-07, at d6387a4
One small bug. No wrong placement, wrong group, panic or slow case was found.

### Bug: an invisible direction mark in a name is refused
- **Input:** a list with U+200E or U+200F in a name, as pasted text can have, above all in Arabic or
  Hebrew: `printf 'Count\xe2\x80\x8e\nAdd: Count\n' > skills.txt; tmp/main skills.txt`
- **Right answer:** two skills and three sets. NOTES.md says that invisible characters don't count in a
  name, with no exception, and README.md allows any language.
- **What it did:** exit 1, with `line 1: a skill's name has a control character`, for a line that looks
  right. A child's name with U+200F gets `That line has a character that can't be read` when it's typed,
  and is a bad line in the class file. Nothing is lost.

### For the owner to decide
Each of these follows README.md or NOTES.md, but could hurt.

1. **`u` silently deletes left-out entries, even on an unrelated skill.** With `Count`, `Add` and `Shapes`
   unlinked, give Luis `y 2`, `y 3` and `y 1`. Change the list to `Add: Count`, call him up, and type `u`
   and `y`. The reply names only Shapes, but `yes: Count` is gone from the file. With the old list again,
   Count is unsettled. Rule 10 says that no entry that still matters is dropped unless you ask.
2. **A new prerequisite silently overrides a `no`.** Luis has `yes: Count`, `no: Add`, `no: Place` and
   `learned: Add`, and is ready for Place. Make Place a prerequisite of Add, and he "knows 3 of 3 skills"
   and is in no group, though you never said that he'd learned it. A `yes: Add` after `no: Place` is
   refused as stale.
3. **Today's lesson leaves out a child who isn't ready for it,** which is NOTES.md's open question. With
   README.md's five skills, `--lesson Subtract` and Ana answering `n`, `n`, `n`, the line is
   `No group for today's lesson: Subtract`, though she hasn't learned it. Nothing says why.
4. **`u` after calling up the wrong saved child takes back that child's last entry,** and not the name,
   as it would for a new child. The reply says which entry, so it can be given again.
5. **Names that look alike are two children,** such as `Ch'aska` and `Ch’aska`, or `Işık` and `IŞIK`.
6. **`Multiply - Add` is one skill,** as you decided, so a child who can't count is called ready for it.

### What was tried
- 1,000 random classes of four sittings each, on up to forty skills, against a model written for this
  review. They mixed verdicts, `+`, `u`, pauses, edited lists, `--drop-stale` and `--lesson`. Every
  question, count, dropped entry, class file and report agreed.
- Thousands of odd names for children, and hundreds for skills, saved and read back. Byte-order marks,
  CR LF, a line of a megabyte, odd options, Ctrl-D at a terminal, and the program piped into itself.
- A class file that's a link, a folder, a pipe, the list of skills or the program's own output. One
  edited or replaced during a run, four runs at once, 150 kills while saving, and a save that fails.
  A read-only file and a real power cut weren't tried.
- Sixty children on tangled lists of up to 8.9 million sets took about 0.1 s. Opening a class of 50,000
  and making two changes took 1.1 s.
