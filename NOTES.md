# Notes

## Open questions
None.

## Rules that must always hold
1. Every set of skills that respects the prerequisites is considered, once, and no other set is. If
   there are more than the limit, I'm told so, and none is quietly left out.
2. A verdict rules out the possibilities that disagree with it, and only those. Noting a learned skill
   changes only that skill and what it builds on.
3. Each question is the one that splits the remaining possibilities most evenly, and I'm never asked
   something that my verdicts have already settled.
4. A child is called ready for a skill only when all its prerequisites are known, and the skill itself
   isn't. Everyone in a group is ready for its skill, even if that's today's lesson, and every child
   who is ready for something is in exactly one group.
5. Taking back a verdict or a learned skill restores exactly the earlier possibilities, also when I
   reopen the class. It deletes no entry that it doesn't name.
6. An entry, typed or saved, only ever counts for the child and skill it was given for. So what I say
   about one child never changes another child's result.
7. If I put a semicolon, a full-width colon or a tab in place of a line's only colon, between a skill
   and its prerequisites, I'm told which line it is before any child is tested.
8. However the program stops, even killed while saving, reopening with the same list gives every
   child exactly as at the last thing printed, or with just my next change made too.
9. No saved entry that still matters is dropped unless I ask. However the program stops, every entry
   that `--drop-stale` removes is still in the class file or in a whole copy.
10. Naming a lesson changes only the groups.

## Other rules that a user would notice

### Names
- Names of skills and of children match whatever their case or spacing. Accents count.
- Invisible characters, such as a byte-order mark or a zero-width space, don't count in a name, a
  command, a comment or a blank line. A name is still shown with them, except for the direction marks
  (U+061C, U+200E, U+200F, U+202A to U+202E, U+2066 to U+2069). Those are removed from the list, typed
  lines, the class file and the lesson's name as they're read, so they're neither shown nor saved.
- Any of Unicode's line breaks ends a line in the list of skills or the class file, even CR alone.
  Typed lines end only with LF or CR LF, and one with another break inside it is refused.
- At the prompt for a name, anything but a command is a name, with no confirming. Each command's letter
  can be typed as its whole word, so neither `y` nor `list` can be a name. `+` is only a command before
  a number, so `+` alone and `+ Add` are names, as `y Add` is.
- A child's name can have a comma. The groups then show it in quotes, as in `"Quispe, Ana", Rosa`,
  and so too a name that begins with a quote.

### The list of skills
- Skills keep the file's order, except that one moves down until it follows its prerequisites. The
  numbers that `l` shows are in that order, and so is the choice between questions or groups that tie.
- A line is refused if it isn't a comment, has no `:`, and has a semicolon or `：` anywhere, or a tab
  with visible text on both sides. So `Count;` is refused, but `Count; by ones:` is a skill. The first
  such line is reported before any other mistake in the list, even one on an earlier line.

### The quiz and the report
- A verdict on a skill that's already settled is refused, whether or not it agrees. `+` overrides a `no`.
- `+` and `u` work after a child's result or a pause too. `+7` is the same as `+ 7`.
- `u` for a child with no entries takes back the name. It never reaches another child's entries.
- A child whose quiz wasn't finished is still grouped, if some skill is certain to suit them. The
  report names the skills that aren't settled, and each child who is in no group.
- The largest group is formed first even if that makes more groups. If there are children but none is ready
  for today's lesson, the first line of the groups says so.
- If standard input fails, the report on the verdicts so far is still printed.

### The class file
- It's made if it's missing. One that isn't UTF-8 can't be read, and a read-only one is refused at the
  start.
- The word before the colon matches whatever its case or spacing. Blank lines are ignored, and there are
  no comments.
- Any other kind of line is a bad line. So is an entry before the first child, a repeated child, a name
  that couldn't be typed, such as `y`, and an entry whose skill is missing or has a colon, a comma or a
  control character. The first bad line is refused by its number, even with `--drop-stale`, and the file
  is left as it is.
- The refusal of a `yes` that's contradicted advises changing it to `learned`.
- The class file isn't made or touched if the list of skills or the lesson is refused. A list that's
  refused, even for its size, is reported before the lesson, and the lesson before the class file.
- If the class file is edited or removed during a run, the next change is one that can't be saved, so
  the edit is never overwritten. The report after a failed save leaves out the change that failed.
- The copy that `--drop-stale` makes is exact, has the class file's permissions, and takes the first free
  number. It's beside the name as typed, even if that's a link, and a folder or a dangling link counts as
  taking a name. If it can't be made, the class file is left as it is. It stays if the save then fails,
  so the next try makes another. `u` makes no copy.
- A save writes the whole file afresh, with each skill spelled as in today's list and a blank line
  between children. Each entry that's dropped gets a `Dropped for` line, which spells the skill as the
  file did for `--drop-stale`, and as today's list does for `u`.

### Exit codes
- 1 is for a list that has a mistake or is over the limit, or a class file with a refused line.
- 2 is for a wrong option, such as a lesson that isn't listed, for input that can't be read, and for a
  class file that can't be saved or copied, or that another run is using.
- 101 means that the output couldn't be written, and 102 that `--limit` let in more sets than there's
  memory for.
