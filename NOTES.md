# Notes

## Open questions
None.

## Rules that must always hold
1. Every set of skills that respects the prerequisites is considered, once, and no other set is. If
   there are more than the limit, I'm told so, and none is quietly left out.
2. A verdict rules out the possibilities that disagree with it, and only those. Noting a learned skill
   changes only that skill and what it builds on.
3. Each question is the one that splits the remaining possibilities most evenly, and I'm never asked
   something that my verdicts have already settled.
4. A child is called ready for a skill only when all its prerequisites are known, and the skill itself
   isn't. Everyone in a group is ready for its skill, even if that's today's lesson, and every child
   who is ready for something is in exactly one group.
5. Taking back a verdict or a learned skill restores exactly the earlier possibilities, also when I
   reopen the class. It deletes no entry that it doesn't name.
6. An entry, typed or saved, only ever counts for the child and skill it was given for. So what I say
   about one child never changes another child's result.
7. If I put a semicolon, a full-width colon or a tab in place of a line's only colon, between a skill
   and its prerequisites, I'm told which line it is before any child is tested.
8. However the program stops, even killed while saving, reopening with the same list gives every
   child exactly as at the last thing printed, or with just my next change made too.
9. No saved entry that still matters is dropped unless I ask. However the program stops, every entry
   that `--drop-stale` removes is still in the class file or in a whole copy.
10. Naming a lesson changes only the groups.

## Other rules that a user would notice

### Names
- Names of skills and of children match whatever their case or spacing. Accents count.
- Invisible characters, such as a byte-order mark or a zero-width space, don't count in a name, a
  command, a comment or a blank line. A name is still shown with them, except for the direction marks
  (U+061C, U+200E, U+200F, U+202A to U+202E, U+2066 to U+2069). Those are removed from the list, typed
  lines, the class file and the lesson's name as they're read, so they're neither shown nor saved.
- Any of Unicode's line breaks ends a line in the list of skills or the class file, even CR alone.
  Typed lines end only with LF or CR LF, and one with another break inside it is refused.
- At the prompt for a name, anything but a command is a name, with no confirming. Each command's letter
  can be typed as its whole word, so neither `y` nor `list` can be a name. `+` is only a command before
  a number, so `+` alone and `+ Add` are names, as `y Add` is.
- A child's name can have a comma. The groups then show it in quotes, as in `"Quispe, Ana", Rosa`,
  and so too a name that begins with a quote.

### The list of skills
- Skills keep the file's order, except that one moves down until it follows its prerequisites. The
  numbers that `l` shows are in that order, and so is the choice between questions or groups that tie.
- A line with another mark in place of its colon is reported before any other mistake in the list,
  even one on an earlier line. A semicolon or `：` counts anywhere in the line, so `Count;` is refused.

### The quiz and the report
- A verdict on a skill that's already settled is refused, whether or not it agrees.
- `u` for a child with no entries takes back the name. It never reaches another child's entries.
- A child whose quiz wasn't finished is still grouped, if some skill is certain to suit them. The
  report names the skills that aren't settled, and each child who is in no group.
- The largest group is formed first even if that makes more groups.
- If standard input fails, the report on the verdicts so far is still printed.

### The class file
- The word before the colon matches whatever its case or spacing. There are no comments. A child's name
  that couldn't be typed, such as `y`, and an entry with no skill or with a control character, are bad
  lines and not stale ones.
- A class file that isn't UTF-8 is one that can't be read, and a read-only one is refused at the start.
- The class file isn't made or touched if the list of skills or the lesson is refused. A list that's
  refused, even for its size, is reported before the lesson, and the lesson before the class file.
- If the class file is edited or removed during a run, the next change is one that can't be saved, so
  the edit is never overwritten.
- The copy that `--drop-stale` makes has the class file's permissions. It's beside the name as typed,
  even if that's a link, and a folder or a dangling link counts as taking a name. It stays if the save
  then fails, so the next try makes another.
- A save writes the whole file afresh, with each skill spelled as in today's list and a blank line
  between children. A `Dropped for` line from `--drop-stale` spells the skill as the file did.
