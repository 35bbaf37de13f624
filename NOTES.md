# Notes

## Open questions
None.

## Rules that must always hold
1. Every set of skills that respects the prerequisites is considered, once, and no other set is. If
   there are more than the limit, I'm told so, and none is quietly left out.
2. A verdict rules out the possibilities that disagree with it, and only those.
3. Each question is the one that splits the remaining possibilities most evenly, and I'm never asked
   something that my verdicts have already settled.
4. A child is called ready for a skill only when all its prerequisites are known, and the skill
   itself isn't.
5. Taking back a verdict restores exactly the earlier possibilities.
6. Everyone in a group is ready for its skill, and every child who is ready for something is in
   exactly one group.
7. What I say about one child never changes another child's result.
8. If I put a semicolon, a full-width colon or a tab in place of a line's only colon, between a skill
   and its prerequisites, I'm told which line it is before any child is tested.
9. However the program stops, even killed while saving, reopening with the same list gives every
   child exactly as at the last thing printed, or with just my next change made too.
10. A saved entry only ever counts for the child and skill it was given for. None that still matters
    is dropped unless I ask.
11. Noting a learned skill changes only that skill and what it builds on, for that child alone, and
    `u` restores exactly the earlier possibilities.
12. Naming a lesson changes only the groups. Every question, each child's result and the class file
    are the same with it or without.
13. A child who already knows the lesson's skill is never in its group.
14. However the program stops, every entry that `--drop-stale` removes is still in the class file or
    in a whole copy.
15. `u` deletes no entry that it doesn't name, and still restores exactly the earlier possibilities,
    also when I reopen the class.

## Other rules that a user would notice
- Skills keep the file's order, except that one moves down until it follows its prerequisites. The
  numbers that `l` shows are in that order, and so is the choice between questions or groups that tie.
- Any of Unicode's line breaks ends a line in the list of skills, even CR alone. Typed lines end only
  with LF or CR LF, and one with another break inside it is refused.
- A line with another mark in place of its colon is reported before any other mistake in the list,
  even one on an earlier line. A semicolon or `：` counts anywhere in the line, so `Count;` is refused.
- Names of skills and of children match whatever their case or spacing. Accents count.
- Invisible characters, such as a byte-order mark or a zero-width space, don't count in a name, a
  command, a comment or a blank line. A name is still shown with them, except for the direction marks
  (U+061C, U+200E, U+200F, U+202A to U+202E, U+2066 to U+2069). Those are removed from the list, typed
  lines, the class file and the lesson's name as they're read, so they're neither shown nor saved. A
  class file keeps any that it has until its next save, and an exact copy keeps them too.
- A command, such as `y` or `list`, can't be a child's name. Each letter can be typed as its whole word.
- A child's name can have a comma. The groups then show it in quotes, as in `"Quispe, Ana", Rosa`,
  and so too a name that begins with a quote.
- A verdict on a skill that's already settled is refused, whether or not it agrees.
- `u` for a child with no entries takes back the name. It never reaches another child's entries.
- `+` is only a command before a number, so `+` alone and `+ Add` are names, as `y Add` is.
- A child whose quiz wasn't finished is still grouped, if some skill is certain to suit them. The
  report names the skills that aren't settled, and each child who is in no group.
- If standard input fails, the report on the verdicts so far is still printed.
- In the class file, the word before the colon matches whatever its case or spacing, and lines end as
  they do in the list of skills. There are no comments. A child's name that couldn't be typed, such as
  `y`, and an entry with no skill or with a control character, are bad lines and not stale ones.
- A class file that isn't UTF-8 is one that can't be read, and a read-only one is refused at the start.
- The class file isn't made or touched if the list of skills or the lesson is refused. A list that's
  refused, even for its size, is reported before the lesson, and the lesson before the class file.
- If the class file is edited or removed during a run, the next change is one that can't be saved, so
  the edit is never overwritten. The report after a failed save leaves out the change that failed.
- The copy that `--drop-stale` makes has the class file's permissions. It's beside the name as typed,
  even if that's a link, and a folder or a dangling link counts as taking a name. It stays if the save
  then fails, so the next try makes another.
- A save writes the whole file afresh, with each skill spelled as in today's list and a blank line
  between children. A `Dropped for` line from `--drop-stale` spells the skill as the file did.

The owner has decided these:
- Every set is held. A 16-bit word for each, under shared high bits, meets the brief.
- The limit is ten million sets, unless `--limit` gives another, and a list that's over it is refused.
- Each child is in one group. Today's lesson has the first, however small. After that the largest
  group is formed first, even if that makes more groups.
- Rule 6 holds for today's lesson too, so it takes only the children who are ready for it.
- An entry that's quietly left out stays in the class file, for as long as the child's earlier entries
  show it.
- A verdict is taken as true until it's taken back or the skill is noted as learned, and nothing is
  asked twice.
- At the prompt for a name, anything but a command is a name, with no confirming. The next question
  shows it, and `u` takes it back.
- The full-width semicolon `；` is a mark that isn't guessed at, so `加法；数数` is one skill.
