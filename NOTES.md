# Notes

## Open questions
- **Is the full-width semicolon `；` a semicolon?** It's taken to be one of the other marks that aren't
  guessed at, so `加法；数数` is one skill with no prerequisites. A keyboard that types `：` gives it
  when Shift is missed, so it may be worth refusing too.

## Rules that must always hold
1. Every set of skills that respects the prerequisites is considered, once, and no other set is. If
   there are more than the limit, I'm told so, and none is quietly left out.
2. A verdict rules out the possibilities that disagree with it, and only those.
3. Each question is the one that splits the remaining possibilities most evenly, and I'm never asked
   something that my verdicts have already settled.
4. A child is called ready for a skill only when all its prerequisites are known, and the skill
   itself isn't.
5. Taking back a verdict restores exactly the earlier possibilities.
6. Everyone in a group is ready for its skill, and every child who is ready for something is in
   exactly one group.
7. What I say about one child never changes another child's result.
8. If I put a semicolon, a full-width colon or a tab in place of a line's only colon, between a skill
   and its prerequisites, I'm told which line it is before any child is tested.

## Other rules that a user would notice
- Skills keep the file's order, except that one moves down until it follows its prerequisites. The
  numbers that `l` shows are in that order, and so is the choice between questions or groups that tie.
- Any of Unicode's line breaks ends a line in the list of skills, even CR alone. Typed lines end only
  with LF or CR LF, and one with another break inside it is refused.
- A line with another mark in place of its colon is reported before any other mistake in the list,
  even one on an earlier line. A semicolon or `：` counts anywhere in the line, so `Count;` is refused.
- Names of skills and of children match whatever their case or spacing. Accents count.
- Invisible characters, such as a byte-order mark or a zero-width space, don't count in a name, a
  command, a comment or a blank line. A name is still shown with them.
- A command, such as `y` or `list`, can't be a child's name. Each letter can be typed as its whole word.
- A child's name can have a comma. The groups then show it in quotes, as in `"Quispe, Ana", Rosa`,
  and so too a name that begins with a quote.
- A verdict on a skill that's already settled is refused, whether or not it agrees.
- `u` for a child with no verdicts takes back the name. It never reaches another child's verdicts.
- A child whose quiz wasn't finished is still grouped, if some skill is certain to suit them. The
  report names the skills that aren't settled, and each child who is in no group.
- If standard input fails, the report on the verdicts so far is still printed.

The owner has decided these:
- Every set is held. A 16-bit word for each, under shared high bits, meets the brief.
- The limit is ten million sets, unless `--limit` gives another, and a list that's over it is refused.
- Each child is in one group, and the largest group is formed first, even if that makes more groups.
- A verdict is taken as true until it's taken back, and nothing is asked twice.
- At the prompt for a name, anything but a command is a name, with no confirming. The next question
  shows it, and `u` takes it back.
- A class is to be saved between runs, but in a later ticket. For now the program writes no file.
