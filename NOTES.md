# Notes

## Open questions
- **Must every set be held?** The spec says that the sets are enumerated as bit masks, each is held
  as a word, and they're filtered, so that method is kept. It's taken to allow a 16-bit word for each
  set, with the skills that a run of neighboring sets shares held once for the run. Counting the sets
  without holding them, as census.stet does to plan the list, would give the same answers in a
  fraction of the memory and with no need for a limit, but it isn't the spec's method.
- **What is the "stated limit"?** It's taken to be a limit on the number of skill sets: ten million,
  unless `--limit` gives another. A list of skills that has more is refused, since leaving some sets
  out would misplace the children who match them.
- **Should a class be saved between runs?** The spec doesn't ask for it, so the program writes no
  file, and Ctrl-C or a closed terminal loses the whole sitting. The same typed lines always lead to
  the same quiz, so they can be kept and played again, but only on the same list. With one skill
  added, a replay credited a child with a skill that was never tested, and dropped the next child.
  Saving each verdict under its skill's name would end both risks.
- **Who "can learn together"?** Children who are all ready for one skill. There's only one teacher,
  so each child is put in just one group. The largest group is formed first, which keeps the groups
  few, though not always the fewest possible: 52 of 100 random classes of 25 on arithmetic.txt could
  have had fewer. A search could find the fewest, but the first group might then not be the largest.
- **What about a slip or a lucky guess?** A verdict is taken as true until it's taken back. Knowing
  a skill counts as knowing its prerequisites, and lacking one as lacking all that builds on it. So
  nothing can show a verdict to be wrong. With one wrong verdict each, a third of random children on
  arithmetic.txt were grouped for a skill that didn't suit them. Asking again about the prerequisites
  of a child's lesson would catch some of those, at the cost of more questions.
- **Is the full-width semicolon `；` a semicolon?** It's taken to be one of the other marks that aren't
  guessed at, so `加法；数数` is one skill with no prerequisites. A keyboard that types `：` gives it
  when Shift is missed, so it may be worth refusing too.
- **Should a stray answer be taken for a name?** When a name is asked for, anything but a command
  adds a child, even `sí` or `y7`, and `u` takes it back. The alternative is to confirm each new name.

## Rules that must always hold
1. Every set of skills that respects the prerequisites is considered, once, and no other set is. If
   there are more than the limit, I'm told so, and none is quietly left out.
2. A verdict rules out the possibilities that disagree with it, and only those.
3. Each question is the one that splits the remaining possibilities most evenly, and I'm never asked
   something that my verdicts have already settled.
4. A child is called ready for a skill only when all its prerequisites are known, and the skill
   itself isn't.
5. Taking back a verdict restores exactly the earlier possibilities.
6. Everyone in a group is ready for its skill, and every child who is ready for something is in
   exactly one group.
7. What I say about one child never changes another child's result.
8. If I put a semicolon, a full-width colon or a tab in place of a line's only colon, between a skill
   and its prerequisites, I'm told which line it is before any child is tested.

## Other rules that a user would notice
- Skills keep the file's order, except that one moves down until it follows its prerequisites. The
  numbers that `l` shows are in that order, and so is the choice between questions or groups that tie.
- Any of Unicode's line breaks ends a line in the list of skills, even CR alone. Typed lines end only
  with LF or CR LF, and one with another break inside it is refused.
- A line with another mark in place of its colon is reported before any other mistake in the list,
  even one on an earlier line. A semicolon or `：` counts anywhere in the line, so `Count;` is refused.
- Names of skills and of children match whatever their case or spacing. Accents count.
- Invisible characters, such as a byte-order mark or a zero-width space, don't count in a name, a
  command, a comment or a blank line. A name is still shown with them.
- A command, such as `y` or `list`, can't be a child's name. Each letter can be typed as its whole word.
- A child's name can have a comma. The groups then show it in quotes, as in `"Quispe, Ana", Rosa`,
  and so too a name that begins with a quote.
- A verdict on a skill that's already settled is refused, whether or not it agrees.
- `u` for a child with no verdicts takes back the name. It never reaches another child's verdicts.
- A child whose quiz wasn't finished is still grouped, if some skill is certain to suit them. The
  report names the skills that aren't settled, and each child who is in no group.
- If standard input fails, the report on the verdicts so far is still printed.
