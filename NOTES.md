# Notes

## Open questions
- **What is the "stated limit"?** It's taken to be a limit on the number of skill sets: ten million,
  unless `--limit` gives another. A list of skills that has more is refused, since leaving some sets
  out would misplace the children who match them.
- **Should a class be saved between runs?** The spec doesn't ask for it, so the program writes no
  file. The same typed lines always lead to the same quiz, so they can be kept and played again.
- **Who "can learn together"?** Children who are all ready for one skill. There's only one teacher,
  so each child is put in just one group. The largest group is formed first, which keeps the groups
  few, though not always the fewest possible.
- **What about a slip or a lucky guess?** A verdict is taken as true until it's taken back. Knowing
  a skill counts as knowing its prerequisites, and lacking one as lacking all that builds on it.

## Rules that must always hold
1. Every set of skills that respects the prerequisites is considered, once, and no other set is. If
   there are more than the limit, I'm told so, and none is quietly left out.
2. A verdict rules out the possibilities that disagree with it, and only those.
3. Each question is the one that splits the remaining possibilities most evenly, and I'm never asked
   something that my verdicts have already settled.
4. A child is called ready for a skill only when all its prerequisites are known, and the skill
   itself isn't.
5. Taking back a verdict restores exactly the earlier possibilities.
6. Everyone in a group is ready for its skill, and every child who is ready for something is in
   exactly one group.
7. What I say about one child never changes another child's result.
