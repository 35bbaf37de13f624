# What Each Pupil Knows

A terminal quiz planner. SPEC.md describes it, and NOTES.md has its rules.
