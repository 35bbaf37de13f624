#!/usr/bin/env python3
"""Places a school of sixty children on a list with about seven million sets, in two sittings.

Each child is given five verdicts and paused, and later called back and placed to the end. About one
verdict in ten is taken back and given again. It leaves the list in skills.txt and the typed lines
in typed.txt, so that the load can be timed:

    PROGRAM=tmp/knows test/school.py [SEED]
    time tmp/knows skills.txt < typed.txt
"""
import math
import random
import sys

from teacher import Teacher, any_child, as_lines, ready_for

rng = random.Random(int(sys.argv[1]) if len(sys.argv) > 1 else 1)
STRANDS = "Counting Adding Subtracting Multiplying Dividing Fractions Decimals Money Time Shapes"
strands = [[f"{strand} {step}" for step in range(1, 5)] for strand in STRANDS.split()]
needs = {skill: strand[:step][-1:] for strand in strands for step, skill in enumerate(strand)}

# Each link joins two strands that have no other, so it's easy to say how many sets it rules out.
paired = rng.sample(strands, 8)
links = [(3, 0), (3, 1), (2, 0), (3, 2)]
for (step, needed), strand, other in zip(links, paired[::2], paired[1::2]):
    needs[strand[step]].append(other[needed])
set_count = 25 * math.prod(25 - (4 - step) * (needed + 1) for step, needed in links)

teacher = Teacher(as_lines(needs), set_count)


def quiz(name, known, most_verdicts):
    skill = teacher.enter(name)
    for _ in range(most_verdicts):
        if not skill:
            return
        verdict = "y" if skill in known else "n"
        if rng.random() < 0.1:
            teacher.enter(verdict)
            assert teacher.enter("u") == skill
        skill = teacher.enter(verdict)
    teacher.enter("p")


children = {f"Niño {n}": any_child(rng, needs, n * 40 // 59) for n in rng.sample(range(60), 60)}
for most_verdicts in (5, 41):
    for name, known in children.items():
        quiz(name, known, most_verdicts)

report = teacher.finish()
for name, known in children.items():
    details = report.split(f"{name} knows {len(known)} of 40 skills.\n")[1].split("\nNiño")[0]
    ready = [line for line in details.splitlines() if line.startswith("  Ready to learn: ")]
    listed = ready[0].split(": ")[1].split(", ") if ready else []
    assert sorted(listed) == sorted(ready_for(known, needs))

with open("typed.txt", "w", encoding="utf-8") as file:
    file.writelines(teacher.typed + ["q\n"])
print(f"{set_count:,} sets, {len(children)} children, {len(teacher.typed)} lines typed")
