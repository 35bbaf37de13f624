#!/usr/bin/env python3
"""Places a school of sixty children on a list with about seven million sets, in two sittings.

Each child is given five verdicts and paused, and later called back and placed to the end. About one
verdict in ten is taken back and given again. It leaves the list in skills.txt and the typed lines
in typed.txt, so that the load can be timed:

    PROGRAM=tmp/knows test/school.py [SEED]
    time tmp/knows skills.txt < typed.txt
"""
import math
import os
import random
import subprocess
import sys

rng = random.Random(int(sys.argv[1]) if len(sys.argv) > 1 else 1)
STRANDS = "Counting Adding Subtracting Multiplying Dividing Fractions Decimals Money Time Shapes"
strands = [[f"{strand} {step}" for step in range(1, 5)] for strand in STRANDS.split()]
needs = {skill: strand[:step][-1:] for strand in strands for step, skill in enumerate(strand)}

# Each link joins two strands that have no other, so it's easy to say how many sets it rules out.
paired = rng.sample(strands, 8)
links = [(3, 0), (3, 1), (2, 0), (3, 2)]
for (step, needed), strand, other in zip(links, paired[::2], paired[1::2]):
    needs[strand[step]].append(other[needed])
set_count = 25 * math.prod(25 - (4 - step) * (needed + 1) for step, needed in links)


def ready_for(known):
    return [skill for skill in needs if skill not in known and known.issuperset(needs[skill])]


def any_child(level):
    known = set()
    for _ in range(level):
        known.add(rng.choice(ready_for(known)))
    return known


with open("skills.txt", "w", encoding="utf-8") as file:
    for skill, listed in needs.items():
        file.write(f"{skill}: {', '.join(listed)}\n" if listed else f"{skill}\n")

program = subprocess.Popen(
    [os.environ["PROGRAM"], "skills.txt"],
    stdin=subprocess.PIPE, stdout=subprocess.PIPE, encoding="utf-8", bufsize=1,
)
typed = []


def enter(line):
    """Returns the skill that's asked about next, or None if a name is."""
    typed.append(line + "\n")
    program.stdin.write(line + "\n")
    while not (reply := program.stdout.readline()).startswith(("Does ", "Name ")):
        assert reply, "the program ended early"
    return reply.split('"')[1] if reply.startswith("Does ") else None


def quiz(name, known, most_verdicts):
    skill = enter(name)
    for _ in range(most_verdicts):
        if not skill:
            return
        verdict = "y" if skill in known else "n"
        if rng.random() < 0.1:
            enter(verdict)
            assert enter("u") == skill
        skill = enter(verdict)
    enter("p")


assert f" {set_count:,} possible sets" in program.stdout.readline()
assert program.stdout.readline() == "\n" and program.stdout.readline().startswith("Name ")
children = {f"Niño {n}": any_child(n * 40 // 59) for n in rng.sample(range(60), 60)}
for most_verdicts in (5, 41):
    for name, known in children.items():
        quiz(name, known, most_verdicts)

report = program.communicate("q\n")[0]
assert program.returncode == 0
for name, known in children.items():
    details = report.split(f"{name} knows {len(known)} of 40 skills.\n")[1].split("\nNiño")[0]
    ready = [line for line in details.splitlines() if line.startswith("  Ready to learn: ")]
    assert sorted(ready[0].split(": ")[1].split(", ") if ready else []) == sorted(ready_for(known))

with open("typed.txt", "w", encoding="utf-8") as file:
    file.writelines(typed + ["q\n"])
print(f"{set_count:,} sets, {len(children)} children, {len(typed)} lines typed")
