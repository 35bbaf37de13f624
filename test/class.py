#!/usr/bin/env python3
"""Plays the teacher against the built program, with children whose true skills are known here."""
import os
import random
import re
import subprocess
import time

SAMPLE = os.path.join(os.path.dirname(os.path.abspath(__file__)), "..", "arithmetic.txt")
rng = random.Random(1)


def read_skills(lines):
    needs = {}
    for line in lines:
        if line and not line.startswith("#"):
            name, _, listed = line.partition(": ")
            needs[name] = set(listed.split(", ")) if listed else set()
    return needs


def ready_for(known, needs):
    return {skill for skill in needs if skill not in known and needs[skill] <= known}


def any_child(needs, level):
    known = set()
    for _ in range(level):
        known.add(rng.choice(sorted(ready_for(known, needs))))
    return known


def place_class(lines, levels, set_count, lesson=None):
    needs = read_skills(lines)
    children = {f"Child{n}": any_child(needs, level) for n, level in enumerate(levels)}
    with open("skills.txt", "w", encoding="utf-8") as file:
        file.write("\n".join(lines))

    program = subprocess.Popen(
        [os.environ["PROGRAM"], "skills.txt"] + (["--lesson", lesson] if lesson else []),
        stdin=subprocess.PIPE, stdout=subprocess.PIPE, encoding="utf-8", bufsize=1,
    )
    waits = []

    def enter(line):
        """Returns the skill that's asked about next, or None if a name is."""
        start = time.monotonic()
        program.stdin.write(line + "\n")
        while not (reply := program.stdout.readline()).startswith(("Does ", "Name ")):
            assert reply, "the program ended early"
        waits.append(time.monotonic() - start)
        return reply.split('"')[1] if reply.startswith("Does ") else None

    assert f" {set_count:,} possible sets" in program.stdout.readline()
    assert program.stdout.readline() == "\n" and program.stdout.readline().startswith("Name ")
    for name, known in children.items():
        skill = enter(name)
        while skill:
            right, wrong = ("y", "n") if skill in known else ("n", "y")
            if rng.random() < 0.2:
                enter(wrong)
                assert enter("u") == skill
            skill = enter(right)

    report = program.communicate("q\n")[0]
    assert program.returncode == 0
    check_report(report, children, needs)
    if lesson:
        attending = [name for name, known in children.items() if lesson in ready_for(known, needs)]
        assert f"TOGETHER\n{lesson}: {', '.join(attending)}\n" in report
    print(f"{set_count:,} sets, {len(children)} children: the longest wait was {max(waits):.3f} s")


def check_report(report, children, needs):
    pupils, groups = report.split("GROUPS THAT CAN LEARN TOGETHER\n")
    ready = {name: ready_for(known, needs) for name, known in children.items()}
    for name, known in children.items():
        heading = f"{name} knows {len(known)} of {len(needs)} skills.\n"
        details = re.search(re.escape(heading) + r"((?:  .*\n)*)", pupils)[1]
        listed = re.search("Ready to learn: (.*)", details)
        assert (set(listed[1].split(", ")) if listed else set()) == ready[name], name

    grouped = []
    for line in groups.splitlines():
        label, names = line.split(": ")
        for name in names.split(", "):
            assert label in (ready[name] or {"No group, since every skill is known"}), line
            grouped.append(name)
    assert sorted(grouped) == sorted(children)


with open(SAMPLE, encoding="utf-8") as file:
    sample = file.read().splitlines()

place_class(sample, range(41), 49_440)
place_class(sample[::-1], range(41), 49_440)

# This is exactly the default limit. Seven chains of four skills and seven lone skills have 5^7 * 2^7
# sets.
chains = [f"c{c}.{n}" + (f": c{c}.{n - 1}" if n else "") for c in range(7) for n in range(4)]
place_class(chains + [f"lone{n}" for n in range(7)], range(36), 10_000_000)

# Hardly any set has the last 17 skills, so the catalog's words mustn't be spent on them.
base = [f"base{n}" for n in range(23)]
tower = [f"top{n}: " + (f"top{n - 1}" if n else ", ".join(base)) for n in range(17)]
place_class(base + tower, [0, 12, 23, 30, 40], 2**23 + 17)

place_class(sample, range(41), 49_440, lesson="Count soles and céntimos")
place_class(chains + [f"lone{n}" for n in range(7)], range(36), 10_000_000, lesson="c3.2")
