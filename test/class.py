#!/usr/bin/env python3
"""Plays the teacher against the built program, with children whose true skills are known here."""
import os
import random
import re

from teacher import TEN_MILLION, Teacher, any_child, as_lines, ready_for

SAMPLE = os.path.join(os.path.dirname(os.path.abspath(__file__)), "..", "arithmetic.txt")
rng = random.Random(1)


def read_skills(lines):
    needs = {}
    for line in lines:
        if line and not line.startswith("#"):
            name, _, listed = line.partition(": ")
            needs[name] = listed.split(", ") if listed else []
    return needs


def place_class(lines, levels, set_count, lesson=None):
    needs = read_skills(lines)
    children = {f"Child{n}": any_child(rng, needs, level) for n, level in enumerate(levels)}
    teacher = Teacher(lines, set_count, *(["--lesson", lesson] if lesson else []))
    for name, known in children.items():
        skill = teacher.enter(name)
        while skill:
            right, wrong = ("y", "n") if skill in known else ("n", "y")
            if rng.random() < 0.2:
                teacher.enter(wrong)
                assert teacher.enter("u") == skill
            skill = teacher.enter(right)

    report = teacher.finish()
    check_report(report, children, needs)
    if lesson:
        attending = [name for name, known in children.items() if lesson in ready_for(known, needs)]
        assert f"TOGETHER\n{lesson}: {', '.join(attending)}\n" in report
    wait = teacher.longest_wait
    print(f"{set_count:,} sets, {len(children)} children: the longest wait was {wait:.3f} s")


def check_report(report, children, needs):
    pupils, groups = report.split("GROUPS THAT CAN LEARN TOGETHER\n")
    ready = {name: set(ready_for(known, needs)) for name, known in children.items()}
    for name, known in children.items():
        heading = f"{name} knows {len(known)} of {len(needs)} skills.\n"
        details = re.search(re.escape(heading) + r"((?:  .*\n)*)", pupils)[1]
        listed = re.search("Ready to learn: (.*)", details)
        assert (set(listed[1].split(", ")) if listed else set()) == ready[name], name

    grouped = []
    for line in groups.splitlines():
        label, names = line.split(": ")
        for name in names.split(", "):
            assert label in (ready[name] or {"No group, since every skill is known"}), line
            grouped.append(name)
    assert sorted(grouped) == sorted(children)


with open(SAMPLE, encoding="utf-8") as file:
    sample = file.read().splitlines()

place_class(sample, range(41), 49_440)
place_class(sample[::-1], range(41), 49_440)
place_class(as_lines(TEN_MILLION), range(36), 10_000_000)

# Hardly any set has the last 17 skills, so the catalog's words mustn't be spent on them.
base = {f"base{n}": [] for n in range(23)}
tower = {f"top{n}": [f"top{n - 1}"] if n else list(base) for n in range(17)}
place_class(as_lines(base | tower), [0, 12, 23, 30, 40], 2**23 + 17)

place_class(sample, range(41), 49_440, lesson="Count soles and céntimos")
place_class(as_lines(TEN_MILLION), range(36), 10_000_000, lesson="c3.2")
