#!/usr/bin/env python3
"""Checks each question and count of the built program, on random lists with millions of sets.

The sets are counted here without listing them. Pass a seed to try other lists.
"""
import functools
import os
import random
import subprocess
import sys

from teacher import TEN_MILLION, as_lines, write

rng = random.Random(int(sys.argv[1]) if len(sys.argv) > 1 else 1)


class Skills:
    def __init__(self, needs):
        self.size = len(needs)
        self.all = (1 << self.size) - 1
        self.below = []
        for skill, listed in enumerate(needs):
            self.below.append(functools.reduce(lambda a, n: a | self.below[n], listed, 1 << skill))
        self.above = [
            sum(1 << other for other in range(self.size) if self.below[other] >> skill & 1)
            for skill in range(self.size)
        ]
        self.count = functools.cache(self.count)

    def count(self, unsettled):
        if not unsettled:
            return 1
        skill = unsettled.bit_length() - 1
        return sum(self.count(self.after(unsettled, skill, known)) for known in (True, False))

    def after(self, unsettled, skill, is_known):
        return unsettled & ~(self.below if is_known else self.above)[skill]

    def question(self, unsettled):
        """Returns the most even skill, how many sets have it, and how many there are."""
        total = self.count(unsettled)
        having = {n: self.count(self.after(unsettled, n, True)) for n in members(unsettled)}
        best = min(having, key=lambda skill: abs(2 * having[skill] - total))
        return best, having[best], total


def members(mask):
    return [skill for skill in range(40) if mask >> skill & 1]


def any_list(most_sets):
    needs = [set() for _ in range(rng.choice([40, rng.randint(26, 40)]))]
    while Skills(needs).count((1 << len(needs)) - 1) > most_sets:
        skill = rng.randrange(1, len(needs))
        needs[skill].add(rng.randrange(max(0, skill - rng.choice([1, 1, 3, 8])), skill))
    return needs


def check_class(needs):
    skills = Skills(needs)
    typed, expected = [], []
    for child in range(6):
        name, history = f"Child{child}", [skills.all]
        typed.append(name)
        while unsettled := history[-1]:
            skill, having, total = skills.question(unsettled)
            split = f"{having:,} of {total:,} possibilities have it"
            expected.append(f'Does {name} know "s{skill}"? (y/n; {split})')
            if len(history) > 1 and rng.random() < 0.1:
                typed.append("u")
                history.pop()
                continue

            verdict = rng.choice("yn")
            # Every other child is also tested on skills that the layout doesn't expect.
            if child % 2 and rng.random() < 0.5:
                skill = rng.choice(members(unsettled))
                typed.append(f"{verdict} {skill + 1}")
            else:
                typed.append(verdict)
            history.append(skills.after(unsettled, skill, verdict == "y"))

    with open("skills.txt", "w", encoding="utf-8") as file:
        for skill, listed in enumerate(needs):
            file.write(f"s{skill}: {', '.join(f's{need}' for need in listed)}\n")

    def run(limit):
        command = [os.environ["PROGRAM"], "skills.txt", "--limit", str(limit)]
        return subprocess.run(command, input="\n".join(typed), capture_output=True, text=True)

    total = skills.count(skills.all)
    placed, refused = run(total), run(total - 1)
    assert placed.returncode == 0, (needs, placed.stderr)
    assert [line for line in placed.stdout.splitlines() if line.startswith("Does ")] == expected, needs
    assert refused.returncode == 1 and "than the limit" in refused.stderr, needs
    return len(expected)


def check_learning_at_the_limit():
    write("skills.txt", as_lines(TEN_MILLION))
    command = [os.environ["PROGRAM"], "skills.txt"]
    ran = subprocess.run(command, input="Ana\ny\nn 2\n+ 3\nu\nq\n", capture_output=True, text=True)
    unsettled = [skill for skill in TEN_MILLION if skill not in ("lone0", "c0.1", "c0.2", "c0.3")]
    assert ran.returncode == 0 and ran.stdout == f"""\
35 skills, and 10,000,000 possible sets of them. Type ? for help.

Name of the next pupil? (q to finish)
Does Ana know "lone0"? (y/n; 5,000,000 of 10,000,000 possibilities have it)
Does Ana know "lone1"? (y/n; 2,500,000 of 5,000,000 possibilities have it)
Noted: Ana doesn't know "c0.1".
Does Ana know "c0.0"? (y/n; 1,000,000 of 2,000,000 possibilities have it)
Noted: Ana has learned "c0.2".
Does Ana know "lone1"? (y/n; 500,000 of 1,000,000 possibilities have it)
Taken back: Ana has learned "c0.2".
Does Ana know "c0.0"? (y/n; 1,000,000 of 2,000,000 possibilities have it)

WHAT EACH PUPIL KNOWS
Ana knows at least 1 of 35 skills.
  Knows up to: lone0
  Not settled: {", ".join(unsettled)}

GROUPS THAT CAN LEARN TOGETHER
No group until more is asked: Ana
""", ran.stdout


check_learning_at_the_limit()
questions = sum(check_class(any_list(most)) for most in [10**5, 10**6, 10**7] * 10)
print(f"{questions:,} questions on 30 lists")
