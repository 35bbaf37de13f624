"""What the scripts share: made-up children, and a teacher who types at the built program.

A list of skills is a dict from each skill to its prerequisites.
"""
import os
import subprocess
import time

# Seven chains of four skills and seven lone skills have 5^7 * 2^7 sets, which is the default limit.
TEN_MILLION = {f"c{c}.{n}": [f"c{c}.{n - 1}"] if n else [] for c in range(7) for n in range(4)}
TEN_MILLION |= {f"lone{n}": [] for n in range(7)}


def write(path, lines):
    with open(path, "w", encoding="utf-8") as file:
        file.writelines(line + "\n" for line in lines)


def as_lines(needs):
    return [f"{skill}: {', '.join(listed)}" if listed else skill for skill, listed in needs.items()]


def ready_for(known, needs):
    return [skill for skill in needs if skill not in known and known.issuperset(needs[skill])]


def any_child(rng, needs, level):
    """Returns the skills of a child who has learned `level` of them."""
    known = set()
    for _ in range(level):
        known.add(rng.choice(ready_for(known, needs)))
    return known


class Teacher:
    """Starts the program on a list with these lines, and types one line at a time."""

    def __init__(self, lines, set_count, *options):
        write("skills.txt", lines)
        self.program = subprocess.Popen(
            [os.environ["PROGRAM"], "skills.txt", *options],
            stdin=subprocess.PIPE, stdout=subprocess.PIPE, encoding="utf-8", bufsize=1,
        )
        self.typed = []
        self.longest_wait = 0

        read_line = self.program.stdout.readline
        assert f" {set_count:,} possible sets" in read_line()
        assert read_line() == "\n" and read_line().startswith("Name ")

    def enter(self, line):
        """Returns the skill that's asked about next, or None if a name is."""
        self.typed.append(line + "\n")
        start = time.monotonic()
        self.program.stdin.write(line + "\n")
        while not (reply := self.program.stdout.readline()).startswith(("Does ", "Name ")):
            assert reply, "the program ended early"
        self.longest_wait = max(self.longest_wait, time.monotonic() - start)
        return reply.split('"')[1] if reply.startswith("Does ") else None

    def finish(self):
        """Returns the report."""
        report = self.program.communicate("q\n")[0]
        assert self.program.returncode == 0
        return report
