#!/usr/bin/env python3
"""Keeps a class in a real file: across kills, across edits of the skills, and at full size."""
import os
import random
import re
import subprocess
import time

from teacher import TEN_MILLION, as_lines, write

rng = random.Random(1)
COMMAND = [os.environ["PROGRAM"], "skills.txt", "--class", "class.txt"]


def saved_lines(path="class.txt"):
    with open(path, encoding="utf-8") as file:
        return [line for line in file.read().splitlines() if line]


def run(typed, *options):
    return subprocess.run(COMMAND + list(options), input=typed, capture_output=True, text=True)


def below(needs, skill):
    return {skill}.union(*(below(needs, need) for need in needs[skill]))


def apply(needs, entries):
    """Returns the skills that are known, those that are lacking, and the stale entries' places."""
    known, lacking, stale = set(), set(), []
    for at, (kind, skill) in enumerate(entries):
        if skill not in needs or skill in {"yes": lacking, "no": known, "learned": ()}[kind]:
            stale.append(at)
        elif kind == "no":
            lacking |= {other for other in needs if skill in below(needs, other)}
        else:
            known |= below(needs, skill)
            lacking -= known
    return known, lacking, stale


def check_saved_class(needs, children):
    """Opens a class whose entries were given under some other list."""
    lines, kept, dropped, first_stale, expected = [], [], [], None, []
    for name, entries in children.items():
        known, lacking, stale = apply(needs, entries)
        expected.append({s: "known" if s in known else "lacking" if s in lacking else "?" for s in needs})
        lines.append(f"pupil: {name}")
        kept.append(lines[-1])
        for at, (kind, skill) in enumerate(entries):
            lines.append(f"{kind}: {skill}")
            if at in stale:
                dropped.append(f"Dropped for {name}: {lines[-1]}")
                first_stale = first_stale or len(lines)
            else:
                kept.append(lines[-1])

    write("class.txt", lines)
    if first_stale:
        refused = run("")
        assert (refused.returncode, refused.stdout) == (1, "") and saved_lines() == lines
        assert f"line {first_stale}:" in refused.stderr and "--drop-stale" in refused.stderr

    opened = run("".join(f"{name}\nl\np\n" for name in children), "--drop-stale")
    assert opened.returncode == 0 and saved_lines() == kept, opened.stderr
    if dropped:
        dropped.append("The class as it was is kept in class.txt.before-drop-1")
        assert saved_lines("class.txt.before-drop-1") == lines
        os.remove("class.txt.before-drop-1")
    assert opened.stdout.split("\nClass: ")[0].splitlines()[1:] == dropped
    rows = re.findall(r"^ *\d+  (\S+) +(.*)$", opened.stdout, re.M)
    rows = [(s, shown if shown in ("known", "?") else "lacking") for s, shown in rows]
    assert [dict(rows[at:at + len(needs)]) for at in range(0, len(rows), len(needs))] == expected
    check_taking_back(needs, children)


def shows(needs, entries, entry):
    known, lacking, _ = apply(needs, entries)
    return entry[1] in (lacking if entry[0] == "no" else known)


def check_taking_back(needs, children):
    """Takes back one entry of each child in the class that was just opened."""
    typed, kept, dropped = "", [], []
    for name, entries in children.items():
        stale = apply(needs, entries)[2]
        entries = [entry for at, entry in enumerate(entries) if at not in stale]
        if entries:
            typed += f"{name}\nu\np\n"
            last = len(entries) - 1
            while shows(needs, entries[:last], entries[last]):
                last -= 1
            entries, later = entries[:last], entries[last + 1:]
            for kind, skill in later:
                if shows(needs, entries, (kind, skill)):
                    entries.append((kind, skill))
                else:
                    dropped.append(f"Dropped for {name}: {kind}: {skill}")
        kept += [f"pupil: {name}"] + [f"{kind}: {skill}" for kind, skill in entries]

    undone = run(typed)
    assert undone.returncode == 0 and saved_lines() == kept, undone.stderr
    assert re.findall("^Dropped.*", undone.stdout, re.M) == dropped
    assert not os.path.exists("class.txt.before-drop-1")


def any_entries(skills, count):
    return [(rng.choice(["yes", "no", "no", "learned"]), rng.choice(skills)) for _ in range(count)]


names = [f"s{n}" for n in range(10)]
for _ in range(30):
    listed = rng.sample(names, rng.randint(1, 10))
    needs = {s: rng.sample(listed[:at], min(at, rng.randint(0, 2))) for at, s in enumerate(listed)}
    write("skills.txt", as_lines({skill: needs[skill] for skill in rng.sample(listed, len(listed))}))
    check_saved_class(needs, {f"Child{n}": any_entries(names, rng.randint(0, 12)) for n in range(5)})

# Each line adds one line to the file, and gets one question in reply, so the two can be compared.
write("skills.txt", ["Count", "Add: Count"])
typed = "".join(f"Child{n}\n+ 1\np\n" for n in range(1000))
changes = [line for n in range(1000) for line in (f"pupil: Child{n}", "learned: Count")]
for _ in range(20):
    write("class.txt", [])
    with open("out.txt", "w") as out:
        program = subprocess.Popen(COMMAND, stdin=subprocess.PIPE, stdout=out, text=True)
        program.stdin.write(typed)
        program.stdin.flush()
        time.sleep(0.05 + rng.random() / 10)
        program.kill()
        program.wait()

    with open("out.txt") as out:
        shown = out.read().count("Does ")
    assert saved_lines() in (changes[:shown], changes[:shown + 1])
    assert run("").returncode == 0

# A second run is kept out after a save too, even if it reaches the file by a link.
write("class.txt", [])
os.symlink("class.txt", "link.txt")
first = subprocess.Popen(COMMAND, stdin=subprocess.PIPE, stdout=subprocess.PIPE, text=True, bufsize=1)
first.stdin.write("Ana\n")
assert any(line.startswith("Does Ana") for line in first.stdout)
second = subprocess.run(COMMAND[:-1] + ["link.txt"], input="Luis\n", capture_output=True, text=True)
assert (second.returncode, second.stdout) == (2, "") and "another run" in second.stderr
first.communicate("q\n")
assert first.returncode == 0 and saved_lines() == ["pupil: Ana"]

write("skills.txt", as_lines(TEN_MILLION))
school = {f"Child{n}": any_entries(list(TEN_MILLION), 60) for n in range(60)}
check_saved_class(TEN_MILLION, school)
