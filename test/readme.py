#!/usr/bin/env python3
"""Follows the example in README.md, and expects just what it shows."""
import os
import re
import subprocess

README = os.path.join(os.path.dirname(os.path.abspath(__file__)), "..", "README.md")

os.mkdir("tmp")
os.symlink(os.environ["PROGRAM"], "tmp/knows")
with open(README, encoding="utf-8") as file:
    blocks = re.findall(r"^```(sh|console)\n(.*?)^```$", file.read(), re.M | re.S)
assert blocks, "README.md has no example"

for kind, block in blocks:
    if kind == "sh":
        subprocess.run(block, shell=True, check=True)
        continue

    # The line after each prompt is the one that the teacher types.
    lines = block.splitlines(keepends=True)
    typed, shown = "", ""
    for above, line in zip(lines, lines[1:]):
        if above.startswith(("Does ", "Name ")):
            typed += line
        else:
            shown += line

    command = lines[0].removeprefix("$ ")
    ran = subprocess.run(command, shell=True, input=typed, capture_output=True, encoding="utf-8")
    assert (ran.returncode, ran.stdout, ran.stderr) == (0, shown, ""), ran
