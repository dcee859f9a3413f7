#!/usr/bin/env python3
"""Runs the built program on a large patchwork whose mistakes are known, since it made them.

Nearly every edge is shared, so nearly every area is cleared by the seam shortcut. The borders are
long enough for an outline to take many blocks, and for each slip to be far from the others.
"""
import os
import random
import re
import subprocess

ROWS = 70
STEP = 10
STEPS = 24
SIDE = STEP * STEPS
rng = random.Random(1)

# How far each corner of a border is from the straight line. Both of its areas draw it the same.
bends = {}


def bend(x, y):
    return bends.setdefault((x, y), rng.randint(-2, 2))


def name(column, row):
    return f"A{row:02}-{column:02}"


def outline(column, row, findings):
    x, y, corners = column * SIDE, row * SIDE, []
    is_careless = rng.random() < 0.05
    for east, north in [(1, 0), (0, 1), (-1, 0), (0, -1)]:
        other = (column + north, row - east)
        for step in range(STEPS):
            outward = bend(x, y) * (north - east) if step > 0 else 0
            if is_careless and 0 < step and rng.random() < 0.04:
                outward += 1
                if all(0 <= number < ROWS for number in other):
                    findings.add("crossing: {} enters {}".format(*sorted([name(column, row), name(*other)])))
            corners.append((x + north * outward, y - east * outward))
            x, y = x + east * STEP, y + north * STEP

    start = rng.randrange(len(corners))
    return (corners[start:] + corners[:start])[:: rng.choice([1, -1])]


expected, lines = set(), []
for row in range(ROWS):
    for column in range(ROWS):
        lines.append(f"area {name(column, row)} " + " ".join(f"{x},{y}" for x, y in outline(column, row, expected)))
        if rng.random() < 0.01:
            x, y = column * SIDE + 100, row * SIDE + 100
            lines.append(f"area {name(column, row)}-in {x},{y} {x + 9},{y} {x},{y + 9}")
            expected.add(f"nested: {name(column, row)}-in lies inside {name(column, row)}")

run = subprocess.run([os.environ["PROGRAM"], "check", "-"], input="\n".join(lines), capture_output=True, text=True)
assert (run.returncode, run.stderr) == (1, ""), run.stderr
found = [re.split(" on its edge", line)[0] for line in run.stdout.splitlines()[:-1]]
assert len(expected) > 500
assert sorted(found) == sorted(expected), set(found) ^ expected
