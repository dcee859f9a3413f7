#!/usr/bin/env python3
"""Compares the built program's reports with a plain check, on random maps.

The other tests run vector code a lane at a time, so this one tries the real instructions. It
decides overlaps in a way of its own: by measuring, in exact fractions, the ground in common.
"""
import math
import os
import random
import re
import subprocess
from collections import Counter
from fractions import Fraction
from itertools import combinations

LIMIT = 6


def edges(shape):
    return list(zip(shape, shape[1:] + shape[:1]))


def side(a, b, p):
    return (b[0] - a[0]) * (p[1] - a[1]) - (b[1] - a[1]) * (p[0] - a[0])


def is_on(edge, p):
    return min(edge) <= p <= max(edge) and side(*edge, p) == 0


def cross(e, f):
    return side(*e, f[0]) * side(*e, f[1]) < 0 and side(*f, e[0]) * side(*f, e[1]) < 0


def common_ends(e, f):
    return len({p for p in e + f if is_on(e, p) and is_on(f, p)})


def is_tangled(shape):
    return any(
        cross(e, f) or common_ends(e, f) > (j - i in (1, len(shape) - 1))
        for (i, e), (j, f) in combinations(enumerate(edges(shape)), 2)
    )


def height(edge, x):
    (x0, y0), (x1, y1) = edge
    return y0 + Fraction(y1 - y0, x1 - x0) * (x - x0)


def common_ground(a, b):
    """A shape is a signed sum of the strips below its edges, so this adds up their overlaps."""
    total = 0
    for e in edges(a):
        for f in edges(b):
            left, right = max(min(e)[0], min(f)[0]), min(max(e)[0], max(f)[0])
            if left >= right:
                continue
            stops = [left, right]
            start_gap, end_gap = (height(e, x) - height(f, x) for x in stops)
            if start_gap * end_gap < 0:
                stops.insert(1, left + (right - left) * start_gap / (start_gap - end_gap))
            sign = 1 if (e[0] < e[1]) == (f[0] < f[1]) else -1
            for x0, x1 in zip(stops, stops[1:]):
                middle = Fraction(x0 + x1, 2)
                total += sign * (x1 - x0) * min(height(e, middle), height(f, middle))
    return abs(total)


def claimants(areas, p):
    on_border = [name for name in areas if any(is_on(e, p) for e in edges(areas[name]))]
    inside = [
        name
        for name in areas
        if name not in on_border
        and sum(min(e)[0] <= p[0] < max(e)[0] and height(e, p[0]) > p[1] for e in edges(areas[name])) % 2
    ]
    return sorted(inside + sorted(on_border)[:1])


def expected_findings(areas, buildings):
    sound = {name: shape for name, shape in areas.items() if not is_tangled(shape)}
    lines = [f"tangled: {name}" for name in areas if name not in sound]
    sizes = {name: common_ground(shape, shape) for name, shape in sound.items()}
    for a, b in combinations(sound, 2):
        common = common_ground(areas[a], areas[b])
        if common == sizes[a] == sizes[b]:
            lines.append(f"nested: {a} covers the same ground as {b}")
        elif common == sizes[a]:
            lines.append(f"nested: {a} lies inside {b}")
        elif common == sizes[b]:
            lines.append(f"nested: {b} lies inside {a}")
        elif common > 0:
            lines.append(f"crossing: {a} enters {b}")

    workloads = Counter()
    for name, (x, y) in buildings.items():
        names = claimants(areas, (x, y))
        workloads.update(names)
        if not names:
            lines.append(f"never claimed: {name} at {x},{y}")
        elif len(names) > 1:
            lines.append(f"claimed twice: {name} at {x},{y} by {', '.join(names)}")
    lines += [f"overloaded: {name} has {workloads[name]}" for name in areas if workloads[name] > LIMIT]
    return lines, workloads


def random_shape(rng):
    x, y = rng.randint(-4, 4) * 2, rng.randint(-4, 4) * 2
    if rng.random() < 0.6:
        return [(x, y), (x + 2, y), (x + 2, y + 2), (x, y + 2)]
    nearby = [(x + dx, y + dy) for dx in range(-2, 3) for dy in range(-2, 3)]
    shape = rng.sample(nearby, rng.choice([3, 4, 6, 16, 17, 22]))
    if rng.random() < 0.9:
        shape.sort(key=lambda p: math.atan2(p[1] - y - 0.31, p[0] - x - 0.17))
    return shape


def random_map(rng):
    """A crowded little map. Some are stretched and sheared to fill the whole grid."""
    a, b = rng.choice([(1, 0), (100_000_000, 0), (70_000_001, -29_999_999)])

    def place(x, y):
        return (a * x + b * y, b * x + a * y)

    areas = {f"A{i:02}": [place(*p) for p in random_shape(rng)][:: rng.choice([1, -1])] for i in range(30)}
    buildings = {f"B{i}": place(rng.randint(-10, 10), rng.randint(-10, 10)) for i in range(300)}
    return areas, buildings


def report_on(areas, buildings):
    lines = [f"area {name} " + " ".join(f"{x},{y}" for x, y in areas[name]) for name in reversed(areas)]
    lines += [f"building {name} {x},{y}" for name, (x, y) in buildings.items()]
    command = [os.environ["PROGRAM"], "check", "-", "--limit", str(LIMIT)]
    run = subprocess.run(command, input="\n".join(lines), capture_output=True, text=True)
    assert (run.returncode, run.stderr) == (1, ""), run
    return run.stdout


def check(seed):
    areas, buildings = random_map(random.Random(seed))
    report = report_on(areas, buildings)
    expected, workloads = expected_findings(areas, buildings)
    found = [
        re.split(" isn't compared| on its edge| buildings,", line)[0]
        for line in report.splitlines()[:-1]
        if not line.startswith(" ")
    ]
    assert found == expected, (seed, set(found) ^ set(expected))

    for taker, count, giver in re.findall(r"transfer: (\w+) could take (\d+) \w+ from (\w+)", report):
        a, b = areas[giver], areas[taker]
        assert any(common_ends(e, f) == 2 for e in edges(a) for f in edges(b)), (seed, giver, taker)
        assert common_ground(a, b) == 0, (seed, giver, taker)
        workloads[giver] -= int(count)
        workloads[taker] += int(count)
        assert workloads[giver] >= LIMIT >= workloads[taker], (seed, giver, taker)
    return report


if __name__ == "__main__":
    reports = "".join(check(seed) for seed in range(30))
    for kind in ["tangled", "crossing", "lies inside", "same ground", "twice", "never", "transfer", "no room"]:
        assert kind in reports, f"no map had a finding of this kind: {kind}"
