#!/usr/bin/env python3
"""Checks that settling missed homes is quick and exact, wherever they lie from whatever district.

A plan's processor time is compared with that of `lists` for the same map, which reads and prints
as much but measures no distance. So a slow or busy machine makes little difference.
"""
import math
import os
import random
import resource
import subprocess
import sys
from fractions import Fraction

HOMES = 1_000_000
WIDTH = 4_000_000
MOST_SLOWDOWN = 12

# These homes are much farther apart than the border's corners, which README.md gives as the limit.
SPARSE_SLOWDOWN = {"homes near and far": 60}


def squares(rng, across, corners_per_side, winding):
    steps, places = across * corners_per_side, {}

    def at(*corner):
        return places.setdefault(corner, [((c + rng.uniform(0, winding)) / steps - 0.5) * WIDTH for c in corner])

    def square(u, v, n):
        sides = [[(u + k, v), (u + n, v + k), (u + n - k, v + n), (u, v + n - k)] for k in range(n)]
        return [at(*corner) for side in zip(*sides) for corner in side]

    starts = range(0, steps, corners_per_side)
    return [square(u, v, corners_per_side) for u in starts for v in starts]


def lake_shore(areas, corners):
    def at(corner, radius):
        angle = math.tau * corner / (areas * corners)
        return radius * math.cos(angle), radius * math.sin(angle)

    return [
        [at(first + k, WIDTH) for k in range(corners + 1)] + [at(first + corners, 2 * WIDTH), at(first, 2 * WIDTH)]
        for first in range(0, areas * corners, corners)
    ]


def layouts(rng):
    """Each is a name, some outlines, and the box that the homes are scattered in."""
    half, far = WIDTH / 2, rng.uniform(10, 200) * WIDTH
    yield "straight borders", squares(rng, 10, 300, 0), (far, -half, far + WIDTH, half)
    yield "winding borders", squares(rng, 10, 300, 0.4), (far, -half, far + WIDTH, half)
    yield "small areas", squares(rng, 150, 1, 0), (far, -half, far + WIDTH, half)
    yield "one long outline", squares(rng, 1, 10_000, 0), (far, -half, far + WIDTH, half)
    yield "homes near and far", squares(rng, 10, 300, 0), (half + 9, -half, far, half)
    yield "homes on a road", squares(rng, 10, 300, 0), (half + 9, 0, far, 0)
    yield "an island", lake_shore(20, 1000), (-9000, -9000, 9000, 9000)


def nearest(shapes, p):
    """The squared distance to the nearest edge, and its area. Floats only narrow the search."""

    def to_edge(a, b, divide):
        run, rise = b[0] - a[0], b[1] - a[1]
        t = min(max(divide(run * (p[0] - a[0]) + rise * (p[1] - a[1]), run**2 + rise**2), 0), 1)
        return (a[0] + t * run - p[0]) ** 2 + (a[1] + t * rise - p[1]) ** 2

    rough = [
        (to_edge(a, b, int.__truediv__), a, b, area)
        for area, shape in enumerate(shapes)
        for a, b in zip(shape, shape[1:] + shape[:1])
    ]
    most = min(rough)[0] * (1 + 1e-9) + 1
    return min((to_edge(a, b, Fraction), area) for square, a, b, area in rough if square <= most)


def run(*words):
    """The program's output, and its processor time."""
    before = sum(resource.getrusage(resource.RUSAGE_CHILDREN)[:2])
    done = subprocess.run([os.environ["PROGRAM"], *words, "map.txt"], capture_output=True, text=True)
    assert done.returncode == 1 and done.stderr.startswith("summary: "), done.stderr
    return done.stdout, sum(resource.getrusage(resource.RUSAGE_CHILDREN)[:2]) - before


def check(rng, name, shapes, box):
    """Yields a line for each plan that's too slow."""
    degrees = rng.choice([45, rng.uniform(0, 90), rng.uniform(0, 90)]) + 90 * rng.randrange(4)
    cos, sin = math.cos(math.radians(degrees)), math.sin(math.radians(degrees))

    def turned(u, v):
        return round(u * cos - v * sin), round(u * sin + v * cos)

    shapes = [[turned(*corner) for corner in shape] for shape in shapes]
    homes = [turned(rng.uniform(*box[::2]), rng.uniform(*box[1::2])) for _ in range(HOMES)]
    with open("map.txt", "w") as file:
        for area, shape in enumerate(shapes):
            print(f"area A{area:05}", *(f"{x},{y}" for x, y in shape), file=file)
        file.writelines(f"building B{home} {x},{y}\n" for home, (x, y) in enumerate(homes))

    answers = [nearest(shapes, p) for p in homes[:4]]
    most = SPARSE_SLOWDOWN.get(name, MOST_SLOWDOWN)
    _, baseline = run("lists")
    for reach in [None, 100, math.isqrt(int(answers[0][0]))]:
        command = ["plan"] if reach is None else ["plan", "--reach", str(reach)]
        plan, seconds = run(*command)
        for home, (square, area) in enumerate(answers):
            if reach is None or square <= reach**2:
                assert f"assign B{home} A{area:05}\n" in plan, (name, reach, home)
            else:
                assert f"assign B{home} " not in plan, (name, reach, home)
        # The machine may have become busier, so a slow plan is timed against the lists once more.
        if seconds > most * baseline and run(*command)[1] > most * run("lists")[1]:
            yield f"{name} at {degrees:.0f} degrees, reach {reach}: {seconds / baseline:.1f} times as long as the lists"


rng = random.Random(int(sys.argv[1]) if sys.argv[1:] else 0)
slow = [line for layout in layouts(rng) for line in check(rng, *layout)]
sys.exit("\n".join(slow) or 0)
