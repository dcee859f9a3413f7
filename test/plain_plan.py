#!/usr/bin/env python3
"""Compares the built program's assignments, plans and lists with a plain model, on random maps.

The model follows the rules as README.md words them, and measures distances in exact fractions.
"""
import os
import random
import re
import subprocess
import sys
from collections import Counter
from fractions import Fraction
from itertools import permutations

sys.dont_write_bytecode = True
from plain_check import claimants, common_ends, common_ground, edges, expected_findings, is_tangled, random_shape

seen = Counter()


def squared_distance(shape, p):
    def to_edge(a, b):
        run, rise = b[0] - a[0], b[1] - a[1]
        t = min(max(Fraction(run * (p[0] - a[0]) + rise * (p[1] - a[1]), run**2 + rise**2), 0), 1)
        return (a[0] + t * run - p[0]) ** 2 + (a[1] + t * rise - p[1]) ** 2

    return min(to_edge(*edge) for edge in edges(shape))


def is_in_box(shape, p):
    return all(min(c[i] for c in shape) <= p[i] <= max(c[i] for c in shape) for i in (0, 1))


def quoted(name):
    return '"' + name.replace('"', '""') + '"' if '"' in name else name


class Map:
    def __init__(self, rng, is_crowded):
        a, b = rng.choice([(1, 0), (1, 0), (100_000_000, 0), (70_000_001, -29_999_999)])

        def place(x, y):
            return (a * x + b * y, b * x + a * y)

        cells = [(x, y) for x in range(-6, 6, 3) for y in range(-6, 6, 3) if rng.random() < 0.85]
        shapes = [[(x, y), (x + 3, y), (x + 3, y + 3), (x, y + 3)] for x, y in cells]
        shapes += [random_shape(rng) for _ in range(rng.randint(0, 4))]
        shapes += [[(x, y), (x + 4, y + 4), (x + 4, y), (x, y + 4)] for x, y in rng.sample(cells, rng.randint(0, 2))]
        rng.shuffle(shapes)
        self.areas = {f'A{i:02}' + '"' * (i % 5 == 0): [place(*p) for p in s] for i, s in enumerate(shapes)}
        spreads = rng.choices([2, 6, 10], k=80)
        self.sites = {
            f"B{i}" + '"' * (i % 9 == 0): place(rng.randint(-r, r), rng.randint(-r, r)) for i, r in enumerate(spreads)
        }
        if is_crowded:
            gates = rng.sample(list(self.sites.values()), rng.choice([15, 30, 50]))
            self.sites = {name: rng.choice(gates) for name in self.sites}
        self.limit = rng.randint(0, 7) + 3 * is_crowded
        self.reach = rng.choice([None, 0, a, 2 * a])

        self.claims = {name: claimants(self.areas, p) for name, p in self.sites.items()}
        self.sound = {name: shape for name, shape in self.areas.items() if not is_tangled(shape)}
        self.neighbors = {
            (one, other)
            for (one, s), (other, t) in permutations(self.sound.items(), 2)
            if any(common_ends(e, f) == 2 for e in edges(s) for f in edges(t)) and common_ground(s, t) == 0
        }
        self.outline_problems = len(expected_findings(self.areas, {})[0])

    def random_lines(self, rng):
        lines = {}
        for name in rng.sample(list(self.sites), rng.choice([0, 10, 55])):
            near = [area for area in self.areas if any((c, area) in self.neighbors for c in self.claims[name])]
            lines[name] = rng.choice(rng.choice([self.claims[name], near, []]) or list(self.areas))
        return lines

    def is_good(self, name, area):
        claims = self.claims[name]
        return area in claims or not claims or (len(claims) == 1 and (claims[0], area) in self.neighbors)

    def run(self, lines, *words):
        text = [f"assign {name} {area}" for name, area in lines.items()]
        text += [f"building {name} {x},{y}" for name, (x, y) in self.sites.items()]
        text += [f"area {name} " + " ".join(f"{x},{y}" for x, y in self.areas[name]) for name in reversed(self.areas)]
        command = [os.environ["PROGRAM"], *words, "-", "--limit", str(self.limit)]
        done = subprocess.run(command, input="\n".join(text).encode(), capture_output=True)
        return done.returncode, done.stdout.decode(), done.stderr.decode()


class Counts:
    """What a map comes to with these assign lines. Making one compares it with `check`."""

    def __init__(self, ward, lines):
        self.good = {name for name, area in lines.items() if ward.is_good(name, area)}
        self.holders = {name: [lines[name]] if name in self.good else ward.claims[name] for name in ward.sites}
        self.workloads = Counter(area for areas in self.holders.values() for area in areas)
        expected = []
        for name, (x, y) in ward.sites.items():
            if name in lines and name not in self.good:
                expected.append(f"bad assignment: {name} at {x},{y} can't go to {lines[name]}")
            if not self.holders[name]:
                expected.append(f"never claimed: {name} at {x},{y}")
            if len(self.holders[name]) > 1:
                expected.append(f"claimed twice: {name} at {x},{y} by {', '.join(self.holders[name])}")
        expected += [f"overloaded: {a} has {self.workloads[a]}" for a in ward.areas if self.workloads[a] > ward.limit]
        problems = ward.outline_problems + len(expected)
        expected += [f"workload: {area} has {self.workloads[area]}" for area in ward.areas]
        once = sum(len(areas) == 1 for areas in self.holders.values())
        self.exit_code = int(problems > 0)
        self.summary = (
            f"summary: {len(ward.areas)} areas, {once} of {len(ward.sites)} buildings counted once, "
            + (f"{len(self.good)} assigned, " if lines else "")
            + f"{problems} problem{'s' * (problems != 1)}\n"
        )

        code, report, errors = ward.run(lines, "check", "--workloads")
        assert (code, errors) == (self.exit_code, "") and report.endswith(self.summary), (report, errors)
        found = report.splitlines()[ward.outline_problems : -1]
        assert [line.split(" building")[0] for line in found if not line.startswith(" ")] == expected
        seen.update(line.split(":")[0].strip() for line in found)
        self.moves = [(g, t, int(n)) for t, n, g in re.findall(r"transfer: (\S+) could take (\d+) \w+ from (\S+)", report)]
        self.check_transfers(ward, lines, report)

    def check_transfers(self, ward, lines, report):
        free = Counter(area for name, areas in self.holders.items() if name not in lines for area in areas)
        after = Counter(self.workloads)
        for giver, taker, count in self.moves:
            after[giver] -= count
            after[taker] += count
            assert (giver, taker) in ward.neighbors and after[giver] >= ward.limit >= after[taker]
            assert self.workloads[giver] - after[giver] <= free[giver]
        left = [(area, str(after[area] - ward.limit)) for area in ward.areas if after[area] > ward.limit]
        assert re.findall(r"no room: (\S+) would still have (\d+)", report) == left

        # The most that could move is the largest matching of spare buildings with free places.
        spare = [a for a in ward.areas for _ in range(min(self.workloads[a] - ward.limit, free[a]))]
        places = {(a, i): None for a in ward.areas for i in range(ward.limit - self.workloads[a])}

        def seat(giver, tried):
            for place in places:
                if (giver, place[0]) in ward.neighbors and place not in tried:
                    tried.add(place)
                    if places[place] is None or seat(places[place], tried):
                        places[place] = giver
                        return True
            return False

        assert sum(count for _, _, count in self.moves) == sum(seat(giver, set()) for giver in spare)
        seen["held back"] += any(self.workloads[g] - ward.limit > free[g] for g, _, _ in self.moves)


def settled(ward, lines, counts):
    new, disputes = {}, {}
    for name, p in ward.sites.items():
        if name in lines or len(ward.claims[name]) == 1:
            continue
        if ward.claims[name]:
            disputes.setdefault(p, []).append(name)
            continue
        if any(is_in_box(shape, p) for area, shape in ward.areas.items() if area not in ward.sound):
            choices = []
            seen["by a tangle"] += 1
        else:
            choices = [(squared_distance(shape, p), area) for area, shape in ward.sound.items()]
            choices = [choice for choice in choices if ward.reach is None or choice[0] <= ward.reach**2]
            seen["in reach" if choices else "out of reach"] += 1
        if choices:
            new[name] = min(choices)[1]

    once = [areas[0] for areas in counts.holders.values() if len(areas) == 1]
    for compound in disputes.values():
        held = Counter(once + list(new.values()))
        choices = [(counts.workloads[area], area) for area in ward.claims[compound[0]] if area in ward.sound]
        rest = [choice for choice in choices if held[choice[1]] + len(compound) <= ward.limit] or choices
        if rest:
            seen["passed over"] += min(rest) != min(choices)
            new.update((name, min(rest)[1]) for name in compound)
    return {name: new[name] for name in ward.sites if name in new}


def compounds(ward, lines, giver, taker):
    """The giver's compounds, nearest first."""
    at = {}
    for name, p in ward.sites.items():
        if giver in ward.claims[name] and name not in lines:
            at.setdefault(p, []).append(name)
    return [at[p] for p in sorted(at, key=lambda p: squared_distance(ward.areas[taker], p))]


def handed_over(ward, lines, counts, limit):
    """One round of whole compounds."""
    new, workloads = {}, Counter(counts.workloads)
    for giver, taker, count in counts.moves:
        enough = workloads[taker] + count
        for compound in compounds(ward, lines | new, giver, taker):
            if workloads[taker] >= enough:
                break
            if workloads[giver] <= ward.limit:
                seen["relieved early"] += 1
                break
            if workloads[taker] + len(compound) <= limit:
                new.update((name, taker) for name in compound)
                workloads[giver] -= len(compound)
                workloads[taker] += len(compound)
    return new


def relieved(ward, lines):
    start = counts = Counts(ward, lines)
    new = {}
    while whole := handed_over(ward, lines | new, counts, ward.limit):
        seen["later round"] += bool(new)
        new |= whole
        counts = Counts(ward, lines | new)
    seen["transfer left"] += bool(counts.moves)

    def overloads_nobody(end):
        return all(end.workloads[a] <= max(start.workloads[a], ward.limit) for a in ward.areas)

    # If one round of the nearest compounds, of any size, overloads nobody and leaves no transfer, it's the plan.
    assert overloads_nobody(counts)
    nearest = handed_over(ward, lines, start, len(ward.sites))
    end = Counts(ward, lines | nearest)
    if overloads_nobody(end) and not end.moves:
        assert list(new.items()) == list(nearest.items())
        seen["more than asked"] += len(new) > sum(count for _, _, count in start.moves)
    return new


def check_lists(ward, lines, counts):
    rows = [(areas[0] if len(areas) == 1 else "", name) for name, areas in counts.holders.items()]
    rows.sort(key=lambda row: (row[0] == "", row[0]))
    text = "".join("{},{},{},{}\n".format(quoted(area), quoted(name), *ward.sites[name]) for area, name in rows)
    assert ward.run(lines, "lists") == (counts.exit_code, "area,building,x,y\n" + text, counts.summary)


def check(seed, is_crowded):
    rng = random.Random(seed)
    ward = Map(rng, is_crowded)
    lines = ward.random_lines(rng)
    before = Counts(ward, lines)
    check_lists(ward, lines, before)

    plan = settled(ward, lines, before)
    plan |= relieved(ward, lines | plan)

    after = Counts(ward, lines | plan)
    assert after.good == before.good | set(plan)
    for giver, taker, _ in after.moves:
        assert all(after.workloads[taker] + len(c) > ward.limit for c in compounds(ward, lines | plan, giver, taker))
    text = "".join(f"assign {name} {area}\n" for name, area in plan.items())
    reach = [] if ward.reach is None else ["--reach", str(ward.reach)]
    assert ward.run(lines, "plan", *reach) == (after.exit_code, text, after.summary)
    assert ward.run(lines | plan, "plan", *reach) == (after.exit_code, "", after.summary)
    check_lists(ward, lines | plan, after)


for seed in range(int(sys.argv[1]) if sys.argv[1:] else 60):
    try:
        check(seed, is_crowded=False)
        check(seed, is_crowded=True)
    except AssertionError:
        print(f"with seed {seed}:", file=sys.stderr)
        raise
kinds = ["bad assignment", "claimed twice", "transfer", "no room", "held back", "by a tangle", "in reach", "out of reach"]
for kind in kinds + ["more than asked", "later round", "transfer left", "relieved early", "passed over"]:
    assert seen[kind], f"no map had a case of this kind: {kind}"
