#!/usr/bin/env python3
"""Checks the transfers and each "no room" that the built program prints for districts of real size.

Every area is a block of a lattice's cells, so its neighbors and its workload are known with no
geometry. The workloads are made from transfers that use all the room there is, so a neighbor that's
missed, or a search that gives up early, leaves buildings that could have been moved.
"""
import os
import random
import re
import subprocess
from collections import Counter, defaultdict, deque
from itertools import product

COLUMNS, ROWS, SIDE = 120, 24, 100


def cells_of(block):
    west, south, east, north = block
    return set(product(range(west, east), range(south, north)))


def patchwork(rng, widest):
    """Blocks that fill the lattice, but for a few gaps. Two are roads, with a great many neighbors."""
    blocks = [(0, 6, COLUMNS, 7), (40, 15, 70, 16)]
    free = cells_of((0, 0, COLUMNS, ROWS)).difference(*map(cells_of, blocks))
    for x, y in sorted(free):
        if (x, y) in free and rng.random() < 0.995:
            block = (x, y, x + rng.randint(1, widest), y + rng.randint(1, widest))
            blocks.append(block if cells_of(block) <= free else (x, y, x + 1, y + 1))
            free -= cells_of(blocks[-1])
        free.discard((x, y))
    return blocks


def outline(rng, block, is_terse):
    """Borders wind, except on every third line of the lattice, where a terse outline has no corners."""
    west, south, east, north = block
    x, y, corners = west, south, []
    for dx, dy, length in [(1, 0, east - west), (0, 1, north - south), (-1, 0, east - west), (0, -1, north - south)]:
        is_straight = (y if dx else x) % 3 == 0
        for step in range(length):
            bend = 0 if is_straight else ((2 * x + dx) * 5 + (2 * y + dy) * 3) % 19 - 9
            middle = (x * SIDE + dx * SIDE // 2 + abs(dy) * bend, y * SIDE + dy * SIDE // 2 + abs(dx) * bend)
            corners += [(x * SIDE, y * SIDE), middle][: int(step == 0) if is_terse and is_straight else 2]
            x, y = x + dx, y + dy
    start = rng.randrange(len(corners))
    return (corners[start:] + corners[:start])[:: rng.choice([1, -1])]


def neighbors_among(cells):
    """Areas are neighbors if they have cells side by side, and none in common."""
    owners = defaultdict(set)
    for area in cells:
        for cell in cells[area]:
            owners[cell].add(area)

    neighbors = defaultdict(set)
    for area in cells:
        for (x, y), (dx, dy) in product(cells[area], [(1, 0), (0, 1), (-1, 0), (0, -1)]):
            neighbors[area] |= {other for other in owners[x + dx, y + dy] if cells[area].isdisjoint(cells[other])}
    return neighbors


def tight_workloads(rng, areas, neighbors, limit, crowded):
    """Undoes transfers that would leave every area at the limit, and then moves a few off it."""
    gives = {area: rng.random() < crowded for area in areas}
    workloads = dict.fromkeys(areas, limit)
    most = rng.choice([1, limit // 4])
    for area in areas:
        others = [other for other in sorted(neighbors[area]) if gives[other] != gives[area]]
        for other in others if len(others) > 6 else rng.sample(others, min(len(others), 1)):
            giver, taker = (area, other) if gives[area] else (other, area)
            amount = min(rng.randint(1, most), workloads[taker])
            workloads[giver] += amount
            workloads[taker] -= amount
    for area in rng.sample(areas, 10):
        workloads[area] += 1
    return workloads


def most_that_can_move(workloads, neighbors, limit):
    """A maximum flow from the areas over the limit to their neighbors under it."""
    room = defaultdict(Counter)
    for area, workload in workloads.items():
        if workload < limit:
            room[area]["end"] = limit - workload
        elif workload > limit:
            room["start"][area] = workload - limit
            room[area].update({other: workload for other in neighbors[area] if workloads[other] < limit})

    def push(at, most, levels):
        if at == "end":
            return most
        sent = 0
        for to in room[at]:
            if sent < most and room[at][to] and levels.get(to) == levels[at] + 1:
                amount = push(to, min(most - sent, room[at][to]), levels)
                room[at][to] -= amount
                room[to][at] += amount
                sent += amount
        if sent < most:
            del levels[at]
        return sent

    moved = 0
    while True:
        levels, queue = {"start": 0}, deque(["start"])
        while queue:
            at = queue.popleft()
            for to in room[at]:
                if room[at][to] and to not in levels:
                    levels[to] = levels[at] + 1
                    queue.append(to)
        if "end" not in levels:
            return moved
        moved += push("start", sum(workloads.values()), levels)


def write_district(rng, limit, crowded, is_untidy):
    """Returns the workloads and the neighbors. An untidy one has loose edges, overlaps and tangles."""
    blocks = patchwork(rng, rng.randint(1, 3))
    homes = len(blocks)
    for _ in range(15 * is_untidy):
        x, y = rng.randrange(COLUMNS - 3), rng.randrange(ROWS - 3)
        blocks.append((x, y, x + rng.randint(1, 3), y + rng.randint(1, 3)))

    names = [f"EA{number:04}" for number in rng.sample(range(len(blocks)), len(blocks))]
    cells = {name: cells_of(block) for name, block in zip(names, blocks)}
    tangled = rng.sample(names, 15 * is_untidy)
    with open("areas.txt", "w") as file:
        for name, block in zip(names, blocks):
            corners = outline(rng, block, is_terse=is_untidy and rng.random() < 0.2)
            if name in tangled:
                corners = corners[:2] + corners  # It goes back over its first edge.
            print("area", name, *(f"{x},{y}" for x, y in corners), file=file)

    neighbors = neighbors_among({name: cells[name] for name in names if name not in tangled})
    base = neighbors_among({name: cells[name] for name in names[:homes]})
    in_cell = Counter()
    with open("buildings.txt", "w") as file:
        for name, workload in tight_workloads(rng, names[:homes], base, limit, crowded).items():
            for number, (x, y) in enumerate(rng.choices(sorted(cells[name]), k=workload)):
                file.write(f"building {name}-{number} {x * SIDE + 20 + number % 60},{y * SIDE + 50}\n")
                in_cell[x, y] += 1
    return {name: sum(in_cell[cell] for cell in cells[name]) for name in sorted(names)}, neighbors


def buildings(count):
    return "1 building" if count == 1 else f"{count} buildings"


def check(seed, limit, crowded, is_untidy):
    workloads, neighbors = write_district(random.Random(seed), limit, crowded, is_untidy)
    command = [os.environ["PROGRAM"], "check", "areas.txt", "buildings.txt", "--limit", str(limit)]
    run = subprocess.run(command, capture_output=True, text=True, timeout=60)
    assert (run.returncode, run.stderr) == (1, ""), (seed, run.stderr)

    after, sent = dict(workloads), defaultdict(list)
    for taker, count, giver in re.findall(r"transfer: (\w+) could take (\d+) \w+ from (\w+)", run.stdout):
        after[giver] -= int(count)
        after[taker] += int(count)
        assert taker in neighbors[giver] and after[giver] >= limit >= after[taker], (seed, giver, taker)
        sent[giver].append((workloads[taker], taker, int(count)))

    moved = sum(count for moves in sent.values() for _, _, count in moves)
    most = most_that_can_move(workloads, neighbors, limit)
    assert moved == most, f"seed {seed}: the transfers move {moved} buildings, and {most} could be moved"

    expected = []
    for area, workload in workloads.items():
        if workload > limit:
            expected.append(f"overloaded: {area} has {workload} buildings, {workload - limit} over the limit of {limit}")
        for _, taker, count in sorted(sent[area]):
            expected.append(f"  transfer: {taker} could take {buildings(count)} from {area}")
        if after[area] > limit:
            expected.append(f"  no room: {area} would still have {buildings(after[area] - limit)} too many")
    found = [line for line in run.stdout.splitlines() if line.startswith((" ", "overloaded"))]
    assert found == expected, (seed, set(found) ^ set(expected))
    assert len(workloads) > 1000 and moved > 100 and "no room" in run.stdout, seed

    # The program looks for the neighbors of whichever kind of area is rarer.
    return 2 * sum(workload > limit for workload in workloads.values()) > len(workloads)


kinds = product([150, 12, 12, 8], [0.1, 0.5, 0.7], [False, True])
are_most_overloaded = {check(seed, *kind) for seed, kind in enumerate(kinds)}
assert are_most_overloaded == {False, True}
