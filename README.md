# Every Building Counted Once

`counted` checks a district's census enumeration areas against each other and against its
buildings. It lists crossing boundaries, nested areas, buildings claimed twice or never, and areas
with too many buildings for one worker, along with the neighbors that could take some.

## Running it

    stet build -o tmp/counted
    tmp/counted check examples/ward.txt --limit 3

```
nested: Clinic lies inside River
crossing: Mosque enters School on its edge 80,30 to 40,30
claimed twice: B8 at 68,28 by Mosque, School
never claimed: B10 at 90,15
overloaded: Market has 6 buildings, 3 over the limit of 3
  transfer: River could take 2 buildings from Market
  transfer: Mosque could take 1 building from Market
summary: 5 areas, 8 of 10 buildings counted once, 5 problems
```

`--limit` is the most buildings that one worker can visit, and is 150 by default. `--workloads`
also lists every area's count. The exit code is 0 if there are no problems, 1 if there are, and 2
if the check couldn't be made.

`sample` makes up a district, with mistakes in the given percentage of its areas:

    tmp/counted sample --areas 50 --buildings 100 --mistakes 20 --seed 7 | tmp/counted check -

## Map files

    # A comment has a line to itself.
    area Market 0,0 40,0 40,30 0,30
    building B1 5,5

An area has a name and three or more corners, in either direction. A building has a name and a
point. A name is one word with no commas, and a coordinate is a whole number within a billion of
zero. `check` reads all the files that you name as one map, and `-` is standard input.

A building on a border belongs to the area whose name sorts first, of those that have that border.
An outline that crosses or touches itself is listed as `tangled`. Mend those first, since they
aren't compared with other areas.

## How it works

Boxes and edges are packed 16 to a block, and the kernels in src/lanes.stet test one box, edge or
building against a whole block with SIMD instructions. Trees of those blocks skip what's far away.
The geometry is all in integers, so nothing is rounded. src/relation.stet tells a shared border
from an overlap.

These times include reading the file, on four cores with AVX-512:

| Sample | Areas | Buildings | Time | Memory |
|-|-:|-:|-:|-:|
| A district | 1,000 | 100,000 | 0.02 s | |
| A region | 100,000 | 10 million | 2 s, or 4 s with its lines shuffled | 1 GB |
| A country | 700,000 | 71 million | 15 s | 7 GB |

## What's proved, and what's tested

Proved:
- Working out which side of an edge a point is on is exact, and never overflows.
- Each SIMD kernel gives, in every filled lane, the answer of the same test on a single box or edge.
- Two edges that have a grid point in common are said to meet, and they aren't said to cross if an
  end of one lies on the other.
- An edge gives a building the same answers whichever way it's drawn.
- Of the areas that were found to have a building on their border, exactly one is kept as a
  claimant. So is each that was found to have it inside, and no other. Finding those areas, and
  adding up the counts, is only tested.
- A transfer goes only from an area over the limit to one under it, and only between two that were
  found to share an edge. Finding the shared edges is only tested.

Checked on every run: the transfers together take no area over the limit.

Only tested:
- The findings match a plain check that tries everything against everything (src/plain.tests). The
  built program matches a second one, which measures overlaps in exact fractions
  (test/plain_check.py).
- Areas that merely share a border or a corner are never called overlapping.
- The transfers move as many extra buildings as any plan of direct transfers could.
- Reading files, making samples and wording the report.
