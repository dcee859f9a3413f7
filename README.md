# Every Building Counted Once

`counted` checks a district's census enumeration areas against each other and against its
buildings. It lists crossing boundaries, nested areas, buildings claimed twice or never, and areas
with too many buildings for one worker, along with the neighbors that could take some. It can also
plan which area each of those buildings should go to, and print every worker's list.

## Running it

    stet build -o tmp/counted
    tmp/counted check examples/ward.txt --limit 3

```
nested: Clinic lies inside River
crossing: Mosque enters School on its edge 80,30 to 40,30
claimed twice: B8 at 68,28 by Mosque, School
never claimed: B10 at 90,15
overloaded: Market has 6 buildings, 3 over the limit of 3
  transfer: River could take 2 buildings from Market
  transfer: Mosque could take 1 building from Market
summary: 5 areas, 8 of 10 buildings counted once, 5 problems
```

`--limit` is the most buildings that one worker can visit, and is 150 by default. `--workloads`
also lists every area's count. The exit code is 0 if there are no problems, 1 if there are, and 2
if the check couldn't be made.

`sample` makes up a district, with mistakes in the given percentage of its areas:

    tmp/counted sample --areas 50 --buildings 100 --mistakes 20 --seed 7 | tmp/counted check -

## Assignments, plans and lists

A line such as `assign B4 River`, anywhere in a map file, records a decision. It's good if, by the
outlines alone, that area claims the building, or no area does, or just one does and the named area
is its neighbor. The building then counts once, for that area alone. Any other is listed as a `bad
assignment`, and changes no count. Transfers never move a building that has a line, good or bad.

`plan` prints new assign lines for you to read, edit and add to the map:

    tmp/counted plan examples/ward.txt --limit 3 > tmp/decisions.txt
    tmp/counted lists examples/ward.txt tmp/decisions.txt --limit 3 > tmp/lists.csv

1. It settles the miscounted buildings that have no line yet, in the input's order. One that's
   claimed twice goes to the untangled claimant with the smallest workload before the plan. A missed
   one goes to the nearest untangled area, even if that overloads it. It's left if that's farther
   than `--reach`, or if it's in or on a tangled area's bounding box. Ties go to the first name.
2. It takes the transfers that `check` would then suggest. Each gets whole compounds of the giver's,
   nearest to the taker's outline first, until at least its number of buildings has gone. A compound
   is all the buildings on one point that have no assign line, even if that's just one. Ties go to
   the one whose first building is earlier in the input. Its lines are printed together, in the
   input's order.

A transfer never overloads its taker, so a compound that doesn't fit is passed over for the next
nearest. A plan also leaves no transfer to suggest, so the second step is repeated while there are
any. If none of them can be given a whole compound, **compounds are split**: each transfer gets just
its number of buildings, from the nearest compound first.

A plan with nothing to do is empty, so don't name its file as part of the map.

`lists` prints CSV with the columns `area,building,x,y`, in order of area and then of the input.
Buildings that aren't counted once come last, with no area. Names aren't altered, so import them
into a spreadsheet as text.

Both commands write `check`'s summary to standard error, and exit with its code. For `plan`, those
are as if its lines had been added.

## Map files

    # A comment has a line to itself.
    area Market 0,0 40,0 40,30 0,30
    building B1 5,5
    assign B1 Market

An area has a name and three or more corners, in either direction. A building has a name and a
point. A name is one word with no commas, and a coordinate is a whole number within a billion of
zero. Lines end with LF or CR LF. `check` reads all the files that you name as one map, and `-` is
standard input. Each has to have an area, a building or an assign line in it, so an empty export is
refused. So is an assign line that names something unknown, or is a building's second.

Nothing marks the end of a map, so a file that was cut short is checked as far as it goes, even if
that's partway through a number. Compare the summary's counts with what you exported.

A building on a border belongs to the area whose name sorts first, of those that have that border.
An outline that crosses or touches itself is listed as `tangled`. Mend those first, since they
aren't compared with other areas.

## How it works

The kernels in src/lanes.stet test 16 boxes, edges or buildings at once with SIMD instructions. The
geometry is all in integers, so nothing is rounded.

- Files are read on every core, and their numbers 16 at a time (src/scanner.stet). A building's name
  isn't kept: five bytes of a hash find those that might be repeated, and the names that the report
  needs are read again. So saving a file during a check may stop it, with no report. A pipe is held
  in memory, and so is every file after the first hundred.
- Buildings are sorted into strips (src/strips.stet), so their order in the file hardly matters.
  Each outline then takes its part of a strip, 64 buildings at a time (src/survey.stet).
- Most areas are cleared of overlapping by matching their edges with their neighbors'
  (src/seams.stet). For the rest, src/relation.stet tells a shared border from an overlap.
- A map with no assign lines is checked by totals alone. Otherwise, and for `plan` and `lists`, a
  ledger keeps each building's area (src/ledger.stet), and all the names are read again.
- Distances are exact fractions (src/distance.stet). Trees of boxes find the nearest area to a home
  (src/settling.stet), and the nearest compounds to an area (src/pool.stet). src/picker.stet shares
  out each taker's room.

These times for `check` include reading the files, on four cores with AVX-512:

| Sample | Areas | Buildings | Time | Memory |
|-|-:|-:|-:|-:|
| A district | 1,000 | 100,000 | 0.01 s | 7 MB |
| A region | 100,000 | 10 million | 0.22 s, shuffled or not | 230 MB |
| Several states, with winding borders | 200,000 | 24 million | 0.6 s, shuffled or not | 630 MB |
| A country | 700,000 | 71 million | 1.5 s | 1.5 GB |

On the region, `plan` takes about 1 s, `lists` 2 to 3 s, and `check` with 200,000 assignments 1.5 s,
each in under 750 MB. With every building in a compound of seven, `plan` takes about 2 s. A plan that
has to assign all ten million buildings takes 4 to 13 s, and about 1 GB. On the country, `plan`
takes 8 s and 4 GB, and `lists` 15 s and 5 GB.

Buildings with tabs, extra spaces or names that aren't ASCII take about twice as long. The states
come from bench/load.stet, and the others from `sample`:

    stet build bench/load.stet -o tmp/load
    for map in areas buildings shuffled; do tmp/load $map > tmp/$map.txt; done
    time tmp/counted check tmp/areas.txt tmp/shuffled.txt > tmp/report.txt

## What's proved, and what's tested

The proofs of the checks start from the outlines and points that were read, and end at the lists
that the output is worded from. They cover the runs that finish, and don't rule out a panic. Most
lemmas are in src/proofs/, and `stet prove --list-claims` lists the claims.

### Buildings
Proved:
- Every building is counted for exactly one area, or is listed once with just the areas that claim
  it. Each workload is the number of buildings that count for its area: those with a good assignment
  to it, and those that it claims which have no good assignment.
- Where a building stands is what trying every edge gives, by the even-odd rule. That holds through
  the strips, the box tree and the vector kernels.
- A building that's on a border, and strictly inside no area, is counted exactly once.

### Outlines
Proved:
- An area is listed as tangled just when two of its edges meet, other than at a corner that joins
  them. Which two the report names is only tested.
- Comparing two areas gives the verdict of trying every edge of one against every edge of the other,
  and seeing which way it heads from each point where they meet. If they never meet, one corner
  stands for the outline. No overlap is listed without that verdict.
- An edge that both outlines have never counts as entering the other area.
- Every two untangled areas with that verdict are listed, unless the seam shortcut cleared one.
- The shortcut clears an area only if every other untangled area's edges that come near it are
  shared with an area on their far side, and one of its corners is in the middle of a shared border
  and outside every untangled area but those two.

Those proofs stop at three facts of geometry, which are only tested:
- The side of an outline that's taken to be inside really is.
- Those headings show an overlap just when the areas have ground in common. So it's only tested that
  areas which merely share a border or a corner are never called overlapping.
- An area that the shortcut cleared overlaps nothing. src/seams.stet gives the argument.

### Transfers
Proved:
- A transfer is only between areas that have a length of border in common. A corner isn't enough.
  It goes from an area over the limit to one under it.
- Following every suggestion takes no area over the limit, and none that was over it below it. No
  area is asked for more buildings than it has without an assign line.
- No plan of direct transfers between neighbors leaves fewer buildings without room, unless it moves
  one that has an assign line. Neighbors are any two untangled areas that have a length of border in
  common and, by the verdict above, don't overlap. The proof leaves out one kind of pair, which the
  seam shortcut takes to be apart: an area that it can clear, and one whose every edge is shared
  with a third area on the far side.

Only tested: that such a pair never has a length of border in common, that the two areas in a
transfer don't also overlap, and working out the "no room" lines from the list of transfers.

### Assignments, plans and lists
Proved, with the same neighbors as transfers have:
- An assignment is listed as bad just when the rule above says so, and the rest are counted as good.
- Every building is in the lists exactly once, and under an area just when it counts for that area
  and no other. The rows are in order of area.
- Every line of a plan is good, and with those lines added, no transfer is left to suggest.
- Any area that ends a plan's second step with more buildings than it began with is within the limit.

Those last two rely on checks that are made on every run: a transfer's buildings are all its giver's,
its taker has room for them, and no building gets a second line. The plan goes on until it finds no
transfer, and checks that each round moves a building.

Only tested: that those checks never fail, that compounds are kept together, which buildings a plan
settles, what it chooses for each step, and its lines' order. So are the order of the rows within an
area, and that a printed plan reads back as it was made.

### The tests on points, boxes and edges
Proved:
- Working out which side of an edge a point is on is exact, and never overflows.
- A point is said to be on an edge just when it's some fraction of the way along. A ray is said to
  cross an edge just when the edge is east of it at that level. Neither depends on which way the
  edge is drawn.
- Boxes are said to meet just when they have a point in common, and edges just when they cross or an
  end of one is on the other.
- The distance from a point to an edge is that of the nearest place along it. Working it out, and
  comparing it with another or with the reach, is exact and never overflows.
- The SIMD kernels give, in every lane, the answer of the same test on a single box, edge or
  building. The one that clears an outline of tangles passes over none.

Only tested: the distance from a box, and the kernels and searches that find what's nearest.

### Reading
Proved: given the same lines, the vector reader finds the same areas, buildings and assign lines as
the plain one, and refuses the same line for the same reason.

Only tested: that the plain reader follows the format, cutting files into runs of lines and joining
what they give, dropping repeated corners, finding repeated names and buildings' names again,
looking up the names in assign lines, refusing an empty file, and noticing that a file has changed.
That goes by its size and time, so it can miss a change which keeps both.

### The whole program
Only tested:
- The findings match a plain check that tries everything against everything (src/plain.tests). The
  built program matches a second one, which measures overlaps in exact fractions
  (test/plain_check.py), and finds the mistakes planted in a large map (test/slipped_corners.py).
- On districts of one to three thousand areas, the built program's transfers and "no room" lines
  agree with a separate search for the best plan (test/no_room.py).
- With random assign lines, the built program's reports, plans and lists match a plain model
  (test/plain_plan.py). On ten million buildings, they agree with each other (test/large_plan.sh).
- Wherever one round of the nearest compounds would overload nobody and leave no transfer, that's
  the plan (test/plain_plan.py). test/large_compounds.sh plans for compounds at full size.
- Making samples, counting the problems, and wording the output from its lists.

Checked on every run: all the buildings were sorted into the same number of strips.
