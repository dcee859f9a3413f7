# Every Building Counted Once

Before a census, cartographers divide a district into enumeration areas, each small enough for one
worker to visit. `counted` checks those areas against each other and against the district's
buildings. It lists crossing boundaries, nested areas, buildings that are claimed twice or never,
and areas that have too many buildings. It can then plan which area each of those buildings should
go to, and print every worker's list.

It's proved that every building is either counted for exactly one area or listed as a problem, and
that moving the numbers of buildings that `check` suggests overloads no area. Some other jobs are
only tested, such as telling a shared border from an overlap, and choosing what a plan moves.
[The last section](#whats-proved-and-whats-tested) says exactly which are which.

## An example

The file examples/ward.txt is a map of five areas and ten buildings. Build the program, and check
that map for workers who can each visit three buildings:

    stet build -o tmp/counted
    tmp/counted check examples/ward.txt --limit 3

```
nested: Clinic lies inside River
crossing: Mosque enters School on its edge 80,30 to 40,30
claimed twice: B8 at 68,28 by Mosque, School
never claimed: B10 at 90,15
overloaded: Market has 6 buildings, 3 over the limit of 3
  transfer: River could take 2 buildings from Market
  transfer: Mosque could take 1 building from Market
summary: 5 areas, 8 of 10 buildings counted once, 5 problems
```

The first two problems are in the outlines, which a cartographer has to redraw. For the rest, ask
for a plan. It's a list of decisions that you can read, edit and add to the map:

    tmp/counted plan examples/ward.txt --limit 3 > tmp/decisions.txt
    cat tmp/decisions.txt

```
summary: 5 areas, 10 of 10 buildings counted once, 5 assigned, 2 problems
assign B8 School
assign B10 Mosque
assign B4 River
assign B2 River
assign B6 Mosque
```

Then print the workers' lists, from the map and those decisions:

    tmp/counted lists examples/ward.txt tmp/decisions.txt --limit 3

```
area,building,x,y
Market,B1,5,5
Market,B3,25,8
Market,B5,20,15
Mosque,B6,40,10
Mosque,B7,60,10
Mosque,B10,90,15
River,B2,12,20
River,B4,33,25
River,B9,30,40
School,B8,68,28
summary: 5 areas, 10 of 10 buildings counted once, 5 assigned, 2 problems
```

## Map files

    # A comment has a line to itself.
    area Market 0,0 40,0 40,30 0,30
    building B1 5,5
    assign B1 Market

An area has a name and three or more corners, in either direction. A building has a name and a
point. An assign line records a decision to give a building to an area. A name is one word with no
commas, and a coordinate is a whole number from -1,000,000,000 to 1,000,000,000. Lines end with LF
or CR LF.

A command reads all the files that you name as one map, and `-` is standard input. Each has to have
an area, a building or an assign line in it, so an empty export is refused. So is an assign line
that names something unknown, or is a building's second.

Nothing marks the end of a map, so a file that was cut short is checked as far as it goes, even if
that's partway through a number. Compare the summary's counts with what you exported.

A file that changes while it's still needed stops the run. But a change that keeps both its size and
its time can go unnoticed, and the answer may then mix two versions.

Names are compared byte by byte, so two that look alike may differ, such as a Yoruba letter in two
encodings, or a name with a no-break space after it. The lists don't alter them.

## How a map is counted

An area *claims* the buildings inside its outline. A building on a border belongs to the area whose
name sorts first, of those that have that border. A building is *miscounted* if it's claimed twice,
or is *missed* by every area.

An area's *workload* is the number of buildings that count for it. The area is *overloaded* if
that's more than `--limit`, which is the most that one worker can visit, and is 150 by default.

An outline that crosses or touches itself is *tangled*. Mend those first, since they aren't compared
with other areas. Two untangled areas are *neighbors* if they have a length of border in common, and
don't overlap.

An assign line is *good* if, by the outlines alone, its area claims the building, or no area does,
or just one does and the named area is its neighbor. The building then counts once, for that area
alone. Any other line is listed as a `bad assignment`, and changes no count.

A *transfer* moves some buildings from an overloaded area, the giver, to a neighbor that has room,
the taker. Transfers never move a building that has an assign line, good or bad.

## The commands

`check`, `plan` and `lists` exit with 0 if the map has no problems, with 1 if it has some, and with
2 if the check couldn't be made. `plan` and `lists` write `check`'s summary to standard error. For
`plan`, the summary and the exit code are as if its lines had been added.

### check
`check` prints a line for each problem, and suggests transfers for the overloaded areas. Each says
how many buildings could move, and leaves the choice of which to you or to `plan`. With
`--workloads`, it also lists every area's workload.

### plan
`plan` prints new assign lines. It goes by *compounds*, each of which is all the buildings on one
point that have no assign line, even if that's just one. A plan has two steps:

1. It settles the miscounted buildings that have no line yet, and prints them in the input's order.
   Ties go to the first name.
   - A missed one goes to the nearest untangled area, even if that overloads it. It's left if that's
     farther than any `--reach` that you give, or if it's in or on a tangled area's bounding box.
   - Compounds that are claimed twice are decided whole, in the order of their first buildings. An
     untangled claimant that one would take over the limit is passed over, unless they all would be.
     Of the rest, it goes to the one with the smallest workload before the plan. Toward the limit,
     an area has the buildings that `check` counts once for it, all the missed homes that this plan
     gives it, and the twice-claimed compounds that it's been given so far.
2. It takes the transfers that `check` would then suggest. Each gets whole compounds of the giver's,
   nearest to the taker's outline first, until at least its number of buildings has gone or the giver
   is within the limit. It's skipped if the giver already is. Ties go to the compound whose first
   building is earlier in the input. Its lines are printed together, in the input's order.

A plan never splits a compound, and a transfer never overloads its taker. So a compound that doesn't
fit is passed over for the next nearest, however far off that is.

The second step is repeated until none of the transfers that `check` would suggest can be given a
whole compound. It never goes back over a choice, so it may leave an overload that a cleverer plan
would cure. `check` then still lists the overload and its transfers, and the exit code is 1. You can
split a compound by hand, with assign lines.

A plan with nothing to do is empty, so don't name its file as part of the map.

### lists
`lists` prints CSV with the columns `area,building,x,y`, in order of area and then of the input.
Buildings that aren't counted once come last, with no area. Names aren't altered, so import them
into a spreadsheet as text.

### sample
`sample` makes up a district, with mistakes in the given percentage of its areas:

    tmp/counted sample --areas 50 --buildings 100 --mistakes 20 --seed 7 | tmp/counted check -

## How it works

The kernels in src/lanes.stet test 16 boxes, edges or buildings at once with SIMD instructions. The
geometry is all in integers, so nothing is rounded.

- A plain reader defines the format (src/map_file.stet). Files are read on every core, and a vector
  reader takes their numbers 16 at a time (src/vector_reader.stet).
- A building's name isn't kept. Five bytes of a hash find those that might be repeated, and the
  names that the report needs are read again (src/register.stet). So saving a file during a check
  may stop it, with no report. A pipe is held in memory, and so is every file after the first
  hundred.
- Buildings are sorted into strips (src/strips.stet), so their order in the file hardly matters.
  Each outline then takes its part of a strip, 64 buildings at a time (src/survey.stet).
- Most areas are cleared of overlapping by matching their edges with their neighbors'
  (src/seams.stet). For the rest, src/relation.stet tells a shared border from an overlap.
- A map with no assign lines is checked by totals alone (src/findings.stet). Otherwise, and for
  `plan` and `lists`, a ledger also keeps each building's area (src/ledger.stet), and all the names
  are read again.
- A plan groups buildings into compounds (src/compounds.stet). Its first step is in
  src/settling.stet, and in the second, src/picker.stet shares out each taker's room.
- Distances are exact fractions (src/distance.stet). One search for near edges
  (src/edge_search.stet) finds both the nearest area to a home (src/nearest.stet) and the nearest
  compounds to an area (src/pool.stet). Homes that are far off share a search, for the few edges
  that could be nearest to any of them (src/horizon.stet).

A module's tests are beside it. Those in src/commands/ and src/main.tests run the whole program on a
simulated machine, and the scripts in test/ run the built one. To check everything, run
`stet prove --thorough` and then `stet test --thorough --scripts`.

## Speed and memory

These times for `check` include reading the files, on four cores with AVX-512:

| Sample | Areas | Buildings | Time | Memory |
|-|-:|-:|-:|-:|
| A district | 1,000 | 100,000 | 0.01 s | 7 MB |
| A region | 100,000 | 10 million | 0.22 s, shuffled or not | 230 MB |
| Several states, with winding borders | 200,000 | 24 million | 0.6 s, shuffled or not | 630 MB |
| A country | 700,000 | 71 million | 1.5 s | 1.5 GB |

On the region, `plan` takes about 1 s, `lists` 2 to 3 s, and `check` with 200,000 assignments 1.5 s,
each in under 750 MB. With every building in a compound of seven, `plan` takes about 2 s. A plan that
has to assign all ten million buildings takes 4 to 13 s, and about 1 GB. On the country, `plan`
takes 8 s and 4 GB, and `lists` 15 s and 5 GB.

For ten million homes that are 700 km off a slanting district, `plan` takes about 4 s with a short
`--reach`, and 6 s with none. The limit is homes that are far off and also much farther apart than
the border's corners, since they can share little of the search. Ten million that are strewn along
8,000 km take 13 s, and a finer border would take longer. A short `--reach` avoids that.

Buildings with tabs, extra spaces or names that aren't ASCII take about twice as long. The states
come from bench/load.stet, and the others from `sample`:

    stet build bench/load.stet -o tmp/load
    for map in areas buildings shuffled; do tmp/load $map > tmp/$map.txt; done
    time tmp/counted check tmp/areas.txt tmp/shuffled.txt > tmp/report.txt

## What's proved, and what's tested

The proofs of the checks start from the outlines and points that were read, and end before the
findings are put into words. They cover the runs that finish, and don't rule out a crash. Most
lemmas are in src/proofs/, and `stet prove --list-claims` lists the claims.

### Buildings
These are proved:
- Every building is counted for exactly one area, or is listed once with just the areas that claim
  it. Each workload is the number of buildings that count for its area: those with a good assignment
  to it, and those that it claims which have no good assignment.
- Whether a building is inside an area, outside it or on its border is just what trying every edge
  gives, by the even-odd rule. None of the shortcuts for speed changes that.
- A building that's on a border, and strictly inside no area, is counted exactly once.

### Outlines
These are proved:
- An area is listed as tangled just when two of its edges meet, other than at a corner that joins
  them. Which two the report names is only tested.
- Two areas are listed as crossing or nested only if a plain comparison says so. That tries every
  edge of one against every edge of the other, and sees whether it heads inside from where they
  meet. If they never meet, one corner stands for the outline.
- An edge that both outlines have never counts as entering the other area.
- Every two untangled areas that overlap by that comparison are listed, unless one is *cleared*.

Most areas on a sound map are cleared, and skip the comparison. It's proved that an area is cleared
only if both of these hold, leaving tangled areas aside:
- Each of the other areas' edges that comes near it is shared with an area on that edge's far side.
- One of its corners is in the middle of a shared border, and outside every area but those two.

The proofs stop short of two rules, which are only tested:
- Areas that merely share a border or a corner are never called overlapping. It isn't proved that
  the plain comparison takes the right side of an outline for its inside, or that it finds an overlap
  just when there's ground in common.
- No overlap is missed. That also needs a cleared area to overlap nothing, which src/seams.stet
  argues but doesn't prove.

### Neighbors
These are proved:
- Areas that are taken for neighbors are untangled, and have a length of border in common. A corner
  isn't enough.
- No neighbor that a transfer or an assignment needs is overlooked, with one exception: a cleared
  area, paired with one that shares every edge with areas other than it.

It's only tested that such a pair never has a length of border in common, and that areas which are
taken for neighbors don't also overlap. What's proved below of transfers, assignments and plans has
these two gaps.

### The transfers that `check` suggests
These are proved:
- A transfer goes from an area over the limit to a neighbor that's under it.
- Moving just the suggested numbers takes no area over the limit, and none that was over it below
  it. No area is asked for more buildings than it has without an assign line.
- No other set of such transfers leaves fewer buildings without room, unless it moves one that has
  an assign line.

Working out the "no room" lines from the list of transfers is only tested.

`plan` moves whole compounds, so it may move more or fewer than those numbers. It can take a giver
below the limit, and leave an area overloaded that `check` found room for.

### Assignments, plans and lists
These are proved:
- An assignment is listed as bad just when the rule above says so, and the rest are counted as good.
- Every building is in the lists exactly once, and under an area just when it counts for that area
  and no other. Each area's rows are together, and those with no area come last.
- Given the size of a compound that's claimed twice, and its untangled claimants' room, the one
  that's chosen has room for it if any has. Working out those numbers, and using the choice, are
  only tested.

These are checked on every run, and it's proved that `plan` stops before it could break them:
- Every line of a plan is good, and no building gets a second line.
- A plan's transfers never take an area over the limit. Settling a missed home still may.

It's also checked on every run, with no proof, that a transfer takes a compound only from an area
that's over the limit at that moment.

These are only tested:
- `plan` finishes, and those checks never stop it.
- A plan settles and moves the right buildings, to the right areas, and in the right order.
- A plan keeps every compound whole, and leaves no transfer that could be given one.
- A printed plan reads back as it was made.
- An area's rows are in the input's order.

### The tests on points, boxes and edges
These are proved:
- Working out which side of an edge a point is on is exact, and never overflows.
- A point is said to be on an edge just when it's some fraction of the way along. A ray is said to
  cross an edge just when the edge is east of it at that level. Neither depends on which way the
  edge is drawn.
- Boxes are said to meet just when they have a point in common, and edges just when they cross or an
  end of one is on the other.
- The distance from a point to an edge is that of the nearest place along it. Working it out, and
  comparing it with another or with the reach, is exact and never overflows.
- The SIMD kernels give, in every lane, the answer of the same test on a single box, edge or
  building. The one that clears an outline of tangles passes over none.

The distance to a whole outline or from a box is only tested, and so are the kernels and searches
that find what's nearest.

### Reading
It's proved that, given the same lines, the vector reader finds the same areas, buildings and assign
lines as the plain one, and refuses the same line for the same reason.

These are only tested:
- The plain reader follows the format, a file's parts are joined with no line lost, and repeated
  corners are dropped.
- The areas are sorted by name. That decides which one gets a building on a border, and their order
  in the lists.
- The right name is printed for each building, and the names in assign lines are looked up rightly.
- A repeated name, an empty file or a file that has changed is refused. The last goes by its size
  and time, so it can miss a change which keeps both.

### The whole program
These are only tested:
- The findings match a plain check that tries everything against everything (src/plain.tests). The
  built program matches a second one, which measures overlaps in exact fractions
  (test/plain_check.py), and finds the mistakes planted in a large map (test/slipped_corners.py).
- On districts of one to three thousand areas, the built program's transfers and "no room" lines
  agree with a separate search for the best plan (test/no_room.py).
- With random assign lines, the built program's reports, plans and lists match a plain model
  (test/plain_plan.py). On ten million buildings, they agree with each other (test/large_plan.sh).
- Wherever one round of the nearest compounds would overload nobody and leave no transfer, that's
  the plan (test/plain_plan.py). test/large_compounds.sh plans for compounds at full size.
- Plans for missed homes in seven layouts, at random angles and distances, take a bounded multiple
  of the lists' time (test/far_homes.py). test/swapped_homes.sh plans for ten million.
- The samples, the findings' wording, the summary's counts and the exit code are right.

Every run checks that each part of the input sorted its buildings into the same number of strips.
