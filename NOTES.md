# Notes

## Rules that must always hold
1. The report lists exactly what a plain geometric check finds: no overlap, missed home or home
   claimed twice is left out, and none is made up. The exception is a tangled area, which is listed
   as that. Until it's mended, it isn't compared with others, and gives and takes no transfers.
2. Areas that merely share a border or a corner are never called overlapping.
3. A building on a border belongs to exactly one of the areas that have that border: the one whose
   name sorts first, byte by byte. Only a good assignment gives it to another area.
4. An assignment is good just when, by the outlines alone, its area claims the building, or none
   does, or just one does and is its area's neighbor. The building then counts once, for the named
   area alone. A bad assignment is a problem, and changes no count.
5. A transfer goes only between areas that share an edge. A corner isn't enough.
6. A transfer, whether it's suggested or planned, takes only from an area that's over the limit at
   that moment, never overloads its taker, and never moves a building that has an assign line.
7. "No room" is printed only where no other direct transfers could move more buildings in all.
8. A plan makes no bad assignment. It gives all of a compound to one area, or leaves all of it
   alone. A compound is all the buildings on one point that have no assign line, so a lone building
   is a compound of one.
9. A plan leaves no suggested transfer whose taker has room for a whole compound that its giver
   could give. Where every building is lone, it moves just the numbers that `check` would suggest
   once the miscounted buildings are settled.
10. Only settling may overload an area. A missed home may do so, but a compound that's claimed twice
    takes a claimant over the limit only if it would take every untangled one over, counting as
    README.md says.
11. Every building is in the lists exactly once, and under an area just when `check` counts it once,
    for that area.
12. A report, a plan or a set of lists is of one version of each map file, and never a mix of two.
    The exception is a change that keeps both the file's size and its time, which can go unnoticed.
13. A check never passes if one of its files has nothing in it.

## Other rules that a user would notice
Areas:
- An area is one outline, with no holes. So a village that a rural area surrounds is listed as
  nested, until the rural area is cut in two.
- A corner that's repeated straight away, or a last corner that repeats the first, counts once.
- An area is nested even if it touches the outer one's border, or covers the very same ground.
- Each crossing pair is listed once, with one edge to look at, however often they cross.
- A tangled area still claims buildings, by the even-odd rule. If it's overloaded, the report says
  "no room", whatever the areas beside it have.

Buildings:
- Each building is one visit, however many households live there.
- A building on the district's outer border belongs to the area there, and isn't missed.
- A building that's on one area's border and strictly inside another is claimed twice. One that's on
  the borders of two overlapping areas, and inside neither, is counted once.
- "Claimed twice" covers three or more claims too, and the building adds to each area's workload.
- Findings about areas are in order of name, and those about buildings are in the input's order.

Transfers, assignments, plans and lists:
- A full neighbor isn't asked to pass its own buildings on to make room.
- The neighbor that had the most room before any transfer is asked first, even where fewer transfers
  would do. Where room is short, overloaded areas are served in order of name.
- A tangled area can be assigned a building that it claims, or that nobody does. It has no
  neighbors, so a building that it alone claims can't go elsewhere.
- A building that's claimed twice, and has a bad assignment, stays in each claimant's workload, and
  none of them can transfer it.
- A missed home that's exactly `--reach` away is within reach. A reach of 2^63 or more is refused.
- The lists quote a name only if it has a `"` in it.

Files and refusals:
- A map needs no final line break.
- Two areas can't have one name, and nor can two buildings.
- The first bad line stops the check, with its file and line number, and no report is printed.
- An assign line with a comma or a control character in a word doesn't have two names, and is
  refused for that. A second line for a building is refused even if it names the same area.
- A comment with any other kind of line break in it, such as a lone CR, is a bad line. Any bad line
  that has one is refused for that, unless it isn't UTF-8. A CR or a form feed before a line's first
  word or after its last doesn't count, and in a line that's otherwise a good area, building or
  assignment, it's taken for a space.
- Comments and blank lines don't keep a file from being empty. The first empty file is refused, and
  every other refusal comes before that one.
- A file that's replaced during a run, by renaming another over it, is checked as it was.
