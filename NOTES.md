# Notes

## Open questions for the owner
- **Who gets a building on a border?** The spec says exactly one area, but not which. Of the areas
  whose outlines pass through it, it goes to the one whose name sorts first, byte by byte.
- **How many buildings are too many?** The spec gives no number. The limit is 150 unless `--limit`
  says otherwise, and every building counts as one visit, however many households live there.
- **Can an area have a hole, or several pieces?** Here it can't: it is one outline. So a village
  that a rural area surrounds is listed as nested, until the rural area is cut in two.
- **How large is the grid?** Coordinates run from -1,000,000,000 to 1,000,000,000, which holds
  Nigeria in centimeters, and keeps the arithmetic exact in 64-bit lanes. Others are refused.
- **Should an empty map pass?** It does, with exit code 0, so an export that fails and prints
  nothing looks sound to a script. A map with no areas could be refused instead.
- **Should a map say where it ends?** It doesn't, so one that was cut short is checked as far as it
  goes, even if that's partway through a number. Asking for a final line break would catch most
  cuts, and refuse some hand-written files. A closing line with the counts would catch them all.
- **Should a tangled area be compared with the others?** It isn't, which falls short of rule 1: its
  overlaps are listed only once it's mended. If it's overloaded, the report says "no room" whatever
  its neighbors have. The check still fails, and lists the buildings that are claimed twice.

## Rules that must always hold
1. The report lists exactly what a plain geometric check finds: no overlap, missed home or home
   claimed twice is left out, and none is made up.
2. Areas that merely share a border or a corner are never called overlapping.
3. A building on a border belongs to exactly one of the areas that have that border.
4. A transfer is suggested only between areas that share an edge. A corner isn't enough.
5. Following every suggestion never takes an area over the limit.
6. A report is of one version of each map file, and never a mix of two.

## Other rules that a user would notice
- A building on the district's outer border belongs to the area there, and isn't missed.
- A building that's on one area's border and strictly inside another is claimed twice. One that's on
  the borders of two overlapping areas, and inside neither, is counted once.
- "Claimed twice" covers three or more claims too, and the building adds to each area's workload.
- An area is nested even if it touches the outer one's border, or covers the very same ground.
- Each crossing pair is listed once, with one edge to look at, however often they cross.
- A tangled area still claims buildings, by the even-odd rule, but gives and takes no transfers.
- Areas that overlap aren't neighbors, even if they share an edge too.
- A transfer says how many buildings, and leaves the choice of which to the cartographer. A full
  neighbor isn't asked to pass its own buildings on to make room.
- The neighbor that had the most room before any transfer is asked first. Where room is short,
  overloaded areas are served in order of name.
- Findings about areas are in order of name, and those about buildings are in the input's order.
- A corner that's repeated straight away, or a last corner that repeats the first, counts once.
- Two areas can't have one name, and nor can two buildings. Two buildings may stand on one point.
- A comment with any other kind of line break in it, such as a lone CR, is a bad line.
- The first bad line stops the check, with its file and line number, and no report is printed.
- If a map file's size or time changes while the check still needs it, the check stops with no
  report. A file that's replaced by renaming another over it is checked as it was.
