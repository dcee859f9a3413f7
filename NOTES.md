# Notes

## Open questions for the owner
- **Who gets a building on a border?** The spec says exactly one area, but not which. Of the areas
  whose outlines pass through it, it goes to the one whose name sorts first, byte by byte.
- **How many buildings are too many?** The spec gives no number. The limit is 150 unless `--limit`
  says otherwise, and every building counts as one visit, however many households live there.
- **Can an area have a hole, or several pieces?** Here it can't: it is one outline. So a village
  that a rural area surrounds is listed as nested, until the rural area is cut in two.
- **How large is the grid?** Coordinates run from -1,000,000,000 to 1,000,000,000, which holds
  Nigeria in centimeters, and keeps the arithmetic exact in 64-bit lanes. Others are refused.

## Rules that must always hold
1. The report lists exactly what a plain geometric check finds: no overlap, missed home or home
   claimed twice is left out, and none is made up.
2. Areas that merely share a border or a corner are never called overlapping.
3. A building on a border belongs to exactly one of the areas that have that border.
4. A transfer is suggested only between areas that share an edge. A corner isn't enough.
5. Following every suggestion never takes an area over the limit.
