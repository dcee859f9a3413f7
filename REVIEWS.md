# Reviews

The ticket "Four faults in a plan" settled all that the two reviews of 2027-01-08 found.

## 2027-01-08, of 8ba877e
**No bug found.** But some behavior that README.md or NOTES.md describes could hurt a user.

### For the owner to decide
Worst first. Each small map starts with these two areas, and "3 at 8,5" means three buildings on
that point.

    area Market 0,0 10,0 10,10 0,10
    area River 10,0 20,0 20,10 10,10

1. **`plan` still splits compounds, and doesn't say so.** The ticket asks for whole compounds. The
   program puts the limit, and leaving no transfer, ahead of that. Should it? If so, should it mark
   each split?
   - It happens where it needn't. Add 1 at 9,5, 3 at 8,5, 4 at 1,5 and 2 at 15,5. `plan --limit 5`
     gives River the lone building and two of the three flats, says "0 problems" and exits with 0.
     Giving River just the three flats would keep every rule.
   - It happens where it cures nothing. Add 3 at 9,5, 4 at 1,5 and 3 at 15,5. `plan --limit 4` gives
     River one flat, and Market is still overloaded.
   - It's common where room is short and lone buildings are few. This is `sample --areas 900`, with
     each area's buildings gathered into compounds of random sizes:

     | Buildings in a compound | Splits at limit 150 | At 110 | At 100 (about 460 transfers) |
     |-|-:|-:|-:|
     | 1 to 4 | 0 | 0 | 0 |
     | 1 to 12 | 0 | 23 | 68 |
     | 2 to 6 | 0 | 46 | 112 |
     | 6 to 12 | 0 | 101 | 240 |

2. **A plan can empty one area, and leave another overloaded that `check` found room for.** Add
   `area School 0,10 10,10 10,20 0,20`, `area Town 20,0 30,0 30,10 20,10`, 4 at 9,5, 3 at 2,9, 1 at
   5,15, and one at each of 21,5 to 26,5. `check --limit 4` finds room for all. `plan` gives River
   the four flats, and Market is then within the limit. It still gives School the other three, which
   leaves Market's worker none. Town's transfer gets nothing, as River is full, so Town keeps 6 and
   the exit code is 1. Sending the three to School, and two of Town's to River, would leave no
   problem and no split.
3. **A compound that doesn't fit is passed over for one at any distance.** Add 3 at 9,5, 1 at 1,1,
   1 at 0,5 and 3 at 15,5. `plan --limit 4` sends River's worker to 1,1, on Market's far side.
4. **The lists don't guard names from a spreadsheet.** `building =1+1 5,5` gives the row
   `Market,=1+1,5,5`, which a spreadsheet would take for a formula. That matters if others name the
   buildings.

Two more are as you've already decided. A file that's cut partway through a number can pass with
"0 problems". And without `--reach`, a plan assigns a home at 900000000,5 to River, and says the same.

### What was tried
All of this was on the built program.
- **Cases:** the 24 given ones, and test/plain_plan.py with 700 seeds in place of 60.
- **Geometry:** 4,000 maps made of triangular tiles, against a new model that compares sets of tiles.
  They had corners partway along a neighbor's edge, repeated corners, areas drawn twice, one district
  over another, buildings on borders, random assignments and coordinates near a billion.
- **Text:** 60 rewritings of one district gave the same report, plan and lists as its plain form.
  They had tabs, CR LF, byte order marks, a 6 MB comment, up to 130 files, and names that were long,
  Yoruba or began with a keyword. Repeated names and bad references were refused, the latter at the
  right line.
- **Files:** links, named and slow pipes, one file named twice, a full disk, and a plan piped into
  `lists` or appended to its own map. A file that was edited or emptied during a run was refused. One
  that was renamed over gave the whole old answer, or the whole new one.
- **Options:** the least and the greatest `--limit`, and the greatest `--reach`.
- **Speed,** on four cores: plans for ten million buildings in compounds took 1 to 2 s, and 4 to 5 s
  with all of them missed or nearly all claimed twice. They took 11 to 23 s with overloaded areas in
  a checkerboard, with 1,000 corners slipped to 0,0, or with homes far beyond a slanting border. A
  plan for 71 million took 12 s.
- **Two contrived maps were slow,** with only a million buildings each. Missed homes in the middle of
  a perfect ring of 100,000 corners took 30 s to plan, even with `--reach 10`. With 10,000 thin
  diagonal areas, `check` took 17 s and `plan` 30 s. Neither is like a real district.

## 2027-01-08, a second review, of 391e346
**One bug, of speed.** No wrong answer was found, apart from a gap that README.md names (2 below).

### Bug: `plan` takes minutes when the homes are far off a slanting district
The input is a district of 2,500 square areas, about 50 km across and turned by 45°, in centimeters,
with a corner every 10 m. Its ten million buildings were exported with x and y swapped, which puts
them about 700 km away. Save this as tmp/swapped.awk:

    function at(u, v) { return (50000000 + u - v) "," (100000000 + u + v) }
    BEGIN {
      s = 70000
      for (u = 0; u < 50 * s; u += s) for (v = 0; v < 50 * s; v += s) {
        printf "area E%d", ++n
        for (k = 0; k < s; k += 700) printf " %s", at(u + k, v)
        for (k = 0; k < s; k += 700) printf " %s", at(u + s, v + k)
        for (k = s; k > 0; k -= 700) printf " %s", at(u + k, v + s)
        for (k = s; k > 0; k -= 700) printf " %s", at(u, v + k)
        print ""
      }
      for (b = 0; b < 10000000; b++) {
        split(at(int(rand() * 50 * s), int(rand() * 50 * s)), p, ",")
        print "building B" b, p[2] "," p[1]
      }
    }

Then run `awk -f tmp/swapped.awk > tmp/map.txt` and `tmp/main plan tmp/map.txt --reach 10000`.

- **The right answer** is an empty plan, in seconds. No home is within reach, and the ticket says that
  "a plan for ten million buildings still takes seconds".
- **The program** gave the empty plan after **228 s**, on four cores. `check` took 4 s on that map.

It takes an unlucky angle, as the same district turned by 30° took 6 s. But it doesn't take perfect
lines: at 45°, borders that wind by up to 200 m took 87 s. A corner every 50 m took 86 s, and just
four corners to an area 25 s.

### For the owner to decide
1. **Settling can overload an area for good.** Take `area Market 0,0 11,0 11,10 0,10` and
   `area River 9,0 20,0 20,10 9,10`, with 3 buildings at 1,5, 3 at 19,5, and one at each of 10,2,
   10,4, 10,6 and 10,8. `plan --limit 5` gives Market all four disputed homes, so it has 7 and River
   3, and `check` then says "no room". Two each would fit. That's your rule of going by the workloads
   before the plan. Should it count the lines that it has already made?
2. **A change that keeps a file's size and time mixes two versions.** During `lists`, area Zed was
   renamed Zee and its building Old was renamed New, and the file's time was put back. The row
   `Zed,New,…` is in neither version, and there was no warning. README.md admits this, but rule 6 in
   NOTES.md doesn't.
3. **Names that look the same can be different.** `building Ọja-1 5,5` twice, with the Ọ once as
   U+1ECC and once as O and U+0323, is counted as two buildings, with "0 problems". So is `B1` with
   and without a no-break space after it. That matters if exports from two systems are merged.
4. **A split compound can go to more than two workers,** which adds to the first review's point 1.
   With 8 flats on one point in Market, and three neighbors that have 3 buildings each,
   `plan --limit 4` sends four workers to that gate, and Market is still overloaded.

### What was tried
All of this was on the built program. The first two also ran on a build with `--no-avx512`.
- **Long outlines:** 1,133 maps of interlocking mazes, with up to 19,000 corners to an area and 86,000
  buildings. They had compounds, overlaps, random assignments and coordinates near a billion, and
  `STET_CORES` was from 1 to 16. Reports, plans and lists matched a new model with exact distances.
  It takes the transfers from `check`, and tests that they're between neighbors and miss no free room.
- **Damaged text:** 20,000 maps with one or two stray characters or overlong numbers, against a new
  reader. Each was refused at the right line, or gave the lists of its plain form.
- **Size:** a 4.8 GB map gave the right report, plan and lists, each over 4 GB, and the right lists
  from a pipe. A map cut into 41,182 files gave the same answers as it did whole.
- **The command line:** closed standard streams, `-` twice, half-read input, odd file names, UTF-16,
  malformed options, and `sample` at the ends of its ranges.
- **Speed:** `check` took 3 to 4 s on 700,000 six-sided areas with half of them overloaded, and 12 s
  with ten million assign lines. Plans for ten million buildings took 3 to 6 s with two censuses
  overlaid, a state's outline of 262,000 corners over the areas, one compound of ten million, or a
  giver with 4,096 neighbors. With 32,768 neighbors, it took 22 s.
