# Reviews

## 2027-01-08, of 8ba877e
**No bug found.** But some behavior that README.md or NOTES.md describes could hurt a user.

### For the owner to decide
Worst first. Each small map starts with these two areas, and "3 at 8,5" means three buildings on
that point.

    area Market 0,0 10,0 10,10 0,10
    area River 10,0 20,0 20,10 10,10

1. **`plan` still splits compounds, and doesn't say so.** The ticket asks for whole compounds. The
   program puts the limit, and leaving no transfer, ahead of that. Should it? If so, should it mark
   each split?
   - It happens where it needn't. Add 1 at 9,5, 3 at 8,5, 4 at 1,5 and 2 at 15,5. `plan --limit 5`
     gives River the lone building and two of the three flats, says "0 problems" and exits with 0.
     Giving River just the three flats would keep every rule.
   - It happens where it cures nothing. Add 3 at 9,5, 4 at 1,5 and 3 at 15,5. `plan --limit 4` gives
     River one flat, and Market is still overloaded.
   - It's common where room is short and lone buildings are few. This is `sample --areas 900`, with
     each area's buildings gathered into compounds of random sizes:

     | Buildings in a compound | Splits at limit 150 | At 110 | At 100 (about 460 transfers) |
     |-|-:|-:|-:|
     | 1 to 4 | 0 | 0 | 0 |
     | 1 to 12 | 0 | 23 | 68 |
     | 2 to 6 | 0 | 46 | 112 |
     | 6 to 12 | 0 | 101 | 240 |

2. **A plan can empty one area, and leave another overloaded that `check` found room for.** Add
   `area School 0,10 10,10 10,20 0,20`, `area Town 20,0 30,0 30,10 20,10`, 4 at 9,5, 3 at 2,9, 1 at
   5,15, and one at each of 21,5 to 26,5. `check --limit 4` finds room for all. `plan` gives River
   the four flats, and Market is then within the limit. It still gives School the other three, which
   leaves Market's worker none. Town's transfer gets nothing, as River is full, so Town keeps 6 and
   the exit code is 1. Sending the three to School, and two of Town's to River, would leave no
   problem and no split.
3. **A compound that doesn't fit is passed over for one at any distance.** Add 3 at 9,5, 1 at 1,1,
   1 at 0,5 and 3 at 15,5. `plan --limit 4` sends River's worker to 1,1, on Market's far side.
4. **The lists don't guard names from a spreadsheet.** `building =1+1 5,5` gives the row
   `Market,=1+1,5,5`, which a spreadsheet would take for a formula. That matters if others name the
   buildings.

Two more are as you've already decided. A file that's cut partway through a number can pass with
"0 problems". And without `--reach`, a plan assigns a home at 900000000,5 to River, and says the same.

### What was tried
All of this was on the built program.
- **Cases:** the 24 given ones, and test/plain_plan.py with 700 seeds in place of 60.
- **Geometry:** 4,000 maps made of triangular tiles, against a new model that compares sets of tiles.
  They had corners partway along a neighbor's edge, repeated corners, areas drawn twice, one district
  over another, buildings on borders, random assignments and coordinates near a billion.
- **Text:** 60 rewritings of one district gave the same report, plan and lists as its plain form.
  They had tabs, CR LF, byte order marks, a 6 MB comment, up to 130 files, and names that were long,
  Yoruba or began with a keyword. Repeated names and bad references were refused, the latter at the
  right line.
- **Files:** links, named and slow pipes, one file named twice, a full disk, and a plan piped into
  `lists` or appended to its own map. A file that was edited or emptied during a run was refused. One
  that was renamed over gave the whole old answer, or the whole new one.
- **Options:** the least and the greatest `--limit`, and the greatest `--reach`.
- **Speed,** on four cores: plans for ten million buildings in compounds took 1 to 2 s, and 4 to 5 s
  with all of them missed or nearly all claimed twice. They took 11 to 23 s with overloaded areas in
  a checkerboard, with 1,000 corners slipped to 0,0, or with homes far beyond a slanting border. A
  plan for 71 million took 12 s.
- **Two contrived maps were slow,** with only a million buildings each. Missed homes in the middle of
  a perfect ring of 100,000 corners took 30 s to plan, even with `--reach 10`. With 10,000 thin
  diagonal areas, `check` took 17 s and `plan` 30 s. Neither is like a real district.
