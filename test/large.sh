#!/bin/sh
# Runs the built program on large maps whose answers are known.
set -e

# A state's worth of areas, with no mistakes in them.
"$PROGRAM" sample --areas 20000 --mistakes 0 > state.txt
count=$(grep -c '^building' state.txt)
"$PROGRAM" check state.txt > report.txt
echo "summary: 20000 areas, $count of $count buildings counted once, 0 problems" | diff - report.txt

# A river bank of 200,000 edges, with 10,000 small areas across from it and buildings between.
awk 'function bend(i) { return i * 10 "," i % 2 * 5 }
BEGIN {
  n = 200000
  printf "area Bank 0,-100"
  for (i = 0; i <= n; i++) printf " %s", bend(i)
  print " " n * 10 ",-100"
  for (start = 0; start < n; start += 20) {
    printf "area Farm%d %d,100", start, start * 10
    for (i = start; i <= start + 20; i++) printf " %s", bend(i)
    print " " (start + 20) * 10 ",100"
  }
  for (i = 0; i < n; i += 10) print "building B" i " " bend(i)
}' > river.txt
"$PROGRAM" check river.txt --limit 20000 > report.txt
echo "summary: 10001 areas, 20000 of 20000 buildings counted once, 0 problems" | diff - report.txt

# A faulty map has the same findings however its lines are ordered, spaced, ended and delivered.
findings() { "$PROGRAM" check "$@" --workloads | sort; }
"$PROGRAM" sample --areas 8000 --mistakes 20 > faulty.txt
findings faulty.txt > expected.txt
grep -q '^never claimed' expected.txt
grep '^area' faulty.txt > areas.txt
grep '^building' faulty.txt | awk '{ print rand() "\t" $0 }' | sort | cut -f 2 > buildings.txt
findings areas.txt buildings.txt | diff - expected.txt
findings - areas.txt < buildings.txt | diff - expected.txt
tr ' ' '\t' < faulty.txt | findings - | diff - expected.txt
awk '{ print $0 "\r" }' faulty.txt | findings - | diff - expected.txt

# A name that comes again, many pages later.
echo "building EA0001-1 0,0" >> faulty.txt
"$PROGRAM" check faulty.txt 2>&1 | grep -qx "counted: two buildings are named EA0001-1"
