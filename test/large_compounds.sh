#!/bin/sh
# Makes plans for large maps that have compounds, with the built program.
set -e
export LC_ALL=C
. "$(dirname "$0")/common.sh"

# Plans for a map with this limit, and fails if that makes a bad assignment.
plan_and_check() {
  counted plan "$1" --limit "$2" > plan.txt 2> summary.txt
  cat "$1" plan.txt | counted check - --limit "$2" > report.txt
  tail -n 1 report.txt | diff - summary.txt
  if grep '^bad assignment' report.txt; then exit 1; fi
}

# Ten million buildings, with the first 20 of each area in compounds of four. There are enough
# lone ones to leave no transfer.
"$PROGRAM" sample --areas 100000 | awk '/^area/ { n = 0 }
  /^building/ && n < 20 { if (n++ % 4 == 0) at = $3; $3 = at; print > "flats.txt" } 1' > walled.txt
plan_and_check walled.txt 110
if grep '^  transfer' report.txt; then exit 1; fi
awk 'NR == FNR { area[$2] = $3; next }
  { taker = $2 in area ? area[$2] : "" }
  $3 in gate && gate[$3] != taker { print "split at " $3; exit 1 }
  { gate[$3] = taker }' plan.txt flats.txt

# A block of a million flats fits in none of 10,000 farms, so all their transfers are left.
awk 'BEGIN {
  print "area Bank 0,-100 0,0 2000000,0 2000000,-100"
  for (x = 0; x < 2000000; x += 200) {
    printf "area Farm%04d %d,0 %d,0 %d,100 %d,100\n", x / 200, x, x + 200, x + 200, x
  }
  for (i = 0; i < 1000000; i++) printf "building B%d 5,-5\n", i
}' > block.txt
plan_and_check block.txt 50
[ ! -s plan.txt ]
[ "$(grep -c '^  transfer: Farm.* could take 50 ' report.txt)" -eq 10000 ]
