#!/bin/sh
# Makes plans and lists for large maps, with the built program.
set -e
export LC_ALL=C
. "$(dirname "$0")/common.sh"

# Ten million buildings, and a plan of over 200,000 lines, which leaves nothing more to do.
"$PROGRAM" sample --areas 100000 > region.txt
counted plan region.txt --limit 110 > plan.txt 2> summary.txt
[ "$(wc -l < plan.txt)" -gt 200000 ]
counted check plan.txt region.txt --limit 110 --workloads > report.txt
tail -n 1 report.txt | diff - summary.txt
if grep -E '^bad assignment|^  transfer' report.txt; then exit 1; fi

# The lists have every building, and leave just the report's miscounts without an area.
counted lists region.txt plan.txt --limit 110 > lists.csv 2> listed.txt
diff summary.txt listed.txt
[ "$(tail -n +2 lists.csv | wc -l)" -eq "$(grep -c '^building' region.txt)" ]
awk '/^never claimed|^claimed twice/ { print "," $3 "," $5 }' report.txt > miscounts.csv
grep '^,' lists.csv | diff - miscounts.csv
awk '/^claimed twice/ { gsub(",", ""); for (i = 7; i <= NF; i++) disputed[$i]++ }
  /^workload/ && $4 > disputed[$2] { print $4 - disputed[$2], $2 }' report.txt > expected.txt
tail -n +2 lists.csv | cut -d , -f 1 | uniq -c | awk 'NF == 2 { print $1, $2 }' | diff - expected.txt

# A bank of 200,000 edges has 10,000 farms to its north. It has ten buildings across from each farm,
# which takes them, and a missed home lies beyond each farm and below the bank.
awk 'BEGIN {
  printf "area Bank 0,-100"
  for (x = 0; x <= 2000000; x += 10) printf " %d,0", x
  print " 2000000,-100"
  for (farm = 0; farm < 10000; farm++) {
    x = farm * 200
    printf "area Farm%04d %d,0 %d,0 %d,100 %d,100\n", farm, x, x + 200, x + 200, x
    for (i = 10; i >= 1; i--) printf "building B%d-%d %d,%d\n", farm, i, x + 100, -i
    printf "building N%d %d,5000\nbuilding S%d %d,-5000\n", farm, x + 200, farm, x
    printf "assign N%d Farm%04d\nassign S%d Bank\n", farm, farm, farm > "settled.txt"
    for (i = 1; i <= 10; i++) printf "assign B%d-%d Farm%04d\n", farm, i, farm > "moved.txt"
  }
}' > river.txt
counted plan river.txt --limit 11 > plan.txt 2> summary.txt
cat settled.txt moved.txt | diff - plan.txt
