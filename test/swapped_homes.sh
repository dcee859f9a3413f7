#!/bin/sh
# Plans for ten million homes that were exported with x and y swapped, which puts them about 700 km
# off a district that's turned by 45°.
set -e
export LC_ALL=C
. "$(dirname "$0")/common.sh"

awk 'function at(u, v) { return (50000000 + u - v) "," (100000000 + u + v) }
BEGIN {
  s = 70000
  for (u = 0; u < 50 * s; u += s) for (v = 0; v < 50 * s; v += s) {
    printf "area E%d", ++n
    for (k = 0; k < s; k += 700) printf " %s", at(u + k, v)
    for (k = 0; k < s; k += 700) printf " %s", at(u + s, v + k)
    for (k = s; k > 0; k -= 700) printf " %s", at(u + k, v + s)
    for (k = s; k > 0; k -= 700) printf " %s", at(u, v + k)
    print ""
  }
  for (b = 0; b < 10000000; b++) {
    u = int(rand() * 50 * s)
    v = int(rand() * 50 * s)
    printf "building B%d %d,%d\n", b, 100000000 + u + v, 50000000 + u - v
  }
}' > map.txt

counted plan map.txt --reach 10000 > plan.txt 2> summary.txt
[ ! -s plan.txt ]
grep -q ' 0 of 10000000 buildings counted once, 10000000 problems$' summary.txt

# With no reach, they overload the 50 areas on the side that faces them.
counted plan map.txt > plan.txt 2> summary.txt
[ "$(wc -l < plan.txt)" -eq 10000000 ]
grep -q ' 10000000 assigned, 50 problems$' summary.txt
