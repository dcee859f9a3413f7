// What the checks find in a district.
import ./atlas { Atlas }
import ./boundaries { Boundaries, are_neighbors, lists_neighbors }
import ./census { Census }
import ./district { Area, Assignment, District }
import ./tally { Miscount }
import ./transfers

// A building with a good assignment is in that area's workload alone, and isn't a miscount.
pub data Findings {
  outlines: Boundaries,
  workloads: List<Size>,
  pinned: List<Size>,  // How many of each workload's buildings have an assign line.
  miscounts: List<Miscount>,  // In the buildings' order,
  bad_assignments: List<Assignment> = [],  // and so are these.
  good_assignments: Size = 0,
}

pub spec fn Findings.has_counts(self, facts: Census, lines: [Assignment]) -> Bool {
  facts.has_totals(lines, @workloads, @pinned)
    and facts.has_miscounts(lines, @miscounts)
    and facts.has_verdicts(lines, @bad_assignments, @good_assignments)
}

// Finding neighbors takes time, so a check may ask for just those that a transfer could be between.
pub type Neighbors = all | for_transfers(limit: Size)

pub spec fn Findings.has_neighbors(self, areas: [Area], wanted: Neighbors) -> Bool {
  every area in 0..areas.size {
    every other in 0..areas.size {
      if are_neighbors(areas, area, other) and @wants(wanted, area, other) {
        lists_neighbors(@outlines.pairs, area, other)
      }
    }
  }
}

spec fn Findings.wants(self, wanted: Neighbors, giver: Int, taker: Int) -> Bool {
  :for_transfers(limit) = wanted else return true
  @workloads.get(giver) is some(over)
    and @workloads.get(taker) is some(under)
    and over > limit > under
}

// Checks a map as if it had no assign lines.
pub fn Findings.by_outlines(map: District, index: Atlas, wanted: Neighbors) -> Findings {
  proved require index.is_of(map.areas)
  claim result.outlines.is_true_of(map.areas) and result.has_neighbors(map.areas, wanted)
  claim result.has_counts(census.of(map, result.outlines.pairs), [])

  areas = map.areas[..]
  total = tally.count(areas, index, map.buildings)
  wants_neighbors = match wanted {
    :all => List.filled(areas.size, true)
    :for_transfers(limit) => transfers.needs_neighbors(total.workloads, limit)
  }

  outlines = boundaries.check(areas, index, wants_neighbors)
  pinned = List.filled(areas.size, Size(0))
  proof census.starts_from_the_outlines(census.of(map, outlines.pairs), total.workloads, pinned)
  Findings { outlines, workloads: take total.workloads, pinned, miscounts: take total.miscounts }
}

pub fn Findings.problems(self, limit: Size) -> Int {
  @outlines.tangles.size
    + @outlines.pairs.count(pair => pair.relation is not :neighbors)
    + @bad_assignments.size
    + @miscounts.size
    + @workloads.count(workload => workload > limit)
}
