// Runs the checks on a district.
import ./atlas { Atlas }
import ./boundaries { Boundaries, are_neighbors, lists_neighbors }
import ./census { Census }
import ./district { Assignment, District }
import ./ledger { Ledger }
import ./tally { Miscount }
import ./transfers

// A building with a good assignment is in that area's workload alone, and isn't a miscount.
pub data Findings {
  outlines: Boundaries,
  workloads: List<Size>,
  pinned: List<Size>,  // How many of each workload's buildings have an assign line.
  miscounts: List<Miscount>,  // In the buildings' order,
  bad_assignments: List<Assignment> = [],  // and so are these.
  good_assignments: Size = 0,
}

pub spec fn Findings.has_counts(self, facts: Census, lines: [Assignment]) -> Bool {
  facts.has_totals(lines, @workloads, @pinned)
    and facts.has_miscounts(lines, @miscounts)
    and facts.has_verdicts(lines, @bad_assignments, @good_assignments)
}

pub fn Findings.new(map: District, limit: Size) -> Findings {
  claim result.outlines.is_true_of(map.areas)
  claim result.has_counts(census.of(map, result.outlines.pairs), map.assignments)

  // All the neighbors that a transfer or an assignment could need are listed.
  claim every area in 0..map.areas.size {
    every other in 0..map.areas.size {
      if are_neighbors(map.areas, area, other)
          and (map.assignments.size > 0
            or result.workloads[area] > limit > result.workloads[other]) {
        lists_neighbors(result.outlines.pairs, area, other)
      }
    }
  }

  areas = map.areas[..]
  index = Atlas(areas)
  if not map.assignments.is_empty() { return Ledger(map, index).into_findings() }

  // Totals are enough here, and take far less time and memory than a ledger.
  total = tally.count(areas, index, map.buildings)
  pinned = List.filled(areas.size, Size(0))
  outlines = boundaries.check(areas, index, transfers.needs_neighbors(total.workloads, limit))
  proof census.starts_from_the_outlines(census.of(map, outlines.pairs), total.workloads, pinned)
  Findings { outlines, workloads: take total.workloads, pinned, miscounts: take total.miscounts }
}

pub fn Findings.problems(self, limit: Size) -> Int {
  @outlines.tangles.size
    + @outlines.pairs.count(pair => pair.relation is not :neighbors)
    + @bad_assignments.size
    + @miscounts.size
    + @workloads.count(workload => workload > limit)
}
