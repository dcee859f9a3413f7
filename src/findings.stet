// Runs the checks on a district.
import ./atlas { Atlas }
import ./boundaries { Boundaries }
import ./district { Assignment, District }
import ./ledger { Ledger }
import ./tally { Miscount }
import ./transfers

// A building with a good assignment is in that area's workload alone, and isn't a miscount.
pub data Findings {
  outlines: Boundaries,
  workloads: List<Size>,
  pinned: List<Size>,  // How many of each workload's buildings have an assign line.
  miscounts: List<Miscount>,  // In the buildings' order,
  bad_assignments: List<Assignment> = [],  // and so are these.
  good_assignments: Size = 0,
}

pub fn Findings.new(map: District, limit: Size) -> Findings {
  areas = map.areas[..]
  index = Atlas(areas)
  if not map.assignments.is_empty() { return Ledger(map, index).into_findings() }

  // Totals are enough here, and take far less time and memory than a ledger.
  total = tally.count(areas, index, map.buildings)
  Findings {
    outlines: boundaries.check(areas, index, transfers.needs_neighbors(total.workloads, limit)),
    workloads: take total.workloads,
    pinned: List.filled(areas.size, 0),
    miscounts: take total.miscounts,
  }
}

pub fn Findings.problems(self, limit: Size) -> Int {
  @outlines.tangles.size
    + @outlines.pairs.count(pair => pair.relation is not :neighbors)
    + @bad_assignments.size
    + @miscounts.size
    + @workloads.count(workload => workload > limit)
}
