// Runs the checks on a district.
import ./atlas { Atlas }
import ./census
import ./district { District }
import ./findings { Findings }
import ./ledger { Ledger }

pub fn run(map: District, limit: Size) -> Findings {
  claim result.outlines.is_true_of(map.areas)
  claim result.has_counts(census.of(map, result.outlines.pairs), map.assignments)

  // All the neighbors that a transfer or an assignment could need are listed.
  claim result.has_neighbors(map.areas, :for_transfers(limit))
  claim map.assignments.is_empty() or result.has_neighbors(map.areas, :all)

  index = Atlas(map.areas)

  // Only assign lines need a ledger, which takes far more time and memory.
  if map.assignments.is_empty() {
    return Findings.by_outlines(map, index, :for_transfers(limit))
  }

  Ledger(map, index).into_findings()
}
