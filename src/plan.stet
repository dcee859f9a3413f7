// Makes the assign lines that settle a map's miscounted buildings.
import parallel
import ./atlas { Atlas }
import ./district { Assignment, District }
import ./ledger { Ledger }
import ./settling { Reach, Settler }

// Returns the new lines, and adds them to the ledger.
pub fn make(map: District, index: Atlas, reach: Reach?, edit counts: Ledger) -> List<Assignment> {
  settle(Settler(map.areas, index, counts.outlines.tangles, reach), edit counts)
}

fn settle(settler: Settler, edit counts: Ledger) -> List<Assignment> {
  // Every choice is made first, so that all go by the workloads before the plan.
  choices = parallel.map(counts.first_miscounts, miscount => {
    if counts.has_line[miscount.building] {
      none
    } else {
      settler.area_for(miscount, counts.workloads)
    }
  })

  var lines = List<Assignment>()
  for position, choice in choices {
    area = choice else continue
    miscount = counts.first_miscounts[position]
    line = Assignment { building: miscount.building, at: miscount.at, area }
    counts.add(line)
    lines.push(line)
  }

  lines
}
