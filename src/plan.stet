// Makes the assign lines that settle a map's miscounted buildings, and carry out its transfers.
import parallel
import ./atlas { Atlas }
import ./district { Area, Assignment, District }
import ./geometry { Point }
import ./ledger { Ledger }
import ./pool { Pool }
import ./settling { Reach, Settler }
import ./transfers { Transfer }

// Returns the new lines, and adds them to the ledger.
pub fn make(
  map: District,
  index: Atlas,
  limit: Size,
  reach: Reach?,
  edit counts: Ledger,
) -> List<Assignment> {
  var lines = settle(Settler(map.areas, index, counts.outlines.tangles, reach), edit counts)
  lines.append(relieve(map.areas, map.buildings.sites(), limit, edit counts))
  lines
}

fn settle(settler: Settler, edit counts: Ledger) -> List<Assignment> {
  // Every choice is made first, so that all go by the workloads before the plan.
  choices = parallel.map(counts.first_miscounts, miscount => {
    if counts.has_line[miscount.building] {
      none
    } else {
      settler.area_for(miscount, counts.workloads)
    }
  })

  var lines = List<Assignment>()
  for position, choice in choices {
    area = choice else continue
    miscount = counts.first_miscounts[position]
    line = Assignment { building: miscount.building, at: miscount.at, area }
    counts.add(line)
    lines.push(line)
  }

  lines
}

fn relieve(areas: [Area], sites: [Point], limit: Size, edit counts: Ledger) -> List<Assignment> {
  moves = transfers.suggest_unpinned(counts.workloads, counts.pinned, counts.outlines.pairs, limit)
  picks = pick_buildings(areas, sites, counts, moves)
  var lines = List<Assignment>()
  for position, move in moves {
    for building in picks[position] {
      line = Assignment { building, at: sites[building], area: move.taker }
      counts.add(line)
      lines.push(line)
    }
  }

  lines
}

// Returns the buildings for each transfer.
fn pick_buildings(
  areas: [Area],
  sites: [Point],
  counts: Ledger,
  moves: [Transfer],
) -> List<List<Size>> {
  var is_giver = List.filled(areas.size, false), unassigned = List.filled(areas.size, List<Size>())
  for move in moves { is_giver[move.giver] = true }
  for building, holder in counts.holders {
    area = holder else continue
    if is_giver[area] and not counts.has_line[building] { unassigned[area].push(building) }
  }

  by_giver = parallel.map(moves.chunks_by(move => move.giver), run => {
    var pool = Pool(unassigned[run[0].giver], sites)
    run.map(move => pool.take_nearest(areas[move.taker].outline, move.buildings))
  })

  by_giver.flatten()
}
