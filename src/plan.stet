// Makes the assign lines that settle a map's miscounted buildings, and carry out its transfers.
import parallel
import ./atlas { Atlas }
import ./boundaries { lists_neighbors }
import ./district { Area, Assignment, District }
import ./geometry { Point }
import ./ledger { Ledger }
import ./pool { Pool }
import ./settling { Reach, Settler }
import ./transfers { Transfer }

// Whether one ledger is the other with these lines added, and all of them are good.
spec fn adds_good_lines(was: Ledger, now: Ledger, lines: [Assignment]) -> Bool {
  identical(now.census, was.census)
    and identical(now.outlines, was.outlines)
    and now.lines == was.lines + lines
    and every line in lines { was.census.is_good(line) }
}

// Returns the new lines, and adds them to the ledger.
pub fn make(
  map: District,
  index: Atlas,
  limit: Size,
  reach: Reach?,
  edit counts: Ledger,
) -> List<Assignment> {
  claim adds_good_lines(old counts, counts, result)

  // It leaves no transfer to suggest.
  claim transfers.is_at_rest(counts.workloads, counts.pinned, counts.outlines.pairs, limit)

  var lines = settle(Settler(map.areas, index, counts.outlines.tangles, reach), edit counts)
  lines.append(relieve(map.areas, map.buildings.sites(), limit, edit counts))
  lines
}

fn settle(settler: Settler, edit counts: Ledger) -> List<Assignment> {
  claim adds_good_lines(old counts, counts, result)

  // Every choice is made first, so that all go by the workloads before the plan.
  choices = parallel.map(counts.first_miscounts, miscount => {
    if counts.has_line[miscount.building] {
      none
    } else {
      settler.area_for(miscount, counts.workloads)
    }
  })

  var lines = List<Assignment>()
  for position, choice in choices {
    invariant adds_good_lines(old counts, counts, lines)
    invariant counts.first_miscounts == (old counts).first_miscounts

    area = choice else continue
    miscount = counts.first_miscounts[position]
    line = Assignment { building: miscount.building, at: miscount.at, area }
    counts.add(line)
    lines.push(line)
  }

  lines
}

fn relieve(areas: [Area], sites: [Point], limit: Size, edit counts: Ledger) -> List<Assignment> {
  claim adds_good_lines(old counts, counts, result)
  claim transfers.is_at_rest(counts.workloads, counts.pinned, counts.outlines.pairs, limit)

  moves = transfers.suggest_unpinned(counts.workloads, counts.pinned, counts.outlines.pairs, limit)
  picks = pick_buildings(areas, sites, counts, moves)
  var lines = List<Assignment>()
  for position, move in moves {
    invariant adds_good_lines(old counts, counts, lines)
    invariant every area, workload in counts.workloads {
      workload == transfers.workload_after((old counts).workloads, moves[..position], area)
        and counts.pinned[area] >= (old counts).pinned[area]
    }

    lines.append(carry_out(move, picks[position], sites, edit counts))
  }

  lines
}

// The search that picked the buildings isn't proved, so this checks that the giver has them to
// give.
fn carry_out(
  move: Transfer,
  buildings: [Size],
  sites: [Point],
  edit counts: Ledger,
) -> List<Assignment> {
  require buildings.size == move.buildings
  proved require lists_neighbors(counts.outlines.pairs, move.giver, move.taker)
  claim adds_good_lines(old counts, counts, result)
  claim has_moved(old counts, counts, move, move.buildings)

  var lines = List<Assignment>()
  for building in buildings {
    if counts.holders[building] != move.giver {
      panic("a transfer moves only its giver's buildings")
    }

    line = Assignment { building, at: sites[building], area: move.taker }
    counts.add(line)
    lines.push(line)
  }

  lines
}

spec fn has_moved(was: Ledger, now: Ledger, move: Transfer, count: Int) -> Bool {
  now.workloads.size == was.workloads.size and every area, workload in now.workloads {
    workload == was.workloads[area] + transfers.shifted(move.giver, move.taker, count, area)
      and now.pinned[area] >= was.pinned[area]
  }
}

// Returns the buildings for each transfer.
fn pick_buildings(
  areas: [Area],
  sites: [Point],
  counts: Ledger,
  moves: [Transfer],
) -> List<List<Size>> {
  var is_giver = List.filled(areas.size, false), unassigned = List.filled(areas.size, List<Size>())
  for move in moves { is_giver[move.giver] = true }
  for building, holder in counts.holders {
    area = holder else continue
    if is_giver[area] and not counts.has_line[building] { unassigned[area].push(building) }
  }

  by_giver = parallel.map(moves.chunks_by(move => move.giver), run => {
    var pool = Pool(unassigned[run[0].giver], sites)
    run.map(move => pool.take_nearest(areas[move.taker].outline, move.buildings))
  })

  by_giver.flatten()
}
