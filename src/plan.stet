// Makes the assign lines that settle a map's miscounted buildings, and carry out its transfers.
import ./atlas { Atlas }
import ./boundaries { lists_neighbors }
import ./compounds { Compound }
import ./district { Area, Assignment, District }
import ./geometry { Point }
import ./ledger { Ledger }
import ./nearest { Reach }
import ./picker { Picker, Picks }
import ./settling { Settler }
import ./transfers { Transfer }

// Whether one ledger is the other with these lines added, and all of them are good.
spec fn adds_good_lines(was: Ledger, now: Ledger, lines: [Assignment]) -> Bool {
  identical(now.census, was.census)
    and identical(now.found.outlines, was.found.outlines)
    and now.lines == was.lines + lines
    and every line in lines { was.census.is_good(line) }
}

// Returns the new lines, and adds them to the ledger.
pub fn make(
  map: District,
  index: Atlas,
  limit: Size,
  reach: Reach?,
  edit counts: Ledger,
) -> List<Assignment> {
  claim adds_good_lines(old counts, counts, result)

  var lines =
    settle(Settler(map.areas, index, counts.found.outlines.tangles, reach), limit, edit counts)
  lines.append(relieve(map.areas, map.buildings.sites(), limit, edit counts))
  lines
}

fn settle(settler: Settler, limit: Size, edit counts: Ledger) -> List<Assignment> {
  claim adds_good_lines(old counts, counts, result)

  // Every choice is made first, so that all go by the workloads before the plan.
  choices = settler.choose(counts, limit)
  var lines = List<Assignment>()
  for position, choice in choices {
    invariant adds_good_lines(old counts, counts, lines)
    invariant counts.found.miscounts == (old counts).found.miscounts

    area = choice else continue
    miscount = counts.found.miscounts[position]
    line = Assignment { building: miscount.building, at: miscount.at, area }
    counts.add(line)
    lines.push(line)
  }

  lines
}

// Whether every area that has gained buildings is within the limit.
spec fn overloads_nobody(was: Ledger, now: Ledger, limit: Size) -> Bool {
  now.found.workloads.size == was.found.workloads.size
    and every area, workload in now.found.workloads {
      workload <= max(was.found.workloads[area], limit)
    }
}

// Whole compounds can leave a giver with room, or still over the limit, so one round of transfers
// may call for another. They end once no transfer can be given a whole compound.
fn relieve(areas: [Area], sites: [Point], limit: Size, edit counts: Ledger) -> List<Assignment> {
  claim adds_good_lines(old counts, counts, result)
  claim overloads_nobody(old counts, counts, limit)

  var chooser = Picker(areas, sites, limit, counts), lines = List<Assignment>()
  var moves = suggested(counts, limit)
  var picks = chooser.pick_in_parallel(moves, counts)
  while picks.any(picked => picked.count() > 0) {
    carry_out(moves, picks, limit, edit counts, edit lines)
    moves = suggested(counts, limit)
    picks = chooser.pick(moves, counts)
  }

  lines
}

spec fn are_between_neighbors(moves: [Transfer], counts: Ledger) -> Bool {
  every move in moves {
    lists_neighbors(counts.found.outlines.pairs, move.giver, move.taker)
  }
}

// The transfers that `check` would suggest now.
fn suggested(counts: Ledger, limit: Size) -> List<Transfer> {
  claim are_between_neighbors(result, counts)

  found = counts.found
  transfers.suggest(found.workloads, found.pinned, found.outlines.pairs, limit)
}

// Whether a plan has only grown, and by just the good lines that the ledger has gained.
spec fn keeps_pace(was: Ledger, now: Ledger, before: [Assignment], after: [Assignment]) -> Bool {
  before.size <= after.size
    and after[..before.size] == before
    and adds_good_lines(was, now, after[before.size..])
}

fn carry_out(
  moves: [Transfer],
  picks: Picks,
  limit: Size,
  edit counts: Ledger,
  edit lines: List<Assignment>,
) {
  proved require are_between_neighbors(moves, counts)
  claim keeps_pace(old counts, counts, old lines, lines)
  claim overloads_nobody(old counts, counts, limit)

  for position, move in moves {
    invariant keeps_pace(old counts, counts, old lines, lines)
    invariant overloads_nobody(old counts, counts, limit)

    for index in 0..picks[position].count() {
      invariant overloads_nobody(old counts, counts, limit)

      hand_over(picks[position].get(index), move, limit, edit counts, edit lines)
    }
  }
}

// The search that picked the compound isn't proved, so this checks that the giver has it to give
// and is still overloaded, and that the taker has room.
fn hand_over(
  compound: Compound,
  move: Transfer,
  limit: Size,
  edit counts: Ledger,
  edit lines: List<Assignment>,
) {
  require counts.found.workloads[move.giver] > limit
  require counts.found.workloads[move.taker] + compound.size() <= limit
  proved require lists_neighbors(counts.found.outlines.pairs, move.giver, move.taker)
  claim keeps_pace(old counts, counts, old lines, lines)
  claim has_moved(old counts, counts, move, compound.size())

  for building in compound.buildings {
    if counts.holders[building] != move.giver {
      panic("a transfer moves only its giver's buildings")
    }

    line = Assignment { building, at: compound.at, area: move.taker }
    counts.add(line)
    lines.push(line)
  }
}

// Whether so many buildings have gone from the giver to the taker, and no other workload changed.
spec fn has_moved(was: Ledger, now: Ledger, move: Transfer, count: Int) -> Bool {
  now.found.workloads.size == was.found.workloads.size
    and every area, workload in now.found.workloads {
      workload == was.found.workloads[area] + transfers.shifted(move.giver, move.taker, count, area)
    }
}
