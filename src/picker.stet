// Chooses the compounds for a plan's transfers, a round at a time.
import parallel
import ./compounds { Compounds }
import ./district { Area }
import ./geometry { Point }
import ./ledger { Ledger }
import ./pool { Pool, Request }
import ./transfers { Transfer }

// The compounds for each of some transfers.
pub type Picks = List<Compounds>

pub type Picker {
  areas: [Area],
  sites: [Point],
  limit: Size,
  unassigned: List<List<Size>>,    // What each overloaded area could give, before the first round.
  pools: Map<Size, Pool> = Map(),  // Kept, since a large area may give in many rounds.
}

pub fn Picker.new(areas: [Area], sites: [Point], limit: Size, counts: Ledger) -> Picker {
  from areas, sites

  var unassigned = List.filled(areas.size, List<Size>())
  for building, holder in counts.holders {
    area = holder else continue
    if counts.found.workloads[area] > limit and not counts.has_line[building] {
      unassigned[area].push(building)
    }
  }

  Picker { areas, sites, limit, unassigned }
}

// Picks whole compounds, which have to be added to the ledger before the next round. A giver may
// use up room that a later one counted on, so they go in turn.
pub fn Picker.pick(edit self, moves: [Transfer], counts: Ledger) -> Picks {
  var round = Round(counts, @limit)
  for run in moves.chunks_by(move => move.giver) {
    round.add(run, @take_turn(run, round.rooms, counts))
  }

  take round.picks
}

// Picks the same on every core. That pays in the first round, which has most of the work, and has
// to build its pools anyway. Each giver guesses that it goes first, and a guess that still fits
// when its turn comes is just what it would pick then.
pub fn Picker.pick_in_parallel(edit self, moves: [Transfer], counts: Ledger) -> Picks {
  var round = Round(counts, @limit)
  runs = moves.chunks_by(move => move.giver)
  guesses = parallel.map(runs, run => {
    var pool = @pool_of(run[0].giver, counts)
    take_whole(edit pool, run, @areas, round.rooms)
  })

  for position, guess in take guesses {
    run = runs[position]
    chosen = if round.has_room(run, guess) { guess } else { @take_turn(run, round.rooms, counts) }
    round.add(run, chosen)
  }

  take round.picks
}

fn Picker.take_turn(edit self, run: [Transfer], rooms: [Int], counts: Ledger) -> Picks {
  giver = run[0].giver
  if not @pools.has(giver) { @pools[giver] = @pool_of(giver, counts) }
  take_whole(edit @pools[giver], run, @areas, rooms)
}

fn Picker.pool_of(self, giver: Size, counts: Ledger) -> Pool {
  left = @unassigned[giver].filter(building => not counts.has_line[building])
  Pool(Compounds.in_map_order(left, @sites))
}

// A run is one giver's transfers, and each has a different taker. An overloaded area's room is
// negative.
fn take_whole(edit pool: Pool, run: [Transfer], areas: [Area], rooms: [Int]) -> Picks {
  var excess = -rooms[run[0].giver]
  run.map(move => {
    if excess <= 0 { return Compounds() }

    request = Request { count: min(move.buildings, excess), room: rooms[move.taker] }
    taken = pool.take_nearest(areas[move.taker].outline, request)
    excess -= taken.building_count()
    taken
  })
}

// What has been picked so far in a round, and the room that it leaves each area.
type Round { rooms: List<Int>, picks: Picks = [] }

fn Round.new(counts: Ledger, limit: Size) -> Round {
  Round { rooms: counts.found.workloads.map(workload => limit - workload) }
}

fn Round.has_room(self, run: [Transfer], picks: Picks) -> Bool {
  for at, move in run {
    if picks[at].building_count() > @rooms[move.taker] { return false }
  }

  true
}

fn Round.add(edit self, run: [Transfer], take picks: Picks) {
  for at, move in run { @rooms[move.taker] -= picks[at].building_count() }
  @picks.append(picks)
}
