// Chooses the compounds for a plan's transfers, a round at a time.
import parallel
import ./compounds { Compounds }
import ./district { Area }
import ./geometry { Point }
import ./ledger { Ledger }
import ./pool { Pool, Request }
import ./transfers { Transfer }

// The compounds for each of some transfers.
pub type Picks = List<Compounds>

pub type Picker {
  areas: [Area],
  sites: [Point],
  limit: Size,
  unassigned: List<List<Size>>,    // What each overloaded area could give, before the first round.
  pools: Map<Size, Pool> = Map(),  // Kept, since a large area may give in many rounds.
  is_first_round: Bool = true,
}

pub fn Picker.new(areas: [Area], sites: [Point], limit: Size, counts: Ledger) -> Picker {
  from areas, sites

  var unassigned = List.filled(areas.size, List<Size>())
  for building, holder in counts.holders {
    area = holder else continue
    if counts.found.workloads[area] > limit and not counts.has_line[building] {
      unassigned[area].push(building)
    }
  }

  Picker { areas, sites, limit, unassigned }
}

// Picks whole compounds, which have to be added to the ledger before the next round.
//
// A giver may use up room that a later one counted on, so they go in turn. To use every core on the
// first round, which has most of the work, each guesses that it goes first. A guess that still fits
// when its turn comes is just what the giver would pick then.
pub fn Picker.pick(edit self, moves: [Transfer], counts: Ledger) -> Picks {
  var rooms = counts.found.workloads.map(workload => @limit - workload), picks: Picks = []
  runs = moves.chunks_by(move => move.giver)
  guesses = parallel.map(runs, run => @guess(run, rooms))
  for position, guess in take guesses {
    run = runs[position]
    chosen = if guess is some(guessed) and fits(guessed, run, rooms) {
      guessed
    } else {
      @keep_pool(run[0].giver, counts)
      take_whole(edit @pools[run[0].giver], run, @areas, rooms)
    }

    for at, move in run { rooms[move.taker] -= chosen[at].building_count() }
    picks.append(chosen)
  }

  @is_first_round = false
  picks
}

fn Picker.guess(self, run: [Transfer], rooms: [Int]) -> Picks? {
  if not @is_first_round { return none }
  var pool = Pool(Compounds.of(@unassigned[run[0].giver], @sites))
  take_whole(edit pool, run, @areas, rooms)
}

fn Picker.keep_pool(edit self, giver: Size, counts: Ledger) {
  if @pools.has(giver) { return }
  @pools[giver] =
    Pool(Compounds.of(@unassigned[giver].filter(building => not counts.has_line[building]), @sites))
}

// A run is one giver's transfers, and each has a different taker. An overloaded area's room is
// negative.
fn take_whole(edit pool: Pool, run: [Transfer], areas: [Area], rooms: [Int]) -> Picks {
  var excess = -rooms[run[0].giver]
  run.map(move => {
    if excess <= 0 { return Compounds() }

    request = Request { count: min(move.buildings, excess), room: rooms[move.taker] }
    taken = pool.take_nearest(areas[move.taker].outline, request)
    excess -= taken.building_count()
    taken
  })
}

fn fits(picks: Picks, run: [Transfer], rooms: [Int]) -> Bool {
  for at, move in run {
    if picks[at].building_count() > rooms[move.taker] { return false }
  }

  true
}
