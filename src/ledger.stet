// Judges assign lines, and keeps track of which area each building is counted for.
import ./atlas { Atlas }
import ./boundaries { Pair, lists_neighbors }
import ./census { Census, line_for }
import ./claimants { are_claimants }
import ./district { Assignment, District }
import ./findings { Findings }
import ./tally { Miscount }

pub type Ledger {
  // A line is judged by its building's claimants, so the miscounts stay as the outlines alone give
  // them, until `into_findings`. All else is kept up to date.
  pub readonly found: Findings,
  pub readonly holders: List<Size?>,  // For each building that's counted once, its area.
  pub readonly has_line: List<Bool>,
  neighbors: Set<(Size, Size)>,
  pub readonly census: ProofOnly<Census>,
  pub readonly lines: ProofOnly<List<Assignment>> = proof_only([]),  // All that have been added.
}
  claim @census.pairs == @found.outlines.pairs
    and are_the_neighbors(@neighbors, @found.outlines.pairs)
  claim @census.has_miscounts([], @found.miscounts)
  claim @census.has_totals(@lines, @found.workloads, @found.pinned)
  claim @census.has_verdicts(@lines, @found.bad_assignments, @found.good_assignments)
  claim @holders.size == @census.points.size and @has_line.size == @holders.size
  claim every building, holder in @holders { @census.is_holder(@lines, building, holder) }
  claim every building, has_one in @has_line { has_one == (line_for(@lines, building) is not none) }

spec fn are_the_neighbors(neighbors: Set<(Size, Size)>, pairs: [Pair]) -> Bool {
  every key: (Size, Size) {
    neighbors.has(key) == any pair in pairs {
      pair.relation is :neighbors and (pair.first, pair.second) == key
    }
  }
}

// Counts the map's buildings, with its assign lines.
pub fn Ledger.new(map: District, index: Atlas) -> Ledger {
  proved require index.is_of(map.areas)
  claim result.is_of(map) and result.lines == map.assignments

  var ledger = Ledger.without_lines(map, index)
  for line in map.assignments { ledger.add(line) }

  ledger
}

pub spec fn Ledger.is_of(self, map: District) -> Bool {
  identical(@census, census.of(map, @found.outlines.pairs))
    and @found.outlines.is_true_of(map.areas)
    and @found.has_neighbors(map.areas, :all)
}

fn Ledger.without_lines(map: District, index: Atlas) -> Ledger {
  proved require index.is_of(map.areas)
  claim result.is_of(map) and result.lines == []

  areas = map.areas[..]
  found = Findings.by_outlines(map, index, :all)
  var holders = tally.find_claimants(areas, index, map.buildings)
  spec claimed = holders
  for at, miscount in found.miscounts {
    invariant holders.size == claimed.size and every building, holder in holders {
      if found.miscounts[..at].any(done => done.building == building) {
        holder is none
      } else {
        holder == claimed[building]
      }
    }

    holders[miscount.building] = none
  }

  spec facts = census.of(map, found.outlines.pairs)
  prove every miscount in found.miscounts { not claimants.is_counted_once(areas, miscount.at) } by {
    claimants.one_claimant(miscount.claimants, areas, miscount.at)
  }

  prove every building, holder in holders { facts.is_holder([], building, holder) }
  Ledger {
    census: proof_only(facts),
    neighbors: neighbors_among(found.outlines.pairs),
    has_line: List.filled(holders.size, false),
    holders,
    found,
  }
}

fn neighbors_among(pairs: [Pair]) -> Set<(Size, Size)> {
  claim are_the_neighbors(result, pairs)

  var neighbors = Set<(Size, Size)>()
  for at, pair in pairs {
    invariant are_the_neighbors(neighbors, pairs[..at])

    if pair.relation is :neighbors { neighbors.add((pair.first, pair.second)) }
  }

  neighbors
}

pub fn Ledger.add(edit self, line: Assignment) {
  require line.building < @has_line.size and not @has_line[line.building]
  claim @lines == old @lines + [line] and identical(@census, old @census)
  claim identical(@found.outlines, old @found.outlines) and @found.miscounts == old @found.miscounts
  claim if (old @holders)[line.building] is some(holder)
      and lists_neighbors(@found.outlines.pairs, holder, line.area) {
    @census.is_good(line) and every area, workload in @found.workloads {
      workload == (old @found.workloads)[area] + Int(area == line.area) - Int(area == holder)
    }
  }

  listed = @claimants_of(line.building)
  if @allows(line, listed) {
    add_to_each(edit @found.workloads, listed, -1)
    @found.workloads[line.area] += 1
    @found.pinned[line.area] += 1
    @holders[line.building] = line.area
    @found.good_assignments += 1
  } else {
    add_to_each(edit @found.pinned, listed, 1)
    @found.bad_assignments.push(line)
  }

  @has_line[line.building] = true
  prove every area, workload in @found.workloads {
    workload == @census.workload(@lines + [line], area, @holders.size)
      and @found.pinned[area] == @census.pinned(@lines + [line], area, @holders.size)
  } by {
    census.a_line_moves_one_building(@census, @lines, line, area, @holders.size)
  }

  @lines = proof_only(@lines + [line])
}

fn add_to_each(edit totals: [Size], areas: [Size], change: Int) {
  proved require areas.all_distinct(area => area)
  claim every area, total in totals {
    total == (old totals)[area] + if areas.has(area) { change } else { 0 }
  }

  for area in areas { totals[area] += change }
}

// The areas that claim a building which has no assign line yet.
fn Ledger.claimants_of(self, building: Size) -> List<Size> {
  proved require building < @has_line.size and not @has_line[building]
  claim are_claimants(result, @census.areas, @census.points[building])
  claim if @holders[building] is some(area) { result == [area] }

  if @holders[building] is some(area) { return [area] }

  prove @found.miscounts.is_partitioned(miscount => miscount.building < building)
  position = @found.miscounts.partition_point(miscount => miscount.building < building)
  @found.miscounts[position].claimants
}

// Whether a line is good, given its building's claimants.
fn Ledger.allows(self, line: Assignment, listed: [Size]) -> Bool {
  proved require @census.points.get(line.building) is some(point)
    and are_claimants(listed, @census.areas, point)
  claim result == @census.is_good(line)

  proof claimants.one_claimant(listed, @census.areas, @census.points[line.building])
  area = line.area
  match listed {
    [] => true
    [only] => only == area or @neighbors.has((only, area)) or @neighbors.has((area, only))
    else => listed.has(area)
  }
}

pub fn Ledger.into_findings(take self) -> Findings {
  claim result.has_counts(old @census, old @lines)
    and identical(result.outlines, old @found.outlines)

  miscounts = @miscounts_left()
  Findings { ..take @found, miscounts }
}

fn Ledger.miscounts_left(self) -> List<Miscount> {
  claim @census.has_miscounts(@lines, result)

  left = @found.miscounts.filter(miscount => @holders[miscount.building] is none)
  prove every miscount in left {
    miscount.is_true_of(@census.areas, @census.points)
      and @census.assignee(@lines, miscount.building) is none
  }

  prove every building, point in @census.points {
    if not claimants.is_counted_once(@census.areas, point)
        and @census.assignee(@lines, building) is none {
      left.any(miscount => miscount.building == building)
    }
  } by {
    prove @holders[building] is none
    prove @found.miscounts.any(miscount => miscount.building == building)
  }

  proof what_is_left_stays_in_order(@found.miscounts, @holders)
  left
}

proof fn what_is_left_stays_in_order(listed: [Miscount], holders: [Size?]) {
  require every miscount in listed { miscount.building < holders.size }
  require every at in 1..listed.size { listed[at - 1].building < listed[at].building }
  decreases listed.size

  spec left = listed.filter(miscount => holders[miscount.building] is none)
  claim every at in 1..left.size { left[at - 1].building < left[at].building }
  claim if left.last() is some(last) { last.building <= listed[listed.size - 1].building }

  if listed.size > 0 {
    what_is_left_stays_in_order(listed[..listed.size - 1], holders)
  }
}
