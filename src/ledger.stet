// Judges assign lines, and keeps track of which area each building is counted for.
import ./atlas { Atlas }
import ./boundaries { Boundaries, Pair, are_neighbors, lists_neighbors }
import ./census { Census, line_for }
import ./claimants { are_claimants }
import ./district { Assignment, District }
import ./findings { Findings }
import ./tally { Miscount }

pub type Ledger {
  pub readonly outlines: Boundaries,
  pub readonly workloads: List<Size>,
  pub readonly pinned: List<Size>,    // How many of each workload's buildings have an assign line.
  pub readonly holders: List<Size?>,  // For each building that's counted once, its area.
  pub readonly has_line: List<Bool>,
  pub readonly first_miscounts: List<Miscount>,  // By the outlines alone, in the buildings' order.
  neighbors: Set<(Size, Size)>,
  bad_assignments: List<Assignment> = [],
  good_assignments: Size = 0,
  pub readonly census: ProofOnly<Census>,
  pub readonly lines: ProofOnly<List<Assignment>> = proof_only([]),  // All that have been added.
}
  claim @census.pairs == @outlines.pairs and has_neighbors(@neighbors, @outlines.pairs)
  claim @census.has_miscounts([], @first_miscounts)
  claim @census.has_totals(@lines, @workloads, @pinned)
  claim @census.has_verdicts(@lines, @bad_assignments, @good_assignments)
  claim @holders.size == @census.points.size and @has_line.size == @holders.size
  claim every building, holder in @holders { @census.is_holder(@lines, building, holder) }
  claim every building, has_one in @has_line { has_one == (line_for(@lines, building) is not none) }

spec fn has_neighbors(neighbors: Set<(Size, Size)>, pairs: [Pair]) -> Bool {
  every key: (Size, Size) {
    neighbors.has(key) == any pair in pairs {
      pair.relation is :neighbors and (pair.first, pair.second) == key
    }
  }
}

// Counts the map's buildings, with its assign lines.
pub fn Ledger.new(map: District, index: Atlas) -> Ledger {
  proved require index.is_of(map.areas)
  claim result.is_of(map) and result.lines == map.assignments

  var ledger = Ledger.by_outlines(map, index)
  for line in map.assignments { ledger.add(line) }

  ledger
}

pub spec fn Ledger.is_of(self, map: District) -> Bool {
  identical(@census, census.of(map, @outlines.pairs))
    and @outlines.is_true_of(map.areas)
    and every area in 0..map.areas.size {
      every other in 0..map.areas.size {
        if are_neighbors(map.areas, area, other) { lists_neighbors(@outlines.pairs, area, other) }
      }
    }
}

fn Ledger.by_outlines(map: District, index: Atlas) -> Ledger {
  proved require index.is_of(map.areas)
  claim result.is_of(map) and result.lines == []

  areas = map.areas[..]
  total = tally.count(areas, index, map.buildings)
  var holders = tally.find_claimants(areas, index, map.buildings)
  spec claimed = holders
  for at, miscount in total.miscounts {
    invariant holders.size == claimed.size and every building, holder in holders {
      if total.miscounts[..at].any(done => done.building == building) {
        holder is none
      } else {
        holder == claimed[building]
      }
    }

    holders[miscount.building] = none
  }

  outlines = boundaries.check(areas, index, List.filled(areas.size, true))
  pinned = List.filled(areas.size, Size(0))
  spec facts = census.of(map, outlines.pairs)
  proof census.starts_from_the_outlines(facts, total.workloads, pinned)
  prove every miscount in total.miscounts { not claimants.is_counted_once(areas, miscount.at) } by {
    claimants.one_claimant(miscount.claimants, areas, miscount.at)
  }

  prove every building, holder in holders { facts.is_holder([], building, holder) }
  Ledger {
    census: proof_only(facts),
    neighbors: neighbors_among(outlines.pairs),
    outlines,
    workloads: take total.workloads,
    pinned,
    has_line: List.filled(holders.size, false),
    holders,
    first_miscounts: take total.miscounts,
  }
}

fn neighbors_among(pairs: [Pair]) -> Set<(Size, Size)> {
  claim has_neighbors(result, pairs)

  var neighbors = Set<(Size, Size)>()
  for at, pair in pairs {
    invariant has_neighbors(neighbors, pairs[..at])

    if pair.relation is :neighbors { neighbors.add((pair.first, pair.second)) }
  }

  neighbors
}

pub fn Ledger.add(edit self, line: Assignment) {
  require line.building < @has_line.size and not @has_line[line.building]
  claim @lines == old @lines + [line] and identical(@census, old @census)
  claim identical(@outlines, old @outlines) and @first_miscounts == old @first_miscounts
  claim every area, count in @pinned { count >= (old @pinned)[area] }
  claim if (old @holders)[line.building] is some(holder)
      and lists_neighbors(@outlines.pairs, holder, line.area) {
    @census.is_good(line) and every area, workload in @workloads {
      workload == (old @workloads)[area] + Int(area == line.area) - Int(area == holder)
    }
  }

  listed = @claimants_of(line.building)
  if @allows(line, listed) {
    add_to_each(edit @workloads, listed, -1)
    @workloads[line.area] += 1
    @pinned[line.area] += 1
    @holders[line.building] = line.area
    @good_assignments += 1
  } else {
    add_to_each(edit @pinned, listed, 1)
    @bad_assignments.push(line)
  }

  @has_line[line.building] = true
  prove every area, workload in @workloads {
    workload == @census.workload(@lines + [line], area, @holders.size)
      and @pinned[area] == @census.pinned(@lines + [line], area, @holders.size)
  } by {
    census.a_line_moves_one_building(@census, @lines, line, area, @holders.size)
  }

  @lines = proof_only(@lines + [line])
}

fn add_to_each(edit totals: [Size], areas: [Size], change: Int) {
  proved require areas.all_distinct(area => area)
  claim every area, total in totals {
    total == (old totals)[area] + if areas.has(area) { change } else { 0 }
  }

  for area in areas { totals[area] += change }
}

// The areas that claim a building which has no assign line yet.
fn Ledger.claimants_of(self, building: Size) -> List<Size> {
  proved require building < @has_line.size and not @has_line[building]
  claim are_claimants(result, @census.areas, @census.points[building])
  claim if @holders[building] is some(area) { result == [area] }

  if @holders[building] is some(area) { return [area] }

  prove @first_miscounts.is_partitioned(miscount => miscount.building < building)
  position = @first_miscounts.partition_point(miscount => miscount.building < building)
  @first_miscounts[position].claimants
}

// Whether a line is good, given its building's claimants.
fn Ledger.allows(self, line: Assignment, listed: [Size]) -> Bool {
  proved require @census.points.get(line.building) is some(point)
    and are_claimants(listed, @census.areas, point)
  claim result == @census.is_good(line)

  proof claimants.one_claimant(listed, @census.areas, @census.points[line.building])
  area = line.area
  match listed {
    [] => true
    [only] => only == area or @neighbors.has((only, area)) or @neighbors.has((area, only))
    else => listed.has(area)
  }
}

pub fn Ledger.into_findings(take self) -> Findings {
  claim result.has_counts(old @census, old @lines) and identical(result.outlines, old @outlines)

  Findings {
    miscounts: @miscounts(),
    outlines: take @outlines,
    workloads: take @workloads,
    pinned: take @pinned,
    bad_assignments: take @bad_assignments,
    good_assignments: @good_assignments,
  }
}

fn Ledger.miscounts(self) -> List<Miscount> {
  claim @census.has_miscounts(@lines, result)

  left = @first_miscounts.filter(miscount => @holders[miscount.building] is none)
  prove every miscount in left {
    miscount.is_true_of(@census.areas, @census.points)
      and @census.assignee(@lines, miscount.building) is none
  }

  prove every building, point in @census.points {
    if not claimants.is_counted_once(@census.areas, point)
        and @census.assignee(@lines, building) is none {
      left.any(miscount => miscount.building == building)
    }
  } by {
    prove @holders[building] is none
    prove @first_miscounts.any(miscount => miscount.building == building)
  }

  proof what_is_left_stays_in_order(@first_miscounts, @holders)
  left
}

proof fn what_is_left_stays_in_order(listed: [Miscount], holders: [Size?]) {
  require every miscount in listed { miscount.building < holders.size }
  require every at in 1..listed.size { listed[at - 1].building < listed[at].building }
  decreases listed.size

  spec left = listed.filter(miscount => holders[miscount.building] is none)
  claim every at in 1..left.size { left[at - 1].building < left[at].building }
  claim if left.last() is some(last) { last.building <= listed[listed.size - 1].building }

  if listed.size > 0 {
    what_is_left_stays_in_order(listed[..listed.size - 1], holders)
  }
}
