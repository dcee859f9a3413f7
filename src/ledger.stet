// Judges assign lines, and keeps track of which area each building is counted for.
import ./atlas { Atlas }
import ./boundaries { Boundaries, Pair }
import ./district { Assignment, District }
import ./findings { Findings }
import ./tally { Miscount }

pub type Ledger {
  pub readonly outlines: Boundaries,
  pub readonly workloads: List<Size>,
  pub readonly pinned: List<Size>,    // How many of each workload's buildings have an assign line.
  pub readonly holders: List<Size?>,  // For each building that's counted once, its area.
  pub readonly has_line: List<Bool>,
  pub readonly first_miscounts: List<Miscount>,  // By the outlines alone, in the buildings' order.
  neighbors: Set<(Size, Size)>,
  bad_assignments: List<Assignment> = [],
  good_assignments: Size = 0,
}

// Counts the map's buildings, with its assign lines.
pub fn Ledger.new(map: District, index: Atlas) -> Ledger {
  areas = map.areas[..]
  total = tally.count(areas, index, map.buildings)
  var holders = tally.find_claimants(areas, index, map.buildings)
  for miscount in total.miscounts { holders[miscount.building] = none }

  outlines = boundaries.check(areas, index, List.filled(areas.size, true))
  var ledger = Ledger {
    neighbors: neighbors_among(outlines.pairs),
    outlines,
    workloads: take total.workloads,
    pinned: List.filled(areas.size, 0),
    has_line: List.filled(holders.size, false),
    holders,
    first_miscounts: take total.miscounts,
  }

  for line in map.assignments { ledger.add(line) }

  ledger
}

fn neighbors_among(pairs: [Pair]) -> Set<(Size, Size)> {
  var neighbors = Set<(Size, Size)>()
  for pair in pairs {
    if pair.relation is :neighbors { neighbors.add((pair.first, pair.second)) }
  }

  neighbors
}

pub fn Ledger.add(edit self, line: Assignment) {
  require not @has_line[line.building]

  claimants = @claimants_of(line.building)
  if @allows(claimants, line.area) {
    for area in claimants { @workloads[area] -= 1 }

    @workloads[line.area] += 1
    @pinned[line.area] += 1
    @holders[line.building] = line.area
    @good_assignments += 1
  } else {
    for area in claimants { @pinned[area] += 1 }

    @bad_assignments.push(line)
  }

  @has_line[line.building] = true
}

// The areas that claim a building which has no assign line yet.
fn Ledger.claimants_of(self, building: Size) -> List<Size> {
  if @holders[building] is some(area) { return [area] }

  position = @first_miscounts.partition_point(miscount => miscount.building < building)
  @first_miscounts[position].claimants
}

fn Ledger.allows(self, claimants: [Size], area: Size) -> Bool {
  match claimants {
    [] => true
    [only] => only == area or @neighbors.has((only, area)) or @neighbors.has((area, only))
    else => claimants.has(area)
  }
}

pub fn Ledger.into_findings(take self) -> Findings {
  Findings {
    miscounts: @first_miscounts.filter(miscount => @holders[miscount.building] is none),
    outlines: take @outlines,
    workloads: take @workloads,
    pinned: take @pinned,
    bad_assignments: take @bad_assignments,
    good_assignments: @good_assignments,
  }
}
