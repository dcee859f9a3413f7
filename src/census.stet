// What a map and its assign lines come to, going through the buildings one by one. None of this
// runs: it's what the ledger and the findings are proved to match.
import ./boundaries { Pair, lists_neighbors }
import ./claimants { claims, is_counted_once }
import ./district { Area, Assignment, District }
import ./geometry { Point }
import ./tally { Miscount }

// The pairs are those that transfers go by.
pub spec data Census { areas: List<Area>, points: List<Point>, pairs: List<Pair> }

pub spec fn of(map: District, pairs: [Pair]) -> Census {
  Census { areas: map.areas, points: map.buildings.points, pairs }
}

// The rule: by the outlines alone, the area claims the building, or none does, or just one does and
// is its neighbor.
pub spec fn Census.is_good(self, line: Assignment) -> Bool {
  opaque
  point = @points.get(line.building) else return false
  claims(@areas, line.area, point)
    or (every area in 0..@areas.size { not claims(@areas, area, point) })
    or (is_counted_once(@areas, point) and any area in 0..@areas.size {
      claims(@areas, area, point) and lists_neighbors(@pairs, area, line.area)
    })
}

pub spec fn line_for(lines: [Assignment], building: Int) -> Assignment? {
  last = try lines.last()
  if last.building == building { last } else { line_for(lines[..lines.size - 1], building) }
}

// The area that a good assignment gives the building to.
pub spec fn Census.assignee(self, lines: [Assignment], building: Int) -> Size? {
  line = try line_for(lines, building)
  if @is_good(line) { line.area } else { none }
}

pub spec fn Census.counts_for(self, lines: [Assignment], building: Int, area: Int) -> Bool {
  if @assignee(lines, building) is some(named) { return area == named }
  @points.get(building) is some(point) and claims(@areas, area, point)
}

// Whether the building is counted once, for this area, or else this is none.
pub spec fn Census.is_holder(self, lines: [Assignment], building: Int, holder: Size?) -> Bool {
  opaque
  point = @points.get(building) else return false
  some(area) =
    holder else return @assignee(lines, building) is none and not is_counted_once(@areas, point)

  area < @areas.size
    and @counts_for(lines, building, area)
    and (@assignee(lines, building) is not none or is_counted_once(@areas, point))
}

pub spec fn Census.counts_only_for(self, lines: [Assignment], building: Int, area: Int) -> Bool {
  every other in 0..@areas.size { @counts_for(lines, building, other) == (other == area) }
}

pub proof fn a_holder_is_the_only_one(
  census: Census,
  lines: [Assignment],
  building: Int,
  holder: Size?,
  area: Int,
) {
  require census.is_holder(lines, building, holder) and 0 <= area < census.areas.size

  claim (holder == area) == census.counts_only_for(lines, building, area)
}

// How many of the buildings before `end` count for the area.
pub spec fn Census.workload(self, lines: [Assignment], area: Int, end: Int) -> Int {
  if end <= 0 { return 0 }
  @workload(lines, area, end - 1) + Int(@counts_for(lines, end - 1, area))
}

// How many of those have an assign line, good or bad.
pub spec fn Census.pinned(self, lines: [Assignment], area: Int, end: Int) -> Int {
  claim 0 <= result <= @workload(lines, area, end)

  if end <= 0 { return 0 }
  @pinned(lines, area, end - 1)
    + Int(@counts_for(lines, end - 1, area) and line_for(lines, end - 1) is not none)
}

pub spec fn Census.has_totals(
  self,
  lines: [Assignment],
  workloads: [Size],
  pinned: [Size],
) -> Bool {
  workloads.size == @areas.size
    and pinned.size == @areas.size
    and every area, workload in workloads {
      workload == @workload(lines, area, @points.size)
        and pinned[area] == @pinned(lines, area, @points.size)
    }
}

// Whether the list has every building that isn't counted once, and no other, in order.
pub spec fn Census.has_miscounts(self, lines: [Assignment], listed: [Miscount]) -> Bool {
  (every miscount in listed {
    miscount.is_true_of(@areas, @points) and @assignee(lines, miscount.building) is none
  })
    and (every building, point in @points {
      is_counted_once(@areas, point)
        or @assignee(lines, building) is not none
        or listed.any(miscount => miscount.building == building)
    })
    and every at in 1..listed.size { listed[at - 1].building < listed[at].building }
}

pub spec fn Census.has_verdicts(self, lines: [Assignment], bad: [Assignment], good: Int) -> Bool {
  bad == lines.filter(line => not @is_good(line)) and good == lines.size - bad.size
}

// With no assign lines, the totals are the outlines' own.
pub proof fn starts_from_the_outlines(census: Census, workloads: [Size], pinned: [Size]) {
  require tally.are_workloads(workloads, census.areas, census.points)
  require pinned.size == workloads.size and every count in pinned { count == 0 }

  claim census.has_totals([], workloads, pinned)

  prove every area, workload in workloads {
    workload == census.workload([], area, census.points.size)
      and census.pinned([], area, census.points.size) == 0
  } by {
    no_line_changes_nothing(census, area, census.points.size)
  }
}

proof fn no_line_changes_nothing(census: Census, area: Int, end: Int) {
  require 0 <= end <= census.points.size
  decreases end

  claim census.pinned([], area, end) == 0
  claim census.workload([], area, end)
    == census.points[..end].count(point => claims(census.areas, area, point))

  if end > 0 { no_line_changes_nothing(census, area, end - 1) }
}

// A building's first line changes the totals by that building alone.
pub proof fn a_line_moves_one_building(
  census: Census,
  lines: [Assignment],
  line: Assignment,
  area: Int,
  end: Int,
) {
  spec counted = Int(line.building < end and census.counts_for(lines, line.building, area))
  spec counts = Int(line.building < end and census.counts_for(lines + [line], line.building, area))

  require line_for(lines, line.building) is none and end >= 0
  decreases end

  claim census.workload(lines + [line], area, end)
    == census.workload(lines, area, end) + counts - counted
  claim census.pinned(lines + [line], area, end) == census.pinned(lines, area, end) + counts

  if end > 0 {
    a_line_moves_one_building(census, lines, line, area, end - 1)
  }
}
