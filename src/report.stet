// Words what the checks find in a district.
import cores
import parallel
import ./boundaries { Pair }
import ./census
import ./checks
import ./district { Area, Assignment, District }
import ./findings { Findings }
import ./tally { Miscount }
import ./tangles { Tangle }
import ./transfers { Transfer }
import ./relation

const lines_per_job = 512

// A line for each finding, which starts with its kind, and then a summary.
pub type Report { pub readonly text: Text = "", pub readonly problems: Int = 0 }

pub data Settings { limit: Size, lists_workloads: Bool = false }

pub fn Report.new(map: District, settings: Settings) -> Report {
  areas = map.areas[..]
  found = checks.run(map, settings.limit)
  outlines = found.outlines
  (overloads, mistakes) = take parallel.both_complete(
    () => {
      var section = Report {}
      moves =
        transfers.suggest_unpinned(found.workloads, found.pinned, outlines.pairs, settings.limit)
      section.list_overloads(map, found, moves, settings.limit)
      section
    },
    () => {
      var section = Report {}
      section.list_tangles(areas, outlines.tangles)
      section.list_overlaps(areas, outlines.pairs)
      section
    },
  )

  var report = mistakes
  report.list_buildings(map, found)
  report.append(overloads)
  if settings.lists_workloads { report.list_workloads(map, found) }
  report.append(Report.summary(map, found, settings.limit))
  report
}

// Numbers have no commas in them, which would make them look like points.
fn quantity(count: Int, noun: Str) -> Text {
  if count == 1 { "1 {noun}" } else { "{count} {noun}s" }
}

fn buildings(count: Int) -> Text { quantity(count, "building") }

fn Report.add_problem(edit self, line: Str) { @text.add("{line}\n") }

fn Report.append(edit self, later: Report) {
  @text.add(later.text)
  @problems += later.problems
}

fn Report.list_tangles(edit self, areas: [Area], tangles: [(Size, Tangle)]) {
  proved require boundaries.are_the_tangles(tangles, areas)

  for (area, tangle) in tangles {
    edges = "edge {tangle.first} meets its edge {tangle.second}"
    @add_problem("tangled: {areas[area].name} isn't compared with other areas, as its {edges}")
  }
}

fn Report.list_overlaps(edit self, areas: [Area], pairs: [Pair]) {
  proved require every pair in pairs { pair.is_true_of(areas) }
  proved require boundaries.has_every_overlap(pairs, areas)

  for pair in pairs {
    (first, second) = (areas[pair.first].name, areas[pair.second].name)
    match pair.relation {
      :apart | :neighbors => {}
      :crossing(edge) => @add_problem("crossing: {first} enters {second} on its edge {edge}")
      :first_inside => @add_problem("nested: {first} lies inside {second}")
      :second_inside => @add_problem("nested: {second} lies inside {first}")
      :same_ground => @add_problem("nested: {first} covers the same ground as {second}")
    }
  }
}

// Whether the workloads, the miscounts and the bad assignments are just those of the map.
spec fn has_the_counts(found: Findings, map: District) -> Bool {
  found.has_counts(census.of(map, found.outlines.pairs), map.assignments)
}

fn Report.list_buildings(edit self, map: District, found: Findings) {
  proved require has_the_counts(found, map)

  (bad, miscounts) = (found.bad_assignments[..], found.miscounts[..])

  // Each job takes a range of buildings, which is cut short by whichever list has more lines there.
  var cuts = bad.chunks(lines_per_job).map(lines => lines[0].building)
  cuts.append(miscounts.chunks(lines_per_job).map(lines => lines[0].building))
  cuts.push(map.names.size)
  starts = cuts.sorted().map(
    cut => (
      bad.partition_point(line => line.building < cut),
      miscounts.partition_point(line => line.building < cut),
    )
  )

  self = cores.fold(
    List.filled_by(starts.size - 1, job => (starts[job], starts[job + 1])),
    :in_order,
    replace(edit self, Report {}),
    ((start, end)) => Report.of_buildings(map, bad[start.0..end.0], miscounts[start.1..end.1]),
    (edit so_far, take section) => so_far.append(section),
  )
}

// Merges the two lists. A building that's in both has its bad assignment first.
fn Report.of_buildings(map: District, bad: [Assignment], miscounts: [Miscount]) -> Report {
  bad_names = map.names.look_up(bad.map(line => (line.building, line.at)))
  names = map.names.look_up(miscounts.map(miscount => (miscount.building, miscount.at)))
  var section = Report {}, next = 0
  for index, line in bad {
    while miscounts.get(next) is some(miscount) and miscount.building < line.building {
      section.add_miscount(map.areas, miscount, names[next])
      next += 1
    }

    area = map.areas[line.area].name
    section.add_problem("bad assignment: {bad_names[index]} at {line.at} can't go to {area}")
  }

  for index in next..miscounts.size {
    section.add_miscount(map.areas, miscounts[index], names[index])
  }

  section
}

fn Report.add_miscount(edit self, areas: [Area], miscount: Miscount, name: Str) {
  if miscount.claimants.is_empty() {
    @add_problem("never claimed: {name} at {miscount.at}")
  } else {
    names = miscount.claimants.map(area => areas[area].name[..]).join(", ")
    @add_problem("claimed twice: {name} at {miscount.at} by {names}")
  }
}

fn Report.list_overloads(
  edit self,
  map: District,
  found: Findings,
  moves: [Transfer],
  limit: Size,
) {
  proved require has_the_counts(found, map)

  // Whatever is suggested is between areas that share a length of border, and overloads nobody.
  proved require every move in moves {
    max(move.giver, move.taker) < map.areas.size
      and found.workloads[move.giver] > limit > found.workloads[move.taker]
      and relation.share_a_length(
        map.areas[min(move.giver, move.taker)].outline,
        map.areas[max(move.giver, move.taker)].outline,
      )
  }

  proved require transfers.keeps_to_limit(found.workloads, moves, limit)
  proved require transfers.leaves_pinned(found.workloads, found.pinned, moves)

  // "No room" is true: no plan of direct transfers between the map's neighbors does any better,
  // unless it moves a building that has an assign line.
  proved require every plan: List<Transfer> {
    if transfers.leaves_pinned(found.workloads, found.pinned, plan) and every move in plan {
      move.is_direct(found.workloads, limit)
        and boundaries.are_neighbors(map.areas, move.giver, move.taker)
    } {
      transfers.is_as_good(found.workloads, moves, plan, limit)
    }
  }

  proved require every at in 1..moves.size { moves[at - 1].giver <= moves[at].giver }

  var next = 0
  for area, workload in found.workloads {
    if workload <= limit { continue }
    name = map.areas[area].name
    var excess = workload - limit
    @add_problem("overloaded: {name} has {buildings(workload)}, {excess} over the limit of {limit}")
    while moves.get(next) is some(move) and move.giver == area {
      taker = map.areas[move.taker].name
      @text.add("  transfer: {taker} could take {buildings(move.buildings)} from {name}\n")
      excess -= move.buildings
      next += 1
    }

    if excess > 0 {
      @text.add("  no room: {name} would still have {buildings(excess)} too many\n")
    }
  }
}

fn Report.list_workloads(edit self, map: District, found: Findings) {
  proved require has_the_counts(found, map)

  for area, workload in found.workloads {
    @text.add("workload: {map.areas[area].name} has {buildings(workload)}\n")
  }
}

// A report's last line, by itself.
pub fn Report.summary(map: District, found: Findings, limit: Size) -> Report {
  areas = quantity(map.areas.size, "area")
  var counted =
    "{map.names.size - found.miscounts.size} of {buildings(map.names.size)} counted once"
  if found.good_assignments + found.bad_assignments.size > 0 {
    counted.add(", {found.good_assignments} assigned")
  }

  problems = found.problems(limit)
  Report { text: "summary: {areas}, {counted}, {quantity(problems, "problem")}\n", problems }
}
