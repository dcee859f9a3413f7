// Words what the checks find in a district.
import cores
import parallel
import ./boundaries { Pair }
import ./census
import ./district { Area, Assignment, District }
import ./findings { Findings }
import ./tally { Miscount }
import ./tangles { Tangle }
import ./transfers { Transfer }
import ./relation

const lines_per_job = 512

pub data Settings { limit: Size, lists_workloads: Bool = false }

// A line for each finding, which starts with its kind, and then a summary.
pub fn of(map: District, found: Findings, settings: Settings) -> Text {
  proved require found.outlines.is_true_of(map.areas) and has_the_counts(found, map)
  proved require found.has_neighbors(map.areas, :for_transfers(settings.limit))

  outlines = found.outlines
  limit = settings.limit
  (overloads, mistakes) = take parallel.both_complete(
    () => {
      moves = transfers.suggest(found.workloads, found.pinned, outlines.pairs, limit)
      overload_lines(map, found, moves, limit)
    },
    () => {
      var text = ""
      add_tangles(map.areas, outlines.tangles, edit text)
      add_overlaps(map.areas, outlines.pairs, edit text)
      text
    },
  )

  var text = mistakes
  add_buildings(map, found, edit text)
  text.add(overloads)
  if settings.lists_workloads { add_workloads(map, found, edit text) }
  text.add("{summary(map, found, limit)}\n")
  text
}

// Numbers have no commas in them, which would make them look like points.
fn quantity(count: Int, noun: Str) -> Text {
  if count == 1 { "1 {noun}" } else { "{count} {noun}s" }
}

fn buildings(count: Int) -> Text { quantity(count, "building") }

fn add_tangles(areas: [Area], tangles: [(Size, Tangle)], edit text: Text) {
  proved require boundaries.are_the_tangles(tangles, areas)

  for (area, tangle) in tangles {
    edges = "edge {tangle.first} meets its edge {tangle.second}"
    text.add("tangled: {areas[area].name} isn't compared with other areas, as its {edges}\n")
  }
}

fn add_overlaps(areas: [Area], pairs: [Pair], edit text: Text) {
  proved require every pair in pairs { pair.is_true_of(areas) }
  proved require boundaries.has_every_overlap(pairs, areas)

  for pair in pairs {
    (first, second) = (areas[pair.first].name, areas[pair.second].name)
    match pair.relation {
      :apart | :neighbors => {}
      :crossing(edge) => text.add("crossing: {first} enters {second} on its edge {edge}\n")
      :first_inside => text.add("nested: {first} lies inside {second}\n")
      :second_inside => text.add("nested: {second} lies inside {first}\n")
      :same_ground => text.add("nested: {first} covers the same ground as {second}\n")
    }
  }
}

// Whether the workloads, the miscounts and the bad assignments are just those of the map.
spec fn has_the_counts(found: Findings, map: District) -> Bool {
  found.has_counts(census.of(map, found.outlines.pairs), map.assignments)
}

fn add_buildings(map: District, found: Findings, edit text: Text) {
  proved require has_the_counts(found, map)

  (bad, miscounts) = (found.bad_assignments[..], found.miscounts[..])

  // Each job takes a range of buildings, which is cut short by whichever list has more lines there.
  var cuts = bad.chunks(lines_per_job).map(lines => lines[0].building)
  cuts.append(miscounts.chunks(lines_per_job).map(lines => lines[0].building))
  cuts.push(map.names.size)
  starts = cuts.sorted().map(
    cut => (
      bad.partition_point(line => line.building < cut),
      miscounts.partition_point(line => line.building < cut),
    )
  )

  text = cores.fold(
    List.filled_by(starts.size - 1, job => (starts[job], starts[job + 1])),
    :in_order,
    replace(edit text, ""),
    ((start, end)) => merged_lines(map, bad[start.0..end.0], miscounts[start.1..end.1]),
    (edit so_far, take section) => so_far.add(section),
  )
}

// Merges the two lists. A building that's in both has its bad assignment first.
fn merged_lines(map: District, bad: [Assignment], miscounts: [Miscount]) -> Text {
  bad_names = map.names.look_up(bad.map(line => (line.building, line.at)))
  names = map.names.look_up(miscounts.map(miscount => (miscount.building, miscount.at)))
  var text = "", next = 0
  for index, line in bad {
    while miscounts.get(next) is some(miscount) and miscount.building < line.building {
      add_miscount(map.areas, miscount, names[next], edit text)
      next += 1
    }

    area = map.areas[line.area].name
    text.add("bad assignment: {bad_names[index]} at {line.at} can't go to {area}\n")
  }

  for index in next..miscounts.size {
    add_miscount(map.areas, miscounts[index], names[index], edit text)
  }

  text
}

fn add_miscount(areas: [Area], miscount: Miscount, name: Str, edit text: Text) {
  if miscount.claimants.is_empty() {
    text.add("never claimed: {name} at {miscount.at}\n")
  } else {
    names = miscount.claimants.map(area => areas[area].name[..]).join(", ")
    text.add("claimed twice: {name} at {miscount.at} by {names}\n")
  }
}

fn overload_lines(map: District, found: Findings, moves: [Transfer], limit: Size) -> Text {
  proved require has_the_counts(found, map)

  // Whatever is suggested is between areas that share a length of border, and overloads nobody.
  proved require every move in moves {
    max(move.giver, move.taker) < map.areas.size
      and found.workloads[move.giver] > limit > found.workloads[move.taker]
      and relation.share_a_length(
        map.areas[min(move.giver, move.taker)].outline,
        map.areas[max(move.giver, move.taker)].outline,
      )
  }

  proved require transfers.keeps_to_limit(found.workloads, moves, limit)
  proved require transfers.leaves_pinned(found.workloads, found.pinned, moves)

  // "No room" is true: no other direct transfers between the map's neighbors do any better,
  // unless they move a building that has an assign line.
  proved require every alternative: List<Transfer> {
    if transfers.leaves_pinned(found.workloads, found.pinned, alternative)
        and every move in alternative {
          move.is_direct(found.workloads, limit)
            and boundaries.are_neighbors(map.areas, move.giver, move.taker)
        } {
      transfers.is_as_good(found.workloads, moves, alternative, limit)
    }
  }

  proved require every at in 1..moves.size { moves[at - 1].giver <= moves[at].giver }

  var text = "", next = 0
  for area, workload in found.workloads {
    if workload <= limit { continue }
    name = map.areas[area].name
    var excess = workload - limit
    text.add("overloaded: {name} has {buildings(workload)}, {excess} over the limit of {limit}\n")
    while moves.get(next) is some(move) and move.giver == area {
      taker = map.areas[move.taker].name
      text.add("  transfer: {taker} could take {buildings(move.buildings)} from {name}\n")
      excess -= move.buildings
      next += 1
    }

    if excess > 0 {
      text.add("  no room: {name} would still have {buildings(excess)} too many\n")
    }
  }

  text
}

fn add_workloads(map: District, found: Findings, edit text: Text) {
  proved require has_the_counts(found, map)

  for area, workload in found.workloads {
    text.add("workload: {map.areas[area].name} has {buildings(workload)}\n")
  }
}

// A report's last line, with no line break.
pub fn summary(map: District, found: Findings, limit: Size) -> Text {
  areas = quantity(map.areas.size, "area")
  var counted =
    "{map.names.size - found.miscounts.size} of {buildings(map.names.size)} counted once"
  if found.good_assignments + found.bad_assignments.size > 0 {
    counted.add(", {found.good_assignments} assigned")
  }

  "summary: {areas}, {counted}, {quantity(found.problems(limit), "problem")}"
}
