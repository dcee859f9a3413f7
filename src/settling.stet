// Chooses areas for the buildings that are claimed twice or never.
import parallel
import ./atlas { Atlas }
import ./box_tree { BoxTree }
import ./claimants { claims }
import ./compounds { Compounds }
import ./district { Area }
import ./geometry { Point }
import ./ledger { Ledger }
import ./nearest { Finder, Reach }
import ./tally { Miscount }
import ./tangles { Tangle }

pub type Settler { is_tangled: List<Bool>, tangled_boxes: BoxTree, untangled: Finder }

pub fn Settler.new(areas: [Area], index: Atlas, knots: [(Size, Tangle)], reach: Reach?) -> Settler {
  from areas

  var is_tangled = List.filled(areas.size, false)
  for (area, _) in knots { is_tangled[area] = true }

  order = index.neighborhoods().flat_map(group => group)
  tangled = order.filter(area => is_tangled[area])
  Settler {
    tangled_boxes: BoxTree(tangled.map(area => areas[area].outline.bounds)),
    untangled: Finder(areas, order.filter(area => not is_tangled[area]), reach),
    is_tangled,
  }
}

// For each of a ledger's miscounts, an area, or none if the building is to be left.
pub type Choices = List<Size?>

// Whether every building that's claimed twice is left, or goes to one of its claimants.
pub spec fn are_allowed(choices: [Size?], counts: Ledger) -> Bool {
  choices.size == counts.found.miscounts.size
    and every position, miscount in counts.found.miscounts {
      if choices[position] is some(area) {
        miscount.claimants.is_empty() or miscount.claimants.has(area)
      }
    }
}

pub fn Settler.choose(self, counts: Ledger, limit: Size) -> Choices {
  claim are_allowed(result, counts)

  var choices = @choose_for_missed(counts)
  @choose_for_disputed(counts, limit, edit choices)
  choices
}

fn Settler.choose_for_missed(self, counts: Ledger) -> Choices {
  claim are_allowed(result, counts)

  miscounts = counts.found.miscounts[..]
  needs_area = parallel.map(miscounts, miscount => {
    miscount.claimants.is_empty()
      and not counts.has_line[miscount.building]
      and not @is_by_a_tangle(miscount.at)
  })

  var homes = List<Point>()
  for position, miscount in miscounts {
    if needs_area[position] { homes.push(miscount.at) }
  }

  areas = @untangled.areas_for(homes)
  var choices = List.filled<Size?>(miscounts.size, none), home = 0
  for position, is_wanted in needs_area {
    if not is_wanted { continue }
    choices[position] = areas[home]
    home += 1
  }

  choices
}

fn Settler.choose_for_disputed(self, counts: Ledger, limit: Size, edit choices: Choices) {
  proved require are_allowed(choices, counts)
  claim are_allowed(choices, counts)

  var rooms = List.filled(counts.found.workloads.size, Int(limit))
  use_up(edit rooms, counts.holders)
  use_up(edit rooms, choices)
  disputed = disputed_compounds(counts)
  for index in 0..disputed.count() {
    invariant are_allowed(choices, counts)

    compound = disputed.get(index)
    first = counts.found.miscounts[compound.first_building()]
    untangled = first.claimants.filter(area => not @is_tangled[area])
    area = best_claimant(untangled, compound.size(), rooms, counts.found.workloads) else continue
    rooms[area] -= compound.size()

    // The rest stand where the first does, so they have the same claimants.
    prove claims(counts.census.areas, area, compound.at)
    for position in compound.buildings {
      invariant are_allowed(choices, counts)

      choices[position] = area
    }
  }
}

// The compounds that are claimed twice. As with choices, their buildings are numbered by their
// positions among the miscounts.
fn disputed_compounds(counts: Ledger) -> Compounds {
  claim result.stand_on(counts.found.miscounts.map(miscount => miscount.at))

  miscounts = counts.found.miscounts[..]
  var positions = List<Size>()
  for position, miscount in miscounts {
    if not miscount.claimants.is_empty() and not counts.has_line[miscount.building] {
      positions.push(position)
    }
  }

  Compounds.in_input_order(positions, parallel.map(miscounts, miscount => miscount.at))
}

fn use_up(edit rooms: [Int], holders: [Size?]) {
  for holder in holders {
    if holder is some(area) { rooms[area] -= 1 }
  }
}

// Chooses for a compound of this size. Ties go to the first area, whose name sorts first.
fn best_claimant(areas: [Size], size: Size, rooms: [Int], workloads: [Size]) -> Size? {
  claim if result is some(area) { areas.has(area) } else { areas.is_empty() }

  // It overloads no claimant while another has room.
  claim if result is some(area) and rooms[area] < size {
    every other in areas { rooms[other] < size }
  }

  areas.min_by(area => (rooms[area] < size, workloads[area], area))
}

simd fn Settler.is_by_a_tangle(self, at: Point) -> Bool {
  var found = List<Size>()
  @tangled_boxes.find_meeting(at.bounds(), edit found)
  not found.is_empty()
}
