// Works out which areas claim each building.
import parallel
import ./atlas { Atlas }
import ./district { Area, Building }
import ./outline { Place }

const job_count = 16

// A building that no area claims, or that several do.
pub data Miscount { building: Size, claimants: List<Size> }

pub data Tally {
  workloads: List<Size>,           // How many buildings each area claims.
  miscounts: List<Miscount> = [],  // In the buildings' order.
}

// Where a building stands, as seen from one area.
data Sighting { area: Size, place: Place }

// Leaves just the areas that claim the building: all that it's inside, and the first of those
// whose border it's on.
fn keep_claimants(edit sightings: List<Sighting>) {
  // A building on a border is neither lost nor counted twice, however many areas meet there.
  claim sightings.count(seen => seen.place is :border)
    == Int((old sightings).any(seen => seen.place is :border))
  claim every seen in old sightings {
    if seen.place is :inside { sightings.has(seen) }
  }

  claim every kept in sightings { (old sightings).has(kept) and kept.place is not :outside }

  keeper = first_on_border(sightings)
  sightings.retain(seen => seen.place is :inside)
  if keeper is some(seen) { sightings.push(seen) }
}

fn first_on_border(sightings: [Sighting]) -> Sighting? {
  claim if result is some(first) { first.place is :border and sightings.has(first) }
  claim every seen in sightings {
    if seen.place is :border { result is some(first) and first.area <= seen.area }
  }

  sightings.filter(seen => seen.place is :border).min_by(seen => seen.area)
}

pub fn count(areas: [Area], index: Atlas, buildings: [Building]) -> Tally {
  parallel.fold(
    job_count,
    job_count,
    Tally { workloads: List.filled(areas.size, 0) },
    (edit total, job) => {
      (start, end) = (buildings.size * job / job_count, buildings.size * (job + 1) / job_count)
      total.count_run(areas, index, buildings[start..end], start)
    },
    (edit total, take later) => total.append(later),
  )
}

// Counts a run of buildings, which starts at building number `start`.
simd fn Tally.count_run(edit self, areas: [Area], index: Atlas, run: [Building], start: Size) {
  var sightings = List<Sighting>()
  for offset, building in run {
    sightings.clear()
    index.each_near(building.at.bounds(), area => {
      sightings.push(Sighting { area, place: areas[area].outline.locate(building.at) })
    })

    keep_claimants(edit sightings)
    for seen in sightings { @workloads[seen.area] += 1 }
    if sightings.size != 1 {
      claimants = sightings.map(seen => seen.area).sorted()
      @miscounts.push(Miscount { building: start + offset, claimants })
    }
  }
}

fn Tally.append(edit self, take later: Tally) {
  for area, workload in later.workloads { @workloads[area] += workload }
  @miscounts.append(take later.miscounts)
}
