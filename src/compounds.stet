// A compound is all the buildings on one point that have no assign line, even if that's just one. A
// plan gives all of a compound to one area, or leaves all of it alone.
import parallel
import ./geometry { Point }
import ./hilbert

// Its buildings are in the input's order.
pub data Compound { at: Point, buildings: [Size] }

pub fn Compound.size(self) -> Size { @buildings.size }

// Compounds that are otherwise equal go in order of this.
pub fn Compound.first_building(self) -> Size { @buildings[0] }

// A list of compounds. There may be millions, so their buildings are stored end to end.
pub type Compounds { entries: List<Entry> = [], buildings: List<Size> = [] }

// A compound's point, and where its buildings end.
data Entry { at: Point, end: Size }

spec fn start_of(entries: [Entry], index: Int) -> Int {
  if entries.get(index - 1) is some(previous) { previous.end } else { 0 }
}

spec fn are_runs(entries: [Entry], buildings: [Size], sites: [Point]) -> Bool {
  every index, entry in entries {
    every position in start_of(entries, index)..entry.end {
      buildings.get(position) is some(building) and sites.get(building) == entry.at
    }
  }
}

// Whether every building is on its compound's point.
pub spec fn Compounds.stand_on(self, sites: [Point]) -> Bool {
  are_runs(@entries, @buildings, sites)
}

pub fn Compounds.new() -> Compounds { Compounds {} }

// Groups buildings that have no assign line, and are in the input's order. The compounds come in
// order of their first buildings.
pub fn Compounds.in_input_order(take buildings: List<Size>, sites: [Point]) -> Compounds {
  claim result.stand_on(sites)

  var firsts = Map<Point, Size>()
  var pairs = buildings.map(building => (firsts.get_or_insert(sites[building], building), building))
  parallel.sort_by_int(edit pairs, ((first, _)) => first)
  for position, (_, building) in pairs { buildings[position] = building }
  Compounds.split(buildings, sites)
}

// The same compounds, in an order that keeps nearby ones together.
pub fn Compounds.in_map_order(take buildings: List<Size>, sites: [Point]) -> Compounds {
  hilbert.sort(edit buildings, building => sites[building])
  Compounds.split(buildings, sites)
}

// The buildings that are on one point have to be together.
fn Compounds.split(take buildings: List<Size>, sites: [Point]) -> Compounds {
  claim result.stand_on(sites)

  var entries = List<Entry>()
  for position, building in buildings {
    // The finished compounds are right, and the buildings since then are on the next one's point.
    invariant are_runs(entries, buildings, sites) and start_of(entries, entries.size) <= position
    invariant every earlier in start_of(entries, entries.size)..position {
      buildings.get(position) is some(next) and sites.get(next) == sites.get(buildings[earlier])
    }

    (at, end) = (sites[building], position + 1)
    if end == buildings.size or sites[buildings[end]] != at { entries.push(Entry { at, end }) }
  }

  Compounds { entries, buildings }
}

pub fn Compounds.count(self) -> Size { @entries.size }

pub fn Compounds.building_count(self) -> Size { @buildings.size }

pub fn Compounds.get(self, index: Size) -> Compound {
  start = if index == 0 { 0 } else { @entries[index - 1].end }
  Compound { at: @entries[index].at, buildings: @buildings[start..@entries[index].end] }
}

pub fn Compounds.push(edit self, compound: Compound) {
  @buildings.extend(compound.buildings)
  @entries.push(Entry { at: compound.at, end: @buildings.size })
}
