// A compound is all the buildings on one point that have no assign line, even if that's just one. A
// plan gives all of a compound to one area, or leaves all of it alone.
import parallel
import ./geometry { Point }
import ./hilbert

// Its buildings are in the input's order.
pub data Compound { at: Point, buildings: [Size] }

pub fn Compound.size(self) -> Size { @buildings.size }

// Compounds that are otherwise equal go in order of this.
pub fn Compound.first_building(self) -> Size { @buildings[0] }

// A list of compounds. There may be millions, so their buildings are stored end to end.
pub type Compounds { entries: List<Entry> = [], buildings: List<Size> = [] }

// A compound's point, and where its buildings end.
data Entry { at: Point, end: Size }

pub fn Compounds.new() -> Compounds { Compounds {} }

// Groups buildings that have no assign line, and are in the input's order. Compounds that are close
// together in the result are close together on the map.
pub fn Compounds.of(buildings: [Size], sites: [Point]) -> Compounds {
  order = hilbert.order(buildings.size, position => sites[buildings[position]])
  grouped = parallel.map(order, position => buildings[position])
  points = parallel.map(grouped, building => sites[building])
  var entries = List<Entry>()
  for position, at in points {
    if points.get(position + 1) != at { entries.push(Entry { at, end: position + 1 }) }
  }

  Compounds { entries, buildings: grouped }
}

pub fn Compounds.count(self) -> Size { @entries.size }

pub fn Compounds.building_count(self) -> Size { @buildings.size }

pub fn Compounds.get(self, index: Size) -> Compound {
  start = if index == 0 { 0 } else { @entries[index - 1].end }
  Compound { at: @entries[index].at, buildings: @buildings[start..@entries[index].end] }
}

pub fn Compounds.push(edit self, compound: Compound) {
  @buildings.extend(compound.buildings)
  @entries.push(Entry { at: compound.at, end: @buildings.size })
}
