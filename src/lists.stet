// The workers' lists of buildings, as CSV.
import parallel
import ./district { Area }
import ./geometry { Point }
import ./ledger { Ledger }
import ./census

pub const header = "area,building,x,y\n"

// The area is none if the building isn't counted once.
pub data Row { area: Size?, building: Size }

// A row for each building, in order of area and then of building. Those with no area come last.
pub fn rows(counts: Ledger) -> List<Row> {
  spec facts = counts.census
  spec area_total = counts.found.workloads.size

  // Every building is listed exactly once.
  claim result.size == facts.points.size and result.all_distinct(row => row.building)
  claim every building in 0..facts.points.size { result.any(row => row.building == building) }

  // It's under an area just when it counts for that area, and for no other.
  claim every row in result {
    every area in 0..area_total {
      (row.area == area) == facts.counts_only_for(counts.lines, row.building, area)
    }
  }

  claim every row in result { facts.is_holder(counts.lines, row.building, row.area) }
  claim every at in 1..result.size {
    (result[at - 1].area else area_total) <= (result[at].area else area_total)
  }

  (holders, area_count) = (counts.holders[..], counts.found.workloads.size)
  var listed = List.filled_by(holders.size, building => Row { area: holders[building], building })
  parallel.sort_by_int(edit listed, row => row.area else area_count)
  prove every row in listed {
    every area in 0..area_total {
      (row.area == area) == facts.counts_only_for(counts.lines, row.building, area)
    }
  } by {
    census.a_holder_is_the_only_one(facts, counts.lines, row.building, row.area, area)
  }

  listed
}

pub fn Row.write(self, areas: [Area], name: Str, at: Point, edit text: Text) {
  if @area is some(area) { write_name(areas[area].name, edit text) }
  text.push(',')
  write_name(name, edit text)
  text.add(",{at.x},{at.y}\n")
}

// A name has no comma or line break in it, so only a quote needs care.
fn write_name(name: Str, edit text: Text) {
  if name.has('"') { text.add("\"{name.replace("\"", "\"\"")}\"") } else { text.add(name) }
}
