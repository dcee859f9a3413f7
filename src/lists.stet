// The workers' lists of buildings, as CSV.
import parallel
import ./district { Area }
import ./geometry { Point }

pub const header = "area,building,x,y\n"

// The area is none if the building isn't counted once.
pub data Row { area: Size?, building: Size }

// A row for each building, in order of area and then of building. Those with no area come last.
pub fn rows(holders: [Size?], area_count: Size) -> List<Row> {
  var listed = List.filled_by(holders.size, building => Row { area: holders[building], building })
  parallel.sort_by_int(edit listed, row => row.area else area_count)
  listed
}

pub fn Row.write(self, areas: [Area], name: Str, at: Point, edit text: Text) {
  if @area is some(area) { write_name(areas[area].name, edit text) }
  text.push(',')
  write_name(name, edit text)
  text.add(",{at.x},{at.y}\n")
}

// A name has no comma or line break in it, so only a quote needs care.
fn write_name(name: Str, edit text: Text) {
  if name.has('"') { text.add("\"{name.replace("\"", "\"\"")}\"") } else { text.add(name) }
}
