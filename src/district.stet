// The areas and buildings to be checked.
import fnv
import parallel
import ./geometry { Point }
import ./outline { Outline }

pub data Area { name: Str, outline: Outline }
pub data Building { name: Str, at: Point }

// Areas are in order of name, and other modules refer to them by their positions here.
pub type District { pub readonly areas: List<Area>, pub readonly buildings: List<Building> }

pub type NameClash = areas(Text) | buildings(Text)

pub fn NameClash.message(self) -> Text {
  match self {
    :areas(name) => "two areas are named {name}"
    :buildings(name) => "two buildings are named {name}"
  }
}

pub fn District.new(take areas: List<Area>, take buildings: List<Building>) -> District {
  areas.sort_by(area => area.name)
  for i in 1..areas.size {
    if areas[i].name == areas[i - 1].name { fail NameClash.areas(areas[i].name) }
  }

  if repeated_name(buildings) is some(name) { fail NameClash.buildings(name) }

  District { areas, buildings }
}

// Sorting millions of hashes is much quicker than keeping a set of as many names. Only the names
// whose hashes turn up twice are compared.
fn repeated_name(buildings: [Building]) -> Text? {
  var hashes = parallel.map(buildings, building => hash(building.name))
  parallel.sort_by_int(edit hashes, value => value)
  var suspects = Set<Int>()
  for i in 1..hashes.size {
    if hashes[i] == hashes[i - 1] { suspects.add(hashes[i]) }
  }

  if suspects.is_empty() { return none }

  var seen = Set<Text>()
  for building in buildings {
    if not suspects.has(hash(building.name)) { continue }
    if seen.has(building.name) { return building.name }
    seen.add(building.name)
  }

  none
}

fn hash(name: Str) -> Int { Int.wrap(fnv.hash_64(name)) }
