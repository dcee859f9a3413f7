import ./shapes { drawn, point }

fn areas_named(names: Str) -> List<Area> {
  names.words().map(name => Area { name, outline: drawn("0,0 4,0 0,4") })
}

fn buildings_named(names: Str) -> List<Building> {
  names.words().map(name => Building { name, at: point(1, 1) })
}

test "areas are put in order of name, and buildings keep their order" {
  ward = District(areas_named("b c a"), buildings_named("z a"))
  expect ward.areas.map(area => area.name).join(" ") == "a b c"
  expect ward.buildings.map(building => building.name).join(" ") == "z a"
}

test "a name can't be used twice" {
  expect District(areas_named("a b a"), []) fails NameClash.areas("a")
  expect District([], buildings_named("x y z y x")) fails NameClash.buildings("y")
}
