import ./shapes { point }

fn named(areas: Str, buildings: Str, page_size: Size = 1000) -> District {
  District.read(
    [
      Source.of(areas.words().map(name => "area {name} 0,0 4,0 0,4\n").join("").into_bytes()),
      Source.of(buildings.words().map(name => "building {name} 1,1\n").join("").into_bytes()),
    ],
    page_size,
  )
}

test "areas are put in order of name, and buildings keep their order" {
  ward = named("b c a", "z a")
  expect ward.areas.map(area => area.name).join(" ") == "a b c"
  found = ward.names.look_up([(0, point(1, 1)), (1, point(1, 1))])
  expect found.map(building => building.name).join(" ") == "z a"
}

test "a name can't be used twice" {
  page_size = each(10, 30, 45, 1000)
  expect named("a b a", "", page_size) fails NameClash.areas("a")
  expect named("", "x y z y x", page_size) fails NameClash.buildings("y")
}
