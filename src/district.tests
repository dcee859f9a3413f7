import ./maps { read_files }
import ./shapes { listed, point }

fn named(areas: Str, buildings: Str, page_size: Size = 1000) -> District {
  area_lines = areas.words().map(name => "area {name} 0,0 4,0 0,4\n").join("")
  building_lines = buildings.words().map(name => "building {name} 1,1\n").join("")
  read_files([area_lines, building_lines], page_size)
}

test "areas are put in order of name, and buildings keep their order" {
  ward = named("b c a", "z a")
  expect ward.areas.map(area => area.name).join(" ") == "a b c"
  found = ward.names.look_up([(0, point(1, 1)), (1, point(1, 1))])
  expect found.join(" ") == "z a"
}

test "a name can't be used twice" {
  page_size = each(10, 30, 45, 1000)
  expect named("a b a", "", page_size) fails NameClash.areas("a")
  expect named("", "x y z y x", page_size) fails NameClash.buildings("y")
}

test "a building that's hidden in a long file of areas is counted, and its name is checked" {
  comments = "{"#".repeat(999)}\n".repeat(1100)
  files: List<Text> = ["building {each("a", "b")} 1,2\n{comments}", "building b 3,4"]
  sources = files.map(text => Source.of(text.bytes))
  expect Preview(sources).has_only_areas == [true, false]
  ward = District.read(sources) catch NameClash(clash) {
    expect files[0].starts_with("building b") and clash == :buildings("b")
    return
  }

  expect files[0].starts_with("building a") and listed(ward.buildings) == [point(1, 2), point(3, 4)]
}

test "the first bad line is reported, even if its file is read last" {
  files: List<Text> = ["{"{"#".repeat(999)}\n".repeat(1100)}road", "river"]
  expect read_files(files, 300_000) fails BadLine { file: 0, number: 1101, mistake: :unknown_kind }
}

test "one area or building is enough for a file, whichever page it's on" {
  before = each(0..=3)
  entry = each("area a 0,0 4,0 0,4", "building b 1,1")
  texts: List<Text> = [
    "{"# Ward 3\n".repeat(before)}{entry}{"\n# Ward 4".repeat(3 - before)}",
    "#\n#\n#",
  ]
  expect read_files(texts, each(4, 20, 1000)) fails EmptyFile { file: 1 }
}

test "a long file of comments is empty, though it's read last" {
  files: List<Text> = ["{"#".repeat(999)}\n".repeat(1100), "building b 3,4", ""]
  expect read_files(files, 300_000) fails EmptyFile { file: 0 }
}

test "assign lines can come anywhere, and are put in the buildings' order" {
  texts: List<Text> = [
    "assign y a",
    "building x 1,2\n \tassign  x\tb\r\narea b 0,0 4,0 0,4\nbuilding y 3,4\narea a 0,0 4,0 0,4",
  ]
  expect read_files(texts, each(4, 20, 1000)).assignments == [
    Assignment { building: 0, at: point(1, 2), area: 1 },
    Assignment { building: 1, at: point(3, 4), area: 0 },
  ]
}

test "the first bad reference is refused, with the first message that fits" {
  (line, message) = each(
    ("assign y b", "no building is named y"),
    ("assign a x", "no building is named a"),
    ("assign x b", "no area is named b"),
    ("assign x A", "no area is named A"),
    ("assign x a", "x is assigned twice"),
  )
  texts: List<Text> = [
    "",
    "assign x a\n# Again.\n{line}\nassign z a",
    "area a 0,0 4,0 0,4\nbuilding x 1,1",
  ]
  _ = read_files(texts, each(4, 15, 1000)) catch BadReference(bad) {
    expect bad == BadReference { file: 1, number: 3, message }
    return
  }

  panic("the map was accepted")
}

test "a long file of assign lines keeps its place, though it's read last" {
  texts: List<Text> = [
    "{"{"#".repeat(999)}\n".repeat(1100)}assign x a",
    "area a 0,0 4,0 0,4\nbuilding x 1,1",
    "assign x a",
  ]
  expect read_files(texts, 300_000) fails BadReference { file: 2, number: 1, .. }
}
