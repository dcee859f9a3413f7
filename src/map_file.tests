import ./shapes { point, points }

const ward = "# Ward 3\r\n\r\narea Ọ̀yọ́-1 0,0 4,0\t0,-4 0,0\r\n  building b1 1,-1\nbuilding b2 9,9"

test "reads areas and buildings, however the file is cut into jobs" {
  file = concat([each("", "\u{feff}"), ward])
  entries = parse(file, each(0..100))
  expect entries.areas.size == 1 and entries.areas[0].name == "Ọ̀yọ́-1"
  expect entries.areas[0].outline.corners() == points("0,0 4,0 0,-4")
  expect entries.buildings
    == [Building { name: "b1", at: point(1, -1) }, Building { name: "b2", at: point(9, 9) }]
}

test "names the first bad line, however the file is cut into jobs" {
  expect parse("{ward}\n\nroad\nriver", each(0..100)) fails BadLine {
    number: 7,
    mistake: :unknown_kind,
  }
}

test "says what's wrong with a line" {
  expect parse([0xff]) fails BadLine { mistake: :not_utf8, .. }
  expect parse(each("area", "area 0,0 4,0 4,4 0,4", "building \u{1b}[2J 1,1")) fails BadLine {
    mistake: :bad_name,
    ..,
  }

  expect parse("area a 0,0 1,1 0,0") fails BadLine { mistake: :too_few_corners, .. }
  expect parse(each("building b", "building b 1,1 2,2")) fails BadLine {
    mistake: :not_one_point,
    ..,
  }
}

test "refuses a point that isn't on the grid" {
  at = each("1", "1,", "1.5,2", "1,2,3", "1000000001,0", "0,-1000000001", "0,99999999999999999999")
  expect parse("building b {at}") fails BadLine { mistake: :bad_point, .. }
}

test "reads back any point on the grid" (at: Point) {
  expect parse("building b {at}").buildings[0].at == at
}

test "a damaged file is read, or refused at a line that it has" (position: u16, byte: u8) {
  var file = copy ward.bytes
  file[Int(position) % file.size] = byte
  _ = parse(file) catch bad { expect 1 <= bad.number <= file.split('\n').count() }
}
