import ./district { BadLine, District }
import ./shapes { point, points }
import ./source { Source }

const ward = "# Ward 3\r\n\r\narea Ọ̀yọ́-1 0,0 4,0\t0,-4 0,0\r\n  building b1 1,-1\nbuilding b2 9,9"

fn parse(file: [u8], page_size: Size = 1000) -> District {
  District.read([Source.of(file)], page_size)
}

test "reads areas and buildings, however the file is cut into jobs" {
  file = concat([each("", "\u{feff}"), ward])
  map = parse(file, each(4..100))
  expect map.areas.size == 1 and map.areas[0].name == "Ọ̀yọ́-1"
  expect map.areas[0].outline.corners() == points("0,0 4,0 0,-4")
  expect map.buildings.flatten() == points("1,-1 9,9")
  expect map.names.look_up([(0, point(1, -1)), (1, point(9, 9))])
    == [Building { name: "b1", at: point(1, -1) }, Building { name: "b2", at: point(9, 9) }]
}

test "names the first bad line, however the file is cut into jobs" {
  expect parse("{ward}\n\nroad\nriver", each(4..100)) fails BadLine {
    file: 0,
    number: 7,
    mistake: :unknown_kind,
  }
}

test "says what's wrong with a line" {
  expect parse([0xff]) fails BadLine { mistake: :not_utf8, .. }
  expect parse(each("area", "area 0,0 4,0 4,4 0,4", "building \u{1b}[2J 1,1")) fails BadLine {
    mistake: :bad_name,
    ..,
  }

  expect parse("area a 0,0 1,1 0,0") fails BadLine { mistake: :too_few_corners, .. }
  expect parse(each("building b", "building b 1,1 2,2")) fails BadLine {
    mistake: :not_one_point,
    ..,
  }
}

test "refuses a point that isn't on the grid" {
  at = each("1", "1,", "1.5,2", "1,2,3", "1000000001,0", "0,-1000000001", "0,99999999999999999999")
  expect parse("building b {at}") fails BadLine { mistake: :bad_point, .. }
}

test "reads back any point on the grid" (at: Point) {
  expect parse("building b {at}").buildings[0][0] == at
}

test "a damaged file is read, or refused at a line that it has" (position: u16, byte: u8) {
  var file = copy ward.bytes
  file[Int(position) % file.size] = byte
  var entries = Entries {}
  entries.add_lines(file, 0) catch _ { expect 1 <= entries.line_count <= file.split('\n').count() }
}
