// What the plain reader makes of a building's or an area's line.
part of map_file

spec fn is_name(word: [u8]) -> Bool {
  opaque
  is_utf8(word) and every code in utf8_chars(word) { is_allowed(code) }
}

spec fn is_allowed(code: Int) -> Bool {
  0 <= code <= 0x10_ffff
    and Char.of(u32(code)) is some(char)
    and char != ','
    and not char.is_unsafe_to_print()
}

spec fn coordinate_of(digits: [u8]) -> Coordinate? {
  number = try parsed_int(digits)
  if number.abs() <= geometry.max_coordinate { Coordinate(number) } else { none }
}

spec fn point_of(word: [u8]) -> Point? {
  opaque
  (x, y) = word.cut(',')
  Point { x: try coordinate_of(x), y: try coordinate_of(try y) }
}

spec fn are_points(words: [List<u8>], xs: [Coordinate], ys: [Coordinate]) -> Bool {
  xs.size == words.size
    and ys.size == words.size
    and every at, word in words { point_of(word) == Point { x: xs[at], y: ys[at] } }
}

spec fn building_of(line: [u8]) -> (Point, Fingerprint)? {
  opaque
  words = line.word_list()
  if not (is_utf8(line)
      and words.size == 3
      and words[0] == "building".bytes
      and is_name(words[1])) {
    return none
  }

  (try point_of(words[2]), print_of(words[1]))
}

spec fn is_an_area(line: [u8]) -> Bool {
  words = line.word_list()
  is_utf8(line)
    and words.size >= 2
    and words[0] == "area".bytes
    and is_name(words[1])
    and every word in words[2..] { point_of(word) is not none }
}

spec fn is_area_line(line: [u8], name: [u8], xs: [Coordinate], ys: [Coordinate]) -> Bool {
  is_an_area(line) and line.word_list()[1] == name and are_points(line.word_list()[2..], xs, ys)
}

// The bookmark, if any, for a line that comes after so many buildings.
spec fn bookmark(buildings: Int, offset: Int) -> List<u32> {
  if buildings % buildings_per_bookmark == 0 and 0 <= offset <= u32.max_value() {
    [u32(offset)]
  } else {
    []
  }
}
