// Reads a map file, whose lines look like these:
//
//     # a comment
//     area Sabon-Gari 0,0 40,0 40,30 0,30
//     building B1 12,7
//     assign B1 Sabon-Gari
//
// This is the plain reader, which defines the format. vector_reader.stet has the fast one.
part vector_reader, proofs/lines, proofs/regular_lines

import masks { bitmask_x16 }
import cpu/simd
import ./district { Area }
import ./fingerprints { Fingerprint, print_of }
import ./geometry { Coordinate, Point }
import ./lanes { width }
import ./outline { Outline }
import ./scanner {
  Positions, are_breaks, eight_before, every_nth, four_from, is_break, is_number_after, read_column,
  word_start,
}

pub const buildings_per_bookmark = 16

// An assign line, and its number in the run of lines that it was read from.
pub data AssignLine { building: Text, area: Text, number: Size }

// What a run of lines says. The buildings' names aren't kept, so there are bookmarks to find them
// again by: the offsets of the first building's line, and of every 16th after it.
pub data Entries {
  areas: List<Area> = [],
  xs: List<Coordinate> = [],
  ys: List<Coordinate> = [],
  prints: List<Fingerprint> = [],
  bookmarks: List<u32> = [],
  assign_lines: List<AssignLine> = [],
  line_count: Size = 0,
}

pub table Mistake | message: Str {
  not_utf8        | "the line isn't UTF-8"
  unknown_kind    | "a line has to start with area, building, assign or #"
  bad_name        | "expected a name, with no commas or control characters in it"
  bad_point       | "a point is two whole numbers such as 12,-7, each at most 1000000000 from zero"
  too_few_corners | "an area needs at least three corners"
  not_one_point   | "a building needs exactly one point"
  not_two_names   | "an assignment needs a building and an area"
  odd_break       | "a line has to end with LF or CR LF, and this has another kind of break"
}

// Adds whole lines, the first of which is at the given offset. It stops at one that's wrong, which
// is the last to be counted.
fn Entries.add_plainly(edit self, text: [u8], offset: Size) {
  var at = 0
  while at < text.size {
    end = at + text[at..].find_or_end('\n')
    @add_line(text[at..end], offset + at)
    at = end + 1
  }
}

fn Entries.add_line(edit self, line: [u8], offset: Size) {
  claim if building_of(line) is some((at, print)) {
    succeeds
      and identical(@areas, old @areas)
      and @assign_lines == old @assign_lines
      and @line_count == old @line_count + 1
      and @xs == old @xs + [at.x]
      and @ys == old @ys + [at.y]
      and @prints == old @prints + [print]
      and @bookmarks == old @bookmarks + bookmark(old @xs.size, offset)
  }

  claim @xs.size <= old @xs.size + 1
    and @ys.size <= old @ys.size + 1
    and @prints.size <= old @prints.size + 1
  claim @bookmarks.size <= old @bookmarks.size + 1 and @line_count == old @line_count + 1

  @line_count += 1
  parsed = parse_line(line) catch mistake { fail blame(line, mistake) }
  match take parsed {
    :nothing => {}
    :area(name, corners) => @add_area(line, name, corners)
    :building(name, at) => {
      if @xs.size % buildings_per_bookmark == 0 { @bookmarks.push(u32(offset)) }
      @xs.push(at.x)
      @ys.push(at.y)
      @prints.push(fingerprints.of(name))
    }
    :assign(building, area) =>
      @assign_lines.push(AssignLine { building, area, number: @line_count })
  }
}

fn Entries.add_area(edit self, line: [u8], name: Str, corners: Columns) {
  boundary = Outline.through(corners.xs, corners.ys) else fail blame(line, :too_few_corners)
  @areas.push(Area { name, outline: boundary })
}

// What to say of a bad line. An editor shows one with an odd break as several, which may all be
// good.
fn blame(line: [u8], mistake: Mistake) -> Mistake {
  if line.utf8() is some(text) and has_odd_break(text) { :odd_break } else { mistake }
}

pub type Line = nothing | area(Str, Columns) | building(Str, Point) | assign(Str, Str)
pub type Columns { xs: List<Coordinate> = [], ys: List<Coordinate> = [] }

pub fn parse_line(line: [u8]) -> Line {
  claim if building_of(line) is some((point, print)) {
    succeeds and result is :building(name, at) and at == point and print_of(name) == print
  }

  claim if is_an_area(line) {
    succeeds and result is :area(name, corners) and is_area_line(line, name, corners.xs, corners.ys)
  }

  text = line.utf8() else fail Mistake.not_utf8
  var words = text.words()
  kind = words.next() else return :nothing
  if kind == "building" {
    name = parse_name(words.next())
    at = parse_point(words.next() else fail Mistake.not_one_point)
    if words.next() is not none { fail Mistake.not_one_point }
    return :building(name, at)
  }

  if kind == "area" {
    name = parse_name(words.next())
    return :area(name, parse_corners(words))
  }

  if kind == "assign" { return parse_assignment(words) }
  if not kind.starts_with("#") { fail Mistake.unknown_kind }

  // An editor shows what follows such a break as another line, which the comment would hide.
  if has_odd_break(text) { fail Mistake.odd_break }
  :nothing
}

fn parse_assignment(take words: WordParts) -> Line {
  building = parse_name(words.next()) catch _ { fail Mistake.not_two_names }
  area = parse_name(words.next()) catch _ { fail Mistake.not_two_names }
  if words.next() is not none { fail Mistake.not_two_names }
  :assign(building, area)
}

fn has_odd_break(line: Str) -> Bool { line.trim().chars.any(is_line_break) }

fn is_line_break(char: Char) -> Bool {
  char is '\r' | '\u{b}' | '\u{c}' | '\u{85}' | '\u{2028}' | '\u{2029}'
}

fn parse_corners(take words: WordParts) -> Columns {
  claim if every word in (old words).remaining() { point_of(word) is not none } { succeeds }
  claim if succeeds { are_points((old words).remaining(), result.xs, result.ys) }

  var corners = Columns {}
  for word in take words {
    corner = parse_point(word)
    corners.xs.push(corner.x)
    corners.ys.push(corner.y)
  }

  corners
}

// With no commas in names, an area's first corner can't be taken for a name that was left out.
fn parse_name(word: Str?) -> Str {
  claim if word is some(name) and is_name(name) { succeeds and result == name } else { fails }
  claim never panics
  claim terminates

  name = word else fail Mistake.bad_name
  for char in name.chars {
    invariant (every code in utf8_chars(name) { is_allowed(code) })
      == (every code in utf8_chars(_rest) { is_allowed(code) })

    if char == ',' or char.is_unsafe_to_print() { fail Mistake.bad_name }
  }

  name
}

fn parse_point(word: Str) -> Point {
  claim if point_of(word) is some(point) { succeeds and result == point } else { fails }

  (x, some(y)) = word.cut(',') else fail Mistake.bad_point
  Point { x: parse_coordinate(x), y: parse_coordinate(y) }
}

fn parse_coordinate(digits: Str) -> Coordinate {
  number = digits.to_int() else fail Mistake.bad_point
  Coordinate.of(number) else fail Mistake.bad_point
}
