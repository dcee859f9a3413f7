// Reads a map file, whose lines look like these:
//
//     # a comment
//     area Sabon-Gari 0,0 40,0 40,30 0,30
//     building B1 12,7
import ./district { Area, Building }
import ./fingerprints { Fingerprint }
import ./geometry { Coordinate, Point }
import ./outline { Outline }

pub const buildings_per_bookmark = 16

// What a run of lines says. The buildings' names aren't kept, so there are bookmarks to find them
// again by: the offsets of the first building's line, and of every 16th after it.
pub data Entries {
  areas: List<Area> = [],
  points: List<Point> = [],
  prints: List<Fingerprint> = [],
  bookmarks: List<u32> = [],
  line_count: Size = 0,
}

pub table Mistake | message: Str {
  not_utf8        | "the line isn't UTF-8"
  unknown_kind    | "a line has to start with area, building or #"
  bad_name        | "expected a name, with no commas or control characters in it"
  bad_point       | "a point is two whole numbers such as 12,-7, each at most 1000000000 from zero"
  too_few_corners | "an area needs at least three corners"
  not_one_point   | "a building needs exactly one point"
}

// Adds whole lines, the first of which is at the given offset. It stops at one that's wrong, which
// is the last to be counted.
pub fn Entries.add_lines(edit self, text: [u8], offset: Size) {
  var at = 0
  while at < text.size {
    end = at + text[at..].find_or_end('\n')
    @add_line(text[at..end], offset + at)
    at = end + 1
  }
}

fn Entries.add_line(edit self, line: [u8], offset: Size) {
  @line_count += 1
  match take parse_line(line) {
    :nothing => {}
    :area(area) => @areas.push(area)
    :building(name, at) => {
      if @points.size % buildings_per_bookmark == 0 { @bookmarks.push(u32(offset)) }
      @points.push(at)
      @prints.push(fingerprints.of(name))
    }
  }
}

// Returns the name of the building on a line that has been accepted before, if there is one.
pub fn building_name(line: [u8]) -> [u8]? {
  rest = try line.trim_start().strip_prefix("building")
  rest.words().first()
}

// Passes over that many buildings, in lines that have been accepted before, and returns the next.
pub fn building_after(text: [u8], skipped: Size) -> Building? {
  var left = skipped
  for line in text.split('\n') {
    if not line.trim_start().starts_with("building") { continue }
    if left == 0 {
      :building(name, at) = (parse_line(line) catch _ { return none }) else return none
      return Building { name, at }
    }

    left -= 1
  }

  none
}

type Line = nothing | area(Area) | building(Str, Point)

fn parse_line(line: [u8]) -> Line {
  text = line.utf8() else fail Mistake.not_utf8
  var words = text.words()
  kind = words.next() else return :nothing
  if kind == "building" {
    name = parse_name(words.next())
    at = parse_point(words.next() else fail Mistake.not_one_point)
    if words.next() is not none { fail Mistake.not_one_point }
    return :building(name, at)
  }

  if kind == "area" {
    name = parse_name(words.next())
    boundary = Outline.of((take words).map(parse_point)) else fail Mistake.too_few_corners
    return :area(Area { name, outline: boundary })
  }

  if not kind.starts_with("#") { fail Mistake.unknown_kind }
  :nothing
}

// With no commas in names, an area's first corner can't be taken for a name that was left out.
fn parse_name(word: Str?) -> Str {
  name = word else fail Mistake.bad_name
  for char in name.chars {
    if char == ',' or char.is_unsafe_to_print() { fail Mistake.bad_name }
  }

  name
}

fn parse_point(word: Str) -> Point {
  (x, some(y)) = word.cut(',') else fail Mistake.bad_point
  Point { x: parse_coordinate(x), y: parse_coordinate(y) }
}

fn parse_coordinate(digits: Str) -> Coordinate {
  number = digits.to_int() else fail Mistake.bad_point
  Coordinate.of(number) else fail Mistake.bad_point
}
