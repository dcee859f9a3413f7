// Reads a map file, whose lines look like these:
//
//     # a comment
//     area Sabon-Gari 0,0 40,0 40,30 0,30
//     building B1 12,7
import parallel
import ./district { Area, Building }
import ./geometry { Coordinate, Point }
import ./outline { Outline }

const bytes_per_job = 1 << 20
const byte_order_mark: [u8; 3] = [0xef, 0xbb, 0xbf]

// The names are borrowed from the file's bytes.
pub data Entries { areas: List<Area> = [], buildings: List<Building> = [] }

pub table Mistake | message: Str {
  not_utf8        | "the line isn't UTF-8"
  unknown_kind    | "a line has to start with area, building or #"
  bad_name        | "expected a name, with no commas or control characters in it"
  bad_point       | "a point is two whole numbers such as 12,-7, each at most 1000000000 from zero"
  too_few_corners | "an area needs at least three corners"
  not_one_point   | "a building needs exactly one point"
}

pub data BadLine { number: Int, mistake: Mistake }

pub fn Entries.append(edit self, take more: Entries) {
  @areas.append(take more.areas)
  @buildings.append(take more.buildings)
}

// Fails with the first line that's wrong.
pub fn parse(file: [u8], job_size: Size = bytes_per_job) -> Entries {
  body = file.strip_prefix(byte_order_mark) else file
  parts =
    parallel.map(whole_line_spans(body, job_size), ((start, end)) => parse_span(body, start, end))
  var entries = Entries {}
  for part in take parts { entries.append(part) }
  entries
}

// Cuts the text at line ends, into spans of about the given size.
fn whole_line_spans(text: [u8], size: Size) -> List<(Int, Int)> {
  var spans = List<(Int, Int)>(), start = 0
  while start < text.size {
    reach = min(start + size, text.size)
    end = reach + text[reach..].find_or_end('\n')
    spans.push((start, end))
    start = end + 1
  }

  spans
}

fn parse_span(text: [u8], start: Int, end: Int) -> Entries {
  var entries = Entries {}, lines_read = 0
  for line in text[start..end].split('\n') {
    lines_read += 1
    entries.add_line(line) catch mistake {
      fail BadLine { number: text[..start].count(byte => byte == '\n') + lines_read, mistake }
    }
  }

  entries
}

fn Entries.add_line(edit self, line: [u8]) {
  from line

  text = line.utf8() else fail Mistake.not_utf8
  var words = text.words()
  kind = words.next() else return
  if kind == "building" {
    name = parse_name(words.next())
    at = parse_point(words.next() else fail Mistake.not_one_point)
    if words.next() is not none { fail Mistake.not_one_point }
    @buildings.push(Building { name, at })
  } else if kind == "area" {
    name = parse_name(words.next())
    boundary = Outline.of((take words).map(parse_point)) else fail Mistake.too_few_corners
    @areas.push(Area { name, outline: boundary })
  } else if not kind.starts_with("#") {
    fail Mistake.unknown_kind
  }
}

// With no commas in names, an area's first corner can't be taken for a name that was left out.
fn parse_name(word: Str?) -> Str {
  name = word else fail Mistake.bad_name
  for char in name.chars {
    if char == ',' or char.is_unsafe_to_print() { fail Mistake.bad_name }
  }

  name
}

fn parse_point(word: Str) -> Point {
  (x, some(y)) = word.cut(',') else fail Mistake.bad_point
  Point { x: parse_coordinate(x), y: parse_coordinate(y) }
}

fn parse_coordinate(digits: Str) -> Coordinate {
  number = digits.to_int() else fail Mistake.bad_point
  Coordinate.of(number) else fail Mistake.bad_point
}
