// Reads a map file, whose lines look like these:
//
//     # a comment
//     area Sabon-Gari 0,0 40,0 40,30 0,30
//     building B1 12,7
import ./district { Area, Building }
import ./fingerprints { Fingerprint }
import ./geometry { Coordinate, Point }
import ./lanes { width }
import ./outline { Outline }
import ./scanner { Numerals }

const word_ends = ascii_set(" \n")
pub const buildings_per_bookmark = 16

// What a run of lines says. The buildings' names aren't kept, so there are bookmarks to find them
// again by: the offsets of the first building's line, and of every 16th after it.
pub data Entries {
  areas: List<Area> = [],
  points: List<Point> = [],
  prints: List<Fingerprint> = [],
  bookmarks: List<u32> = [],
  line_count: Size = 0,
}

pub table Mistake | message: Str {
  not_utf8        | "the line isn't UTF-8"
  unknown_kind    | "a line has to start with area, building or #"
  bad_name        | "expected a name, with no commas or control characters in it"
  bad_point       | "a point is two whole numbers such as 12,-7, each at most 1000000000 from zero"
  too_few_corners | "an area needs at least three corners"
  not_one_point   | "a building needs exactly one point"
}

// Adds whole lines, the first of which is at the given offset. It stops at one that's wrong, which
// is the last to be counted.
//
// Most lines are regular: they have one space between words, and no plus signs or extra zeros.
// Those are read by the scanner, which leaves any line that it isn't sure of to `add_line`.
pub fn Entries.add_lines(edit self, text: [u8], offset: Size, edit scratch: Scratch) {
  tested claim same as Entries.add_plainly except [scratch]

  if text.size > scanner.max_text { return @add_plainly(text, offset) }

  count = scanner.find_breaks(text, edit scratch.breaks)
  var rest = Cursor { text, breaks: scratch.breaks[..count] }
  while rest.at < text.size {
    if @add_regular_buildings(edit rest, offset) { continue }
    if @add_regular_area(edit rest, edit scratch.xs, edit scratch.ys) { continue }
    end = rest.at + text[rest.at..].find_or_end('\n')
    @add_line(text[rest.at..end], offset + rest.at)
    rest.move_to(end + 1)
  }
}

pub type Scratch { breaks: List<u32> = [], xs: List<Coordinate> = [], ys: List<Coordinate> = [] }

pub fn Scratch.new() -> Scratch { Scratch {} }

// The start of a line, and the number of the first break from there on.
type Cursor { text: [u8], breaks: [u32], at: Size = 0, next: Size = 0 }

inline fn Cursor.break_from(self, position: Size) -> Size {
  var next = @next
  while next < @breaks.size and @breaks[next] < position { next += 1 }
  next
}

inline fn Cursor.move_to(edit self, position: Size) {
  (@at, @next) = (position, @break_from(position))
}

// The size of the LF or CR LF at a position, or 0 if there's neither.
inline fn line_ending(text: [u8], at: Size) -> Size {
  if text[at] == '\n' { 1 } else if text[at..].starts_with("\r\n") { 2 } else { 0 }
}

const building_word = "building".bytes.load_le64(0)

// Adds a run of regular lines, 16 at a time, and returns whether there were any.
simd fn Entries.add_regular_buildings(edit self, edit rest: Cursor, offset: Size) -> Bool {
  (text, breaks, start) = (rest.text, rest.breaks, rest.at)
  if not text[start..].starts_with("building ") { return false }

  var xs = Numerals(), ys = Numerals(), starts = [0; width + 1]
  var prints: [Fingerprint; width] = [0; width], points = [Point { x: 0, y: 0 }; width]
  loop {
    var count = 0, at = rest.at, next = rest.next
    while count < width and next + 4 <= breaks.size {
      line = breaks[next..next + 4]
      (kind_end, name_end, comma, end) = (Int(line[0]), line[1], line[2], line[3])
      if kind_end != at + 8 or name_end <= kind_end + 1 or Int(comma) + 4 > text.size { break }
      ending = line_ending(text, end)
      if ending == 0 or text[kind_end] != ' ' or text.load_le64(at) != building_word { break }
      prints[count] = fingerprints.of(text[kind_end + 1..name_end])
      xs.put(count, text, name_end, comma)
      ys.put(count, text, comma, end)
      starts[count] = at
      (count, at, next) = (count + 1, Int(end) + ending, next + 3 + ending)
    }

    starts[count] = at
    (x, good_xs) = xs.convert(' ')
    (y, good_ys) = ys.convert(',')
    good = min((~(good_xs & good_ys)).trailing_zeros(), count)
    marked = (-@points.size).floor_mod(buildings_per_bookmark)
    if marked < good { @bookmarks.push(u32(offset + starts[marked])) }
    for lane in 0..width { points[lane] = Point { x: x[lane], y: y[lane] } }
    @line_count += good
    if good < width {
      @points.extend(points[..good])
      @prints.extend(prints[..good])
      rest.move_to(starts[good])
      return rest.at > start
    }

    @points.extend(points)
    @prints.extend(prints)
    (rest.at, rest.next) = (at, next)
  }
}

// Returns whether the line was a regular area's.
simd fn Entries.add_regular_area(
  edit self,
  edit rest: Cursor,
  edit all_xs: List<Coordinate>,
  edit all_ys: List<Coordinate>,
) -> Bool {
  text = rest.text
  after_kind = text[rest.at..].strip_prefix("area ") else return false
  word = after_kind[..after_kind.find_in_or_end(word_ends)]
  if word.is_empty() { return false }
  name = parse_name(word.utf8()) catch _ { return false }

  var xs = Numerals(), ys = Numerals(), corners = 0
  first = rest.break_from(rest.at + "area ".size + word.size)
  breaks = rest.breaks[first..]
  loop {
    var count = 0
    window = breaks[2 * corners..].first_items(2 * width + 1)
    while count < width and 2 * count + 2 < window.size {
      (space, comma, end) = (window[2 * count], window[2 * count + 1], window[2 * count + 2])
      if Int(comma) + 4 > text.size or comma < 8 { break }
      xs.put(count, text, space, comma)
      ys.put(count, text, comma, end)
      count += 1
    }

    (x, good_xs) = xs.convert(' ')
    (y, good_ys) = ys.convert(',')
    all_xs.grow_to(corners + width, 0)
    all_ys.grow_to(corners + width, 0)
    all_xs[corners..corners + width].copy_from(x)
    all_ys[corners..corners + width].copy_from(y)
    good = min((~(good_xs & good_ys)).trailing_zeros(), count)
    if good < width {
      corners += good
      break
    }

    corners += width
  }

  if corners == 0 { return false }
  end = Int(breaks[2 * corners])
  ending = line_ending(text, end)
  if ending == 0 { return false }
  boundary = Outline.through(all_xs[..corners], all_ys[..corners]) else return false
  @areas.push(Area { name, outline: boundary })
  @line_count += 1
  (rest.at, rest.next) = (end + ending, first + 2 * corners + ending)
  true
}

fn Entries.add_plainly(edit self, text: [u8], offset: Size) {
  var at = 0
  while at < text.size {
    end = at + text[at..].find_or_end('\n')
    @add_line(text[at..end], offset + at)
    at = end + 1
  }
}

fn Entries.add_line(edit self, line: [u8], offset: Size) {
  @line_count += 1
  match take parse_line(line) {
    :nothing => {}
    :area(area) => @areas.push(area)
    :building(name, at) => {
      if @points.size % buildings_per_bookmark == 0 { @bookmarks.push(u32(offset)) }
      @points.push(at)
      @prints.push(fingerprints.of(name))
    }
  }
}

// Returns the name of the building on a line that has been accepted before, if there is one.
pub fn building_name(line: [u8]) -> [u8]? {
  rest = try line.trim_start().strip_prefix("building")
  rest.words().first()
}

// Passes over that many buildings, in lines that have been accepted before, and returns the next.
pub fn building_after(text: [u8], skipped: Size) -> Building? {
  var left = skipped
  for line in text.split('\n') {
    if not line.trim_start().starts_with("building") { continue }
    if left == 0 {
      :building(name, at) = (parse_line(line) catch _ { return none }) else return none
      return Building { name, at }
    }

    left -= 1
  }

  none
}

type Line = nothing | area(Area) | building(Str, Point)

fn parse_line(line: [u8]) -> Line {
  text = line.utf8() else fail Mistake.not_utf8
  var words = text.words()
  kind = words.next() else return :nothing
  if kind == "building" {
    name = parse_name(words.next())
    at = parse_point(words.next() else fail Mistake.not_one_point)
    if words.next() is not none { fail Mistake.not_one_point }
    return :building(name, at)
  }

  if kind == "area" {
    name = parse_name(words.next())
    boundary = Outline.of((take words).map(parse_point)) else fail Mistake.too_few_corners
    return :area(Area { name, outline: boundary })
  }

  if not kind.starts_with("#") { fail Mistake.unknown_kind }
  :nothing
}

// With no commas in names, an area's first corner can't be taken for a name that was left out.
fn parse_name(word: Str?) -> Str {
  name = word else fail Mistake.bad_name
  for char in name.chars {
    if char == ',' or char.is_unsafe_to_print() { fail Mistake.bad_name }
  }

  name
}

fn parse_point(word: Str) -> Point {
  (x, some(y)) = word.cut(',') else fail Mistake.bad_point
  Point { x: parse_coordinate(x), y: parse_coordinate(y) }
}

fn parse_coordinate(digits: Str) -> Coordinate {
  number = digits.to_int() else fail Mistake.bad_point
  Coordinate.of(number) else fail Mistake.bad_point
}
