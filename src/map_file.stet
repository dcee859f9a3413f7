// Reads a map file, whose lines look like these:
//
//     # a comment
//     area Sabon-Gari 0,0 40,0 40,30 0,30
//     building B1 12,7
part proofs/lines

import masks { bitmask_x16 }
import cpu/simd
import ./district { Area, Building }
import ./fingerprints { Fingerprint, print_of }
import ./geometry { Coordinate, Point }
import ./lanes { width }
import ./outline { Outline }
import ./scanner { Positions, eight_before, every_nth, four_from, read_column }

const word_ends = ascii_set(" \n")
const building_word = "building".bytes.load_le64(0)
const lf = u32('\n')
const cr_lf = u32("\r\n".bytes.load_le16(0))

// This limits the work that's wasted when a run is cut short by a number that isn't regular.
const longest_run = 256

pub const buildings_per_bookmark = 16

// What a run of lines says. The buildings' names aren't kept, so there are bookmarks to find them
// again by: the offsets of the first building's line, and of every 16th after it.
pub data Entries {
  areas: List<Area> = [],
  xs: List<Coordinate> = [],
  ys: List<Coordinate> = [],
  prints: List<Fingerprint> = [],
  bookmarks: List<u32> = [],
  line_count: Size = 0,
}

pub table Mistake | message: Str {
  not_utf8        | "the line isn't UTF-8"
  unknown_kind    | "a line has to start with area, building or #"
  bad_name        | "expected a name, with no commas or control characters in it"
  bad_point       | "a point is two whole numbers such as 12,-7, each at most 1000000000 from zero"
  too_few_corners | "an area needs at least three corners"
  not_one_point   | "a building needs exactly one point"
}

// Adds whole lines, the first of which is at the given offset. It stops at one that's wrong, which
// is the last to be counted.
//
// Most lines are regular: they have one space between words, and no plus signs or extra zeros.
// Those are read by the scanner, which leaves any line that it isn't sure of to `add_line`.
pub fn Entries.add_lines(edit self, text: [u8], offset: Size, edit scratch: Scratch) {
  tested claim same as Entries.add_plainly except [scratch]

  if not (scanner.min_text <= text.size <= scanner.max_text) { return @add_plainly(text, offset) }

  count = scanner.find_breaks(text, edit scratch.breaks)
  var rest = Cursor { text, breaks: scratch.breaks, count }
  while rest.at < text.size {
    if @add_regular_buildings(edit rest, offset) { continue }
    if @add_regular_area(edit rest, edit scratch.columns) { continue }
    end = rest.at + text[rest.at..].find_or_end('\n')
    @add_line(text[rest.at..end], offset + rest.at)
    rest.move_to(end + 1)
  }
}

pub type Scratch { breaks: List<u32> = [], columns: Columns = Columns {} }
type Columns { xs: List<Coordinate> = [], ys: List<Coordinate> = [] }

pub fn Scratch.new() -> Scratch { Scratch {} }

// The start of a line, and the number of the first break from there on.
type Cursor { text: [u8], breaks: [u32], count: Size, at: Size = 0, next: Size = 0 }

inline fn Cursor.break_from(self, position: Size) -> Size {
  var next = @next
  while next < @count and @breaks[next] < position { next += 1 }
  next
}

inline fn Cursor.move_to(edit self, position: Size) {
  (@at, @next) = (position, @break_from(position))
}

// The size of the LF or CR LF at a position, or 0 if there's neither.
inline fn line_ending(text: [u8], at: Size) -> Size {
  if text[at] == '\n' { 1 } else if text[at..].starts_with("\r\n") { 2 } else { 0 }
}

// Adds a run of regular lines that end alike, and returns whether there were any.
fn Entries.add_regular_buildings(edit self, edit rest: Cursor, offset: Size) -> Bool {
  if not rest.text[rest.at..].starts_with("building ") { return false }
  match line_ending(rest.text, rest.breaks[rest.next + 3]) {
    1 => @add_run<4>(edit rest, offset)
    2 => @add_run<5>(edit rest, offset)
    else => false
  }
}

// The same, for lines that have `stride` breaks each. Reading a column at a time keeps each loop
// short enough for the processor to overlap its passes.
fn Entries.add_run<stride>(edit self, edit rest: Cursor, offset: Size) -> Bool {
  (text, breaks, first) = (rest.text, rest.breaks, rest.next)
  var count = rest.building_lines<stride>()
  size = @xs.size
  count = read_column<stride>(text, breaks, proof_only(rest.count), first + 1, ' ', count, edit @xs)
  count = read_column<stride>(text, breaks, proof_only(rest.count), first + 2, ',', count, edit @ys)
  @xs.truncate(size + count)
  fingerprints.add_column<stride>(text, breaks, proof_only(rest.count), first, count, edit @prints)
  for line in (-size).floor_mod(buildings_per_bookmark)..count by buildings_per_bookmark {
    @bookmarks.push(u32(offset + rest.line_start(line, stride)))
  }

  @line_count += count
  (rest.at, rest.next) = (rest.line_start(count, stride), first + count * stride)
  count > 0
}

// Counts the lines ahead that have the word building, a name, two more words and their ending.
simd fn Cursor.building_lines<stride>(self) -> Size {
  simd.enable_gathers()
  ending = stride - 3
  for count in 0..longest_run by width {
    first = @next + count * stride
    kind_ends = every_nth(stride, @breaks, first)
    name_ends = every_nth(stride, @breaks, first + 1)
    ends = every_nth(stride, @breaks, first + 3)
    first_start = u32(@line_start(count, stride))
    var starts: Positions = [0; width], tails: Positions = [0; width]
    for lane in 0..width {
      previous_end = ends[(lane + width - 1) % width]
      starts[lane] = if lane == 0 { first_start } else { previous_end +% u32(ending) }
      tails[lane] = ends[lane] +% u32(ending) -% 4
    }

    kinds = eight_before(@text, kind_ends)
    (gaps, endings) = (four_from(@text, kind_ends), four_from(@text, tails))
    good = bitmask_x16(lane => kinds[lane] == building_word) & bitmask_x16(lane => {
      (kind_ends[lane] == starts[lane] +% 8)
        & ((gaps[lane] & 0xff) == u32(' '))
        & (name_ends[lane] > kind_ends[lane] +% 1)
        & ((endings[lane] >> (32 - 8 * ending)) == if ending == 1 { lf } else { cr_lf })
    })

    if good != u16.max_value() { return count + (~good).trailing_zeros() }
  }

  longest_run
}

// Where a later line starts, if those before it have so many breaks each.
inline fn Cursor.line_start(self, lines: Size, stride: Size) -> Size {
  if lines == 0 { @at } else { Int(@breaks[@next + lines * stride - 1]) + 1 }
}

// Returns whether the line was a regular area's.
fn Entries.add_regular_area(edit self, edit rest: Cursor, edit columns: Columns) -> Bool {
  (text, breaks) = (rest.text, rest.breaks)
  after_kind = text[rest.at..].strip_prefix("area ") else return false
  word = after_kind[..after_kind.find_in_or_end(word_ends)]
  if word.is_empty() { return false }
  name = parse_name(word.utf8()) catch _ { return false }

  first = rest.break_from(rest.at + "area ".size + word.size)
  columns.xs.clear()
  columns.ys.clear()
  var count =
    read_column<2>(text, breaks, proof_only(rest.count), first, ' ', text.size, edit columns.xs)
  count =
    read_column<2>(text, breaks, proof_only(rest.count), first + 1, ',', count, edit columns.ys)
  end = Int(breaks[first + 2 * count])
  ending = line_ending(text, end)
  if ending == 0 { return false }
  boundary = Outline.through(columns.xs[..count], columns.ys[..count]) else return false
  @areas.push(Area { name, outline: boundary })
  @line_count += 1
  (rest.at, rest.next) = (end + ending, first + 2 * count + ending)
  true
}

fn Entries.add_plainly(edit self, text: [u8], offset: Size) {
  var at = 0
  while at < text.size {
    end = at + text[at..].find_or_end('\n')
    @add_line(text[at..end], offset + at)
    at = end + 1
  }
}

fn Entries.add_line(edit self, line: [u8], offset: Size) {
  claim if building_of(line) is some((at, print)) {
    succeeds
      and identical(@areas, old @areas)
      and @line_count == old @line_count + 1
      and @xs == old @xs + [at.x]
      and @ys == old @ys + [at.y]
      and @prints == old @prints + [print]
      and @bookmarks == old @bookmarks + bookmark(old @xs.size, offset)
  }

  claim @xs.size <= old @xs.size + 1
    and @ys.size <= old @ys.size + 1
    and @prints.size <= old @prints.size + 1
  claim @bookmarks.size <= old @bookmarks.size + 1

  @line_count += 1
  match take parse_line(line) {
    :nothing => {}
    :area(name, corners) => @add_area(name, corners.xs, corners.ys)
    :building(name, at) => {
      if @xs.size % buildings_per_bookmark == 0 { @bookmarks.push(u32(offset)) }
      @xs.push(at.x)
      @ys.push(at.y)
      @prints.push(fingerprints.of(name))
    }
  }
}

fn Entries.add_area(edit self, name: Str, xs: [Coordinate], ys: [Coordinate]) {
  boundary = Outline.through(xs, ys) else fail Mistake.too_few_corners
  @areas.push(Area { name, outline: boundary })
}

// Returns the name of the building on a line that has been accepted before, if there is one.
pub fn building_name(line: [u8]) -> [u8]? {
  rest = try line.trim_start().strip_prefix("building")
  rest.words().first()
}

// Passes over that many buildings, in lines that have been accepted before, and reads the next.
pub fn building_after(text: [u8], edit at: Int, skipped: Size) -> Building? {
  var left = skipped
  while at < text.size {
    line = text[at..at + text[at..].find_or_end('\n')]
    at += line.size + 1
    if not line.trim_start().starts_with("building") { continue }
    if left == 0 { return building_on(line) }
    left -= 1
  }

  none
}

// Returns none if the line is wrong, or isn't a building's.
pub fn building_on(line: [u8]) -> Building? {
  if not line.trim_start().starts_with("building") { return none }
  :building(name, at) = (parse_line(line) catch _ { return none }) else return none
  Building { name, at }
}

type Line = nothing | area(Str, Columns) | building(Str, Point)

fn parse_line(line: [u8]) -> Line {
  claim if building_of(line) is some((point, print)) {
    succeeds and result is :building(name, at) and at == point and print_of(name) == print
  }

  claim if is_an_area(line) {
    succeeds and result is :area(name, corners) and is_area_line(line, name, corners.xs, corners.ys)
  }

  text = line.utf8() else fail Mistake.not_utf8
  var words = text.words()
  kind = words.next() else return :nothing
  if kind == "building" {
    name = parse_name(words.next())
    at = parse_point(words.next() else fail Mistake.not_one_point)
    if words.next() is not none { fail Mistake.not_one_point }
    return :building(name, at)
  }

  if kind == "area" {
    name = parse_name(words.next())
    return :area(name, parse_corners(words))
  }

  if not kind.starts_with("#") { fail Mistake.unknown_kind }
  :nothing
}

fn parse_corners(take words: WordParts) -> Columns {
  claim if every word in (old words).remaining() { point_of(word) is not none } { succeeds }
  claim if succeeds { are_points((old words).remaining(), result.xs, result.ys) }

  var corners = Columns {}
  spec all = words.remaining()
  for word in take words {
    invariant corners.xs.size <= all.size
      and _rest.remaining() == all[corners.xs.size..]
      and are_points(all[..corners.xs.size], corners.xs, corners.ys)

    corner = parse_point(word)
    corners.xs.push(corner.x)
    corners.ys.push(corner.y)
  }

  corners
}

// With no commas in names, an area's first corner can't be taken for a name that was left out.
fn parse_name(word: Str?) -> Str {
  claim if word is some(name) and is_name(name) { succeeds and result == name } else { fails }
  claim never panics
  claim terminates

  name = word else fail Mistake.bad_name
  for char in name.chars {
    invariant (every code in utf8_chars(name) { is_allowed(code) })
      == (every code in utf8_chars(_rest) { is_allowed(code) })

    if char == ',' or char.is_unsafe_to_print() { fail Mistake.bad_name }
  }

  name
}

fn parse_point(word: Str) -> Point {
  claim if point_of(word) is some(point) { succeeds and result == point } else { fails }

  (x, some(y)) = word.cut(',') else fail Mistake.bad_point
  Point { x: parse_coordinate(x), y: parse_coordinate(y) }
}

fn parse_coordinate(digits: Str) -> Coordinate {
  number = digits.to_int() else fail Mistake.bad_point
  Coordinate.of(number) else fail Mistake.bad_point
}
