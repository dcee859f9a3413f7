// Reads a map file quickly, and is proved to give just what the plain reader does.
//
// Most lines are regular: they have one space between words, and no plus signs or extra zeros.
// Those are read by the scanner, which leaves any line that it isn't sure of to `add_line`.
part of map_file

const word_ends = ascii_set(" \n")
const building_word = "building".bytes.load_le64(0)
const lf = u32('\n')
const cr_lf = u32("\r\n".bytes.load_le16(0))

// This limits the work that's wasted when a run is cut short by a number that isn't regular.
const longest_run = 256

pub fn Entries.add_lines(edit self, text: [u8], offset: Size, edit scratch: Scratch) {
  claim same as Entries.add_plainly except [scratch]

  if not @can_scan(text, offset) { return @add_plainly(text, offset) }

  count = scanner.find_breaks(text, edit scratch.breaks)
  var rest = Cursor { text, breaks: scratch.breaks, count }
  spec var lines = 0
  while rest.at < text.size {
    invariant rest.text == text and lines >= 0 and @has_room(most_entries + rest.at)
    invariant identical(self, Entries.add_plainly.after(lines).self)
      and rest.at == Entries.add_plainly.after(lines).at

    start = rest.at
    spec before = self
    if @add_regular_buildings(edit rest, offset) {
      spec added = @xs.size - before.xs.size
      prove every line in 0..=added {
        Entries.add_plainly.after(lines + line).at == skip_lines(text, start, line)
          and is_part_way(
            before,
            Entries.add_plainly.after(lines + line).self,
            self,
            text,
            start,
            offset,
            line,
          )
      }

      spec lines += added
      continue
    }

    spec lines += 1
    if rest.take_regular_area(edit scratch.columns) is some(name) {
      @add_scanned_area(text[start..rest.at - 1], offset + start, name, scratch.columns)
      continue
    }

    end = rest.at + text[rest.at..].find_or_end('\n')
    @add_line(text[rest.at..end], offset + rest.at)
    rest.move_to(end + 1)
  }
}

// The scanner adds whole rows before it drops what isn't wanted, so it keeps clear of every limit.
const most_entries = 1 << 46

fn Entries.can_scan(self, text: [u8], offset: Size) -> Bool {
  scanner.min_text <= text.size <= scanner.max_text
    and offset + text.size <= u32.max_value()
    and @has_room(most_entries)
}

fn Entries.has_room(self, most: Int) -> Bool {
  max(max(max(@xs.size, @ys.size), max(@prints.size, @bookmarks.size)), @line_count) <= most
}

pub type Scratch { breaks: List<u32> = [], columns: Columns = Columns {} }

pub fn Scratch.new() -> Scratch { Scratch {} }

// The start of a line, and the number of the first break from there on.
type Cursor { text: [u8], breaks: [u32], count: Size, at: Size = 0, next: Size = 0 }
  claim scanner.min_text <= @text.size <= scanner.max_text and are_breaks(@text, @breaks, @count)
  claim @next <= @count and word_start(@breaks, @next) <= @at <= @text.size + 1

inline fn Cursor.break_from(self, position: Size) -> Size {
  proved require @at <= position
  claim result <= @count
    and word_start(@breaks, result) <= position
    and (result == @count or position <= @breaks[result])

  var next = @next
  while next < @count and @breaks[next] < position { next += 1 }

  next
}

inline fn Cursor.move_to(edit self, position: Size) {
  proved require @at <= position <= @text.size + 1
  claim @at == position and @text == old @text

  (@at, @next) = (position, @break_from(position))
}

// The size of the LF or CR LF at a position, or 0 if there's neither.
inline fn line_ending(text: [u8], at: Size) -> Size {
  claim result == 0 or is_ending(text, at, result)

  if text[at] == '\n' { 1 } else if text[at..].starts_with("\r\n") { 2 } else { 0 }
}

// Adds a run of regular lines that end alike, and returns whether there were any.
fn Entries.add_regular_buildings(edit self, edit rest: Cursor, offset: Size) -> Bool {
  proved require rest.at < rest.text.size
    and offset + rest.text.size <= u32.max_value()
    and @has_room(2 * most_entries)
  claim rest.text == old rest.text
    and has_added(old self, self, rest.text, old rest.at, rest.at, offset)
  claim if result {
    @xs.size > old @xs.size
  } else {
    identical(self, old self) and rest.at == old rest.at
  }

  claim never panics
  claim terminates

  if not rest.text[rest.at..].starts_with("building ") { return false }
  match line_ending(rest.text, rest.breaks[rest.next + 3]) {
    1 => @add_run<4>(edit rest, offset)
    2 => @add_run<5>(edit rest, offset)
    else => false
  }
}

// The same, for lines that have `stride` breaks each. Reading a column at a time keeps each loop
// short enough for the processor to overlap its passes.
fn Entries.add_run<stride>(edit self, edit rest: Cursor, offset: Size) -> Bool {
  proved require rest.at < rest.text.size
    and offset + rest.text.size <= u32.max_value()
    and @has_room(2 * most_entries)
    and 4 <= stride <= 5
  claim rest.text == old rest.text
    and has_added(old self, self, rest.text, old rest.at, rest.at, offset)
  claim if result {
    @xs.size > old @xs.size
  } else {
    identical(self, old self) and rest.at == old rest.at
  }

  claim never panics
  claim terminates

  (text, breaks, first) = (rest.text, rest.breaks, rest.next)
  var count = rest.building_lines<stride>()
  size = @xs.size
  count = read_column<stride>(text, breaks, proof_only(rest.count), first + 1, ' ', count, edit @xs)
  count = read_column<stride>(text, breaks, proof_only(rest.count), first + 2, ',', count, edit @ys)
  @xs.truncate(size + count)

  fingerprints.add_column<stride>(text, breaks, proof_only(rest.count), first, count, edit @prints)
  prove every line in 0..count {
    is_building(
      text,
      rest.start_of(line, stride),
      rest.start_of(line + 1, stride),
      Point { x: @xs[size + line], y: @ys[old @ys.size + line] },
      @prints[old @prints.size + line],
    )
  } by {
    reads_a_building(rest, line, stride, Point { x: @xs[size + line], y: @ys[old @ys.size + line] })
  }

  prove every line in 0..=count {
    rest.start_of(line, stride) == skip_lines(text, rest.at, line)
      and rest.at + line <= rest.start_of(line, stride) <= text.size
  }

  rest.add_bookmarks<stride>(size, count, offset, edit @bookmarks)
  @line_count += count
  (rest.at, rest.next) = (rest.line_start(count, stride), first + count * stride)
  count > 0
}

// Adds the bookmarks for `count` lines, which come after so many buildings.
inline fn Cursor.add_bookmarks<stride>(
  self,
  buildings: Size,
  count: Size,
  offset: Size,
  edit bookmarks: List<u32>,
) {
  proved require 4 <= stride <= 5
    and @next + count * stride <= @count
    and bookmarks.size <= 2 * most_entries
    and offset + @text.size <= u32.max_value()
  proved require every line in 0..count {
    @start_of(line, stride) == skip_lines(@text, @at, line)
      and @start_of(line, stride) <= @text.size
  }

  claim bookmarks == old bookmarks + bookmarks_for(@text, @at, buildings, offset, count)
  claim never panics
  claim terminates

  var line = (-buildings).floor_mod(buildings_per_bookmark)
  proof no_bookmarks_between(@text, @at, buildings, offset, 0, min(line, count))
  while line < count {
    invariant line >= 0 and (buildings + line) % buildings_per_bookmark == 0

    bookmarks.push(u32(offset + @line_start(line, stride)))
    proof no_bookmarks_between(
      @text,
      @at,
      buildings,
      offset,
      line + 1,
      min(line + buildings_per_bookmark, count),
    )
    line += buildings_per_bookmark
  }
}

// Counts the lines ahead that have the word building, a name, two more words and their ending.
simd fn Cursor.building_lines<stride>(self) -> Size {
  proved require 4 <= stride <= 5 and @at < @text.size
  claim every line in 0..result { @is_shaped(line, stride) }
  claim never panics
  claim terminates

  simd.enable_gathers()
  for rows in 0..longest_run / width {
    invariant every line in 0..rows * width { @is_shaped(line, stride) }

    count = rows * width
    good = @shaped_lanes<stride>(count)
    prove every line in count..count + (~good).trailing_zeros() { @is_shaped(line, stride) } by {
      if line > count { ends_at_its_last_break(self, line - 1, stride) }
    }

    if good != u16.max_value() { return count + (~good).trailing_zeros() }
  }

  longest_run
}

// Tries 16 lines, from the one that has `count` before it. Each starts where the one before ends.
inline fn Cursor.shaped_lanes<stride>(self, count: Size) -> u16 {
  proved require 4 <= stride <= 5 and @next + count * stride <= @count and @at < @text.size
  claim every line in count..count + width {
    if has_bit(result, line - count) {
      @fits(
        line,
        stride,
        if line == count {
          @start_of(line, stride)
        } else {
          @breaks[@next + (line - 1) * stride + 3] + stride - 3
        },
      )
    }
  }

  claim never panics

  (ending, first) = (stride - 3, @next + count * stride)
  kind_ends = every_nth(stride, @breaks, first)
  name_ends = every_nth(stride, @breaks, first + 1)
  ends = every_nth(stride, @breaks, first + 3)
  first_start = u32(@line_start(count, stride))
  var starts: Positions = [0; width], tails: Positions = [0; width]
  for lane in 0..width {
    previous_end = ends[(lane + width - 1) % width]
    starts[lane] = if lane == 0 { first_start } else { previous_end +% u32(ending) }
    tails[lane] = ends[lane] +% u32(ending) -% 4
  }

  prove every lane in 0..width {
    kind_ends[lane] < @text.size and name_ends[lane] < @text.size and ends[lane] < @text.size
  }

  kinds = eight_before(@text, kind_ends)
  (gaps, endings) = (four_from(@text, kind_ends), four_from(@text, tails))
  good = bitmask_x16(lane => kinds[lane] == building_word) & bitmask_x16(lane => {
    (kind_ends[lane] == starts[lane] +% 8)
      & ((gaps[lane] & 0xff) == u32(' '))
      & (name_ends[lane] > kind_ends[lane] +% 1)
      & ((endings[lane] >> (32 - 8 * ending)) == if ending == 1 { lf } else { cr_lf })
  })

  prove every lane in 0..width {
    starts[lane] == if lane == 0 { first_start } else { ends[lane - 1] + ending }
  }

  good
}

// Where a later line starts, if those before it have so many breaks each.
inline fn Cursor.line_start(self, lines: Size, stride: Size) -> Size {
  claim result == @start_of(lines, stride)

  if lines == 0 { @at } else { Int(@breaks[@next + lines * stride - 1]) + 1 }
}

// If the line is a regular area's, passes over it, and returns its name. Its corners are left in
// the columns.
fn Cursor.take_regular_area(edit self, edit columns: Columns) -> Str? {
  proved require @at < @text.size
  claim @text == old @text
  claim if result is some(name) {
    is_line(@text, old @at, @at)
      and is_area_line(@text[old @at..@at - 1], name, columns.xs, columns.ys)
  } else {
    @at == old @at
  }

  claim never panics
  claim terminates

  (text, breaks) = (@text, @breaks)
  after_kind = try text[@at..].strip_prefix("area ")
  word = after_kind[..after_kind.find_in_or_end(word_ends)]
  if word.is_empty() { return none }
  name = parse_name(word.utf8()) catch _ { return none }

  name_end = @at + "area ".size + word.size
  first = @break_from(name_end)
  columns.xs.clear()
  columns.ys.clear()
  var count =
    read_column<2>(text, breaks, proof_only(@count), first, ' ', text.size, edit columns.xs)
  count = read_column<2>(text, breaks, proof_only(@count), first + 1, ',', count, edit columns.ys)
  if count == 0 { return none }
  columns.xs.truncate(count)
  end = Int(breaks[first + 2 * count])
  ending = line_ending(text, end)
  if ending == 0 { return none }
  proof reads_an_area(self, first, columns.xs, columns.ys, ending)
  (@at, @next) = (end + ending, first + 2 * count + ending)
  name
}

// Does for an area's line what `add_line` would, given what the scanner found on it.
fn Entries.add_scanned_area(edit self, line: [u8], _offset: Size, name: Str, corners: Columns) {
  proved require is_area_line(line, name, corners.xs, corners.ys)
  claim same as Entries.add_line
  claim @xs == old @xs
    and @ys == old @ys
    and @prints == old @prints
    and @bookmarks == old @bookmarks
    and @line_count == old @line_count + 1

  prove if parse_line(line) returns :area(parsed_name, parsed) {
    parsed_name == name and parsed.xs == corners.xs and parsed.ys == corners.ys
  }

  @line_count += 1
  @add_area(line, name, corners)
}
