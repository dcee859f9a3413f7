// Why the lines that the scanner takes are read as the plain reader would read them.
part of map_file

// Whether a line starts at `start`, and the next one at `next`.
spec fn is_line(text: [u8], start: Int, next: Int) -> Bool {
  0 <= start < next <= text.size and next == start + text[start..].find_or_end('\n') + 1
}

spec fn is_building(text: [u8], start: Int, next: Int, at: Point, print: Fingerprint) -> Bool {
  is_line(text, start, next) and building_of(text[start..next - 1]) == (at, print)
}

spec fn is_ending(text: [u8], at: Int, size: Int) -> Bool {
  0 <= at
    and 1 <= size <= 2
    and at + size <= text.size
    and text[at + size - 1] == '\n'
    and (size == 1 or text[at] == '\r')
}

// Where the line starts that's so many after this one.
spec fn skip_lines(text: [u8], start: Int, count: Int) -> Int {
  if count <= 0 { return start }
  at = skip_lines(text, start, count - 1)
  if 0 <= at <= text.size { at + text[at..].find_or_end('\n') + 1 } else { at }
}

spec fn bookmarks_for(
  text: [u8],
  start: Int,
  buildings: Int,
  offset: Int,
  count: Int,
) -> List<u32> {
  claim result.size <= max(count, 0)

  if count <= 0 { return [] }
  bookmarks_for(text, start, buildings, offset, count - 1)
    + bookmark(buildings + count - 1, offset + skip_lines(text, start, count - 1))
}

proof fn no_bookmarks_between(
  text: [u8],
  start: Int,
  buildings: Int,
  offset: Int,
  first: Int,
  end: Int,
) {
  require 0 <= first <= end
    and every line in first..end { (buildings + line) % buildings_per_bookmark != 0 }
  decreases end - first

  claim bookmarks_for(text, start, buildings, offset, end)
    == bookmarks_for(text, start, buildings, offset, first)

  if first < end {
    no_bookmarks_between(text, start, buildings, offset, first, end - 1)
  }
}

// Whether `part` has what `was` had, and the first so many of the buildings that `now` has added.
spec fn is_part_way(
  was: Entries,
  part: Entries,
  now: Entries,
  text: [u8],
  start: Int,
  offset: Int,
  count: Int,
) -> Bool {
  identical(part.areas, was.areas)
    and part.assign_lines == was.assign_lines
    and part.line_count == was.line_count + count
    and part.xs.size == was.xs.size + count
    and part.xs.is_prefix_of(now.xs)
    and part.ys.size == was.ys.size + count
    and part.ys.is_prefix_of(now.ys)
    and part.prints.size == was.prints.size + count
    and part.prints.is_prefix_of(now.prints)
    and part.bookmarks == was.bookmarks + bookmarks_for(text, start, was.xs.size, offset, count)
}

// Whether the lines from `start` up to `end` are all buildings', and are just what has been added.
spec fn has_added(
  was: Entries,
  now: Entries,
  text: [u8],
  start: Int,
  end: Int,
  offset: Int,
) -> Bool {
  count = now.xs.size - was.xs.size
  0 <= count <= end - start
    and end == skip_lines(text, start, count)
    and is_part_way(was, was, now, text, start, offset, 0)
    and is_part_way(was, now, now, text, start, offset, count)
    and every line in 0..count {
      is_building(
        text,
        skip_lines(text, start, line),
        skip_lines(text, start, line + 1),
        Point { x: now.xs[was.xs.size + line], y: now.ys[was.ys.size + line] },
        now.prints[was.prints.size + line],
      )
    }
}

spec fn Cursor.start_of(self, line: Int, stride: Int) -> Int {
  if line == 0 { @at } else { word_start(@breaks, @next + line * stride) }
}

// Whether a line that starts there has the word building, a name, two more words and its ending.
spec fn Cursor.fits(self, line: Int, stride: Int, start: Int) -> Bool {
  first = @next + line * stride
  line >= 0
    and 4 <= stride <= 5
    and first + stride <= @count
    and start >= 0
    and @breaks[first] == start + 8
    and start + 8 < @text.size
    and @text[start..start + 8] == "building".bytes
    and @text[start + 8] == ' '
    and @breaks[first + 1] > start + 9
    and is_ending(@text, @breaks[first + 3], stride - 3)
}

spec fn Cursor.is_shaped(self, line: Int, stride: Int) -> Bool {
  @fits(line, stride, @start_of(line, stride))
}

proof fn ends_at_its_last_break(rest: Cursor, line: Int, stride: Int) {
  spec last = rest.next + line * stride + 3

  require line >= 0
    and 4 <= stride <= 5
    and last < rest.count
    and is_ending(rest.text, rest.breaks[last], stride - 3)

  claim rest.start_of(line + 1, stride) == rest.breaks[last] + stride - 3
}

// A word that's followed by a space, or by the end, is the first of the list.
proof fn takes_a_word(text: [u8], start: Int, stop: Int, end: Int) {
  require 0 <= start < stop <= end <= text.size
    and (every at in start..stop { not text[at].is_space() })
    and (stop == end or text[stop].is_space())

  claim text[start..end].word_list() == [text[start..stop]] + text[stop..end].word_list()
  claim if start > 0 and text[start - 1] == ' ' {
    text[start - 1..end].word_list() == text[start..end].word_list()
  }
}

// Whether these bytes are ASCII, and all on one line.
spec fn is_plain(text: [u8], start: Int, end: Int) -> Bool {
  0 <= start <= end <= text.size and every at in start..end { text[at] < 128 and text[at] != '\n' }
}

proof fn reads_a_point(rest: Cursor, first: Int, point: Point) {
  require 0 <= first and first + 2 < rest.count
  require is_number_after(rest.text, rest.breaks, first, ' ', point.x)
    and is_number_after(rest.text, rest.breaks, first + 1, ',', point.y)

  spec (start, comma, end) =
    (rest.breaks[first] + 1, rest.breaks[first + 1], rest.breaks[first + 2])
  claim start < end
    and point_of(rest.text[start..end]) == point
    and is_plain(rest.text, start - 1, end)
  claim every at in start..end { not rest.text[at].is_space() }

  prove word_start(rest.breaks, first + 1) == start
    and word_start(rest.breaks, first + 2) == comma + 1
}

// Whether these are the points that follow a break, with two breaks to each.
spec fn has_points(rest: Cursor, first: Int, xs: [Coordinate], ys: [Coordinate]) -> Bool {
  0 <= first
    and xs.size == ys.size
    and first + 2 * xs.size < rest.count
    and every at in 0..xs.size {
      is_number_after(rest.text, rest.breaks, first + at * 2, ' ', xs[at])
        and is_number_after(rest.text, rest.breaks, first + 1 + at * 2, ',', ys[at])
    }
}

proof fn reads_points(
  rest: Cursor,
  first: Int,
  xs: [Coordinate],
  ys: [Coordinate],
  ending: Int,
  done: Int,
) {
  require has_points(rest, first, xs, ys)
    and 0 <= done <= xs.size
    and is_ending(rest.text, rest.breaks[first + 2 * xs.size], ending)
  decreases xs.size - done

  spec (start, end) = (rest.breaks[first + 2 * done], rest.breaks[first + 2 * xs.size] + ending - 1)
  claim is_plain(rest.text, start, end) and (start == end or rest.text[start].is_space())
  claim are_points(rest.text[start..end].word_list(), xs[done..], ys[done..])

  if done < xs.size {
    reads_points(rest, first, xs, ys, ending, done + 1)
    reads_a_point(rest, first + 2 * done, Point { x: xs[done], y: ys[done] })
  }
}

// A line that has a kind, a name and then points splits into just those words.
proof fn reads_words(
  rest: Cursor,
  start: Int,
  kind_end: Int,
  first: Int,
  xs: [Coordinate],
  ys: [Coordinate],
  ending: Int,
) {
  require has_points(rest, first, xs, ys)
    and is_ending(rest.text, rest.breaks[first + 2 * xs.size], ending)

  spec text = rest.text
  spec (name_end, end) = (rest.breaks[first], rest.breaks[first + 2 * xs.size] + ending - 1)

  require 0 <= start < kind_end
    and kind_end + 1 < name_end
    and text[kind_end] == ' '
    and every at in start..kind_end { 'a' <= text[at] <= 'z' }
  require is_name(text[kind_end + 1..name_end])
    and every at in kind_end + 1..name_end { text[at] != ' ' }

  spec words = text[start..end].word_list()
  claim is_line(text, start, end + 1) and is_utf8(text[start..end])
  claim words.size >= 2
    and words[0] == text[start..kind_end]
    and words[1] == text[kind_end + 1..name_end]
    and are_points(words[2..], xs, ys)

  name = text[kind_end + 1..name_end]
  reads_points(rest, first, xs, ys, ending, 0)
  prove every at in kind_end + 1..name_end { not text[at].is_space() } by {
    a_name_has_no_controls(name, at - kind_end - 1)
  }

  takes_a_word(text, kind_end + 1, name_end, end)
  utf8_join(text[start..kind_end + 1] + name, text[name_end..end])
}

proof fn a_name_has_no_controls(name: [u8], at: Int) {
  require is_name(name) and 0 <= at < name.size

  claim name[at] >= ' '

  if name[at] < ' ' { prove name == name[..at] + name[at..] }
}

proof fn ascii_is_a_name(name: [u8]) {
  require every c in name { not is_break(c) }
  decreases name.size

  claim is_name(name)

  if name.size > 0 { ascii_is_a_name(name[1..]) }
}

proof fn reads_a_building(rest: Cursor, line: Int, stride: Int, at: Point) {
  spec first = rest.next + line * stride

  require rest.is_shaped(line, stride)
  require is_number_after(rest.text, rest.breaks, first + 1, ' ', at.x)
    and is_number_after(rest.text, rest.breaks, first + 2, ',', at.y)

  spec (start, name) =
    (rest.start_of(line, stride), rest.text[rest.breaks[first] + 1..rest.breaks[first + 1]])
  claim is_building(rest.text, start, rest.start_of(line + 1, stride), at, print_of(name))

  ascii_is_a_name(name)
  reads_words(rest, start, start + 8, first + 1, [at.x], [at.y], stride - 3)
  ends_at_its_last_break(rest, line, stride)
}

proof fn reads_an_area(rest: Cursor, first: Int, xs: [Coordinate], ys: [Coordinate], ending: Int) {
  require has_points(rest, first, xs, ys)
    and is_ending(rest.text, rest.breaks[first + 2 * xs.size], ending)
  require rest.at + 5 < rest.breaks[first] and rest.text[rest.at..].starts_with("area ")

  spec (name, next) =
    (rest.text[rest.at + 5..rest.breaks[first]], rest.breaks[first + 2 * xs.size] + ending)

  require is_name(name) and every at in rest.at + 5..rest.breaks[first] { rest.text[at] != ' ' }

  claim is_line(rest.text, rest.at, next)
    and is_area_line(rest.text[rest.at..next - 1], name, xs, ys)

  reads_words(rest, rest.at, rest.at + 4, first, xs, ys, ending)
}
