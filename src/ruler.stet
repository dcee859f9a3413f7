// Divides one axis of the grid into parts that hold about as many buildings each.
import masks { bitmask_x16 }
import cpu/simd
import cpu/simd512
import sorted/numbers
import ./geometry { Coordinate }
import ./lanes { row_at, take_first, width }

pub const max_parts = 4096
pub type PartCount = Int where 1 <= it <= max_parts

const slot_bits = 13
const max_cuts_in_slot = 3
const crowded: u32 = max_parts

type Entry = u32 where it <= crowded

// Most coordinates are placed by a table of slots of equal length. Where buildings are so dense
// that a slot should have several parts, it's marked as crowded, and the cuts are searched.
pub type Ruler {
  cuts: List<Int>,
  low: Coordinate,
  high: Coordinate,
  shift: Int where 0 <= it < 31,
  slots: List<Entry>,
}

// Any sample gives a ruler that keeps coordinates in order. A fair one also makes the parts even.
pub fn Ruler.new(take sample: List<Int>, parts: PartCount) -> Ruler {
  if sample.is_empty() { sample.push(0) }
  numbers.sort_ints(edit sample)
  cuts = List.filled_by(parts - 1, cut => sample[(cut + 1) * sample.size / parts])

  // A few stray buildings shouldn't stretch the slots.
  margin = sample.size / (4 * parts)
  (low, high) = (sample[margin], sample[sample.size - 1 - margin])
  shift = max(u64(high - low).bit_width() - slot_bits, 0)
  var slots = List<Entry>(), first = 0
  for slot in 0..=(high - low) >> shift {
    var last = first
    while last < cuts.size and cuts[last] < low + ((slot + 1) << shift) { last += 1 }
    slots.push(if last - first > max_cuts_in_slot { crowded } else { u32(last) })
    first = last
  }

  Ruler { cuts, low: Coordinate(low), high: Coordinate(high), shift, slots }
}

pub fn Ruler.part_count(self) -> Size { @cuts.size + 1 }

// A larger coordinate is never in an earlier part.
pub inline fn Ruler.part(self, coordinate: Coordinate) -> Size {
  entry = @entry(coordinate)
  if entry == crowded { @search(coordinate) } else { entry }
}

inline fn Ruler.entry(self, coordinate: Coordinate) -> u32 {
  @slots[(min(max(coordinate, @low), @high) - @low) >> @shift]
}

fn Ruler.search(self, coordinate: Coordinate) -> Size {
  @cuts.partition_point(cut => cut <= coordinate)
}

// The start of a counting sort: the part that each coordinate is in, and where each part will
// start.
pub data Sorting { parts: List<u16>, starts: List<u32> }

pub simd fn Ruler.sorting(self, coordinates: [Coordinate]) -> Sorting {
  simd512.enable()
  simd.enable_gathers()
  var parts = List<u16>()
  parts.reserve(coordinates.size)
  for first in 0..coordinates.size - width + 1 by width {
    row = row_at(coordinates, first)
    var entries = [u32(0); width], narrow = [u16(0); width]
    for lane in 0..width { entries[lane] = @entry(row[lane]) }
    for lane in 0..width { narrow[lane] = u16(entries[lane]) }
    parts.extend(narrow)
    var unknown = bitmask_x16(lane => entries[lane] == crowded)
    while unknown != 0 {
      index = first + take_first(edit unknown)
      parts[index] = u16(@search(coordinates[index]))
    }
  }

  for coordinate in coordinates[parts.size..] { parts.push(u16(@part(coordinate))) }

  var starts = List.filled(@part_count() + 1, u32(0))
  edit counts = starts[1..]
  for part in parts { counts[part] += 1 }
  for part in 1..starts.size { starts[part] += starts[part - 1] }
  Sorting { parts, starts }
}

// Passes each coordinate's index to `place`, with the position that it's to be moved to.
pub inline fn Sorting.each_move(self, place: fn(Size, Size)) {
  var next = copy @starts
  for index, part in @parts {
    position = next[part]
    next[part] = position + 1
    place(index, position)
  }
}
