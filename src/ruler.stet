// Divides one axis of the grid into parts that hold about as many buildings each.
import cpu/simd
import cpu/simd512
import sorted/numbers
import ./geometry { Coordinate, Point }

pub const max_parts = 4096
pub type PartCount = Int where 1 <= it <= max_parts

const slot_bits = 13
const max_cuts_in_slot = 3
const crowded: u32 = max_parts

// Most coordinates are placed by a table of slots of equal length. Where buildings are so dense
// that a slot should have several parts, it's marked as crowded, and the cuts are searched.
pub type Ruler {
  cuts: List<Int>,
  low: Coordinate,
  high: Coordinate,
  shift: Int where 0 <= it < 31,
  slots: List<u32> = [],
}

// Any sample gives a ruler that keeps coordinates in order. A fair one also makes the parts even.
pub fn Ruler.new(take sample: List<Int>, parts: PartCount) -> Ruler {
  require sample.size > 0

  numbers.sort_ints(edit sample)
  cuts = List.filled_by(parts - 1, cut => sample[(cut + 1) * sample.size / parts])

  // A few stray buildings shouldn't stretch the slots.
  margin = sample.size / (4 * parts)
  (low, high) = (sample[margin], sample[sample.size - 1 - margin])
  shift = max(u64(high - low).bit_width() - slot_bits, 0)
  var slots = List<u32>(), first = 0
  for slot in 0..=(high - low) >> shift {
    var last = first
    while last < cuts.size and cuts[last] < low + ((slot + 1) << shift) { last += 1 }
    slots.push(if last - first > max_cuts_in_slot { crowded } else { u32(last) })
    first = last
  }

  Ruler { cuts, low: Coordinate(low), high: Coordinate(high), shift, slots }
}

pub fn Ruler.part_count(self) -> Size { @cuts.size + 1 }

// A larger coordinate is never in an earlier part.
pub inline fn Ruler.part(self, coordinate: Coordinate) -> Size {
  entry = @entry(coordinate)
  if entry == crowded { @search(coordinate) } else { entry }
}

inline fn Ruler.entry(self, coordinate: Coordinate) -> u32 {
  @slots[(min(max(coordinate, @low), @high) - @low) >> @shift]
}

fn Ruler.search(self, coordinate: Coordinate) -> Size {
  @cuts.partition_point(cut => cut <= coordinate)
}

// Positions in a list of points, in order of part. Part p has order[starts[p]..starts[p + 1]].
pub data Grouping { order: List<u32>, starts: List<u32> }

pub simd fn Ruler.group_by_x(self, points: [Point]) -> Grouping { @group(points, point => point.x) }
pub simd fn Ruler.group_by_y(self, points: [Point]) -> Grouping { @group(points, point => point.y) }

inline fn Ruler.group(self, points: [Point], coordinate: fn(Point) -> Coordinate) -> Grouping {
  simd512.enable()
  simd.enable_gathers()
  var parts = List.filled(points.size, u16(0)), starts = List.filled(@part_count() + 1, u32(0))
  for index, point in points {
    part = @part(coordinate(point))
    parts[index] = u16(part)
    starts[part] += 1
  }

  for part in 1..starts.size { starts[part] += starts[part - 1] }
  var order = List.filled(points.size, u32(0))
  for index, part in reverse parts {
    starts[part] -= 1
    order[starts[part]] = u32(index)
  }

  Grouping { order, starts }
}
