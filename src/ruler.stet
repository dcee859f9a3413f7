// Divides one axis of the grid into parts that hold about as many buildings each.
part proofs/ruler

import masks { bitmask_x16 }
import cpu/simd
import cpu/simd512
import sorted/numbers
import ./geometry { Coordinate }
import ./lanes { row_at, take_first, width }

pub const max_parts = 4096
pub type PartCount = Int where 1 <= it <= max_parts

const slot_bits = 13
const max_cuts_in_slot = 3
const crowded: u32 = max_parts

type Entry = u32 where it <= crowded

// Most coordinates are placed by a table of slots of equal length. Where buildings are so dense
// that a slot should have several parts, it's marked as crowded, and the cuts are searched.
pub type Ruler {
  cuts: List<Int>,
  low: Coordinate,
  high: Coordinate,
  shift: Int where 0 <= it < 31,
  slots: List<Entry>,
}
  claim @cuts.size < max_parts
    and is_sorted(@cuts)
    and @low <= @high
    and @slots.size == ((@high - @low) >> @shift) + 1
  claim every slot, entry in @slots {
    entry == crowded or are_below(@cuts, entry, @low + ((slot + 1) << @shift))
  }

// Any sample gives a ruler that keeps coordinates in order. A fair one also makes the parts even.
pub fn Ruler.new(take sample: List<Int>, parts: PartCount) -> Ruler {
  if sample.is_empty() { sample.push(0) }
  numbers.sort_ints(edit sample)
  prove is_sorted(sample)
  cuts = List.filled_by(parts - 1, cut => sample[(cut + 1) * sample.size / parts])
  prove every later in 0..cuts.size {
    every earlier in 0..later { cuts[earlier] <= cuts[later] }
  }

  // A few stray buildings shouldn't stretch the slots.
  margin = sample.size / (4 * parts)
  (low, high) = (sample[margin], sample[sample.size - 1 - margin])
  shift = max(u64(high - low).bit_width() - slot_bits, 0)
  var slots = List<Entry>(), first = 0
  for slot in 0..((high - low) >> shift) + 1 {
    invariant slots.size == slot
      and 0 <= first <= cuts.size
      and every cut in 0..first { cuts[cut] < low + ((slot + 1) << shift) }

    var last = first
    while last < cuts.size and cuts[last] < low + ((slot + 1) << shift) {
      invariant 0 <= last <= cuts.size
        and every cut in 0..last { cuts[cut] < low + ((slot + 1) << shift) }

      last += 1
    }

    slots.push(if last - first > max_cuts_in_slot { crowded } else { u32(last) })
    first = last
  }

  Ruler { cuts, low: Coordinate(low), high: Coordinate(high), shift, slots }
}

pub fn Ruler.part_count(self) -> Size { @cuts.size + 1 }

pub spec fn Ruler.part_of(self, coordinate: Coordinate) -> Int {
  opaque

  claim 0 <= result <= @cuts.size

  entry = @slots.get(@slot_of(coordinate)) else crowded
  if entry == crowded { @cuts.count(cut => cut <= coordinate) } else { entry }
}

pub inline fn Ruler.part(self, coordinate: Coordinate) -> Size {
  claim result == @part_of(coordinate)

  entry = @entry(coordinate)
  if entry == crowded { @search(coordinate) } else { entry }
}

inline fn Ruler.entry(self, coordinate: Coordinate) -> u32 {
  claim result == @slots.get(@slot_of(coordinate))

  @slots[(min(max(coordinate, @low), @high) - @low) >> @shift]
}

fn Ruler.search(self, coordinate: Coordinate) -> Size {
  claim result == @cuts.count(cut => cut <= coordinate)

  @cuts.partition_point(cut => cut <= coordinate)
}

// The start of a counting sort: the part that each coordinate is in, and where each part will
// start.
pub type Sorting { pub readonly parts: List<u16>, pub readonly starts: List<u32> }
  claim every part in @parts { part < @starts.size - 1 }
  claim every part, start in @starts { start == count_below(@parts, part, @parts.size) }

// Where the coordinate that has this index belongs.
pub spec fn Sorting.position_of(self, index: Int) -> Int {
  opaque
  part = @parts.get(index) else return 0
  count_below(@parts, part, @parts.size) + count_in(@parts, part, index)
}

pub simd fn Ruler.sorting(self, coordinates: [Coordinate]) -> Sorting {
  claim result.parts.size == coordinates.size and result.starts.size == @part_count() + 1
  claim every index, coordinate in coordinates { result.parts[index] == @part_of(coordinate) }

  simd512.enable()
  simd.enable_gathers()
  var parts = List<u16>()
  parts.reserve(coordinates.size)
  while parts.size + width <= coordinates.size {
    invariant parts.size <= coordinates.size
      and every index, part in parts { part == @part_of(coordinates[index]) }

    first = parts.size
    row = row_at(coordinates, first)
    var entries = [u32(0); width], narrow = [u16(0); width]
    for lane in 0..width { entries[lane] = @entry(row[lane]) }
    for lane in 0..width { narrow[lane] = u16(entries[lane]) }
    parts.extend(narrow)
    var unknown = bitmask_x16(lane => entries[lane] == crowded)

    while unknown != 0 {
      invariant every lane in 0..width {
        if has_bit(unknown, lane) { entries[lane] == crowded }
      }

      invariant every index, part in parts {
        has_bit(unknown, index - first) or part == @part_of(coordinates[index])
      }

      index = first + take_first(edit unknown)
      parts[index] = u16(@search(coordinates[index]))
    }
  }

  for last in parts.size..coordinates.size {
    invariant parts.size == last
      and every index, part in parts { part == @part_of(coordinates[index]) }

    parts.push(u16(@part(coordinates[last])))
  }

  starts = starts_of(parts, @part_count())
  Sorting { parts, starts }
}

inline fn starts_of(parts: [u16], count: Size) -> List<u32> {
  claim result.size == count + 1
    and every part, start in result { start == count_below(parts, part, parts.size) }

  var starts = List.filled(count + 1, u32(0))
  edit counts = starts[1..]
  for index, part in parts {
    invariant every other, so_far in counts { so_far == count_in(parts, other, index) }

    counts[part] += 1
  }

  proof one_more_part(parts, 0, parts.size)
  for part in 1..starts.size { starts[part] += starts[part - 1] }

  starts
}

// Passes each coordinate's index to `place`, with the position that it's to be moved to.
pub inline fn Sorting.each_move(self, place: fn(Int, Size)) {
  var next = copy @starts
  for index, part in @parts {
    invariant next.size == @starts.size
      and every other, free in next { free == @starts[other] + count_in(@parts, other, index) }

    position = next[part]
    prove position == @position_of(index)
    next[part] = position + 1
    place(index, position)
  }
}
