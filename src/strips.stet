// Sorts buildings into strips that run from west to east, each small enough to stay in a core's
// cache. That's done in two steps, so it takes as long whatever order the buildings come in: each
// batch is sorted by strip, and then a strip collects its share of every batch and sorts that.
import random
import cpu/simd
import ./geometry { Bounds, Coordinate, Point }
import ./lanes { Row, width }
import ./ruler { PartCount, Ruler, max_parts }

pub const max_batch = 1 << 16

// How many buildings the kernels take at once.
pub const span = 64

const samples_per_column = 4
const buildings_per_column = 12

// With a hundred buildings to an area, this makes a strip a little less high than an area.
pub fn best_count(buildings: Size) -> PartCount { (buildings / 64).isqrt().clamp(1, max_parts) }

// Some buildings in order of strip. Each has the number that it had before they were sorted.
pub type Batch { xs: List<Coordinate>, ys: List<Coordinate>, numbers: List<u16>, starts: List<u32> }

pub simd fn Batch.new(rows: Ruler, xs: [Coordinate], ys: [Coordinate]) -> Batch {
  require xs.size == ys.size, xs.size <= max_batch

  sorting = rows.sorting(ys)
  var numbers = List.filled(xs.size, u16(0))
  sorting.each_move((number, position) => { numbers[position] = u16(number) })
  Batch {
    xs: pick(xs, numbers.size, at => numbers[at]),
    ys: pick(ys, numbers.size, at => numbers[at]),
    numbers,
    starts: sorting.starts,
  }
}

pub fn Batch.size(self) -> Size { @xs.size }

// Where a strip's buildings start and end.
fn Batch.share(self, strip: Size) -> (Size, Size) { (@starts[strip], @starts[strip + 1]) }

// Buildings are numbered through all the batches, in order.
pub type Strips {
  pub readonly count: Size,
  batches: List<Batch>,
  first_numbers: List<Size>,
  columns: Ruler,
}

// The batches have to have been sorted by these rows.
pub fn Strips.new(rows: Ruler, take batches: List<Batch>) -> Strips {
  var first_numbers = List<Size>(), total = 0
  for batch in batches {
    first_numbers.push(total)
    total += batch.size()
  }

  column_count = (total / (rows.part_count() * buildings_per_column)).clamp(1, max_parts)
  var rng = random.new(1), sample = List<Int>()
  for batch in batches {
    for _ in 0..(batch.size() * samples_per_column * column_count).ceil_div(max(total, 1)) {
      sample.push(batch.xs[rng.below(batch.size())])
    }
  }

  Strips { count: rows.part_count(), batches, first_numbers, columns: Ruler(sample, column_count) }
}

// One strip's buildings, each in a numbered slot, in order of column. The lists of coordinates are
// padded, so that a whole span can be read from any slot.
pub type Strip {
  pub readonly size: Size,
  pub readonly xs: List<Coordinate>,
  pub readonly ys: List<Coordinate>,
  pub readonly bounds: Bounds,
  number: Size,
  source: read Strips,
  column_starts: List<u32>,
  arrivals: List<u32>,     // For each slot, how many buildings were collected before its own.
  batch_ends: List<Size>,  // For each batch, how many had been collected after it.
}

// Returns none if the strip is empty.
pub simd fn Strips.collect(self, number: Size) -> Strip? {
  size = @batches.sum(batch => batch.share(number).1 - batch.share(number).0)
  if size == 0 { return none }

  var xs = List<Coordinate>(), ys = List<Coordinate>(), batch_ends = List<Size>()
  xs.reserve(size + span)
  ys.reserve(size + span)
  for index, batch in @batches {
    if @batches.get(index + 4) is some(later) {
      (first, _) = later.share(number)
      for at in first..first + 4 * width by width {
        later.xs.prefetch(at)
        later.ys.prefetch(at)
      }
    }

    (start, end) = batch.share(number)
    xs.extend(batch.xs[start..end])
    ys.extend(batch.ys[start..end])
    batch_ends.push(xs.size)
  }

  sorting = @columns.sorting(xs)
  var arrivals = List.filled(size + span, u32(0))
  sorting.each_move((arrival, slot) => { arrivals[slot] = u32(arrival) })
  xs = pick(xs, arrivals.size, slot => arrivals[slot])
  ys = pick(ys, arrivals.size, slot => arrivals[slot])
  bounds = bounds_of(xs, ys)
  Strip {
    size,
    xs,
    ys,
    bounds,
    number,
    source: self,
    column_starts: sorting.starts,
    arrivals,
    batch_ends,
  }
}

// Makes a list of the coordinates at `count` indexes. Call it from a `simd fn`.
inline fn pick(from: [Coordinate], count: Size, index: fn(Size) -> u32) -> List<Coordinate> {
  simd.enable_gathers()
  var picked = List<Coordinate>()
  picked.reserve_exact(count)
  for first in 0..count - width + 1 by width {
    var indexes = [u32(0); width], row: Row = [0; width]
    for lane in 0..width { indexes[lane] = index(first + lane) }
    for lane in 0..width { row[lane] = from[indexes[lane]] }
    picked.extend(row)
  }

  for last in picked.size..count { picked.push(from[index(last)]) }
  picked
}

simd fn bounds_of(xs: [Coordinate], ys: [Coordinate]) -> Bounds {
  var west = xs[0], south = ys[0], east = xs[0], north = ys[0]
  for x in xs { (west, east) = (min(west, x), max(east, x)) }
  for y in ys { (south, north) = (min(south, y), max(north, y)) }
  Bounds { west, south, east, north }
}

// The first and the end of a run of slots that has every building in the box.
pub inline fn Strip.slots_near(self, box: Bounds) -> (Size, Size) {
  (
    @column_starts[@source.columns.part(box.west)],
    @column_starts[@source.columns.part(box.east) + 1],
  )
}

pub inline fn Strip.point(self, slot: Size) -> Point { Point { x: @xs[slot], y: @ys[slot] } }

// The number of the building in a slot.
pub fn Strip.building(self, slot: Size) -> Size {
  arrival = Int(@arrivals[slot])
  index = @batch_ends.partition_point(end => end <= arrival)
  batch = @source.batches[index]
  @source.first_numbers[index]
    + batch.numbers[batch.starts[@number + 1] - (@batch_ends[index] - arrival)]
}
