// Sorts buildings into strips that run from west to east, each small enough to stay in a core's
// cache. That's done in two steps, so it takes as long whatever order the buildings come in: each
// batch is sorted by strip, and then a strip collects its share of every batch and sorts that.
import random
import ./geometry { Bounds, Coordinate, Point }
import ./ruler { PartCount, Ruler, max_parts }

// Buildings are numbered through all the batches, in order.
pub const max_batch = 1 << 16
pub type Batch = List<Point> where it.size <= max_batch

// How many buildings the kernels take at once.
pub const span = 64

const samples_per_part = 16
const buildings_per_column = 12

// A batch in order of strip. Point i is where building `first + numbers[i]` stands.
type SortedBatch {
  first: Size,
  points: List<Point>,
  numbers: List<u16> = [],
  starts: List<u32> = [],
}

pub type Strips { pub readonly count: Size, batches: List<SortedBatch>, columns: Ruler }

// With a hundred buildings to an area, this makes a strip about as high as an area is.
pub fn best_count(buildings: Size) -> PartCount { (buildings / 100).isqrt().clamp(1, max_parts) }

pub fn Strips.new(take unsorted: List<Batch>, count: PartCount) -> Strips {
  var batches = List<SortedBatch>(), total = 0
  for points in take unsorted {
    size = points.size
    batches.push(SortedBatch { first: total, points })
    total += size
  }

  if total == 0 { return Strips { count: 0, batches, columns: Ruler([0], 1) } }

  column_count = (total / (count * buildings_per_column)).clamp(1, max_parts)
  var rng = random.new(1)
  sample = List.filled_by(samples_per_part * max(count, column_count / 4), _ => {
    building = rng.below(total)
    batch = batches[batches.partition_point(batch => batch.first <= building) - 1]
    batch.points[building - batch.first]
  })

  rows = Ruler(sample.map(point => Int(point.y)), count)
  batches.parallel_each((_, edit batch) => batch.sort(rows))
  Strips { count, batches, columns: Ruler(sample.map(point => Int(point.x)), column_count) }
}

fn SortedBatch.sort(edit self, rows: Ruler) {
  grouping = rows.group_by_y(@points)
  @points = grouping.order.map(number => @points[number])
  @numbers = grouping.order.map(number => u16(number))
  @starts = take grouping.starts
}

// One strip's buildings, each in a numbered slot, in order of column. The lists of coordinates are
// padded, so that a whole span can be read from any slot.
pub type Strip {
  pub readonly size: Size,
  pub readonly xs: List<Coordinate>,
  pub readonly ys: List<Coordinate>,
  pub readonly bounds: Bounds,
  number: Size,
  source: read Strips,
  column_starts: List<u32>,
  arrivals: List<u32>,     // For each slot, how many buildings were collected before its own.
  batch_ends: List<Size>,  // For each batch, how many had been collected after it.
}

// Returns none if the strip is empty.
pub simd fn Strips.collect(self, number: Size) -> Strip? {
  var points = List<Point>(), batch_ends = List<Size>()
  points.reserve(@batches.sum(batch => batch.share(number).size))
  for index, batch in @batches {
    if @batches.get(index + 2) is some(later) {
      share = later.share(number)
      for at in 0..min(share.size, 256) by 8 { share.prefetch(at) }
    }

    points.extend(batch.share(number))
    batch_ends.push(points.size)
  }

  first = try points.first()
  grouping = @columns.group_by_x(points)
  var xs = List.filled(points.size + span, first.x), ys = List.filled(points.size + span, first.y)
  for slot, arrival in grouping.order {
    (xs[slot], ys[slot]) = (points[arrival].x, points[arrival].y)
  }

  var west = first.x, south = first.y, east = first.x, north = first.y
  for x in xs { (west, east) = (min(west, x), max(east, x)) }
  for y in ys { (south, north) = (min(south, y), max(north, y)) }
  Strip {
    size: points.size,
    xs,
    ys,
    bounds: Bounds { west, south, east, north },
    number,
    source: self,
    column_starts: take grouping.starts,
    arrivals: take grouping.order,
    batch_ends,
  }
}

fn SortedBatch.share(self, strip: Size) -> [Point] { @points[@starts[strip]..@starts[strip + 1]] }

// The first and the end of a run of slots that has every building in the box.
pub inline fn Strip.slots_near(self, box: Bounds) -> (Size, Size) {
  (
    @column_starts[@source.columns.part(box.west)],
    @column_starts[@source.columns.part(box.east) + 1],
  )
}

pub inline fn Strip.point(self, slot: Size) -> Point { Point { x: @xs[slot], y: @ys[slot] } }

// The number of the building in a slot.
pub fn Strip.building(self, slot: Size) -> Size {
  arrival = Int(@arrivals[slot])
  index = @batch_ends.partition_point(end => end <= arrival)
  batch = @source.batches[index]
  batch.first + batch.numbers[batch.starts[@number + 1] - (@batch_ends[index] - arrival)]
}
