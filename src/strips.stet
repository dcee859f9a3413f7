// Sorts buildings into strips that run from west to east, each small enough to stay in a core's
// cache. That's done in two steps, so it takes as long whatever order the buildings come in: each
// batch is sorted by strip, and then a strip collects its share of every batch and sorts that.
part proofs/strips

import random
import cpu/simd
import ./geometry { Bounds, Coordinate, Point }
import ./lanes { Row, width }
import ./ruler { PartCount, Ruler, Sorting, is_sorted, max_parts }

pub const max_batch = 1 << 16

// How many buildings the kernels take at once.
pub const span = 64

const samples_per_column = 4
const buildings_per_column = 12

// With a hundred buildings to an area, this makes a strip a little less high than an area.
pub fn best_count(buildings: Size) -> PartCount { (buildings / 64).isqrt().clamp(1, max_parts) }

// Some buildings in order of strip. Each has the number that it had before they were sorted.
pub type Batch {
  xs: List<Coordinate>,
  ys: List<Coordinate>,
  numbers: List<u16>,
  starts: List<u32>,
  pub readonly points: ProofOnly<List<Point>>,  // In order of number.
  sorting: ProofOnly<Sorting>,
}
  claim @xs.size == @points.size and @ys.size == @points.size and @numbers.size == @points.size
  claim @sorting.parts.size == @points.size
    and @starts == @sorting.starts
    and is_order(@numbers, @sorting)
  claim every at, number in @numbers { @points.get(number) == Point { x: @xs[at], y: @ys[at] } }

pub simd fn Batch.new(rows: Ruler, xs: [Coordinate], ys: [Coordinate]) -> Batch {
  require xs.size == ys.size, xs.size <= max_batch
  claim result.points.size == xs.size
    and every number, point in result.points { point == Point { x: xs[number], y: ys[number] } }

  sorting = rows.sorting(ys)
  proof ruler.sorts_by_part(sorting)
  var numbers = List.filled(xs.size, u16(0))
  sorting.each_move((number, position) => {
    invariant numbers.size == xs.size
      and every done in 0..number { numbers[sorting.position_of(done)] == done }

    numbers[position] = u16(number)
  })

  Batch {
    xs: pick(xs, numbers.size, at => numbers[at]),
    ys: pick(ys, numbers.size, at => numbers[at]),
    numbers,
    starts: sorting.starts,
    points: proof_only(
      range_list(0, xs.size).map(number => Point { x: xs[number], y: ys[number] })
    ),
    sorting: proof_only(sorting),
  }
}

pub fn Batch.size(self) -> Size { @xs.size }

fn Batch.sites(self) -> List<Point> {
  claim result == @points

  var sites = List.filled(@size(), Point { x: 0, y: 0 })
  for at, number in @numbers {
    invariant sites.size == @points.size
      and every done in 0..at { sites[@numbers[done]] == @points[@numbers[done]] }

    sites[number] = Point { x: @xs[at], y: @ys[at] }
  }

  sites
}

// Where a strip's buildings start and end.
fn Batch.share(self, strip: Size) -> (Size, Size) { (@starts[strip], @starts[strip + 1]) }

// Buildings are numbered through all the batches, in order.
pub type Strips {
  pub readonly count: Size,
  batches: List<Batch>,
  first_numbers: List<Size>,
  columns: Ruler,
  pub readonly points: ProofOnly<List<Point>>,       // Where each building stands,
  pub readonly strip_numbers: ProofOnly<List<u16>>,  // and which strip it's in.
}
  claim @strip_numbers.size == @points.size
    and every its_strip in @strip_numbers { its_strip < @count }
  claim are_joined(@batches, @first_numbers, @points, @strip_numbers)
    and @first_numbers.size == @batches.size + 1

// The batches have to have been sorted by these rows.
pub fn Strips.new(rows: Ruler, take batches: List<Batch>) -> Strips {
  claim result.points == batches.flat_map(batch => batch.points)

  var first_numbers: List<Size> = [0], total = 0
  spec var points: List<Point> = []
  spec var strip_numbers: List<u16> = []
  for index, batch in batches {
    invariant points == batches[..index].flat_map(done => done.points) and total == points.size
    invariant strip_numbers.size == points.size
      and every its_strip in strip_numbers { its_strip < rows.part_count() }

    if batch.starts.size != rows.part_count() + 1 { panic("a batch was sorted by other rows") }
    total += batch.size()
    first_numbers.push(total)
    spec points = points + batch.points
    spec strip_numbers = strip_numbers + batch.sorting.parts
  }

  column_count = (total / (rows.part_count() * buildings_per_column)).clamp(1, max_parts)
  var rng = random.new(1), sample = List<Int>()
  for batch in batches {
    for _ in 0..(batch.size() * samples_per_column * column_count).ceil_div(max(total, 1)) {
      sample.push(batch.xs[rng.below(batch.size())])
    }
  }

  Strips {
    count: rows.part_count(),
    batches,
    first_numbers,
    columns: Ruler(sample, column_count),
    points: proof_only(points),
    strip_numbers: proof_only(strip_numbers),
  }
}

pub fn Strips.size(self) -> Size {
  claim result == @points.size

  @first_numbers[@batches.size]
}

// Where each building stands, in order of number.
pub fn Strips.sites(self) -> List<Point> {
  claim result == @points

  var sites = List<Point>()
  sites.reserve_exact(@size())
  for index, batch in @batches {
    invariant sites.size == @first_numbers[index]
      and every number, site in sites { @points.get(number) == site }

    sites.append(batch.sites())
  }

  sites
}

// One strip's buildings, each in a numbered slot, in order of column. The lists of coordinates are
// padded, so that a whole span can be read from any slot.
pub type Strip {
  pub readonly size: Size,
  pub readonly xs: List<Coordinate>,
  pub readonly ys: List<Coordinate>,
  pub readonly bounds: Bounds,
  number: Size,
  pub readonly source: read Strips,
  column_starts: List<u32>,
  arrivals: List<u32>,  // For each slot, how many buildings were collected before its own.
  batch_ends: List<Size>,  // For each batch, how many had been collected after it.
  pub readonly points: ProofOnly<List<Point>>,  // For each slot, where its building stands,
  pub readonly buildings: ProofOnly<List<Int>>,  // and its number.
  collected: ProofOnly<List<Int>>,
}
  claim @buildings.all_distinct(building => building)
  claim @points.size == @size
    and @buildings.size == @size
    and @xs.size == @size + span
    and @ys.size == @size + span
  claim every slot, point in @points {
    point == Point { x: @xs[slot], y: @ys[slot] } and @bounds.holds(point)
  }
  claim every slot, building in @buildings { @source.points.get(building) == @points[slot] }
  claim are_in_columns(@points, @source.columns, @column_starts)
  claim @batch_ends.size == @source.batches.size
    and came_from(@source, @number, @batch_ends, @collected)
  claim @arrivals.size >= @size
    and every slot, building in @buildings { @collected.get(@arrivals[slot]) == building }

// Whether a list has just the buildings of a strip that are numbered below `end`, once each.
pub spec fn Strips.has_listed(self, number: Int, end: Int, listed: [Int]) -> Bool {
  (every building in listed {
    0 <= building < min(end, @strip_numbers.size) and @strip_numbers[building] == number
  })
    and (every building in 0..min(end, @strip_numbers.size) {
      if @strip_numbers[building] == number { listed.has(building) }
    })
    and listed.all_distinct(building => building)
}

// Returns none if the strip is empty.
pub simd fn Strips.collect(self, number: Size) -> Strip? {
  claim if result is some(strip) {
    identical(strip.source, self) and @has_listed(number, @points.size, strip.buildings)
  } else {
    every its_strip in @strip_numbers { its_strip != number }
  }

  (xs, ys, batch_ends, collected) = take @gather(number)
  size = xs.size
  if size == 0 { return none }

  sorting = @columns.sorting(xs)
  proof ruler.sorts_by_part(sorting)
  var arrivals = List.filled(size + span, u32(0))
  sorting.each_move((arrival, slot) => { arrivals[slot] = u32(arrival) })

  prove is_order(arrivals, sorting)
  sorted_xs = pick(xs, arrivals.size, slot => arrivals[slot])
  sorted_ys = pick(ys, arrivals.size, slot => arrivals[slot])
  spec points = range_list(0, size).map(slot => Point { x: sorted_xs[slot], y: sorted_ys[slot] })
  spec buildings = range_list(0, size).map(slot => collected[arrivals[slot]])
  prove every arrival, building in collected { buildings[sorting.position_of(arrival)] == building }
  prove @has_listed(number, @points.size, buildings)
  bounds = bounds_of(sorted_xs, sorted_ys)
  Strip {
    size,
    xs: sorted_xs,
    ys: sorted_ys,
    bounds,
    number,
    source: self,
    column_starts: sorting.starts,
    arrivals,
    batch_ends,
    points: proof_only(points),
    buildings: proof_only(buildings),
    collected,
  }
}

// Joins a strip's share of each batch. Returns the xs, the ys and where each share ends, and for
// the proofs, the buildings' numbers.
inline fn Strips.gather(
  self,
  number: Size,
) -> (List<Coordinate>, List<Coordinate>, List<Size>, ProofOnly<List<Int>>) {
  claim @has_listed(number, @points.size, result.3)
    and stand_at(@points, result.3, result.0, result.1)
  claim result.2.size == @batches.size and came_from(self, number, result.2, result.3)

  size = @batches.sum(batch => batch.share(number).1 - batch.share(number).0)
  var xs = List<Coordinate>(), ys = List<Coordinate>(), batch_ends = List<Size>()
  spec var collected: List<Int> = []
  xs.reserve(size)
  ys.reserve(size)
  for index, batch in @batches {
    if @batches.get(index + 4) is some(later) {
      (first, _) = later.share(number)
      for at in first..first + 4 * width by width {
        later.xs.prefetch(at)
        later.ys.prefetch(at)
      }
    }

    (start, end) = batch.share(number)
    proof adds_a_share(self, number, index, collected, xs, ys, batch_ends)
    spec collected = collected + share_of(self, number, index)
    xs.extend(batch.xs[start..end])
    ys.extend(batch.ys[start..end])
    batch_ends.push(xs.size)
  }

  (xs, ys, batch_ends, proof_only(collected))
}

// Makes a list of the coordinates at `count` indexes. Call it from a `simd fn`.
inline fn pick(from: [Coordinate], count: Size, index: fn(Size) -> u32) -> List<Coordinate> {
  claim result.size == count
    and every at, coordinate in result { from.get(index(at)) == coordinate }

  simd.enable_gathers()
  var picked = List<Coordinate>()
  picked.reserve_exact(count)
  for rows in 0..count / width {
    var indexes = [u32(0); width], row: Row = [0; width]
    for lane in 0..width { indexes[lane] = index(rows * width + lane) }
    for lane in 0..width { row[lane] = from[indexes[lane]] }
    picked.extend(row)
  }

  for last in picked.size..count { picked.push(from[index(last)]) }

  picked
}

simd fn bounds_of(xs: [Coordinate], ys: [Coordinate]) -> Bounds {
  claim (every x in xs { result.west <= x <= result.east })
    and every y in ys { result.south <= y <= result.north }

  var west = xs[0], south = ys[0], east = xs[0], north = ys[0]
  for x in xs { (west, east) = (min(west, x), max(east, x)) }
  for y in ys { (south, north) = (min(south, y), max(north, y)) }
  Bounds { west, south, east, north }
}

// The first and the end of a run of slots that has every building in the box.
pub inline fn Strip.slots_near(self, box: Bounds) -> (Size, Size) {
  claim result.1 <= @size
  claim every slot, point in @points {
    if box.holds(point) { result.0 <= slot < result.1 }
  } by {
    ruler.keeps_order(@source.columns, box.west, point.x)
    ruler.keeps_order(@source.columns, point.x, box.east)
  }

  (
    @column_starts[@source.columns.part(box.west)],
    @column_starts[@source.columns.part(box.east) + 1],
  )
}

pub inline fn Strip.point(self, slot: Size) -> Point {
  claim if slot < @size { result == @points[slot] }

  Point { x: @xs[slot], y: @ys[slot] }
}

// The number of the building in a slot.
pub fn Strip.building(self, slot: Size) -> Size {
  claim if slot < @size { result == @buildings[slot] }

  arrival = Int(@arrivals[slot])
  index = @batch_ends.partition_point(end => end <= arrival)
  batch = @source.batches[index]
  @source.first_numbers[index]
    + batch.numbers[batch.starts[@number + 1] - (@batch_ends[index] - arrival)]
}
