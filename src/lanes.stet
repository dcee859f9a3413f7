// The vector kernels. Each tests one box, edge or building against a block of 16 boxes or edges,
// and returns a mask with a bit for each. They're inlined into the `simd fn` that has the loop.
import masks { Lane16, bitmask_x16 }
import ./geometry { Bounds, Coordinate, Edge, Gap, Point }

pub const width = 16

pub type Row = [Coordinate; width]

pub inline fn row_at(numbers: [Coordinate], start: Int) -> Row {
  claim 0 <= start <= numbers.size - width
    and every lane in 0..width { result[lane] == numbers[start + lane] }

  window = numbers[start..start + width]
  var row: Row = [0; width]
  for lane in 0..width { row[lane] = window[lane] }
  row
}

pub inline fn row_back_from(numbers: [Coordinate], start: Int) -> Row {
  claim width - 1 <= start < numbers.size
    and every lane in 0..width { result[lane] == numbers[start - lane] }

  forward = row_at(numbers, start + 1 - width)
  var row: Row = [0; width]
  for lane in 0..width { row[lane] = forward[width - 1 - lane] }
  row
}

// A mask of that many lanes, or of them all.
pub inline fn first_lanes(count: Size) -> u16 {
  claim every lane in 0..width { has_bit(result, lane) == (lane < count) }
  claim result.count_ones() == min(count, width)

  u16((1 << min(count, width)) - 1)
}

pub type BoxBlock {
  west: Row = [0; width],
  south: Row = [0; width],
  east: Row = [0; width],
  north: Row = [0; width],
  filled: u16 = 0,  // A bit for each lane that holds a box.
}

pub spec fn BoxBlock.at(self, lane: Lane16) -> Bounds? {
  if has_bit(@filled, lane) { @box(lane) } else { none }
}

pub fn BoxBlock.new() -> BoxBlock {
  claim every lane in 0..width { result.at(lane) is none }

  BoxBlock {}
}

pub spec fn box_in(table: [Coordinate], at: Int, stride: Int) -> Bounds? {
  Bounds {
    west: try table.get(at),
    south: try table.get(at + stride),
    east: try table.get(at + 2 * stride),
    north: try table.get(at + 3 * stride),
  }
}

// Reads `count` boxes from a table of wests, souths, easts and norths, which are `stride` apart.
pub inline fn BoxBlock.load(
  table: [Coordinate],
  start: Size,
  stride: Size,
  count: Size,
) -> BoxBlock {
  claim every lane in 0..width {
    result.at(lane) == if lane < count { box_in(table, start + lane, stride) } else { none }
  }

  BoxBlock {
    west: row_at(table, start),
    south: row_at(table, start + stride),
    east: row_at(table, start + 2 * stride),
    north: row_at(table, start + 3 * stride),
    filled: first_lanes(count),
  }
}

pub fn BoxBlock.put(edit self, lane: Lane16, box: Bounds) {
  claim every other in 0..width {
    @at(other) == if other == lane { box } else { (old self).at(other) }
  }

  @west[lane] = box.west
  @south[lane] = box.south
  @east[lane] = box.east
  @north[lane] = box.north
  @filled |= u16(1) << lane
}

inline fn BoxBlock.box(self, lane: Lane16) -> Bounds {
  Bounds { west: @west[lane], south: @south[lane], east: @east[lane], north: @north[lane] }
}

// A box against boxes.
pub inline fn BoxBlock.meeting(self, box: Bounds) -> u16 {
  claim every lane in 0..width {
    has_bit(result, lane) == (@at(lane) is some(held) and held.meets(box))
  }

  @filled & bitmask_x16(lane => @box(lane).meets(box))
}

// The gap between a box and each lane's. It's `no_gap` if the lane is empty, or has been taken.
pub type Gaps { lanes: [Int; width] }

const no_gap = geometry.max_gap + 1

inline fn Gaps.new(filled: u16, gap: fn(Lane16) -> Gap) -> Gaps {
  var lanes = [no_gap; width]
  for lane in 0..width {
    found = gap(lane)
    lanes[lane] = if ((filled >> lane) & 1) == 1 { found } else { no_gap }
  }

  Gaps { lanes }
}

// Takes the lane with the smallest gap, unless that's more than `most`.
pub inline fn Gaps.take_nearest(edit self, most: Gap) -> Size? {
  var least = no_gap
  for gap in @lanes { least = min(least, gap) }
  if least > most { return none }

  lane = bitmask_x16(lane => @lanes[lane] == least).trailing_zeros()
  @lanes[lane] = no_gap
  lane
}

pub inline fn BoxBlock.gaps(self, box: Bounds) -> Gaps {
  Gaps(@filled, lane => @box(lane).gap_to(box))
}

pub type EdgeBlock {
  from_x: Row,
  from_y: Row,
  to_x: Row,
  to_y: Row,
  filled: u16,  // A bit for each lane that holds an edge.
}

// Whether the lanes hold a list's edges from `first` on, as far as it goes.
pub spec fn EdgeBlock.has_edges(self, edges: [Edge], first: Int) -> Bool {
  every lane in 0..width { @at(lane) == edges.get(first + lane) }
}

pub spec fn EdgeBlock.at(self, lane: Lane16) -> Edge? {
  if has_bit(@filled, lane) { @edge(lane) } else { none }
}

pub spec fn point_in(table: [Coordinate], x: Int, y: Int) -> Point? {
  Point { x: try table.get(x), y: try table.get(y) }
}

// Reads a chain of `count` edges from a table that has a run of their corners' xs, and one of ys.
pub inline fn EdgeBlock.load(table: [Coordinate], xs: Size, ys: Size, count: Size) -> EdgeBlock {
  claim every lane in 0..width {
    if result.at(lane) is some(edge) {
      lane < count
        and edge.from == point_in(table, xs + lane, ys + lane)
        and edge.to == point_in(table, xs + lane + 1, ys + lane + 1)
    } else {
      lane >= count
    }
  }

  EdgeBlock {
    from_x: row_at(table, xs),
    from_y: row_at(table, ys),
    to_x: row_at(table, xs + 1),
    to_y: row_at(table, ys + 1),
    filled: first_lanes(count),
  }
}

inline fn EdgeBlock.edge(self, lane: Lane16) -> Edge {
  Edge {
    from: Point { x: @from_x[lane], y: @from_y[lane] },
    to: Point { x: @to_x[lane], y: @to_y[lane] },
  }
}

pub inline fn EdgeBlock.emptied(self) -> EdgeBlock {
  claim every lane in 0..width { result.at(lane) is none }

  EdgeBlock { ..self, filled: 0 }
}

// The box around a chain of at least one edge.
pub inline fn EdgeBlock.bounds(self) -> Bounds {
  proved require every lane in 1..width {
    if @at(lane) is some(edge) { @at(lane - 1) is some(before) and before.to == edge.from }
  }

  claim every lane in 0..width {
    if @at(lane) is some(edge) { result.surrounds(edge.bounds()) }
  }

  prove every lane in 0..width { has_bit(@filled, lane) == (lane < @filled.count_ones()) }
  (start_x, start_y, count) = (@from_x[0], @from_y[0], i32(@filled.count_ones()))
  var west = start_x, south = start_y, east = start_x, north = start_y
  for lane in 0..width {
    invariant west <= start_x <= east and south <= start_y <= north
    invariant every done in 0..min(lane, count) {
      west <= @to_x[done] <= east and south <= @to_y[done] <= north
    }

    x = if i32(lane) < count { @to_x[lane] } else { start_x }
    y = if i32(lane) < count { @to_y[lane] } else { start_y }
    (west, south, east, north) = (min(west, x), min(south, y), max(east, x), max(north, y))
  }

  Bounds { west, south, east, north }
}

pub inline fn EdgeBlock.without_length(self) -> u16 {
  claim every lane in 0..width {
    has_bit(result, lane) == (@at(lane) is some(held) and held.from == held.to)
  }

  @filled & bitmask_x16(lane => (@from_x[lane] == @to_x[lane]) & (@from_y[lane] == @to_y[lane]))
}

pub inline fn EdgeBlock.equal_to(self, edge: Edge) -> u16 {
  claim every lane in 0..width {
    has_bit(result, lane) == (@at(lane) is some(held) and held == edge)
  }

  @filled & bitmask_x16(lane => {
    (@from_x[lane] == edge.from.x)
      & (@from_y[lane] == edge.from.y)
      & (@to_x[lane] == edge.to.x)
      & (@to_y[lane] == edge.to.y)
  })
}

// A box against the boxes of edges.
pub inline fn EdgeBlock.near(self, box: Bounds) -> u16 {
  claim every lane in 0..width {
    has_bit(result, lane) == (@at(lane) is some(held) and held.bounds().meets(box))
  }

  @filled & bitmask_x16(lane => @edge(lane).bounds().meets(box))
}

// No edge is nearer than its gap.
pub inline fn EdgeBlock.gaps(self, box: Bounds) -> Gaps {
  Gaps(@filled, lane => @edge(lane).least_gap_to(box))
}

// Boxes against boxes, along a chain that goes on in the next block. Finds each edge whose box
// meets that of an edge from 2 to 16 places after it.
pub inline fn EdgeBlock.curling(self, next: EdgeBlock) -> u16 {
  claim every lane in 0..width {
    every ahead in 2..=width {
      if @at(lane) is some(edge)
          and @then(next, lane + ahead) is some(other)
          and edge.bounds().meets(other.bounds()) {
        has_bit(result, lane)
      }
    }
  }

  var west: [Coordinate; 2 * width] = [0; 2 * width]
  var south = copy west, east = copy west, north = copy west
  for lane in 0..width {
    box = @edge(lane).bounds()
    (west[lane], south[lane], east[lane], north[lane]) = (box.west, box.south, box.east, box.north)
  }

  for lane in 0..width {
    (box, at) = (next.edge(lane).bounds(), width + lane)
    (west[at], south[at], east[at], north[at]) = (box.west, box.south, box.east, box.north)
  }

  filled = u32(@filled) | (u32(next.filled) << width)
  prove every at in 0..2 * width {
    if @then(next, at) is some(edge) {
      has_bit(filled, at) and box_of(west, south, east, north, at) == edge.bounds()
    }
  }

  var found: u16 = 0
  for ahead in 2..width + 1 {
    invariant every lane in 0..width {
      every done in 2..ahead {
        if has_bit(filled, lane + done)
            and box_of(west, south, east, north, lane)
              .meets(box_of(west, south, east, north, lane + done)) {
          has_bit(found, lane)
        }
      }
    }

    apart = bitmask_x16(lane => {
      other = lane + ahead
      is_any_negative(
        east[lane] - west[other],
        east[other] - west[lane],
        north[lane] - south[other],
        north[other] - south[lane],
      )
    })

    found |= u16.wrap(filled >> ahead) & ~apart
  }

  found
}

// The edge in a lane, counting on into the next block.
pub spec fn EdgeBlock.then(self, next: EdgeBlock, lane: Int) -> Edge? {
  if 0 <= lane < width {
    @at(lane)
  } else if width <= lane < 2 * width {
    next.at(lane - width)
  } else {
    none
  }
}

spec fn box_of(
  west: [Coordinate],
  south: [Coordinate],
  east: [Coordinate],
  north: [Coordinate],
  at: Int,
) -> Bounds {
  require 0 <= at < min(min(west.size, south.size), min(east.size, north.size))

  Bounds { west: west[at], south: south[at], east: east[at], north: north[at] }
}

// Combining signs is quicker than combining comparisons.
inline fn is_any_negative(a: i32, b: i32, c: i32, d: i32) -> Bool {
  claim result == (a < 0 or b < 0 or c < 0 or d < 0)

  (a | b | c | d) < 0
}

// An edge against edges.
pub inline fn EdgeBlock.meeting(self, edge: Edge) -> u16 {
  claim every lane in 0..width {
    has_bit(result, lane) == (@at(lane) is some(held) and held.meets(edge))
  }

  @filled & bitmask_x16(lane => @edge(lane).meets(edge))
}

// A building against edges: those that it stands on.
pub inline fn EdgeBlock.having(self, point: Point) -> u16 {
  claim every lane in 0..width {
    has_bit(result, lane) == (@at(lane) is some(held) and held.has(point))
  }

  @filled & bitmask_x16(lane => @edge(lane).has(point))
}

// A building against edges: those that are crossed on the way east from it.
pub inline fn EdgeBlock.east_of(self, point: Point) -> u16 {
  claim every lane in 0..width {
    has_bit(result, lane) == (@at(lane) is some(held) and held.is_east_of(point))
  }

  @filled & bitmask_x16(lane => @edge(lane).is_east_of(point))
}

// A block of edges as the equations of their lines, for testing many buildings against.
pub type LineBlock {
  from_y: Row,
  to_y: Row,
  run: [i32; width],
  rise: [i32; width],
  offset: [Int; width],
  filled: u16,
}

pub inline fn EdgeBlock.lines(self) -> LineBlock {
  claim result.filled == @filled and result.from_y == @from_y and result.to_y == @to_y
  claim every lane in 0..width {
    result.run[lane] == @to_x[lane] - @from_x[lane]
      and result.rise[lane] == @to_y[lane] - @from_y[lane]
      and result.offset[lane]
        == result.run[lane] * @from_y[lane] - result.rise[lane] * @from_x[lane]
  }

  var run = [i32(0); width], rise = [i32(0); width], offset = [0; width]
  for lane in 0..width {
    (run[lane], rise[lane]) = (@to_x[lane] - @from_x[lane], @to_y[lane] - @from_y[lane])
    offset[lane] = Int(run[lane]) * Int(@from_y[lane]) - Int(rise[lane]) * Int(@from_x[lane])
  }

  LineBlock { from_y: @from_y, to_y: @to_y, run, rise, offset, filled: @filled }
}

// Whether these are the lines of a list's edges from `first` on.
pub spec fn LineBlock.is_of(self, edges: [Edge], first: Int) -> Bool {
  every lane in 0..width {
    if edges.get(first + lane) is some(edge) {
      has_bit(@filled, lane)
        and @from_y[lane] == edge.from.y
        and @to_y[lane] == edge.to.y
        and @run[lane] == edge.to.x - edge.from.x
        and @rise[lane] == edge.to.y - edge.from.y
        and @offset[lane] == @run[lane] * edge.from.y - @rise[lane] * edge.from.x
    } else {
      not has_bit(@filled, lane)
    }
  }
}

spec fn LineBlock.side(self, lane: Lane16, point: Point) -> Int {
  @run[lane] * point.y - @rise[lane] * point.x - @offset[lane]
}

// Returns the edges that are crossed on the way east from a building, and those that it's in line
// with. The first means nothing for an edge that the building stands on.
pub inline fn LineBlock.sight(self, point: Point) -> (u16, u16) {
  claim every lane in 0..width {
    has_bit(result.0, lane)
      == (has_bit(@filled, lane)
        and (@from_y[lane] > point.y) != (@to_y[lane] > point.y)
        and (@side(lane, point) > 0) == (@to_y[lane] > point.y))
  }

  claim every lane in 0..width {
    has_bit(result.1, lane) == (has_bit(@filled, lane) and @side(lane, point) == 0)
  }

  var level = [0; width]
  for lane in 0..width {
    level[lane] = Int(@run[lane]) * Int(point.y) - Int(@rise[lane]) * Int(point.x)
  }

  starts_north = bitmask_x16(lane => @from_y[lane] > point.y)
  ends_north = bitmask_x16(lane => @to_y[lane] > point.y)
  left = bitmask_x16(lane => level[lane] > @offset[lane])
  in_line = bitmask_x16(lane => level[lane] == @offset[lane])
  (@filled & (starts_north ^ ends_north) & (left ^ starts_north), @filled & in_line)
}

pub proof fn lines_agree_with_edges(edges: EdgeBlock, building: Point, lane: Lane16) {
  claim has_bit(edges.lines().sight(building).1, lane)
    == (has_bit(edges.filled, lane) and edges.edge(lane).side(building) == 0)
  claim if not edges.edge(lane).has(building) {
    has_bit(edges.lines().sight(building).0, lane)
      == (has_bit(edges.filled, lane) and edges.edge(lane).is_east_of(building))
  }
}

// The same, for the lines of a list's edges.
pub proof fn sight_agrees_with_edges(
  lines: LineBlock,
  edges: [Edge],
  first: Int,
  building: Point,
  lane: Lane16,
) {
  require lines.is_of(edges, first)

  spec (east, in_line) = (lines.sight(building).0, lines.sight(building).1)
  claim if edges.get(first + lane) is some(edge) {
    if edge.has(building) {
      has_bit(in_line, lane)
    } else {
      has_bit(east, lane) == edge.is_east_of(building)
    }
  } else {
    not has_bit(east, lane)
  }
}

// Sixteen buildings. These kernels combine the signs of differences, which is quicker than
// combining comparisons.
pub type PointBlock { x: Row, y: Row }

pub inline fn PointBlock.load(xs: [Coordinate], ys: [Coordinate], start: Size) -> PointBlock {
  claim every lane in 0..width {
    result.x[lane] == xs[start + lane] and result.y[lane] == ys[start + lane]
  }

  PointBlock { x: row_at(xs, start), y: row_at(ys, start) }
}

// Buildings against a box.
pub inline fn PointBlock.within(self, box: Bounds) -> u16 {
  claim every lane in 0..width {
    has_bit(result, lane) == box.meets(Point { x: @x[lane], y: @y[lane] }.bounds())
  }

  bitmask_x16(lane => {
    across = (@x[lane] - box.west) | (box.east - @x[lane])
    (across | (@y[lane] - box.south) | (box.north - @y[lane])) >= 0
  })
}

// The buildings that are west of a line, and from which a ray passes between a chord's ends.
pub inline fn PointBlock.passing(self, chord: Edge, line: Coordinate) -> u16 {
  claim every lane in 0..width {
    has_bit(result, lane)
      == (@x[lane] < line and (chord.from.y > @y[lane]) != (chord.to.y > @y[lane]))
  }

  bitmask_x16(
    lane => ((@x[lane] - line) & ((@y[lane] - chord.from.y) ^ (@y[lane] - chord.to.y))) < 0
  )
}

// Removes a mask's lowest bit, and returns its lane.
pub inline fn take_first(edit mask: u16) -> Lane16 {
  require mask != 0
  claim has_bit(old mask, result) and every lane in 0..result { not has_bit(old mask, lane) }
  claim every lane in 0..width {
    has_bit(mask, lane) == (has_bit(old mask, lane) and lane > result)
  }

  lane = mask.trailing_zeros()
  mask &= mask - 1
  lane
}
