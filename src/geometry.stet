// Points, boxes and edges on a whole-number grid. Nothing here rounds.

pub const max_coordinate = 1_000_000_000

// In this range, a difference fits in 32 bits, and a cross product of differences in 64.
pub type Coordinate = i32 where -max_coordinate <= it <= max_coordinate

pub data Point { x: Coordinate, y: Coordinate }

pub Point is Shown {
  fn text(self) -> Text { "{@x},{@y}" }
}

// A bounding box, which includes its border.
pub data Bounds { west: Coordinate, south: Coordinate, east: Coordinate, north: Coordinate }

// A straight line that includes both of its ends.
pub data Edge { from: Point, to: Point }

pub Edge is Shown {
  fn text(self) -> Text { "{@from} to {@to}" }
}

pub inline fn Point.bounds(self) -> Bounds { Bounds { west: @x, south: @y, east: @x, north: @y } }

pub fn Bounds.union(self, other: Bounds) -> Bounds {
  Bounds {
    west: min(@west, other.west),
    south: min(@south, other.south),
    east: max(@east, other.east),
    north: max(@north, other.north),
  }
}

pub fn Bounds.contains(self, other: Bounds) -> Bool { @union(other) == self }

// The inline tests run in vector lanes too, so they use `&` and `|`, which don't branch.
pub inline fn Bounds.meets(self, other: Bounds) -> Bool {
  (@west <= other.east) & (other.west <= @east) & (@south <= other.north) & (other.south <= @north)
}

pub inline fn Edge.bounds(self) -> Bounds {
  Bounds {
    west: min(@from.x, @to.x),
    south: min(@from.y, @to.y),
    east: max(@from.x, @to.x),
    north: max(@from.y, @to.y),
  }
}

// Positive if the point is to the left of the edge's line, negative to the right, and 0 on it.
pub inline fn Edge.side(self, point: Point) -> Int {
  claim never panics
  claim result == (@to.x - @from.x) * (point.y - @from.y) - (@to.y - @from.y) * (point.x - @from.x)

  // Subtracting in 32 bits lets a vector multiply each pair with one instruction.
  (run, rise) = (@to.x - @from.x, @to.y - @from.y)
  (across, up) = (point.x - @from.x, point.y - @from.y)
  Int(run) * Int(up) - Int(rise) * Int(across)
}

pub inline fn Edge.has(self, point: Point) -> Bool {
  (@side(point) == 0) & @bounds().meets(point.bounds())
}

// Whether the other edge is wholly on one side of this edge's line.
inline fn Edge.passes_by(self, other: Edge) -> Bool {
  (start, end) = (@side(other.from), @side(other.to))
  ((start > 0) & (end > 0)) | ((start < 0) & (end < 0))
}

// Whether the edges have any point in common.
pub inline fn Edge.meets(self, other: Edge) -> Bool {
  @bounds().meets(other.bounds()) & (not @passes_by(other)) & (not other.passes_by(self))
}

// Whether the other edge has an end on each side of this edge's line.
fn Edge.splits(self, other: Edge) -> Bool { @side(other.from).sign() * @side(other.to).sign() < 0 }

// Whether the edges cross like an X, away from their ends.
pub fn Edge.crosses(self, other: Edge) -> Bool {
  // Edges that only touch, or that run along each other, are never said to cross.
  claim if @has(other.from) or @has(other.to) or other.has(@from) or other.has(@to) { not result }

  @splits(other) and other.splits(self)
}

pub fn Edge.reversed(self) -> Edge { Edge { from: @to, to: @from } }

// Whether a ray that runs east from the point crosses this edge. The edge's northern end is left
// out, so a ray that passes through an outline at a corner crosses it once.
pub inline fn Edge.is_east_of(self, point: Point) -> Bool {
  side = @side(point)
  (starts_north, ends_north) = (@from.y > point.y, @to.y > point.y)
  (starts_north != ends_north) & (side != 0) & ((side > 0) == ends_north)
}

// Two areas may draw the edge that they share in opposite directions, and still agree about it.
pub proof fn direction_is_ignored(a: Point, b: Point, building: Point) {
  claim Edge { from: a, to: b }.has(building) == Edge { from: b, to: a }.has(building)
  claim Edge { from: a, to: b }.is_east_of(building) == Edge { from: b, to: a }.is_east_of(building)
}

// The search for edges that meet can't pass over a corner or a border that two outlines share.
pub proof fn edges_with_a_common_point_meet(a: Edge, b: Edge, point: Point) {
  require a.has(point) and b.has(point)

  claim a.meets(b)

  reaches_the_line(a, b, point)
  reaches_the_line(b, a, point)  // The same argument, with the edges swapped.
}

proof fn reaches_the_line(line: Edge, edge: Edge, point: Point) {
  require line.side(point) == 0 and edge.has(point)

  claim not line.passes_by(edge)

  // The point is a weighted mean of the edge's ends, so its side, 0, is the same mean of theirs.
  (start, end) = (line.side(edge.from), line.side(edge.to))
  prove (edge.to.x - point.x) * start + (point.x - edge.from.x) * end == 0
  prove (edge.to.y - point.y) * start + (point.y - edge.from.y) * end == 0
}
