// Points, boxes and edges on a whole-number grid. Nothing here rounds.
part proofs/geometry

pub const max_coordinate = 1_000_000_000

// In this range, a difference fits in 32 bits, and a cross product of differences in 64.
pub type Coordinate = i32 where -max_coordinate <= it <= max_coordinate

// The square of the distance between two places on the grid.
pub const max_gap = 8 * max_coordinate * max_coordinate
pub type Gap = Int where 0 <= it <= max_gap

pub data Point { x: Coordinate, y: Coordinate }

pub Point is Shown {
  fn text(self) -> Text { "{@x},{@y}" }
}

// A bounding box, which includes its border.
pub data Bounds { west: Coordinate, south: Coordinate, east: Coordinate, north: Coordinate }

// A straight line that includes both of its ends.
pub data Edge { from: Point, to: Point }

pub Edge is Shown {
  fn text(self) -> Text { "{@from} to {@to}" }
}

pub inline fn Point.bounds(self) -> Bounds { Bounds { west: @x, south: @y, east: @x, north: @y } }

pub spec fn Bounds.holds(self, point: Point) -> Bool {
  @west <= point.x <= @east and @south <= point.y <= @north
}

pub spec fn Bounds.surrounds(self, other: Bounds) -> Bool {
  @west <= other.west and other.east <= @east and @south <= other.south and other.north <= @north
}

pub fn Bounds.union(self, other: Bounds) -> Bounds {
  claim result.surrounds(self) and result.surrounds(other)

  Bounds {
    west: min(@west, other.west),
    south: min(@south, other.south),
    east: max(@east, other.east),
    north: max(@north, other.north),
  }
}

pub fn Bounds.contains(self, other: Bounds) -> Bool {
  claim result == @surrounds(other)

  @union(other) == self
}

// The inline tests run in vector lanes too, so they use `&` and `|`, which don't branch.
pub inline fn Bounds.meets(self, other: Bounds) -> Bool {
  (@west <= other.east) & (other.west <= @east) & (@south <= other.north) & (other.south <= @north)
}

// Between the boxes' nearest points.
pub inline fn Bounds.gap_to(self, other: Bounds) -> Gap {
  across = max(max(@west - other.east, other.west - @east), 0)
  up = max(max(@south - other.north, other.south - @north), 0)
  Int(across) * Int(across) + Int(up) * Int(up)
}

// The point of the grid that's at or next to the middle.
pub fn Bounds.middle(self) -> Point { Point { x: (@west + @east) / 2, y: (@south + @north) / 2 } }

pub fn Bounds.corners(self) -> [Point; 4] {
  [
    Point { x: @west, y: @south },
    Point { x: @east, y: @south },
    Point { x: @east, y: @north },
    Point { x: @west, y: @north },
  ]
}

pub inline fn Edge.bounds(self) -> Bounds {
  Bounds {
    west: min(@from.x, @to.x),
    south: min(@from.y, @to.y),
    east: max(@from.x, @to.x),
    north: max(@from.y, @to.y),
  }
}

// No place on the edge is nearer to the box than this. A slanting edge's own box sticks out, so
// from far off, its ends say more: the gap dips below theirs by at most the square of half its
// length.
pub inline fn Edge.least_gap_to(self, box: Bounds) -> Gap {
  (start, end) = (@from.bounds(), @to.bounds())
  max(@bounds().gap_to(box), min(start.gap_to(box), end.gap_to(box)) - start.gap_to(end) / 4 - 1)
}

// Positive if the point is to the left of the edge's line, negative to the right, and 0 on it.
pub inline fn Edge.side(self, point: Point) -> Int {
  claim never panics
  claim result == (@to.x - @from.x) * (point.y - @from.y) - (@to.y - @from.y) * (point.x - @from.x)

  // Subtracting in 32 bits lets a vector multiply each pair with one instruction.
  (run, rise) = (@to.x - @from.x, @to.y - @from.y)
  (across, up) = (point.x - @from.x, point.y - @from.y)
  Int(run) * Int(up) - Int(rise) * Int(across)
}

// How far along the edge's line a point is, times the edge's length.
pub inline fn Edge.along(self, point: Point) -> Int {
  claim never panics
  claim result == (@to.x - @from.x) * (point.x - @from.x) + (@to.y - @from.y) * (point.y - @from.y)

  Int(@to.x - @from.x) * (point.x - @from.x) + Int(@to.y - @from.y) * (point.y - @from.y)
}

pub inline fn Edge.has(self, point: Point) -> Bool {
  (@side(point) == 0) & @bounds().meets(point.bounds())
}

// Whether the other edge is wholly on one side of this edge's line.
inline fn Edge.passes_by(self, other: Edge) -> Bool {
  (start, end) = (@side(other.from), @side(other.to))
  ((start > 0) & (end > 0)) | ((start < 0) & (end < 0))
}

// Whether the edges have any point in common.
pub inline fn Edge.meets(self, other: Edge) -> Bool {
  @bounds().meets(other.bounds()) & (not @passes_by(other)) & (not other.passes_by(self))
}

// Whether the other edge has an end on each side of this edge's line.
fn Edge.splits(self, other: Edge) -> Bool { @side(other.from).sign() * @side(other.to).sign() < 0 }

// Whether the edges cross like an X, away from their ends.
pub fn Edge.crosses(self, other: Edge) -> Bool {
  // Edges that only touch, or that run along each other, are never said to cross.
  claim if @has(other.from) or @has(other.to) or other.has(@from) or other.has(@to) { not result }

  @splits(other) and other.splits(self)
}

pub fn Edge.reversed(self) -> Edge { Edge { from: @to, to: @from } }

// Whether a ray that runs east from the point crosses this edge. The edge's northern end is left
// out, so a ray that passes through an outline at a corner crosses it once.
pub inline fn Edge.is_east_of(self, point: Point) -> Bool {
  side = @side(point)
  (starts_north, ends_north) = (@from.y > point.y, @to.y > point.y)
  (starts_north != ends_north) & (side != 0) & ((side > 0) == ends_north)
}
