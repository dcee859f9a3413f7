// What the tests on points, boxes and edges mean. The kernels' claims are in terms of those tests,
// so these are in terms of coordinates alone.
part of geometry

// Boxes are said to meet just when they have a point in common.
pub proof fn boxes_meet_at_a_point(a: Bounds, b: Bounds, point: Point) {
  spec corner = Point { x: max(a.west, b.west), y: max(a.south, b.south) }
  claim if a.holds(point) and b.holds(point) { a.meets(b) }
  claim if a.meets(b)
      and a.west <= a.east
      and a.south <= a.north
      and b.west <= b.east
      and b.south <= b.north {
    a.holds(corner) and b.holds(corner)
  }

  claim a.meets(point.bounds()) == a.holds(point)
}

// An edge's box is the smallest that has both of its ends.
pub proof fn an_edges_box_is_tight(edge: Edge, box: Bounds) {
  claim box.surrounds(edge.bounds()) == (box.holds(edge.from) and box.holds(edge.to))
}

// Whether the point is `done / whole` of the way along the edge.
spec fn is_part_way(edge: Edge, point: Point, done: Int, whole: Int) -> Bool {
  0 <= done <= whole
    and whole > 0
    and whole * (point.x - edge.from.x) == done * (edge.to.x - edge.from.x)
    and whole * (point.y - edge.from.y) == done * (edge.to.y - edge.from.y)
}

// An edge has just the points that are some fraction of the way along it.
pub proof fn an_edge_has_the_points_along_it(edge: Edge, point: Point, done: Int, whole: Int) {
  claim if is_part_way(edge, point, done, whole) { edge.has(point) }
  claim if edge.has(point) {
    is_part_way(edge, point, (point.x - edge.from.x).abs(), (edge.to.x - edge.from.x).abs())
      or is_part_way(edge, point, (point.y - edge.from.y).abs(), (edge.to.y - edge.from.y).abs())
      or is_part_way(edge, point, 0, 1)
  }
}

// A ray crosses an edge just when it's level with some of it, other than its northern end, and the
// edge is to the east there. The edge's x at that level is a fraction, which is multiplied out.
pub proof fn a_ray_crosses_what_is_east(south: Point, north: Point, point: Point) {
  require south.y <= north.y

  spec rise = north.y - south.y
  claim Edge { from: south, to: north }.is_east_of(point)
    == (south.y <= point.y < north.y
      and south.x * rise + (north.x - south.x) * (point.y - south.y) > point.x * rise)
}

// Edges are said to meet just when they cross, or an end of one is on the other.
pub proof fn edges_meet_by_crossing_or_touching(a: Edge, b: Edge) {
  claim a.meets(b) == (a.crosses(b) or a.has(b.from) or a.has(b.to) or b.has(a.from) or b.has(a.to))

  // Edges that meet without crossing have an end in line with the other, and any of the four may
  // be.
  if a.meets(b) {
    if a.side(b.from) == 0 { touches_if_in_line(a, b) }
    if a.side(b.to) == 0 { touches_if_in_line(a, b.reversed()) }
    if b.side(a.from) == 0 { touches_if_in_line(b, a) }
    if b.side(a.to) == 0 { touches_if_in_line(b, a.reversed()) }
  }

  // The other way round, an end that's on the other edge is a point in common.
  if a.has(b.from) { edges_with_a_common_point_meet(a, b, b.from) }
  if a.has(b.to) { edges_with_a_common_point_meet(a, b, b.to) }
  if b.has(a.from) { edges_with_a_common_point_meet(a, b, a.from) }
  if b.has(a.to) { edges_with_a_common_point_meet(a, b, a.to) }
  if a.crosses(b) { crossing_edges_meet(a, b) }
}

proof fn touches_if_in_line(a: Edge, b: Edge) {
  require a.meets(b) and a.side(b.from) == 0

  claim a.has(b.from) or a.has(b.to) or b.has(a.from) or b.has(a.to)

  (start, end) = (b.side(a.from), b.side(a.to))
  prove (a.to.x - b.from.x) * start + (b.from.x - a.from.x) * end == 0
  prove (a.to.y - b.from.y) * start + (b.from.y - a.from.y) * end == 0
  if start == 0 and end == 0 { in_line_and_level(a, b.from) }
}

// On an edge's line, one coordinate says whether a point is between its ends.
pub proof fn in_line_and_level(edge: Edge, point: Point) {
  require edge.side(point) == 0

  spec box = edge.bounds()
  claim if box.west < box.east and box.west <= point.x <= box.east { edge.has(point) }
  claim if box.south < box.north and box.south <= point.y <= box.north { edge.has(point) }
}

proof fn crossing_edges_meet(a: Edge, b: Edge) {
  require a.crosses(b)

  claim a.meets(b)

  // Where they cross is a weighted mean of a's ends, and of b's.
  (p, q, r, s) = (b.side(a.from), b.side(a.to), a.side(b.from), a.side(b.to))
  prove p - q == s - r
  prove p * a.to.x - q * a.from.x == s * b.from.x - r * b.to.x
  prove p * a.to.y - q * a.from.y == s * b.from.y - r * b.to.y
  ranges_meet(a.from.x, a.to.x, b.from.x, b.to.x, q.abs(), p.abs(), s.abs(), r.abs())
  ranges_meet(a.from.y, a.to.y, b.from.y, b.to.y, q.abs(), p.abs(), s.abs(), r.abs())
}

proof fn ranges_meet(a: Int, b: Int, c: Int, d: Int, p: Int, q: Int, r: Int, s: Int) {
  require p > 0, q > 0, r > 0, s > 0, p + q == r + s, p * a + q * b == r * c + s * d

  claim min(a, b) <= max(c, d) and min(c, d) <= max(a, b)
}

// They're said to cross just when each has an end on either side of the other's line.
pub proof fn crossing_edges_split_each_other(a: Edge, b: Edge) {
  claim a.crosses(b) == (a.side(b.from) * a.side(b.to) < 0 and b.side(a.from) * b.side(a.to) < 0)
}

// Two areas may draw the edge that they share in opposite directions, and still agree about it.
pub proof fn direction_is_ignored(a: Point, b: Point, building: Point) {
  claim Edge { from: a, to: b }.has(building) == Edge { from: b, to: a }.has(building)
  claim Edge { from: a, to: b }.is_east_of(building) == Edge { from: b, to: a }.is_east_of(building)
}

// The search for edges that meet can't pass over a corner or a border that two outlines share.
pub proof fn edges_with_a_common_point_meet(a: Edge, b: Edge, point: Point) {
  require a.has(point) and b.has(point)

  claim a.meets(b)

  reaches_the_line(a, b, point)
  reaches_the_line(b, a, point)  // The same argument, with the edges swapped.
}

proof fn reaches_the_line(line: Edge, edge: Edge, point: Point) {
  require line.side(point) == 0 and edge.has(point)

  claim not line.passes_by(edge)

  // The point is a weighted mean of the edge's ends, so its side, 0, is the same mean of theirs.
  (start, end) = (line.side(edge.from), line.side(edge.to))
  prove (edge.to.x - point.x) * start + (point.x - edge.from.x) * end == 0
  prove (edge.to.y - point.y) * start + (point.y - edge.from.y) * end == 0
}
