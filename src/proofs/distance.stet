// What the distance from a point to an edge means.
part of distance

// The square of the distance to the place that's `done / whole` of the way along the edge, times
// the square of `whole`.
spec fn square_to(point: Point, edge: Edge, done: Int, whole: Int) -> Int {
  across = whole * (point.x - edge.from.x) - done * (edge.to.x - edge.from.x)
  up = whole * (point.y - edge.from.y) - done * (edge.to.y - edge.from.y)
  across * across + up * up
}

spec fn squared_length(edge: Edge) -> Int { dot(edge.to, edge) }

spec fn dot(point: Point, edge: Edge) -> Int {
  (edge.to.x - edge.from.x) * (point.x - edge.from.x)
    + (edge.to.y - edge.from.y) * (point.y - edge.from.y)
}

// Whether this is the distance to the edge's line if the point is beside the edge, or else to the
// end that it's beyond.
spec fn Distance.is_between(self, point: Point, edge: Edge) -> Bool {
  (along, length) = (dot(point, edge), squared_length(edge))
  if along <= 0 {
    return @parts == 1 and @numerator() == square_to(point, edge, 0, 1)
  }

  if along >= length {
    return @parts == 1 and @numerator() == square_to(point, edge, 1, 1)
  }

  @parts == length and @numerator() == edge.side(point) * edge.side(point)
}

// No place along the edge is nearer than that.
pub proof fn nowhere_is_nearer(found: Distance, point: Point, edge: Edge, done: Int, whole: Int) {
  require found.is_between(point, edge) and 0 <= done <= whole

  claim found.numerator() * whole * whole <= square_to(point, edge, done, whole) * found.parts

  // Beside the edge, the foot of the perpendicular is just that near.
  claim if 0 < dot(point, edge) < squared_length(edge)
      and whole * dot(point, edge) == done * squared_length(edge) {
    found.numerator() * whole * whole == square_to(point, edge, done, whole) * found.parts
  }

  (along, length, square) =
    (dot(point, edge), squared_length(edge), square_to(point, edge, done, whole))
  if along <= 0 {
    grows_from_an_end(square, square_to(point, edge, 0, 1), -along, length, done, whole)
  } else if along >= length {
    grows_from_an_end(
      square,
      square_to(point, edge, 1, 1),
      along - length,
      length,
      whole - done,
      whole,
    )
  } else {
    // This is Pythagoras's theorem, with the foot of the perpendicular at the right angle.
    grows_from_the_foot(
      square * length,
      edge.side(point) * edge.side(point) * whole * whole,
      whole * along - done * length,
    )
  }
}

proof fn grows_from_an_end(
  square: Int,
  at_end: Int,
  beyond: Int,
  length: Int,
  steps: Int,
  whole: Int,
) {
  require beyond >= 0 and length >= 0 and steps >= 0 and whole >= 0
  require square == at_end * whole * whole + 2 * whole * steps * beyond + steps * steps * length

  claim at_end * whole * whole <= square
}

proof fn grows_from_the_foot(square: Int, at_foot: Int, offset: Int) {
  require square == at_foot + offset * offset

  claim at_foot <= square and if offset == 0 { at_foot == square }
}

proof fn the_foot_is_nearer_than_the_start(across: Int, along: Int, length: Int, at_start: Int) {
  require length > 0
    and across >= 0
    and across + along * along == at_start * length
    and at_start <= max_gap

  claim across / length <= max_gap
}
