import random
import ./plain
import ./shapes { drawn, joined, point, points, random_point, scribble, untangled }

test "repeated corners count once" {
  expect drawn("0,0 4,0 4,0 0,4 0,0 0,0").corners() == points("0,0 4,0 0,4")
  expect Outline.of(points(each("", "1,1 1,1 1,1", "0,0 4,0", "0,0 4,0 0,0"))) is none
}

test "a building is inside, outside or on the border" {
  notched = drawn("0,0 8,0 8,8 4,4 0,8")
  expect notched.bounds == Bounds { west: 0, south: 0, east: 8, north: 8 }
  expect notched.locate(each(point(1, 1), point(1, 4), point(7, 6))) == :inside
  expect notched.locate(each(point(0, 0), point(4, 0), point(6, 6), point(8, 8))) == :border
  expect notched.locate(each(point(4, 5), point(-1, 0), point(-1, 4), point(4, 8))) == :outside
}

test "locates buildings as the plain check does" (seed: u32) {
  var rng = random.new(seed)
  for spread in [3, 40, max_coordinate] {
    shape = scribble(edit rng, rng.between(3, 40), spread)
    for building in List.filled_by(20, _ => random_point(edit rng, spread)) + shape.corners() {
      expect shape.locate(building) == plain.locate(shape.corners(), building)
    }
  }
}

test "locates buildings at the ends of the grid" (corners: List<Point>, building: Point) {
  shape = Outline.of(corners) else return
  expect shape.locate(building) == plain.locate(corners, building)
}

// An outline runs clockwise if the area that it sweeps out is negative.
fn sweeps_clockwise(corners: [Point]) -> Bool {
  var swept = i128(0)
  for index, corner in corners {
    next = corners[(index + 1) % corners.size]
    swept += i128(corner.x) * next.y - i128(next.x) * corner.y
  }

  swept < 0
}

// The proofs take an outline's word for which side of it is inside.
test "knows which way an outline runs" (seed: u32) {
  var rng = random.new(seed)
  shape = untangled(edit rng, [1, 3, max_coordinate][rng.below(3)])
  expect shape.is_clockwise == sweeps_clockwise(shape.corners())
}

test "knows which way a long outline runs, though many corners are equally far west" (seed: u32) {
  var rng = random.new(seed)
  teeth = [2, 15, 16, 40, 300][rng.below(5)]
  var corners = List.filled_by(teeth, i => point(rng.below(2), i)) + [point(5, teeth), point(5, -1)]
  corners.rotate_left(rng.below(corners.size))
  expect joined(corners).is_clockwise and not joined(corners.reversed()).is_clockwise
}

test "a long outline's repeated corner counts once, wherever it is" {
  corners = List.filled_by(40, i => point(i, i * i))
  var repeated = copy corners
  at = each(0..40)
  repeated.insert(at, corners[at])
  expect Outline.through(repeated.map(corner => corner.x), repeated.map(corner => corner.y))
    == joined(corners)
}
