import random
import ./plain
import ./shapes { drawn, point, points, random_point, scribble }

test "repeated corners count once" {
  expect drawn("0,0 4,0 4,0 0,4 0,0 0,0").corners() == points("0,0 4,0 0,4")
  expect Outline.of(points(each("", "1,1 1,1 1,1", "0,0 4,0", "0,0 4,0 0,0"))) is none
}

test "a building is inside, outside or on the border" {
  notched = drawn("0,0 8,0 8,8 4,4 0,8")
  expect notched.bounds == Bounds { west: 0, south: 0, east: 8, north: 8 }
  expect notched.locate(each(point(1, 1), point(1, 4), point(7, 6))) == :inside
  expect notched.locate(each(point(0, 0), point(4, 0), point(6, 6), point(8, 8))) == :border
  expect notched.locate(each(point(4, 5), point(-1, 0), point(-1, 4), point(4, 8))) == :outside
}

test "locates buildings as the plain check does" (seed: u32) {
  var rng = random.new(seed)
  for reach in [3, 40, max_coordinate] {
    shape = scribble(edit rng, rng.between(3, 40), reach)
    for building in List.filled_by(20, _ => random_point(edit rng, reach)) + shape.corners() {
      expect shape.locate(building) == plain.locate(shape.corners(), building)
    }
  }
}

test "locates buildings at the ends of the grid" (corners: List<Point>, building: Point) {
  shape = Outline.of(corners) else return
  expect shape.locate(building) == plain.locate(corners, building)
}
