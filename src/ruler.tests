import random
import ./geometry { max_coordinate }
import ./shapes { random_point }

test "a larger coordinate is never in an earlier part" (
  first: Coordinate,
  more: List<Coordinate>,
  parts: PartCount,
  others: List<Coordinate>,
) {
  marks = Ruler((more + [first]).map(value => Int(value)), parts)
  found = (more + [first] + others).sorted().map(value => marks.part(value))
  expect found.is_sorted() and found.all(part => part < parts)
}

test "two dense towns that are far apart are each divided" {
  sample = List.filled_by(1000, i => i / 2 + i % 2 * 900_000_000)
  marks = Ruler(sample, 100)
  starts = marks.sorting(sample.map(x => Coordinate(x))).starts
  expect starts == List.filled_by(101, part => u32(10 * part))
}

test "each point is grouped once, with its own part" (seed: u32) {
  var rng = random.new(seed)
  for spread in [0, 5, max_coordinate] {
    points = List.filled_by(rng.between(1, 90), _ => random_point(edit rng, spread))
    marks = Ruler(points.first_items(20).map(at => Int(at.y)), rng.between(1, 30))
    sorting = marks.sorting(points.map(at => at.y))
    var positions = List<Int>()
    sorting.each_move((index, position) => {
      part = marks.part(points[index].y)
      expect index == positions.size and sorting.starts[part] <= position < sorting.starts[part + 1]
      positions.push(position)
    })

    expect positions.sorted() == List.filled_by(points.size, position => position)
  }
}
