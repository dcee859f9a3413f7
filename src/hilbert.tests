import random
import ./shapes { point, random_point }

test "lists every number once, with those on one point together and in order" (seed: u32) {
  var rng = random.new(seed)
  spread = [2, max_coordinate][rng.below(2)]
  places = List.filled_by(9, _ => random_point(edit rng, spread)) + [point(spread, -spread)]
  points = List.filled_by(rng.below(60), _ => places[rng.below(places.size)])
  runs = order(points.size, number => points[number])
    .chunks_by(number => points[number])
    .map(run => copy run)
  expected = List.filled_by(points.size, number => Size(number)).group_by(number => points[number])
  expect runs.sorted_by(run => run[0]) == expected.values()
}
