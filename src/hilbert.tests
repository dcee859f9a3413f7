import random
import ./shapes { point, random_point }

test "keeps every number, with those on one point together and in order" (seed: u32) {
  var rng = random.new(seed)
  spread = [2, max_coordinate][rng.below(2)]
  places = List.filled_by(9, _ => random_point(edit rng, spread)) + [point(spread, -spread)]
  points = List.filled_by(rng.below(60), _ => places[rng.below(places.size)])
  var numbers = List.filled_by(points.size, number => Size(number))
  expected = numbers.group_by(number => points[number]).values()
  sort(edit numbers, number => points[number])
  runs = numbers.chunks_by(number => points[number]).map(run => copy run)
  expect runs.sorted() == expected
}
