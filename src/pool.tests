import random
import ./geometry { max_coordinate }
import ./shapes { random_point, scribble }

test "gives buildings in the order that sorting what's left would" (seed: u32) {
  var rng = random.new(seed)
  reach = [2, 20, max_coordinate][rng.below(3)]
  sites = List.filled_by(rng.below(120), _ => random_point(edit rng, reach))
  var left = List.filled_by(sites.size, number => Size(number)).filter(_ => rng.chance(0.8))
  var pool = Pool(left, sites)
  while not left.is_empty() {
    (taker, count) = (scribble(edit rng, 3, reach), rng.between(1, left.size))
    distances = sites.map(at => taker.distance_from(at.bounds()))
    left.sort()
    left.sort_with((a, b) => distances[a].is_less(distances[b]))
    expect pool.take_nearest(taker, count) == left[..count]
    left.remove_range(0, count)
  }

  expect pool.nodes.all(node => node is none)
}
