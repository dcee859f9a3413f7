import random
import ./distance { is_same }
import ./geometry { max_coordinate }
import ./shapes { random_point, scribble }

test "an outline is as near as the nearest of its edges" (seed: u32) {
  var rng = random.new(seed)
  spread = [20, max_coordinate][rng.below(2)]
  shape = scribble(edit rng, [3, 16, 17, 256, 300][rng.below(5)], spread / 2)
  at = random_point(edit rng, spread)
  for box in [at.bounds(), at.bounds().union(random_point(edit rng, spread).bounds())] {
    var least = Distance.farthest()
    for index in 0..shape.edge_count { least = least.lesser(Distance(box, shape.edge(index))) }
    expect is_same(distance_between(box, shape), least)
  }
}
