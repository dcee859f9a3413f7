import random
import ./compounds { members }
import ./geometry { max_coordinate }
import ./shapes { random_point, scribble }

test "gives compounds in the order that sorting what's left would" (seed: u32) {
  var rng = random.new(seed)
  spread = [2, 20, max_coordinate][rng.below(3)]
  sites = List.filled_by(rng.below(120), _ => random_point(edit rng, spread))
  var left = List.filled_by(sites.size, number => Size(number)).filter(_ => rng.chance(0.8))
  var pool = Pool(Compounds.in_map_order(left, sites))
  while not left.is_empty() {
    (taker, count) = (scribble(edit rng, 3, spread), rng.between(1, left.size + 1))
    request = Request { count, room: count + rng.below(4) }
    distances = sites.map(at => distance_between(at.bounds(), taker))
    var nearest_first = left.group_by(building => sites[building]).values()
    var expected = List<List<Size>>()
    nearest_first.sort_with((a, b) => distances[a[0]].is_less(distances[b[0]]))
    for compound in nearest_first {
      taken = expected.flatten().size
      if taken >= count { break }
      if taken + compound.size <= request.room { expected.push(compound) }
    }

    expect members(pool.take_nearest(taker, request)) == expected
    left.retain(building => not expected.any(compound => compound.has(building)))
  }

  expect pool.nodes.all(node => node is none)
}
