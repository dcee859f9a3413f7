import random
import ./geometry { max_coordinate }
import ./shapes { random_point, scribble }

test "gives compounds in the order that sorting what's left would" (seed: u32) {
  var rng = random.new(seed)
  reach = [2, 20, max_coordinate][rng.below(3)]
  sites = List.filled_by(rng.below(120), _ => random_point(edit rng, reach))
  var left = List.filled_by(sites.size, number => Size(number)).filter(_ => rng.chance(0.8))
  var pool = Pool(left, sites)
  while not left.is_empty() {
    (taker, count) = (scribble(edit rng, 3, reach), rng.between(1, left.size + 1))
    request = Request { count, room: count + rng.below(4) }
    distances = sites.map(at => taker.distance_from(at.bounds()))
    var compounds = left.group_by(building => sites[building]).values(), expected = List<Size>()
    compounds.sort_with((a, b) => distances[a[0]].is_less(distances[b[0]]))
    for compound in compounds {
      if expected.size >= count { break }
      if expected.size + compound.size <= request.room { expected.extend(compound) }
    }

    expect pool.take_nearest(taker, request) == expected
    left.retain(building => not expected.has(building))
  }

  expect pool.nodes.all(node => node is none)
}
