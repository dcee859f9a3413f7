import random
import ./shapes { random_point }

// Each compound's buildings.
pub fn members(listed: Compounds) -> List<List<Size>> {
  List.filled_by(listed.count(), index => copy listed.get(index).buildings)
}

test "a compound has all the given buildings on its point, in order" (seed: u32) {
  var rng = random.new(seed)
  sites = List.filled_by(rng.below(60), _ => random_point(edit rng, 2))
  given = List.filled_by(sites.size, number => Size(number)).filter(_ => rng.chance(0.8))
  expected = given.group_by(building => sites[building]).values()
  (in_order, nearby) =
    (Compounds.in_input_order(given, sites), Compounds.in_map_order(given, sites))
  expect members(in_order) == expected and members(nearby).sorted() == expected
  for index in 0..expected.size {
    expect in_order.get(index).at == sites[in_order.get(index).first_building()]
    expect nearby.get(index).at == sites[nearby.get(index).first_building()]
  }
}
