import random
import ./shapes { random_point }

// Each compound's buildings.
pub fn members(listed: Compounds) -> List<List<Size>> {
  List.filled_by(listed.count(), index => copy listed.get(index).buildings)
}

test "a compound has all the given buildings on its point, in order" (seed: u32) {
  var rng = random.new(seed)
  sites = List.filled_by(rng.below(60), _ => random_point(edit rng, 2))
  given = List.filled_by(sites.size, number => Size(number)).filter(_ => rng.chance(0.8))
  found = Compounds.of(given, sites)
  expect members(found).sorted() == given.group_by(building => sites[building]).values()
  for index in 0..found.count() {
    expect found.get(index).at == sites[found.get(index).first_building()]
  }
}
