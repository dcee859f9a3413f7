import random
import ./plain
import ./shapes { areas_drawn, strewn_areas }

test "lists each pair once, and leaves out a tangled outline" {
  areas = areas_drawn(["0,0 4,0 4,4 0,4", "0,0 4,4 4,0 0,4", "4,0 8,0 4,4", "1,1 2,1 1,2"])
  found = check(areas, Atlas(areas), [true; 4])
  expect found.tangles.map(((area, _)) => area) == [1]
  expect found.pairs == [
    Pair { first: 0, second: 2, relation: :neighbors },
    Pair { first: 0, second: 3, relation: :second_inside },
  ]
}

test "finds the pairs that the plain check does" (seed: u32) {
  var rng = random.new(seed)
  areas = strewn_areas(edit rng, rng.below(24), 4)
  for wanted in [areas.map(_ => true), areas.map(_ => rng.chance(0.3))] {
    expect check(areas, Atlas(areas), wanted) == plain.check_boundaries(areas, wanted)
  }
}
