import random
import ./geometry { Point, max_coordinate }
import ./plain
import ./shapes { areas_drawn, in_strips, point, points, random_point, scribble, strewn_areas }

fn buildings_at(places: [Point]) -> Strips { in_strips(places, 2) }

test "lists buildings that are claimed twice or never" {
  areas = areas_drawn(["0,0 4,0 4,4 0,4", "2,0 6,0 6,4 2,4"])
  total = count(areas, Atlas(areas), buildings_at(points("1,1 3,1 9,9 5,1 5,2")))
  expect total.workloads == [2, 3]
  expect total.miscounts == [
    Miscount { building: 1, at: point(3, 1), claimants: [0, 1] },
    Miscount { building: 2, at: point(9, 9), claimants: [] },
  ]
}

test "a building on a shared border goes to the first area, on whichever side that is" {
  (west, east) = ("0,0 4,0 4,4 0,4", "4,0 8,0 8,4 4,4")
  areas = areas_drawn(each([west, east], [east, west]))
  expect count(areas, Atlas(areas), buildings_at(points("4,0 4,2 4,4")))
    == Tally { workloads: [3, 0] }
}

test "a building on a nested area's outline is claimed twice" {
  areas = areas_drawn(["0,0 9,0 0,9", "1,1 3,1 1,3"])
  expect count(areas, Atlas(areas), buildings_at(points("2,1"))).workloads == [1, 1]
}

test "where areas fill a district, every point is counted once, on borders and at corners too" (
  seed: u32,
) {
  var areas =
    areas_drawn(["0,0 8,0 4,4", "4,4 8,8 8,0", "0,0 2,2 0,4", "2,2 6,6 0,4", "0,4 0,8 8,8 6,6"])
  var rng = random.new(seed)
  rng.shuffle(edit areas)
  total = count(areas, Atlas(areas), buildings_at(List.filled_by(81, i => point(i % 9, i / 9))))
  expect total.miscounts == [] and total.workloads.sum() == 81
}

test "counts as the plain check does" (seed: u32) {
  var rng = random.new(seed)
  areas = strewn_areas(edit rng, rng.below(24), 4)
  buildings = List.filled_by(rng.below(50), _ => random_point(edit rng, 6))
  expect count(areas, Atlas(areas), buildings_at(buildings)) == plain.count(areas, buildings)
}

test "counts many buildings in long outlines as the plain check does" (seed: u32) {
  var rng = random.new(seed)
  spread = [4, 30, max_coordinate][rng.below(3)]
  areas = List.filled_by(2, _ => {
    Area { name: "area", outline: scribble(edit rng, rng.between(3, 40), spread) }
  })

  buildings =
    List.filled_by(rng.below(200), _ => random_point(edit rng, spread)) + areas[0].outline.corners()
  sorted = in_strips(buildings, rng.between(1, 4))
  expect count(areas, Atlas(areas), sorted) == plain.count(areas, buildings)
}

test "finds a claimant for just the buildings that the plain check gives one" (seed: u32) {
  var rng = random.new(seed)
  areas = strewn_areas(edit rng, rng.below(24), 4)
  buildings = List.filled_by(rng.below(50), _ => random_point(edit rng, 6))
  found = find_claimants(areas, Atlas(areas), in_strips(buildings, 3, 20))
  expect found.size == buildings.size
  for building, at in buildings {
    expect found[building] == plain.count(areas, [at]).workloads.find(1)
  }
}
