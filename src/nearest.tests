import random
import ./geometry { max_coordinate }
import ./shapes { joined, point, random_point, scribble }

fn finder_for(areas: [Area], reach: Reach?) -> Finder {
  Finder(areas, List.filled_by(areas.size, area => Size(area)).reversed(), reach)
}

fn all_borders(areas: [Area]) -> List<Border> {
  var borders = List<Border>()
  for area, named in areas {
    for index in 0..named.outline.edge_count {
      borders.push(Border { area, edge: named.outline.edge(index) })
    }
  }

  borders
}

fn plain_area_for(home: Point, borders: [Border], reach: Reach?) -> Size? {
  var area = borders[0].area, least = Distance.farthest()
  for border in borders {
    found = Distance(home.bounds(), border.edge)
    if found.is_less(least) { (area, least) = (border.area, found) }
  }

  if reach is some(most) and not least.is_within(most) { none } else { area }
}

test "sharing rivals loses no nearest area, with ties or over the whole grid" (seed: u32) {
  var rng = random.new(seed)
  spread = [4, 30, max_coordinate][rng.below(3)]
  areas = List.filled_by(rng.between(1, 4), _ => Area {
    name: "a",
    outline: scribble(edit rng, 3, spread),
  })

  width = spread / [1, 4, 30][rng.below(3)]
  middle = random_point(edit rng, spread - width)
  scattered = List
    .filled_by(rng.between(1, 3 * few_homes), _ => random_point(edit rng, width))
    .map(step => point(middle.x + step.x, middle.y + step.y))
  var order = List.filled_by(scattered.size, home => Size(home))
  hilbert.sort(edit order, home => scattered[home])
  homes = order.map(home => scattered[home])
  reach: Reach? = if rng.chance(0.5) { rng.below(spread) } else { none }

  var found = List<Size?>()
  finder_for(areas, reach).choose_among(all_borders(areas), homes, edit found)
  expect found == homes.map(home => plain_area_for(home, all_borders(areas), reach))
}

test "homes off a slanting border get what trying every edge gives" {
  (run, rise) = each((700, 700), (300, -900))
  (away, reach) = each<(Int, Reach?)>((0, none), (90_000, none), (90_000, 9), (30, 40_000))
  areas = List.filled_by(8, area => {
    corners = List.filled_by(9, step => point((8 * area + step) * run, (8 * area + step) * rise))
    Area { name: "a", outline: joined(corners + [point(corners[0].x + rise, corners[0].y - run)]) }
  })

  var rng = random.new(1)
  homes = List.filled_by(2 * few_homes * jobs, _ => {
    (ahead, aside) = (rng.between(10, 30), away + rng.below(20))
    point(ahead * run - aside * rise, ahead * rise + aside * run)
  })

  borders = all_borders(areas)
  expect finder_for(areas, reach).areas_for(homes)
    == homes.map(home => plain_area_for(home, borders, reach))
}

test "there may be no homes, or no areas" {
  homes = List.filled(each(0, 1, 2 * few_homes * jobs), point(1, 1))
  expect finder_for([], none).areas_for(homes) == List.filled<Size?>(homes.size, none)
}
