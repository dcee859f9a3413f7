import ./atlas { Atlas }
import ./boundaries
import ./building_lines { BuildingLines }
import ./checks
import ./maps { read_text }
import ./plain
import ./report { Settings }
import ./tally

fn made_up(recipe: Recipe) -> List<u8> {
  var file = List<u8>()
  write(recipe, lines => file.extend(lines))
  file
}

test "a district with no mistakes has no problems, for all its shared borders" (seed: Int) {
  file = made_up(Recipe { areas: 10, buildings: 10, mistakes: 0, seed })
  expect checks.run(read_text(file), 15).problems(15) == 0
}

test "the mistakes bring out every kind of finding" {
  map = read_text(made_up(Recipe { areas: 36, mistakes: 60 }))
  text = report.of(map, checks.run(map, 150), Settings { limit: 150 })
  for kind in [
    "tangled", "crossing", "nested", "claimed twice", "never claimed", "overloaded", "transfer",
  ] {
    expect text.contains("{kind}: ")
  }
}

test "a faulty district's findings match the plain check" (seed: Int) {
  file = made_up(Recipe { areas: 4, buildings: 20, mistakes: 70, seed })
  map = read_text(file)
  index = Atlas(map.areas)
  for wanted in [map.areas.map(_ => true), map.areas.map(_ => false)] {
    expect boundaries.check(map.areas, index, wanted) == plain.check_boundaries(map.areas, wanted)
  }

  sites = BuildingLines(file).filter_map(line => line.parse()).map(building => building.at)
  expect tally.count(map.areas, index, map.buildings) == plain.count(map.areas, sites)
}

test "the seed decides the district" {
  expect made_up(Recipe { areas: 2 }) == made_up(Recipe { areas: 2 })
  expect made_up(Recipe { areas: 2 }) != made_up(Recipe { areas: 2, seed: 2 })
  expect made_up(Recipe { areas: 0 }) == []
}
