import random
import ./maps { read_text }
import ./shapes { point }

// The plan for a map whose buildings are at these points, as each one's number and area.
fn planned(areas: Str, sites: Str, reach: Reach? = none, limit: Size = 150) -> Text {
  var file = "{areas}\n"
  for number, at in sites.words().list() { file.add("building h{number} {at}\n") }
  map = read_text(file)
  index = Atlas(map.areas)
  var counts = Ledger(map, index)
  lines = make(map, index, limit, reach, edit counts)
  lines.map(line => "{line.building}{map.areas[line.area].name}").join(" ")
}

const overlapping = "area a 0,0 10,0 10,10 0,10\narea b 5,0 15,0 15,10 5,10"

test "a disputed building goes by the workloads before the plan, and then by name" {
  expect planned(overlapping, "7,1 7,2 7,3") == "0a 1a 2a"
  expect planned(overlapping, "1,1 7,2 7,3") == "1b 2b"
  expect planned(overlapping, "-1,1 -1,2 7,3") == "0a 1a 2a"
  expect planned("{overlapping}\nassign h0 a", "-1,1 7,3") == "1b"
}

test "a claimant's room goes by what's counted once for it, with or without a line" {
  expect planned(overlapping, "7,1 7,2 7,3", limit: 1) == "0a 1b 2a"
  expect planned("{overlapping}\nassign h0 a", "7,1 14,1 7,2 7,3", limit: 2) == "2a 3b"
  bad_line = "area c 20,0 29,0 20,9\nassign h0 c"
  expect planned("{overlapping}\n{bad_line}", "7,1 7,1 7,2", limit: 1) == "1a 2b"
}

test "a missed home that's left takes no room, and a tangled claimant offers none" {
  expect planned(overlapping, "7,1 -9,1", limit: 1) == "0b 1a"
  expect planned(overlapping, "7,1 -9,1", reach: 8, limit: 1) == "0a"
  expect planned("area K 0,0 10,10 10,0 0,10\narea a 8,0 20,0 20,10 8,10", "9,5 15,5", limit: 1)
    == "0a"
}

test "a building with a bad assignment is skipped" {
  expect planned("{overlapping}\narea c 20,0 29,0 20,9\nassign h0 c", "7,1 7,2") == "1a"
}

test "a tangled area is never chosen, and what's missed in its box is left" {
  knot = "area K 0,0 10,10 10,0 0,10"
  expect planned("{knot}\narea a 8,0 20,0 20,10 8,10", "9,5 15,5 5,0 5,-1 -1,5") == "0a 3a 4a"
  expect planned("{knot}\narea L 0,0 10,10 10,0 0,10", "9,5 50,50") == ""
}

test "a missed home goes to the nearest outline within reach, and not the nearest box" {
  areas = "area a 0,0 100,0 0,100\narea b 101,90 110,90 110,99"
  expect planned(areas, "96,90 51,50") == "0b 1a"
  expect planned(areas, "96,90 51,50", 5) == "0b 1a"
  expect planned(areas, "96,90 51,50", each(1, 4)) == "1a"
  expect planned(areas, "96,90 51,50", 0) == ""
}

const side_by_side = "area a 0,0 10,0 10,10 0,10\narea b 10,0 20,0 20,10 10,10"

test "a transfer takes the nearest buildings that have no line, with ties in the input's order" {
  expect planned(side_by_side, "1,1 8,9 9,5 8,1 2,2", limit: 3) == "2b 1b"
  expect planned("{side_by_side}\nassign h2 a", "1,1 8,9 9,5 8,1 2,2", limit: 3) == "1b 3b"
}

test "a missed home can overload an area, which then gives away another building" {
  expect planned(side_by_side, "1,1 9,-1", limit: 1) == "1a 0b"
  expect planned(side_by_side, "8,-1 9,-1", limit: 1) == "0a 1a"
}

test "a second taker chooses from what the first has left" {
  areas = "{side_by_side}\narea c 0,10 10,10 10,20 0,20"
  expect planned(areas, "1,1 2,8 9,9", limit: 1) == "2b 1c"
}

const three_in_a_row = "{side_by_side}\narea c 20,0 30,0 30,10 20,10"

test "a compound that would overload the taker is passed over" {
  expect planned(side_by_side, "9,5 9,5 9,5 1,1 2,2 15,1", limit: 4) == "0b 1b 2b"
  expect planned(side_by_side, "9,5 9,5 9,5 1,1 2,2 15,1 15,2", limit: 4) == "4b"
}

test "two givers' compounds don't overload a taker between them" {
  expect planned(three_in_a_row, "9,5 9,5 1,1 2,2 21,5 21,5 28,1 29,2", limit: 3) == "0b 1b 6b"
}

test "room that a whole compound leaves in its giver goes to an overloaded neighbor" {
  expect planned(three_in_a_row, "11,5 11,5 15,1 15,2 21,5 22,5 23,5 24,5", limit: 3) == "0a 1a 4b"
}

test "a giver whose taker has been filled turns to another" {
  areas = "{three_in_a_row}\narea d 30,0 40,0 40,10 30,10"
  expect planned(areas, "9,5 9,5 1,1 21,5 29,5 29,5", limit: 2) == "0b 1b 4d 5d"
}

test "a compound that fits no taker stays where it is" {
  expect planned(side_by_side, "9,5 9,5 9,5 9,5 9,5", limit: 4) == ""
  expect planned(side_by_side, "1,1 9,5 9,5 1,1 15,1 15,2", limit: 3) == ""
  expect planned(three_in_a_row, "15,5 15,5 15,5 15,5 15,5", limit: 2) == ""
}

test "a compound waits for a later round in which it fits" {
  areas = "{three_in_a_row}\narea d 30,0 40,0 40,10 30,10"
  sites = "1,1 2,2 11,5 11,5 19,5 19,5 29,5 29,5 29,5 21,5"
  expect planned(areas, sites, limit: 3) == "6d 7d 8d 4c 5c"
}

// Area d can give only to c, so b is asked for one building for c and then one for a.
test "a transfer is skipped if an earlier one has relieved its giver" {
  areas = "{three_in_a_row}\narea d 30,0 40,0 40,10 30,10"
  sites = "19,5 19,5 11,5 12,5 13,5 1,1 31,5 32,5 33,5 34,5 35,5"
  expect planned(areas, sites, limit: 3) == "0c 1c 6c"
  expect planned("{areas}\nassign h2 b\nassign h3 b\nassign h4 b", sites, limit: 3) == "0c 1c 6c"
}

// A plan for a random ward, and the ward's counts without its lines.
data Trial {
  sites: List<Point>,
  limit: Size,
  before: Ledger,
  compounds: Map<Point, List<Size>>,
  lines: List<Assignment>,
}

// Nine squares, of which a few overlap the next, and crowded compounds in and around them.
fn random_ward(edit rng: random.Rng) -> District {
  var file = "", sites = List<Point>()
  for area in 0..9 {
    (x, y) = (area % 3 * 10, area / 3 * 10)
    east = x + if rng.chance(0.2) { 16 } else { 10 }
    file.add("area a{area} {x},{y} {east},{y} {east},{y + 10} {x},{y + 10}\n")
  }

  largest = rng.between(1, 7)
  for _ in 0..40 {
    sites.grow_by(rng.between(1, largest), point(rng.between(-2, 32), rng.between(-2, 32)))
  }

  rng.shuffle(edit sites)
  for number, at in sites {
    file.add("building h{number} {at}\n")
    if rng.chance(0.05) { file.add("assign h{number} a{rng.below(9)}\n") }
  }

  read_text(file)
}

fn Trial.new(seed: u32) -> Trial {
  var rng = random.new(seed)
  map = random_ward(edit rng)
  (index, sites) = (Atlas(map.areas), map.buildings.sites())
  (before, limit) = (Ledger(map, index), sites.size / 9 + rng.below(5))
  free =
    List.filled_by(sites.size, number => Size(number)).filter(number => not before.has_line[number])
  compounds = free.group_by(building => sites[building])
  var counts = copy before
  lines = make(map, index, limit, none, edit counts)
  Trial { sites, limit, before, compounds, lines }
}

fn Trial.after(self) -> Ledger {
  var counts = @before
  for line in @lines { counts.add(line) }
  counts
}

test "a plan gives all of a compound to one area, or leaves all of it alone" (seed: u32) {
  trial = Trial(seed)
  given = Map.of(trial.lines, line => (line.building, line.area))
  for _, compound in trial.compounds {
    expect compound.all(building => given.get(building) == given.get(compound[0]))
  }
}

test "no transfer that a plan leaves could be given a whole compound" (seed: u32) {
  trial = Trial(seed)
  after = trial.after()
  left = transfers.suggest(
    after.found.workloads, after.found.pinned, after.found.outlines.pairs, trial.limit,
  )
  for move in left {
    for _, compound in trial.compounds {
      if after.holders[compound[0]] == move.giver and not after.has_line[compound[0]] {
        expect after.found.workloads[move.taker] + compound.size > trial.limit
      }
    }
  }
}

test "a compound leaves only an overloaded area, and overloads no taker" (seed: u32) {
  trial = Trial(seed)
  var counts = copy trial.before
  for compound in trial.lines.chunks_by(line => line.at) {
    if counts.holders[compound[0].building] is some(giver) {
      expect counts.found.workloads[giver] > trial.limit
      expect counts.found.workloads[compound[0].area] + compound.size <= trial.limit
    }

    for line in compound { counts.add(line) }
  }
}

test "a disputed compound overloads a claimant only if it would overload any" (seed: u32) {
  trial = Trial(seed)
  claimants = Map.of(trial.before.found.miscounts, miscount => (miscount.at, miscount.claimants))
  settled = trial.lines.filter(line => claimants.has(line.at))
  var counts = copy trial.before
  for line in settled.filter(line => claimants[line.at].is_empty()) { counts.add(line) }

  disputed = settled.filter(line => not claimants[line.at].is_empty())
  for at, compound in disputed.group_by(line => line.at) {
    with_room = claimants[at].filter(area => {
      counts.holders.count(holder => holder == area) + compound.size <= trial.limit
    })

    expect with_room.is_empty() or with_room.has(compound[0].area)
    for line in compound { counts.add(line) }
  }

  expect counts.found.miscounts.all(miscount => counts.has_line[miscount.building])
}
