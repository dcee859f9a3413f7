import random { Rng }
import ./boundaries { Pair }
import ./relation { relate }
import ./shapes { drawn, joined, point }

// A rectangle with a corner at every grid point on its outline, so that its edges are easily sewn.
fn plot(edit rng: Rng, west: Int, south: Int, across: Int, up: Int) -> Area {
  var corners = List.filled_by(across, i => point(west + i, south))
    + List.filled_by(up, i => point(west + across, south + i))
    + List.filled_by(across, i => point(west + across - i, south + up))
    + List.filled_by(up, i => point(west, south + up - i))
  corners.rotate_left(rng.below(corners.size))
  if rng.chance(0.5) { corners.reverse() }
  Area { name: "area", outline: joined(corners) }
}

// Five rows of five plots, each 3 by 3.
fn patchwork(edit rng: Rng) -> List<Area> {
  List.filled_by(25, i => plot(edit rng, i % 5 * 3, i / 5 * 3, 3, 3))
}

// The same, with a few more on top, most of which follow its borders.
fn spoiled_patchwork(edit rng: Rng) -> List<Area> {
  var areas = patchwork(edit rng)
  for _ in 0..rng.between(1, 4) {
    step = [1, 3, 3][rng.below(3)]
    (west, south) = (step * rng.below(15 / step), step * rng.below(15 / step))
    (across, up) = (step * rng.between(1, 3), step * rng.between(1, 3))
    areas.push(plot(edit rng, west, south, across, up))
  }

  areas
}

fn suspects_in(areas: [Area]) -> List<Bool> { suspects(areas, Atlas(areas), areas.map(_ => false)) }

test "an area that's sewn in all around is cleared" (seed: u32) {
  var rng = random.new(seed)
  expect not suspects_in(patchwork(edit rng))[12]
}

test "no area that overlaps another is cleared, even if both are sewn in all around" (seed: u32) {
  var rng = random.new(seed)
  areas = spoiled_patchwork(edit rng)
  is_suspect = suspects_in(areas)
  for first in 0..areas.size {
    for second in 0..first {
      (a, b) = (areas[first].outline.bounds, areas[second].outline.bounds)
      if a.west < b.east and b.west < a.east and a.south < b.north and b.south < a.north {
        expect is_suspect[first] and is_suspect[second]
      }
    }
  }
}

test "an area that's drawn twice isn't sewn to itself" (seed: u32) {
  var rng = random.new(seed)
  expect suspects_in(List.filled_by(2, _ => plot(edit rng, 0, 0, 3, 3))) == [true, true]
}

test "the shortcuts list the pairs that comparing every two areas would" (seed: u32) {
  var rng = random.new(seed), pairs = List<Pair>()
  areas = spoiled_patchwork(edit rng)
  wanted = areas.map(_ => rng.chance(0.5))
  for first in 0..areas.size {
    for second in first + 1..areas.size {
      relation = relate(areas[first].outline, areas[second].outline)
      if relation is :neighbors and not (wanted[first] or wanted[second]) { continue }
      if relation is not :apart { pairs.push(Pair { first, second, relation }) }
    }
  }

  expect boundaries.check(areas, Atlas(areas), wanted).pairs == pairs
}

// A square with a corner every 10.
fn square(west: Int, south: Int) -> Area {
  steps = [(0, 0), (10, 0), (20, 0), (20, 10), (20, 20), (10, 20), (0, 20), (0, 10)]
  Area { name: "area", outline: joined(steps.map(((x, y)) => point(west + x, south + y))) }
}

fn overlaps_in(areas: [Area]) -> List<(Int, Int)> {
  pairs = boundaries.check(areas, Atlas(areas), areas.map(_ => false)).pairs
  pairs.map(pair => (Int(pair.first), Int(pair.second)))
}

test "a tangled outline can't sew in an area that's nested" {
  var areas = List.filled_by(25, i => square(i % 5 * 20, i / 5 * 20))
  areas.push(Area { name: "B", outline: drawn("48,48 52,48 48,52") })
  areas.push(Area { name: "T", outline: drawn("48,48 48,52 52,48 48,48 44,46 46,44") })
  expect overlaps_in(areas) == [(12, 25)]
}

test "an area with too many others near it is compared with them all" {
  var areas = List.filled_by(144, i => square(i % 12 * 20, i / 12 * 20))
  areas.push(Area { name: "area", outline: drawn("20,20 220,20 220,220 20,220") })
  covered = List.filled_by(144, i => i).filter(i => 1 <= i % 12 <= 10 and 1 <= i / 12 <= 10)
  expect overlaps_in(areas) == covered.map(area => (area, 144))
}

// These plots' outlines take six blocks, so that a block can be near one neighbor and no other.
const side = 24

// Pushes a corner of the middle plot one step out, and returns the neighbor that it enters.
fn slip(edit corners: List<Point>, index: Size) -> Int {
  (at, low, high) = (corners[index], 2 * side, 3 * side)
  (east, north) = (Int(at.x == high) - Int(at.x == low), Int(at.y == high) - Int(at.y == low))
  corners[index] = point(at.x + east, at.y + north)
  12 + east + 5 * north
}

test "two slipped corners are both found, whichever blocks of the outline they're in" {
  var rng = random.new(1)
  var areas = List.filled_by(25, i => plot(edit rng, i % 5 * side, i / 5 * side, side, side))
  var corners = areas[12].outline.corners()

  // The slips are at odd places from here, so each is in the middle of a side.
  corners.rotate_left(corners.find(point(2 * side, 2 * side)) else panic("it has that corner"))
  first = each(0..5)
  second = each(first + 1..6)
  entered = Set.of([slip(edit corners, first * width + 9), slip(edit corners, second * width + 9)])
  areas[12].outline = joined(corners)
  expect overlaps_in(areas)
    == entered.keys().sorted().map(other => (min(other, 12), max(other, 12)))
}
