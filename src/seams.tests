import random { Rng }
import ./boundaries { Pair }
import ./relation { relate }
import ./shapes { joined, point }

// A rectangle with a corner at every grid point on its outline, so that its edges are easily sewn.
fn plot(edit rng: Rng, west: Int, south: Int, across: Int, up: Int) -> Area {
  var corners = List.filled_by(across, i => point(west + i, south))
    + List.filled_by(up, i => point(west + across, south + i))
    + List.filled_by(across, i => point(west + across - i, south + up))
    + List.filled_by(up, i => point(west, south + up - i))
  corners.rotate_left(rng.below(corners.size))
  if rng.chance(0.5) { corners.reverse() }
  Area { name: "area", outline: joined(corners) }
}

// Five rows of five plots, each 3 by 3.
fn patchwork(edit rng: Rng) -> List<Area> {
  List.filled_by(25, i => plot(edit rng, i % 5 * 3, i / 5 * 3, 3, 3))
}

// The same, with a few more on top, most of which follow its borders.
fn spoiled_patchwork(edit rng: Rng) -> List<Area> {
  var areas = patchwork(edit rng)
  for _ in 0..rng.between(1, 4) {
    step = [1, 3, 3][rng.below(3)]
    (west, south) = (step * rng.below(15 / step), step * rng.below(15 / step))
    (across, up) = (step * rng.between(1, 3), step * rng.between(1, 3))
    areas.push(plot(edit rng, west, south, across, up))
  }

  areas
}

fn suspects_in(areas: [Area]) -> List<Bool> { suspects(areas, Atlas(areas), areas.map(_ => false)) }

test "an area that's sewn in all around is cleared" (seed: u32) {
  var rng = random.new(seed)
  expect not suspects_in(patchwork(edit rng))[12]
}

test "no area that overlaps another is cleared, even if both are sewn in all around" (seed: u32) {
  var rng = random.new(seed)
  areas = spoiled_patchwork(edit rng)
  is_suspect = suspects_in(areas)
  for first in 0..areas.size {
    for second in 0..first {
      (a, b) = (areas[first].outline.bounds, areas[second].outline.bounds)
      if a.west < b.east and b.west < a.east and a.south < b.north and b.south < a.north {
        expect is_suspect[first] and is_suspect[second]
      }
    }
  }
}

test "an area that's drawn twice isn't sewn to itself" (seed: u32) {
  var rng = random.new(seed)
  expect suspects_in(List.filled_by(2, _ => plot(edit rng, 0, 0, 3, 3))) == [true, true]
}

test "the shortcuts list the pairs that comparing every two areas would" (seed: u32) {
  var rng = random.new(seed), pairs = List<Pair>()
  areas = spoiled_patchwork(edit rng)
  wanted = areas.map(_ => rng.chance(0.5))
  for first in 0..areas.size {
    for second in first + 1..areas.size {
      relation = relate(areas[first].outline, areas[second].outline)
      if relation is :neighbors and not (wanted[first] or wanted[second]) { continue }
      if relation is not :apart { pairs.push(Pair { first, second, relation }) }
    }
  }

  expect boundaries.check(areas, Atlas(areas), wanted).pairs == pairs
}
