import random
import ./geometry { max_coordinate }
import ./shapes { point, random_point }

pub fn is_same(a: Distance, b: Distance) -> Bool { not a.is_less(b) and not b.is_less(a) }

fn to_edge(at: Point, from: Point, to: Point) -> Distance {
  Distance(at.bounds(), Edge { from, to })
}

test "the nearest point may be an end, or partway along" {
  (from, to) = each((point(0, 0), point(8, 6)), (point(8, 6), point(0, 0)))
  for at in [point(-3, -4), point(11, 10), point(1, 7), point(7, -1)] {
    found = to_edge(at, from, to)
    expect found.whole == 25 and found.is_within(5) and not found.is_within(4)
  }

  expect to_edge(point(4, 3), from, to).is_within(0)
  expect not to_edge(point(1, 1), from, to).is_within(0)
}

test "the least difference counts, across the whole grid" {
  m = max_coordinate
  level = to_edge(point(1 - m, -m), point(-m, m), point(m, m))
  tilted = to_edge(point(1 - m, -m), point(-m, m), point(m, m - 1))
  steeper = to_edge(point(1 - m, -m), point(-m, m), point(m - 1, m - 1))
  expect tilted.is_less(level) and steeper.is_less(tilted) and not tilted.is_less(steeper)
  expect level.is_within(2 * m) and not level.is_within(2 * m - 1)
  expect Distance.farthest().is_within(Int.max_value())
}

test "a box is as near as the nearest of its sides, unless the edge starts in it" (seed: u32) {
  var rng = random.new(seed)
  for spread in [3, 30, max_coordinate] {
    box = Edge { from: random_point(edit rng, spread), to: random_point(edit rng, spread) }.bounds()
    edge = Edge { from: random_point(edit rng, spread), to: random_point(edit rng, spread) }
    var least = if box.contains(edge.from.bounds()) {
      Distance { whole: 0 }
    } else {
      Distance.farthest()
    }

    for at, corner in box.corners() {
      side = Edge { from: corner, to: box.corners()[(at + 1) % 4] }
      if side.meets(edge) { least = Distance { whole: 0 } }
      least = least.lesser(from_point(corner, edge))
      least = least.lesser(from_point(edge.from, side)).lesser(from_point(edge.to, side))
    }

    expect is_same(Distance(box, edge), least)
    expect edge.least_gap_to(box) <= least.whole
  }
}
