import random
import ./geometry { max_coordinate }
import ./plain
import ./shapes { drawn, joined, moved, point, points, random_point, scaled, untangled }
import ./tangles { first_tangle }

const square = "0,0 4,0 4,4 0,4"
const horseshoe = "-2,-2 6,-2 6,4 4,4 4,0 0,0 0,4 -2,4"  // The square fills its notch.

fn either_way(text: Str) -> Outline { joined(each(points(text), points(text).reversed())) }

test "areas that share a whole edge, part of one, or several are neighbors" {
  other =
    either_way(each("4,0 8,0 8,4 4,4", "4,1 8,1 4,3", "4,2 8,2 4,9", "4,-1 8,2 4,9", horseshoe))
  ours = either_way(square)
  expect relate(ours, other) == :neighbors and relate(other, ours) == :neighbors
}

test "areas that touch only at points, or not at all, are apart" {
  other = either_way(
    each("4,4 8,4 8,8 4,8", "4,2 8,0 8,4", "2,6 6,2 6,6", "4,0 9,2 4,4 6,2", "3,6 6,3 6,6")
  )
  ours = either_way(square)
  expect relate(ours, other) == :apart and relate(other, ours) == :apart
}

test "an area is nested whether or not it touches the one around it" {
  inner = either_way(each("1,1 3,1 1,3", "2,0 4,2 2,4 0,2", "0,0 4,0 4,4", "0,0 4,0 4,4 2,2 0,4"))
  outer = either_way(square)
  expect relate(inner, outer) == :first_inside and relate(outer, inner) == :second_inside
}

test "the same ground can be drawn with other corners" {
  expect relate(either_way(square), either_way("4,2 4,4 0,4 0,0 1,0 4,0")) == :same_ground
}

test "areas can overlap though no two edges make an X" {
  other = either_way(each("2,0 6,0 6,4 2,4", "-1,-1 5,5 -1,5", "4,1 2,2 4,3 6,2"))
  ours = either_way(square)
  expect relate(ours, other) is :crossing(_) and relate(other, ours) is :crossing(_)
}

test "a crossing names the edge that enters" {
  expect relate(drawn(square), drawn("2,2 6,2 6,6 2,6")) == :crossing(drawn(square).edge(1))
}

test "the thinnest sliver on the grid is an overlap, and the thinnest gap isn't a border" {
  ends = "-1000000000,-1000000000 -1000000000,1000000000 1000000000,999999999"
  south = drawn("-1000000000,-1000000000 1000000000,-1000000000 1000000000,999999999")
  expect relate(south, drawn(ends)) == :neighbors
  expect relate(south, drawn("{ends} 999999999,999999998")) is :crossing(_)
  expect relate(south, drawn("{ends} -999999999,-999999999")) == :apart
}

test "one stray corner is found in a border of hundreds" {
  var river = List.filled_by(600, i => point(i, i % 2 * 5))
  south = joined(river + points("599,-9 0,-9"))
  expect relate(south, joined(river + points("599,9 0,9"))) == :neighbors
  river[577].y -= 1
  expect relate(south, joined(river + points("599,9 0,9"))) == :crossing(south.edge(576))
}

// On so small a grid, most pairs have corners in common, or corners on each other's edges.
test "relates crowded outlines as the plain check does" (seed: u32) {
  var rng = random.new(seed)
  for _ in 0..20 {
    a = scaled(untangled(edit rng, rng.between(1, 2)), rng.between(1, 3))
    b = moved(untangled(edit rng, rng.between(1, 2)), random_point(edit rng, rng.below(3)))
    expect relate(a, b) == plain.relate(a.corners(), b.corners())
    expect relate(b, a) == plain.relate(b.corners(), a.corners())
  }
}

test "relates huge outlines as the plain check does" (seed: u32) {
  var rng = random.new(seed)
  (a, b) = (untangled(edit rng, max_coordinate), untangled(edit rng, max_coordinate))
  expect relate(a, b) == plain.relate(a.corners(), b.corners())
}

// The plain check follows outlines too, so it could share a wrong idea with the program. The test
// below follows none: it cuts the ground into tiles, and sees which tiles each area covers.

const cell = 4

// A closed walk along the sides and diagonals of a board of 3 by 3 cells.
fn kings_walk(edit rng: random.Rng) -> Outline {
  loop {
    var walk: List<Point> = [point(rng.below(4), rng.below(4))]
    while not walk[..walk.size - 1].has(walk[walk.size - 1]) {
      here = walk[walk.size - 1]
      next = point(here.x + rng.between(-1, 1), here.y + rng.between(-1, 1))
      is_on_board = 0 <= next.x <= 3 and 0 <= next.y <= 3
      if is_on_board and (not walk.has(next) or rng.below(12) == 0) { walk.push(next) }
    }

    start = walk.find(walk[walk.size - 1]) else panic("the walk ends where it has been")
    shape = Outline.of(walk[start..]) else continue
    if first_tangle(shape) is none { return scaled(shape, cell) }
  }
}

// A cell's diagonals cut it into four tiles, and a walk covers all of a tile or none of it.
const tile_middles = [(2, 1), (3, 2), (2, 3), (1, 2)]
const tile_side_middles = [(2, 0), (0, 2), (1, 1), (3, 1), (1, 3), (3, 3)]

fn probes_in(shape: Outline, offsets: [(Int, Int)]) -> Set<Point> {
  var found = Set<Point>()
  for index in 0..16 {
    for (x, y) in offsets {
      probe = point(index % 4 * cell + x, index / 4 * cell + y)
      if plain.locate(shape.corners(), probe) is not :outside { found.add(probe) }
    }
  }

  found
}

test "areas overlap only if they cover the same tile, and are neighbors only along a tile's side" (
  seed: u32,
) {
  var rng = random.new(seed)
  walks = List.filled_by(6, _ => kings_walk(edit rng))
  tiles = walks.map(walk => probes_in(walk, tile_middles))
  sides = walks.map(walk => probes_in(walk, tile_side_middles))
  for a in 0..walks.size {
    for b in 0..walks.size {
      relation = relate(walks[a], walks[b])
      overlap = tiles[a].has_any(tiles[b])
      expect (relation is :apart | :neighbors) == not overlap
      expect (relation is :neighbors) == (not overlap and sides[a].has_any(sides[b]))
      expect (relation is :first_inside | :same_ground) == tiles[b].has_all(tiles[a])
      expect (relation is :second_inside | :same_ground) == tiles[a].has_all(tiles[b])
    }
  }
}
