import random
import ./geometry { max_coordinate }
import ./plain
import ./shapes { drawn, joined, moved, point, points, random_point, scaled, untangled }

const square = "0,0 4,0 4,4 0,4"
const horseshoe = "-2,-2 6,-2 6,4 4,4 4,0 0,0 0,4 -2,4"  // The square fills its notch.

fn either_way(text: Str) -> Outline { joined(each(points(text), points(text).reversed())) }

test "areas that share a whole edge, part of one, or several are neighbors" {
  other =
    either_way(each("4,0 8,0 8,4 4,4", "4,1 8,1 4,3", "4,2 8,2 4,9", "4,-1 8,2 4,9", horseshoe))
  ours = either_way(square)
  expect relate(ours, other) == :neighbors and relate(other, ours) == :neighbors
}

test "areas that touch only at points, or not at all, are apart" {
  other = either_way(
    each("4,4 8,4 8,8 4,8", "4,2 8,0 8,4", "2,6 6,2 6,6", "4,0 9,2 4,4 6,2", "3,6 6,3 6,6")
  )
  ours = either_way(square)
  expect relate(ours, other) == :apart and relate(other, ours) == :apart
}

test "an area is nested whether or not it touches the one around it" {
  inner = either_way(each("1,1 3,1 1,3", "2,0 4,2 2,4 0,2", "0,0 4,0 4,4", "0,0 4,0 4,4 2,2 0,4"))
  outer = either_way(square)
  expect relate(inner, outer) == :first_inside and relate(outer, inner) == :second_inside
}

test "the same ground can be drawn with other corners" {
  expect relate(either_way(square), either_way("4,2 4,4 0,4 0,0 1,0 4,0")) == :same_ground
}

test "areas can overlap though no two edges make an X" {
  other = either_way(each("2,0 6,0 6,4 2,4", "-1,-1 5,5 -1,5", "4,1 2,2 4,3 6,2"))
  ours = either_way(square)
  expect relate(ours, other) is :crossing(_) and relate(other, ours) is :crossing(_)
}

test "a crossing names the edge that enters" {
  expect relate(drawn(square), drawn("2,2 6,2 6,6 2,6")) == :crossing(drawn(square).edge(1))
}

test "the thinnest sliver on the grid is an overlap, and the thinnest gap isn't a border" {
  ends = "-1000000000,-1000000000 -1000000000,1000000000 1000000000,999999999"
  south = drawn("-1000000000,-1000000000 1000000000,-1000000000 1000000000,999999999")
  expect relate(south, drawn(ends)) == :neighbors
  expect relate(south, drawn("{ends} 999999999,999999998")) is :crossing(_)
  expect relate(south, drawn("{ends} -999999999,-999999999")) == :apart
}

test "one stray corner is found in a border of hundreds" {
  var river = List.filled_by(600, i => point(i, i % 2 * 5))
  south = joined(river + points("599,-9 0,-9"))
  expect relate(south, joined(river + points("599,9 0,9"))) == :neighbors
  river[577].y -= 1
  expect relate(south, joined(river + points("599,9 0,9"))) == :crossing(south.edge(576))
}

// On so small a grid, most pairs have corners in common, or corners on each other's edges.
test "relates crowded outlines as the plain check does" (seed: u32) {
  var rng = random.new(seed)
  for _ in 0..20 {
    a = scaled(untangled(edit rng, rng.between(1, 2)), rng.between(1, 3))
    b = moved(untangled(edit rng, rng.between(1, 2)), random_point(edit rng, rng.below(3)))
    expect relate(a, b) == plain.relate(a.corners, b.corners)
    expect relate(b, a) == plain.relate(b.corners, a.corners)
  }
}

test "relates huge outlines as the plain check does" (seed: u32) {
  var rng = random.new(seed)
  (a, b) = (untangled(edit rng, max_coordinate), untangled(edit rng, max_coordinate))
  expect relate(a, b) == plain.relate(a.corners, b.corners)
}
