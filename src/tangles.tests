import random
import ./geometry { max_coordinate }
import ./plain
import ./shapes { drawn, joined, point, points, scribble }

test "a bow tie's tangle names the edges that cross" {
  expect first_tangle(drawn("0,0 4,4 4,0 0,4")) is some(tangle)
    and "{tangle.first}, {tangle.second}" == "0,0 to 4,4, 4,0 to 0,4"
}

test "a pinch, a spike, a flat outline and one that's drawn twice are tangled" {
  pinch = "0,0 4,0 2,2 4,4 0,4 2,2"
  spike = "0,0 4,0 4,8 4,4 0,4"
  expect first_tangle(drawn(each(pinch, spike, "0,0 2,0 4,0", "0,0 4,0 0,4 0,0 4,0 0,4")))
    is not none
}

test "a corner in the middle of a straight side isn't a tangle" {
  expect first_tangle(drawn(each("0,0 2,0 4,0 0,4", "2,0 4,0 0,4 0,0"))) is none
}

test "finds the tangle that the plain check does" (seed: u32) {
  var rng = random.new(seed)
  for spread in [2, max_coordinate] {
    for corners in [3, 4, 5, 6, 40] {
      shape = scribble(edit rng, corners, spread)
      expect first_tangle(shape) == plain.tangle(shape.corners())
    }
  }
}

test "one stray corner of a long outline is found, wherever it lands" (seed: u32) {
  var rng = random.new(seed)
  for _ in 0..4 {
    length = [3, 8, 9, 16, 17, 30, 140][rng.below(7)]
    var corners = List.filled_by(length, i => point(2 * i, i % 2))
      + List.filled_by(length, i => point(2 * i, 3 + i % 2)).reversed()
    corners.rotate_left(rng.below(corners.size))
    edit stray = corners[rng.below(2 * length)]
    stray = point(stray.x + rng.between(-4, 4), rng.between(0, 4))
    shape = joined(corners)
    expect first_tangle(shape) == search(shape)
    if length <= 17 { expect first_tangle(shape) == plain.tangle(shape.corners()) }
  }
}
