// Sorts things along a Hilbert curve, which visits nearby places one after another.
import parallel
import ./geometry { Point, max_coordinate }

// Puts the numbers in the order that the curve comes to their points. Those on one point end up
// together, in the order that they had.
pub inline fn sort(edit numbers: [Size], point_of: pure fn(Size) -> Point) {
  var stops = parallel.map(numbers, number => (step_at(point_of(number)), number))
  parallel.sort_by_int(edit stops, ((step, _)) => step)
  for position, (_, number) in stops { numbers[position] = number }
}

// How far along the curve a point is. No two are equally far.
fn step_at(point: Point) -> Int {
  var x = Int(point.x) + max_coordinate
  var y = Int(point.y) + max_coordinate
  var step = 0
  for bit in reverse 0..31 {
    (east, north) = ((x >> bit) & 1, (y >> bit) & 1)
    step = 4 * step + ((3 * east) ^ north)

    // The southern quarters are mirrored. Masks do that without a branch that's hard to predict.
    swapped = (x ^ y) & (north - 1)
    flipped = -east & (north - 1)
    (x, y) = (x ^ swapped ^ flipped, y ^ swapped ^ flipped)
  }

  step
}
