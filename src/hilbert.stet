// Sorts things along a Hilbert curve, which visits nearby places one after another.
import parallel
import ./geometry { Point, max_coordinate }

// The numbers from 0 up to `count`, in the order that the curve comes to their points. Those on one
// point are together, and in rising order.
pub inline fn order(count: Size, point_of: pure fn(Size) -> Point) -> List<Size> {
  var stops = parallel.filled_by(count, number => (step_at(point_of(number)), Size(number)))
  parallel.sort_by_int(edit stops, ((step, _)) => step)
  stops.map(((_, number)) => number)
}

// How far along the curve a point is. No two are equally far.
fn step_at(point: Point) -> Int {
  var x = Int(point.x) + max_coordinate
  var y = Int(point.y) + max_coordinate
  var step = 0
  for bit in reverse 0..31 {
    (east, north) = ((x >> bit) & 1, (y >> bit) & 1)
    step = 4 * step + ((3 * east) ^ north)

    // The southern quarters are mirrored. Masks do that without a branch that's hard to predict.
    swapped = (x ^ y) & (north - 1)
    flipped = -east & (north - 1)
    (x, y) = (x ^ swapped ^ flipped, y ^ swapped ^ flipped)
  }

  step
}
