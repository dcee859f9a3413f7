// An index of the areas' bounding boxes.
import parallel
import ./box_tree { BoxTree }
import ./district { Area }
import ./geometry { Bounds, max_coordinate }

const neighborhood_size = 128

// The tree's box number i belongs to area number order[i].
pub type Atlas { tree: BoxTree, order: List<Int> }

pub fn Atlas.new(areas: [Area]) -> Atlas {
  var stops =
    parallel.filled_by(areas.size, area => (hilbert_distance(areas[area].outline.bounds), area))
  parallel.sort_by_int(edit stops, ((distance, _)) => distance)
  boxes = parallel.map(stops, ((_, area)) => areas[area].outline.bounds)
  Atlas { tree: BoxTree(boxes), order: stops.map(((_, area)) => area) }
}

// All the areas, in groups that lie close together.
pub fn Atlas.neighborhoods(self) -> List<[Int]> { @order.chunks(neighborhood_size).list() }

// Visits each area whose box meets this one, in no set order. Call it from a `simd fn`.
pub inline fn Atlas.each_near(self, box: Bounds, visit: fn(Size)) {
  @tree.each_meeting(box, position => visit(@order[position]))
}

// How far the box's center is along a Hilbert curve, which visits nearby places one after another.
fn hilbert_distance(box: Bounds) -> Int {
  var x = (Int(box.west) + box.east) / 2 + max_coordinate
  var y = (Int(box.south) + box.north) / 2 + max_coordinate
  var distance = 0
  for bit in reverse 0..31 {
    (east, north) = ((x >> bit) & 1, (y >> bit) & 1)
    distance = 4 * distance + ((3 * east) ^ north)

    // The southern quarters are mirrored. Masks do that without a branch that's hard to predict.
    swapped = (x ^ y) & (north - 1)
    flipped = -east & (north - 1)
    (x, y) = (x ^ swapped ^ flipped, y ^ swapped ^ flipped)
  }

  distance
}
