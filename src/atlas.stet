// An index of the areas' bounding boxes.
import parallel
import ./box_tree { BoxTree }
import ./district { Area }
import ./geometry { Bounds }
import ./hilbert

const neighborhood_size = 128

// The tree's box number i belongs to area number order[i].
pub type Atlas { tree: BoxTree, order: List<Size>, boxes: ProofOnly<List<Bounds>> }
  claim @tree.boxes.size == @order.size and @boxes.size == @order.size
  claim every position, area in @order {
    area < @boxes.size and @tree.boxes[position] == @boxes[area]
  }
  claim every area in 0..@boxes.size { @order.has(area) }
  claim is_distinct(@order)

pub spec fn is_distinct(numbers: [Size]) -> Bool {
  every later in 0..numbers.size {
    every earlier in 0..later { numbers[earlier] != numbers[later] }
  }
}

pub spec fn Atlas.is_of(self, areas: [Area]) -> Bool {
  @boxes.size == areas.size
    and every area in 0..areas.size { @boxes[area] == areas[area].outline.bounds }
}

pub fn Atlas.new(areas: [Area]) -> Atlas {
  claim result.is_of(areas)

  var order = List.filled_by(areas.size, area => Size(area))
  hilbert.sort(edit order, area => areas[area].outline.bounds.middle())
  boxes = parallel.map(order, area => areas[area].outline.bounds)
  Atlas { tree: BoxTree(boxes), order, boxes: proof_only(areas.map(area => area.outline.bounds)) }
}

// All the areas, in groups that lie close together.
pub fn Atlas.neighborhoods(self) -> List<[Size]> {
  claim every area in 0..@boxes.size {
    any group in result { group.has(area) }
  }

  @order.chunks(neighborhood_size).list()
}

// Sets `near` to the areas whose boxes meet this one, in no set order. Call it from a `simd fn`.
pub inline fn Atlas.find_near(self, box: Bounds, edit near: List<Size>) {
  claim every area in near { area < @boxes.size and @boxes[area].meets(box) }
  claim every area, other in @boxes {
    if other.meets(box) { near.has(area) }
  }

  claim is_distinct(near)

  @tree.find_meeting(box, edit near)
  look_up(edit near, @order)
}

// Replaces each position with the area that the list has there.
pub inline fn look_up(edit positions: [Size], areas: [Size]) {
  claim every at, position in old positions { areas.get(position) == positions[at] }

  for at in 0..positions.size { positions[at] = areas[positions[at]] }
}
