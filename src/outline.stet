// An area's boundary, with its edges packed for the vector kernels.
import ./box_tree { BoxTree }
import ./geometry { Bounds, Edge, Point, max_coordinate }
import ./lanes { EdgeBlock, width }

pub type Place = inside | border | outside

// Edge i runs from corner i to the next, and is in lane i % 16 of block i / 16.
pub type Outline {
  pub readonly corners: List<Point>,
  pub readonly bounds: Bounds,
  blocks: List<EdgeBlock>,
  block_tree: BoxTree,
}

// Joins the points in order, and the last to the first. A point that's repeated straight away
// counts once, so every edge has a length. Returns none if that leaves fewer than three.
pub fn Outline.of(take corners: List<Point>) -> Outline? {
  corners.dedup()
  if corners.size > 1 and corners.first() == corners.last() { _ = corners.pop() }
  if corners.size < 3 { return none }

  var blocks = List.filled(corners.size.ceil_div(width), EdgeBlock())
  var boxes = List.filled_by(blocks.size, block => corners[block * width].bounds())
  var bounds = boxes[0]
  for index in 0..corners.size {
    (edge, block) = (edge_from(corners, index), index / width)
    blocks[block].put(index % width, edge)
    boxes[block] = boxes[block].union(edge.to.bounds())
    bounds = bounds.union(edge.to.bounds())
  }

  Outline { corners, bounds, blocks, block_tree: BoxTree(boxes) }
}

fn edge_from(corners: [Point], index: Size) -> Edge {
  Edge { from: corners[index], to: corners[if index + 1 == corners.size { 0 } else { index + 1 }] }
}

// A point off the border is inside if a ray from it crosses the outline an odd number of times.
pub simd fn Outline.locate(self, point: Point) -> Place {
  ray = Bounds { ..point.bounds(), east: max_coordinate }
  var touched: u16 = 0, crossed: u16 = 0
  @block_tree.each_meeting(ray, block => {
    touched |= @blocks[block].having(point)
    crossed ^= @blocks[block].east_of(point)
  })

  if touched != 0 { :border } else if crossed.count_ones() % 2 == 1 { :inside } else { :outside }
}
