// An area's boundary, with its edges packed for the vector kernels.
import ./box_tree { BoxTree }
import ./geometry { Bounds, Edge, Point, max_coordinate }
import ./lanes { EdgeBlock, take_first, width }

pub type Place = inside | border | outside

// Edge i runs from corner i to the next, and is in lane i % 16 of block i / 16.
pub type Outline {
  pub readonly corners: List<Point>,
  pub readonly bounds: Bounds,
  pub readonly is_clockwise: Bool,  // This means nothing if the outline is tangled.
  blocks: List<EdgeBlock>,
  block_tree: BoxTree,
}

// Joins the points in order, and the last to the first. A point that's repeated straight away
// counts once, so every edge has a length. Returns none if that leaves fewer than three.
pub fn Outline.of(take corners: List<Point>) -> Outline? {
  corners.dedup()
  if corners.size > 1 and corners.first() == corners.last() { _ = corners.pop() }
  if corners.size < 3 { return none }

  var blocks = List.filled(corners.size.ceil_div(width), EdgeBlock())
  var boxes = List.filled_by(blocks.size, block => corners[block * width].bounds())
  var bounds = boxes[0]
  for index in 0..corners.size {
    (edge, block) = (edge_from(corners, index), index / width)
    blocks[block].put(index % width, edge)
    boxes[block] = boxes[block].union(edge.to.bounds())
    bounds = bounds.union(edge.to.bounds())
  }

  is_clockwise = runs_clockwise(corners)
  Outline { corners, bounds, is_clockwise, blocks, block_tree: BoxTree(boxes) }
}

fn edge_from(corners: [Point], index: Size) -> Edge {
  Edge { from: corners[index], to: corners[if index + 1 == corners.size { 0 } else { index + 1 }] }
}

fn edge_into(corners: [Point], index: Size) -> Edge {
  edge_from(corners, if index == 0 { corners.size - 1 } else { index - 1 })
}

// The westernmost corner points outward, so the outline turns there the way that it runs.
fn runs_clockwise(corners: [Point]) -> Bool {
  tip = corners.find_min_by(corner => (corner.x, corner.y)) else panic("an outline has corners")
  edge_into(corners, tip).side(edge_from(corners, tip).to) < 0
}

// A point off the border is inside if a ray from it crosses the outline an odd number of times.
pub simd fn Outline.locate(self, point: Point) -> Place {
  ray = Bounds { ..point.bounds(), east: max_coordinate }
  var touched: u16 = 0, crossed: u16 = 0
  @block_tree.each_meeting(ray, block => {
    touched |= @blocks[block].having(point)
    crossed ^= @blocks[block].east_of(point)
  })

  if touched != 0 { :border } else if crossed.count_ones() % 2 == 1 { :inside } else { :outside }
}

pub fn Outline.edge(self, index: Size) -> Edge { edge_from(@corners, index) }

pub fn Outline.edge_before(self, index: Size) -> Edge { edge_into(@corners, index) }

// Visits each edge that reaches the box, and some near it, in order. Call it from a `simd fn`.
pub inline fn Outline.each_near(self, box: Bounds, visit: fn(Edge)) {
  @block_tree.each_meeting(box, block => {
    for index in block * width..min((block + 1) * width, @corners.size) { visit(@edge(index)) }
  })
}

// Visits the number of each edge that meets this one, in rising order. Call it from a `simd fn`.
pub inline fn Outline.each_meeting(self, edge: Edge, visit: fn(Size)) {
  @block_tree.each_meeting(edge.bounds(), block => {
    var hits = @blocks[block].meeting(edge)
    while hits != 0 { visit(block * width + take_first(edit hits)) }
  })
}

// Two edges of one outline that meet somewhere other than the corner between them.
pub data Tangle { first: Edge, second: Edge }

// Returns the first place where the outline crosses or touches itself.
pub simd fn Outline.tangle(self) -> Tangle? {
  for index in 0..@corners.size {
    var found: Tangle? = none
    @each_meeting(@edge(index), other => {
      if other > index and found is none and not @only_join(index, other) {
        found = Tangle { first: @edge(index), second: @edge(other) }
      }
    })

    if found is not none { return found }
  }

  none
}

// Whether one of these edges follows the other, without turning straight back along it.
fn Outline.only_join(self, earlier: Size, later: Size) -> Bool {
  if later == earlier + 1 { return not turns_back(@edge(earlier), @edge(later)) }
  earlier == 0 and later == @corners.size - 1 and not turns_back(@edge(later), @edge(earlier))
}

fn turns_back(arriving: Edge, leaving: Edge) -> Bool {
  arriving.has(leaving.to) or leaving.has(arriving.from)
}
