// Finds the edges that are near a box, without measuring them all. A plan does that to find the
// nearest area to a missed home (nearest.stet), and the nearest compounds to an area (pool.stet).
import ./box_tree { BoxTree }
import ./distance { Distance }
import ./geometry { Bounds, Edge, Gap, max_gap }
import ./lanes { width }
import ./outline { Outline }

pub type EdgeSearch {
  pub readonly box: Bounds,
  most: Gap,                     // The largest gap that's still of interest.
  pub readonly steps: Size = 0,  // How many blocks and edges it has looked at.
}

// A visit returns this to cut a search short. Only edges that may touch the box are then visited.
pub const look_no_farther: Gap = 0

pub fn EdgeSearch.new(box: Bounds, most: Gap) -> EdgeSearch { EdgeSearch { box, most } }

// The distance from a box to the nearest point on any of an outline's edges.
pub fn distance_between(box: Bounds, shape: Outline) -> Distance {
  var search = EdgeSearch(box, max_gap), least = Distance.farthest()
  search.visit_edges(shape, edge => {
    least = least.lesser(Distance(box, edge))
    least.whole
  })

  least
}

// Visits the edges that may be near enough, the nearest mostly first. Each visit returns a gap to
// narrow the search to.
pub fn EdgeSearch.visit_edges(edit self, shape: Outline, visit: fn(Edge) -> Gap) {
  some(tree) = shape.groups else return @visit_group(shape, 0, visit)
  @visit_boxes(tree, (edit search, group) => search.visit_group(shape, group, visit))
}

// Goes on with the search inside each of a tree's boxes that's near enough, given its position.
pub fn EdgeSearch.visit_boxes(edit self, tree: BoxTree, go_on: fn(edit EdgeSearch, Size)) {
  (box, most) = (@box, @most)
  tree.visit_nearest(box, most, position => {
    go_on(edit self, position)
    @most
  })
}

simd fn EdgeSearch.visit_group(edit self, shape: Outline, group: Size, visit: fn(Edge) -> Gap) {
  first = group * width
  var blocks = shape.group(group).gaps(@box)
  while blocks.take_nearest(@most) is some(block) {
    @steps += 1
    var edges = shape.block(first + block).gaps(@box)
    while edges.take_nearest(@most) is some(lane) {
      @steps += 1
      @most = min(@most, visit(shape.edge((first + block) * width + lane)))
    }
  }
}
