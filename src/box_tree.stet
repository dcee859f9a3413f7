// Finds the boxes that meet a given one, without testing them all.
import ./geometry { Bounds }
import ./lanes { BoxBlock, take_first, width }

// No list is long enough to need more levels than this.
const max_depth = 16

// A tree that's laid out like a heap: lane k of node n holds the bounds of node 16n + 1 + k. The
// leaves hold the boxes themselves, in the order given.
pub type BoxTree { nodes: List<BoxBlock>, first_leaf: Size }

// Any order gives the right answers, but searches are quick only if boxes that are close together
// in the list are close together on the map.
pub fn BoxTree.new(boxes: [Bounds]) -> BoxTree {
  leaf_count = max(boxes.size.ceil_div(width), 1)
  var first_leaf = 0, level_size = 1
  while level_size < leaf_count {
    first_leaf += level_size
    level_size *= width
  }

  var nodes = List.filled(first_leaf + leaf_count, BoxBlock())
  var first = first_leaf, unions = fill_level(edit nodes[first_leaf..], boxes)
  while first > 0 {
    first = parent(first)
    unions = fill_level(edit nodes[first..], unions)
  }

  BoxTree { nodes, first_leaf }
}

fn parent(node: Int) -> Int { (node - 1) / width }

// Packs the boxes into nodes, and returns the bounds of each node that it used.
fn fill_level(edit nodes: [BoxBlock], boxes: [Bounds]) -> List<Bounds> {
  var unions = List<Bounds>()
  for index, box in boxes {
    (node, lane) = (index / width, index % width)
    nodes[node].put(lane, box)
    if lane == 0 { unions.push(box) } else { unions[node] = unions[node].union(box) }
  }

  unions
}

// Visits the position of each box that meets this one, in rising order. Call it from a `simd fn`.
pub inline fn BoxTree.each_meeting(self, box: Bounds, visit: fn(Size)) {
  var waiting = [u16(0); max_depth]  // The lanes that are still to be visited in each ancestor.
  var depth = 0, node = 0, hits = @nodes[0].meeting(box)
  while hits != 0 or depth > 0 {
    if hits == 0 {
      depth -= 1
      node = parent(node)
      hits = waiting[depth]
    } else if node >= @first_leaf {
      visit((node - @first_leaf) * width + take_first(edit hits))
    } else {
      node = node * width + 1 + take_first(edit hits)
      waiting[depth] = hits
      depth += 1
      hits = @nodes[node].meeting(box)
    }
  }
}
