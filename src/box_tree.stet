// Finds the boxes that meet a given one, or are nearest to it, without testing them all.
part proofs/box_tree

import ./geometry { Bounds, Gap }
import ./lanes { BoxBlock, take_first, width }

// No list is long enough to need more levels than this.
const max_depth = 16

// A tree that's laid out like a heap: lane k of node n holds the bounds of node 16n + 1 + k. The
// leaves hold the boxes themselves, in the order given.
pub type BoxTree {
  nodes: List<BoxBlock>,
  first_leaf: Size,
  pub readonly boxes: ProofOnly<List<Bounds>>,
  leaf_depth: ProofOnly<Size>,
}
  claim @first_leaf == level_start(@leaf_depth)
    and @first_leaf < @nodes.size <= width * @first_leaf + 1
  claim has_leaves(@nodes, @first_leaf, @boxes)
  claim every slot in width + 1..=width * @nodes.size { is_covered(@nodes, slot) }

pub BoxTree is Equal {
  fn equals(self, other: BoxTree) -> Bool {
    @nodes == other.nodes and @first_leaf == other.first_leaf
  }
}

// Any order gives the right answers, but searches are quick only if boxes that are close together
// in the list are close together on the map.
pub fn BoxTree.new(boxes: [Bounds]) -> BoxTree {
  claim result.boxes == boxes

  leaf_count = max(boxes.size.ceil_div(width), 1)
  var first_leaf = 0, level_size = 1
  spec var leaf_depth = 0
  while level_size < leaf_count {
    invariant 0 <= leaf_depth <= first_leaf and first_leaf == level_start(leaf_depth)
    invariant level_size == (width - 1) * first_leaf + 1

    first_leaf += level_size
    level_size *= width
    spec leaf_depth += 1
  }

  var nodes = List.filled(first_leaf + leaf_count, BoxBlock())
  var first = first_leaf, unions = fill_level(edit nodes, first_leaf, boxes)
  spec var depth = leaf_depth
  while first > 0 {
    invariant 0 <= depth and first == level_start(depth) and first <= first_leaf
    invariant nodes.size == first_leaf + leaf_count and unions.size <= (width - 1) * first + 1
    invariant every slot in 1..=width * first { held(nodes, slot) is none }
    invariant every slot in width * first + 1..=width * nodes.size {
      if parent_of(slot) > width * first {
        is_covered(nodes, slot)
      } else if held(nodes, slot) is some(box) {
        unions.get(parent_of(slot) - first) is some(union) and union.surrounds(box)
      }
    }

    first = parent(first)
    spec depth -= 1
    unions = fill_level(edit nodes, first, unions)
  }

  BoxTree { nodes, first_leaf, boxes: proof_only(boxes), leaf_depth: proof_only(leaf_depth) }
}

fn parent(node: Int) -> Int { (node - 1) / width }

// Packs the boxes into the nodes from `first` on, and returns the bounds of each node that it used.
fn fill_level(edit nodes: [BoxBlock], first: Size, boxes: [Bounds]) -> List<Bounds> {
  claim every slot in 1..=width * nodes.size {
    held(nodes, slot) == (boxes.get(slot - width * first - 1) else held(old nodes, slot))
  }

  claim result.size == (boxes.size + width - 1) / width
  claim every index, box in boxes { result[index / width].surrounds(box) }

  var unions = List<Bounds>()
  for index, box in boxes {
    invariant every slot in 1..=width * nodes.size {
      held(nodes, slot)
        == if 0 <= slot - width * first - 1 < index {
          boxes[slot - width * first - 1]
        } else {
          held(old nodes, slot)
        }
    }

    invariant unions.size == (index + width - 1) / width
    invariant every done in 0..index { unions[done / width].surrounds(boxes[done]) }

    (node, lane) = (index / width, index % width)
    nodes[first + node].put(lane, box)
    if lane == 0 { unions.push(box) } else { unions[node] = unions[node].union(box) }
  }

  unions
}

pub spec fn is_rising(numbers: [Size]) -> Bool {
  every later in 0..numbers.size {
    every earlier in 0..later { numbers[earlier] < numbers[later] }
  }
}

// Sets `found` to the position of each box that meets this one. Call it from a `simd fn`.
pub inline fn BoxTree.find_meeting(self, box: Bounds, edit found: List<Size>) {
  claim every position in found { position < @boxes.size and @boxes[position].meets(box) }
  claim every position, other in @boxes {
    if other.meets(box) { found.has(position) }
  }

  claim is_rising(found)

  found.clear()
  var waiting = [u16(0); max_depth]  // The lanes that are still to be visited in each ancestor.
  var depth = 0, node = 0, hits = @nodes[0].meeting(box)
  spec var path: List<Int> = [0]
  spec var next = 1
  proof { boxes_are_under_the_root(self) }
  while hits != 0 or depth > 0 {
    invariant 0 <= depth <= @leaf_depth
      and depth <= max_depth
      and path.size == depth + 1
      and path[depth] == node
      and path[0] == 0
    invariant every level in 0..=depth {
      level_start(level) <= path[level] < level_start(level + 1)
    }

    invariant every level in 0..depth {
      parent_of(path[level + 1]) == path[level]
        and path[level + 1] > 0
        and are_left(@nodes, box, path[level], path[level + 1] + 1, waiting[level])
    }

    invariant are_left(@nodes, box, node, next, hits)
    invariant has_found(self, box, @leaf_depth - depth, next, found)

    proof { levels_rise(depth + 1, @leaf_depth) }
    spec height = @leaf_depth - depth
    if hits == 0 {
      proof passes_over(self, box, height, next, width * node + width + 1, found)
      spec next = node + 1
      spec path = path[..depth]
      depth -= 1
      node = parent(node)
      hits = waiting[depth]
      continue
    }

    slot = node * width + 1 + take_first(edit hits)
    proof passes_over(self, box, height, next, slot, found)
    if node >= @first_leaf {
      found.push(slot - 1 - @first_leaf * width)
      spec next = slot + 1
    } else {
      proof goes_a_level(self, box, height - 1, slot, found)
      node = slot
      waiting[depth] = hits
      depth += 1
      hits = @nodes[node].meeting(box)
      spec path = path + [node]
      spec next = width * node + 1
    }
  }

  proof passes_over(self, box, @leaf_depth, next, width + 1, found)
}

// Visits the positions of the boxes that are within a gap of this one, the nearest mostly first.
// Each visit returns the largest gap that's still of interest.
pub fn BoxTree.visit_nearest(self, box: Bounds, gap: Gap, visit: fn(Size) -> Gap) {
  var most: Gap = gap
  @visit_under(0, box, edit most, visit)
}

simd fn BoxTree.visit_under(self, node: Size, box: Bounds, edit most: Gap, visit: fn(Size) -> Gap) {
  var gaps = @nodes[node].gaps(box)
  while gaps.take_nearest(most) is some(lane) {
    if node >= @first_leaf {
      most = visit((node - @first_leaf) * width + lane)
    } else {
      @visit_under(node * width + 1 + lane, box, edit most, visit)
    }
  }
}
