// Why a search finds every box. Lane k of node n is called slot 16n + 1 + k, so an inner slot has
// the number of the node whose bounds it holds. The search goes through the slots from left to
// right.
part of box_tree

spec fn parent_of(slot: Int) -> Int { (slot - 1) / width }

spec fn level_start(depth: Int) -> Int {
  claim result >= depth and result >= 0

  if depth <= 0 { 0 } else { width * level_start(depth - 1) + 1 }
}

proof fn levels_rise(upper: Int, lower: Int) {
  claim if upper <= lower { level_start(upper) <= level_start(lower) }
}

spec fn held(nodes: [BoxBlock], slot: Int) -> Bounds? {
  if 1 <= slot <= width * nodes.size { nodes[parent_of(slot)].at((slot - 1) % width) } else { none }
}

spec fn is_hit(nodes: [BoxBlock], box: Bounds, slot: Int) -> Bool {
  held(nodes, slot) is some(other) and other.meets(box)
}

spec fn has_leaves(nodes: [BoxBlock], first_leaf: Int, boxes: [Bounds]) -> Bool {
  boxes.size <= width * (nodes.size - first_leaf)
    and every slot in width * first_leaf + 1..=width * nodes.size {
      held(nodes, slot) == boxes.get(slot - width * first_leaf - 1)
    }
}

spec fn is_covered(nodes: [BoxBlock], slot: Int) -> Bool {
  if held(nodes, slot) is some(box) {
    held(nodes, parent_of(slot)) is some(above) and above.surrounds(box)
  } else {
    true
  }
}

// The slot that's so many levels above the box at a position.
spec fn above(first_leaf: Int, position: Int, height: Int) -> Int {
  if height <= 0 {
    width * first_leaf + 1 + position
  } else {
    parent_of(above(first_leaf, position, height - 1))
  }
}

// Whether a mask has just a node's slots that meet the box, from `next` on.
spec fn are_left(nodes: [BoxBlock], box: Bounds, node: Int, next: Int, mask: u16) -> Bool {
  width * node < next <= width * node + width + 1 and every lane in 0..width {
    has_bit(mask, lane)
      == (width * node + 1 + lane >= next and is_hit(nodes, box, width * node + 1 + lane))
  }
}

// Whether the list has just the boxes that meet this one, under a level's slots before `next`.
spec fn has_found(tree: BoxTree, box: Bounds, height: Int, next: Int, found: [Size]) -> Bool {
  (every position in found {
    position < tree.boxes.size
      and tree.boxes[position].meets(box)
      and above(tree.first_leaf, position, height) < next
  })
    and every position, other in tree.boxes {
      if other.meets(box) and above(tree.first_leaf, position, height) < next {
        found.has(position)
      }
    }
}

proof fn leads_to(tree: BoxTree, position: Int, height: Int) {
  require 0 <= position < tree.boxes.size and 0 <= height <= tree.leaf_depth
  decreases height

  spec slot = above(tree.first_leaf, position, height)
  claim level_start(tree.leaf_depth - height + 1)
    <= slot
    < level_start(tree.leaf_depth - height + 2)
  claim held(tree.nodes, slot) is some(box) and box.surrounds(tree.boxes[position])

  if height > 0 { leads_to(tree, position, height - 1) }
}

proof fn boxes_are_under_the_root(tree: BoxTree) {
  claim every position in 0..tree.boxes.size {
    1 <= above(tree.first_leaf, position, tree.leaf_depth) <= width
  } by {
    leads_to(tree, position, tree.leaf_depth)
  }
}

proof fn passes_over(
  tree: BoxTree,
  box: Bounds,
  height: Int,
  next: Int,
  later: Int,
  found: [Size],
) {
  require 0 <= height <= tree.leaf_depth
    and next <= later
    and has_found(tree, box, height, next, found)
  require every slot in next..later { not is_hit(tree.nodes, box, slot) }

  claim has_found(tree, box, height, later, found)

  prove every position, other in tree.boxes {
    if other.meets(box) {
      is_hit(tree.nodes, box, above(tree.first_leaf, position, height))
    }
  } by {
    leads_to(tree, position, height)
  }
}

proof fn goes_a_level(tree: BoxTree, box: Bounds, height: Int, node: Int, found: [Size]) {
  require height >= 0 and node > 0

  claim has_found(tree, box, height + 1, node, found)
    == has_found(tree, box, height, width * node + 1, found)
}
