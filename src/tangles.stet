// Finds where an outline crosses or touches itself.
part proofs/tangles

import ./geometry { Edge }
import ./lanes { EdgeBlock, first_lanes, take_first, width }
import ./outline { Outline, is_a_loop }

// Two edges of one outline that meet somewhere other than the corner between them.
pub data Tangle { first: Edge, second: Edge }

// Whether two of an outline's edges make a tangle. Any two that meet do, unless one follows the
// other. Those do only if they run back along each other.
spec fn is_tangle(edges: [Edge], earlier: Int, later: Int) -> Bool {
  require 0 <= earlier < later < edges.size

  (first, second) = (edges[earlier], edges[later])
  if later == earlier + 1 { return first.has(second.to) or second.has(first.from) }
  if earlier == 0 and later == edges.size - 1 {
    return first.has(second.from) or second.has(first.to)
  }

  first.meets(second)
}

pub spec fn is_tangled(edges: [Edge]) -> Bool {
  opaque
  any earlier in 0..edges.size {
    any later in earlier + 1..edges.size { is_tangle(edges, earlier, later) }
  }
}

pub fn first_tangle(shape: Outline) -> Tangle? {
  claim (result is not none) == is_tangled(shape.edges)

  if shape.edge_count == 3 or has_stray_meeting(shape) { return search(shape) }
  proof a_fold_strays(shape.edges)
  none
}

// Whether an edge meets none of those in a range, leaving out the two that it's joined to.
spec fn keeps_clear(edges: [Edge], index: Int, start: Int, end: Int) -> Bool {
  0 <= index < edges.size
    and every other in max(start, index + 2)..min(end, edges.size - Int(index == 0)) {
      not edges[index].meets(edges[other])
    }
}

// Whether two edges meet though neither follows the other.
simd fn has_stray_meeting(shape: Outline) -> Bool {
  claim if not result {
    every index in 0..shape.edge_count { keeps_clear(shape.edges, index, 0, shape.edge_count) }
  }

  for block in 0..shape.block_count() {
    invariant every index in 0..min(block * width, shape.edge_count) {
      keeps_clear(shape.edges, index, 0, shape.edge_count)
    }

    edges = shape.block(block)
    if strays_nearby(shape, block, edges) or strays_far(shape, block, edges) { return true }
  }

  false
}

// Tries a block's edges against those that are up to 16 places after them.
inline fn strays_nearby(shape: Outline, block: Size, edges: EdgeBlock) -> Bool {
  proved require block < shape.boxes.size and edges.has_edges(shape.edges, block * width)
  claim if not result {
    every index in block * width..min((block + 1) * width, shape.edge_count) {
      keeps_clear(shape.edges, index, 0, index + width + 1)
    }
  }

  next = if block + 1 < shape.block_count() { shape.block(block + 1) } else { edges.emptied() }
  prove every lane in 0..2 * width {
    edges.then(next, lane) == shape.edges.get(block * width + lane)
  }

  var curling = edges.curling(next)

  while curling != 0 {
    invariant every index in block * width..min((block + 1) * width, shape.edge_count) {
      has_bit(curling, index - block * width)
        or keeps_clear(shape.edges, index, 0, index + width + 1)
    }

    index = block * width + take_first(edit curling)
    if strays_into(shape, index, index + 2) { return true }
  }

  false
}

// Tries a block's edges against those that are more than 16 places after them.
inline fn strays_far(shape: Outline, block: Size, edges: EdgeBlock) -> Bool {
  proved require block < shape.boxes.size and edges.has_edges(shape.edges, block * width)
  claim if not result {
    every index in block * width..min((block + 1) * width, shape.edge_count) {
      keeps_clear(shape.edges, index, index + width + 1, shape.edge_count)
    }
  }

  spec var done = 0
  for later in shape.blocks_meeting(shape.box(block)) {
    invariant done == _rest.reached and _rest.is_for(shape, shape.boxes[block])
    invariant every index in block * width..min((block + 1) * width, shape.edge_count) {
      keeps_clear(shape.edges, index, index + width + 1, done * width)
    }

    if later > block and strays_into_block(shape, block, edges, later) { return true }
    spec done = later + 1
  }

  false
}

inline fn strays_into_block(shape: Outline, block: Size, edges: EdgeBlock, later: Size) -> Bool {
  proved require block < later < shape.boxes.size and edges.has_edges(shape.edges, block * width)
  claim if not result {
    every index in block * width..(block + 1) * width {
      keeps_clear(shape.edges, index, max(index + width + 1, later * width), (later + 1) * width)
    }
  }

  theirs = shape.block(later).near(shape.box(block))
  lane_count = (later - block - 1) * width + (theirs >> 1).bit_width()
  prove every lane in 0..width {
    if has_bit(theirs, lane) { lane <= (theirs >> 1).bit_width() }
  }

  var ours = edges.near(shape.box(later)) & first_lanes(lane_count)
  prove every index in block * width..(block + 1) * width {
    every other in max(index + width + 1, later * width)..min(
      (later + 1) * width,
      shape.edge_count,
    ) {
      if shape.edges[index].meets(shape.edges[other]) { has_bit(ours, index - block * width) }
    }
  }

  while ours != 0 {
    invariant every index in block * width..(block + 1) * width {
      has_bit(ours, index - block * width)
        or keeps_clear(
          shape.edges,
          index,
          max(index + width + 1, later * width),
          (later + 1) * width,
        )
    }

    if strays_into(shape, block * width + take_first(edit ours), later * width) { return true }
  }

  false
}

// Whether an edge meets any of the 16 from `start` on, other than at the outline's first corner.
inline fn strays_into(shape: Outline, index: Size, start: Size) -> Bool {
  require start >= index + 2
  claim if not result { keeps_clear(shape.edges, index, start, start + width) }

  (edge, others) = (shape.edge(index), shape.edges_from(start))
  near = others.near(edge.bounds()) & first_lanes(shape.edge_count - start - Int(index == 0))
  prove every other in start..min(start + width, shape.edge_count - Int(index == 0)) {
    if edge.meets(shape.edges[other]) {
      has_bit(near, other - start) and has_bit(others.meeting(edge), other - start)
    }
  }

  near != 0 and (near & others.meeting(edge)) != 0
}

simd fn search(shape: Outline) -> Tangle? {
  claim (result is not none) == is_tangled(shape.edges)

  for index in 0..shape.edge_count {
    if first_to_tangle(shape, index) is some(other) {
      return Tangle { first: shape.edge(index), second: shape.edge(other) }
    }
  }

  none
}

// The first later edge that makes a tangle with this one.
inline fn first_to_tangle(shape: Outline, index: Size) -> Size? {
  claim if result is some(other) {
    index < other < shape.edge_count and is_tangle(shape.edges, index, other)
  }

  claim every other in index + 1..(result else shape.edge_count) {
    not is_tangle(shape.edges, index, other)
  }

  edge = shape.edge(index)

  for block in shape.blocks_meeting(edge.bounds()) {
    invariant every other in index + 1..min(_rest.reached * width, shape.edge_count) {
      not is_tangle(shape.edges, index, other)
    }

    var hits = shape.edges_meeting(block, edge)
    while hits != 0 {
      invariant every lane in 0..width {
        if has_bit(hits, lane) {
          shape.edges.get(block * width + lane) is some(met) and met.meets(edge)
        }
      }

      invariant every other in index + 1..min((block + 1) * width, shape.edge_count) {
        if is_tangle(shape.edges, index, other) { has_bit(hits, other - block * width) }
      }

      other = block * width + take_first(edit hits)
      if other > index and not only_join(shape, index, other) { return other }
    }
  }

  none
}

// Whether one of these edges follows the other, without turning straight back along it.
fn only_join(shape: Outline, earlier: Size, later: Size) -> Bool {
  (first, second) = (shape.edge(earlier), shape.edge(later))
  if later == earlier + 1 { return not turns_back(first, second) }
  earlier == 0 and later == shape.edge_count - 1 and not turns_back(second, first)
}

fn turns_back(arriving: Edge, leaving: Edge) -> Bool {
  arriving.has(leaving.to) or leaving.has(arriving.from)
}
