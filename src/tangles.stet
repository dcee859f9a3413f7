// Finds where an outline crosses or touches itself.
import ./geometry { Edge }
import ./lanes { first_lanes, take_first, width }
import ./outline { Outline }

// Two edges of one outline that meet somewhere other than the corner between them.
pub data Tangle { first: Edge, second: Edge }

pub fn first_tangle(shape: Outline) -> Tangle? {
  if shape.edge_count == 3 or has_stray_meeting(shape) { search(shape) } else { none }
}

// Whether two edges meet though neither follows the other. Except in a triangle, that includes
// every outline that turns straight back, since the edge before or after the fold touches it.
simd fn has_stray_meeting(shape: Outline) -> Bool {
  for block in 0..shape.block_count() {
    (first, edges) = (block * width, shape.block(block))
    next = if block + 1 < shape.block_count() { shape.block(block + 1) } else { edges.emptied() }
    var curling = edges.curling(next)
    while curling != 0 {
      index = first + take_first(edit curling)
      if strays_into(shape, index, index + 2) { return true }
    }

    // That leaves the edges that are more than 16 apart.
    for later in shape.blocks_meeting(shape.box(block)) {
      if later <= block { continue }
      theirs = shape.block(later).near(shape.box(block))
      reach = (later - block - 1) * width + (theirs >> 1).bit_width()
      var ours = edges.near(shape.box(later)) & first_lanes(reach)
      while ours != 0 {
        if strays_into(shape, first + take_first(edit ours), later * width) { return true }
      }
    }
  }

  false
}

// Whether an edge meets any of the 16 from `start` on, other than at the outline's first corner.
inline fn strays_into(shape: Outline, index: Size, start: Size) -> Bool {
  require start >= index + 2

  (edge, others) = (shape.edge(index), shape.edges_from(start))
  near = others.near(edge.bounds()) & first_lanes(shape.edge_count - start - Int(index == 0))
  near != 0 and (near & others.meeting(edge)) != 0
}

simd fn search(shape: Outline) -> Tangle? {
  for index in 0..shape.edge_count {
    edge = shape.edge(index)
    for block in shape.blocks_meeting(edge.bounds()) {
      var hits = shape.edges_meeting(block, edge)
      while hits != 0 {
        other = block * width + take_first(edit hits)
        if other > index and not only_join(shape, index, other) {
          return Tangle { first: edge, second: shape.edge(other) }
        }
      }
    }
  }

  none
}

// Whether one of these edges follows the other, without turning straight back along it.
fn only_join(shape: Outline, earlier: Size, later: Size) -> Bool {
  (first, second) = (shape.edge(earlier), shape.edge(later))
  if later == earlier + 1 { return not turns_back(first, second) }
  earlier == 0 and later == shape.edge_count - 1 and not turns_back(second, first)
}

fn turns_back(arriving: Edge, leaving: Edge) -> Bool {
  arriving.has(leaving.to) or leaving.has(arriving.from)
}
