// The vector kernels. Each tests one box, edge or building against a block of 16 boxes or edges,
// and returns a mask with a bit for each. They're inlined into the `simd fn` that has the loop.
import masks { Lane16, bitmask_x16 }
import ./geometry { Bounds, Coordinate, Edge, Point }

pub const width = 16

type Row = [Coordinate; width]

pub type BoxBlock {
  west: Row = [0; width],
  south: Row = [0; width],
  east: Row = [0; width],
  north: Row = [0; width],
  filled: u16 = 0,  // A bit for each lane that holds a box.
}

pub fn BoxBlock.new() -> BoxBlock { BoxBlock {} }

pub fn BoxBlock.put(edit self, lane: Lane16, box: Bounds) {
  @west[lane] = box.west
  @south[lane] = box.south
  @east[lane] = box.east
  @north[lane] = box.north
  @filled |= u16(1) << lane
}

inline fn BoxBlock.box(self, lane: Lane16) -> Bounds {
  Bounds { west: @west[lane], south: @south[lane], east: @east[lane], north: @north[lane] }
}

// A box against boxes.
pub inline fn BoxBlock.meeting(self, box: Bounds) -> u16 {
  claim every lane in 0..width {
    has_bit(result, lane) == (has_bit(@filled, lane) and @box(lane).meets(box))
  }

  @filled & bitmask_x16(lane => @box(lane).meets(box))
}

pub type EdgeBlock {
  from_x: Row = [0; width],
  from_y: Row = [0; width],
  to_x: Row = [0; width],
  to_y: Row = [0; width],
  filled: u16 = 0,  // A bit for each lane that holds an edge.
}

pub fn EdgeBlock.new() -> EdgeBlock { EdgeBlock {} }

pub fn EdgeBlock.put(edit self, lane: Lane16, edge: Edge) {
  @from_x[lane] = edge.from.x
  @from_y[lane] = edge.from.y
  @to_x[lane] = edge.to.x
  @to_y[lane] = edge.to.y
  @filled |= u16(1) << lane
}

inline fn EdgeBlock.edge(self, lane: Lane16) -> Edge {
  Edge {
    from: Point { x: @from_x[lane], y: @from_y[lane] },
    to: Point { x: @to_x[lane], y: @to_y[lane] },
  }
}

// An edge against edges.
pub inline fn EdgeBlock.meeting(self, edge: Edge) -> u16 {
  claim every lane in 0..width {
    has_bit(result, lane) == (has_bit(@filled, lane) and @edge(lane).meets(edge))
  }

  @filled & bitmask_x16(lane => @edge(lane).meets(edge))
}

// A building against edges: those that it stands on.
pub inline fn EdgeBlock.having(self, point: Point) -> u16 {
  claim every lane in 0..width {
    has_bit(result, lane) == (has_bit(@filled, lane) and @edge(lane).has(point))
  }

  @filled & bitmask_x16(lane => @edge(lane).has(point))
}

// A building against edges: those that are crossed on the way east from it.
pub inline fn EdgeBlock.east_of(self, point: Point) -> u16 {
  claim every lane in 0..width {
    has_bit(result, lane) == (has_bit(@filled, lane) and @edge(lane).is_east_of(point))
  }

  @filled & bitmask_x16(lane => @edge(lane).is_east_of(point))
}

// Removes a mask's lowest bit, and returns its lane.
pub inline fn take_first(edit mask: u16) -> Lane16 {
  require mask != 0

  lane = mask.trailing_zeros()
  mask &= mask - 1
  lane
}
