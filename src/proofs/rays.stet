// Why a ray can be followed a block at a time, and why most blocks needn't be looked at.
part of outline

// Whether the point is on any of the first so many edges.
pub spec fn is_touched(edges: [Edge], point: Point, count: Int) -> Bool {
  any index in 0..min(count, edges.size) { edges[index].has(point) }
}

pub proof fn place_after_all(edges: [Edge], point: Point, count: Int) {
  require count >= edges.size

  claim place_among(edges, point)
    == if is_touched(edges, point, count) {
      :border
    } else if crossings(edges, point, count) % 2 == 1 {
      :inside
    } else {
      :outside
    }
}

// Counting a mask's bits counts the edges that they stand for.
pub proof fn counts_a_block(edges: [Edge], point: Point, first: Int, east: u16) {
  require first >= 0 and every lane in 0..width {
    has_bit(east, lane) == (edges.get(first + lane) is some(edge) and edge.is_east_of(point))
  }

  claim crossings(edges, point, first + width) == crossings(edges, point, first) + east.count_ones()

  prove every lane in 0..=width {
    crossings(edges, point, first + lane) == crossings(edges, point, first) + bits_below(east, lane)
  }
}

pub proof fn touches_a_block(edges: [Edge], point: Point, first: Int, on: u16) {
  require first >= 0 and every lane in 0..width {
    has_bit(on, lane) == (edges.get(first + lane) is some(edge) and edge.has(point))
  }

  claim is_touched(edges, point, first + width) == (is_touched(edges, point, first) or on != 0)
}

// A ray has nothing to do with blocks whose boxes it misses.
pub proof fn misses_blocks(shape: Outline, point: Point, first: Int, end: Int) {
  require 0 <= first <= end <= shape.boxes.size
  require every block in first..end {
    not shape.boxes[block].meets(Bounds { ..point.bounds(), east: max_coordinate })
  }

  claim crossings(shape.edges, point, end * width) == crossings(shape.edges, point, first * width)
  claim is_touched(shape.edges, point, end * width) == is_touched(shape.edges, point, first * width)

  prove every index in first * width..min(end * width, shape.edges.size) {
    not shape.edges[index].is_east_of(point) and not shape.edges[index].has(point)
  } by {
    prove shape.boxes[index / width].surrounds(shape.edges[index].bounds())
  }
}

// From the west, a ray crosses a chain an odd number of times just when it passes between its ends.
proof fn passes_a_chain(edges: [Edge], point: Point, first: Int, end: Int) {
  require 0 <= first < end <= edges.size and is_a_loop(edges)
  require every index in first..end { point.x < edges[index].bounds().west }
  decreases end - first

  claim (crossings(edges, point, end) % 2 != crossings(edges, point, first) % 2)
    == ((edges[first].from.y > point.y) != (edges[end - 1].to.y > point.y))

  if first < end - 1 { passes_a_chain(edges, point, first, end - 1) }
}

// So a point that's outside a block's box needs only the block's two ends.
pub proof fn beside_a_block(shape: Outline, point: Point, block: Int) {
  require 0 <= block < shape.boxes.size and not shape.boxes[block].holds(point)

  spec first = block * width
  spec end = min(first + width, shape.edges.size)
  claim is_touched(shape.edges, point, first + width) == is_touched(shape.edges, point, first)
  claim (crossings(shape.edges, point, first + width) % 2
      != crossings(shape.edges, point, first) % 2)
    == (point.x < shape.boxes[block].west
      and (shape.edges[first].from.y > point.y) != (shape.edges[end - 1].to.y > point.y))

  if point.x < shape.boxes[block].west {
    passes_a_chain(shape.edges, point, first, end)
  } else {
    misses_blocks(shape, point, block, block + 1)
  }
}

pub proof fn beyond_the_bounds(shape: Outline, point: Point) {
  require not shape.bounds.holds(point)

  claim place_among(shape.edges, point) == :outside

  if point.x < shape.bounds.west {
    passes_a_chain(shape.edges, point, 0, shape.edges.size)
  } else {
    misses_blocks(shape, point, 0, shape.boxes.size)
  }

  place_after_all(shape.edges, point, shape.edges.size)
}
