// An area's boundary, laid out for the vector kernels.
import masks { bitmask_x16 }
import ./box_tree { BoxTree }
import ./geometry { Bounds, Coordinate, Edge, Point, max_coordinate }
import ./lanes { BoxBlock, EdgeBlock, Row, first_lanes, row_at, row_back_from, take_first, width }

pub type Place = inside | border | outside

// Edge i runs from corner i to the next, and is in lane i % 16 of block i / 16.
//
// One table holds the wests, souths, easts and norths of the blocks' boxes, and then the corners'
// xs and their ys, each with the first repeated at the end. It's padded so that a whole row can be
// read forward or backward from any corner.
pub type Outline {
  pub readonly edge_count: Size,
  pub readonly bounds: Bounds,
  pub readonly is_clockwise: Bool = false,  // This means nothing if the outline is tangled.
  table: List<Coordinate>,
  groups: Box<BoxTree>? = none,  // The box around every 16 blocks, if there are more than that.
}

// Joins the points in order, and the last to the first. A point that's repeated straight away
// counts once, so every edge has a length. Returns none if that leaves fewer than three.
pub fn Outline.of(take corners: List<Point>) -> Outline? {
  corners.dedup()
  Outline.through(corners.map(corner => corner.x), corners.map(corner => corner.y))
}

// The same, for points whose coordinates are listed apart.
pub simd fn Outline.through(xs: [Coordinate], ys: [Coordinate]) -> Outline? {
  require xs.size == ys.size

  if xs.size < 3 { return none }
  start = Point { x: xs[0], y: ys[0] }
  count = xs.size - Int(xs[xs.size - 1] == start.x and ys[xs.size - 1] == start.y)
  if count < 3 { return none }

  var shape = Outline { edge_count: count, bounds: start.bounds(), table: [] }
  (first_x, first_y) = (shape.x_at(0), shape.y_at(0))
  shape.table = List.filled(first_y + count + width, Coordinate(0))
  shape.table[first_x..first_x + count].copy_from(xs[..count])
  shape.table[first_y..first_y + count].copy_from(ys[..count])
  shape.table[first_x + count] = start.x
  shape.table[first_y + count] = start.y
  if shape.repeats_a_corner() {
    return Outline.of(List.filled_by(xs.size, i => Point { x: xs[i], y: ys[i] }))
  }

  shape.measure_blocks()
  if shape.block_count() > width { shape.groups = Box.of(BoxTree(shape.group_boxes())) }
  shape.is_clockwise = shape.runs_clockwise()
  shape
}

inline fn Outline.repeats_a_corner(self) -> Bool {
  var repeats: u16 = 0
  for block in 0..@block_count() { repeats |= @block(block).without_length() }
  repeats != 0
}

inline fn Outline.measure_blocks(edit self) {
  stride = @block_count()
  var bounds = @bounds
  for block in 0..stride {
    box = @block(block).bounds()
    @table[block] = box.west
    @table[block + stride] = box.south
    @table[block + 2 * stride] = box.east
    @table[block + 3 * stride] = box.north
    bounds = bounds.union(box)
  }

  @bounds = bounds
}

fn Outline.group_boxes(self) -> List<Bounds> {
  var boxes = List.filled_by(@block_count().ceil_div(width), group => @box(group * width))
  for block in 0..@block_count() {
    boxes[block / width] = boxes[block / width].union(@box(block))
  }

  boxes
}

// The westernmost corner points outward, so the outline turns there the way that it runs.
inline fn Outline.runs_clockwise(self) -> Bool {
  var tip = 0, tip_y = max_coordinate
  @each_block(Bounds { ..@bounds, east: @bounds.west }, block => {
    xs = row_at(@table, @x_at(block * width))
    var hits =
      first_lanes(@edge_count - block * width) & bitmask_x16(lane => xs[lane] == @bounds.west)
    while hits != 0 {
      index = block * width + take_first(edit hits)
      if @corner(index).y <= tip_y { (tip, tip_y) = (index, Int(@corner(index).y)) }
    }
  })

  @edge_before(tip).side(@edge(tip).to) < 0
}

pub inline fn Outline.block_count(self) -> Size { (@edge_count + width - 1) / width }

// Where a corner's coordinates are in the table.
inline fn Outline.x_at(self, corner: Size) -> Int { max(4 * @block_count(), width) + corner }
inline fn Outline.y_at(self, corner: Size) -> Int { @x_at(corner) + @edge_count + 1 }

pub inline fn Outline.corner(self, index: Size) -> Point {
  require index <= @edge_count

  Point { x: @table[@x_at(index)], y: @table[@y_at(index)] }
}

pub fn Outline.corners(self) -> List<Point> { List.filled_by(@edge_count, index => @corner(index)) }

pub inline fn Outline.edge(self, index: Size) -> Edge {
  Edge { from: @corner(index), to: @corner(index + 1) }
}

pub fn Outline.edge_before(self, index: Size) -> Edge {
  @edge(if index == 0 { @edge_count - 1 } else { index - 1 })
}

pub inline fn Outline.block(self, block: Size) -> EdgeBlock { @edges_from(block * width) }

// Up to 16 edges, which needn't be those of one block.
pub inline fn Outline.edges_from(self, first: Size) -> EdgeBlock {
  EdgeBlock.load(@table, @x_at(first), @y_at(first), @edge_count - first)
}

// The straight line from a block's first corner to its last.
pub inline fn Outline.chord(self, block: Size) -> Edge {
  Edge { from: @corner(block * width), to: @corner(min((block + 1) * width, @edge_count)) }
}

// Starts to fetch the table, or the start of a long one, into the cache.
pub inline fn Outline.prefetch(self) {
  for at in 0..min(@table.size, 512) by width { @table.prefetch(at) }
}

pub inline fn Outline.box(self, block: Size) -> Bounds {
  stride = @block_count()
  Bounds {
    west: @table[block],
    south: @table[block + stride],
    east: @table[block + 2 * stride],
    north: @table[block + 3 * stride],
  }
}

// Visits each block whose box meets this one, in rising order. Call it from a `simd fn`.
pub inline fn Outline.each_block(self, box: Bounds, visit: fn(Size)) {
  if @groups is some(tree) {
    for block in @blocks_meeting(tree, box) { visit(block) }
    return
  }

  var hits = @group(0).meeting(box)
  while hits != 0 { visit(take_first(edit hits)) }
}

simd fn Outline.blocks_meeting(self, groups: BoxTree, box: Bounds) -> List<Size> {
  var near = List<Size>(), blocks = List<Size>()
  groups.find_meeting(box, edit near)
  for group in near {
    var hits = @group(group).meeting(box)
    while hits != 0 { blocks.push(group * width + take_first(edit hits)) }
  }

  blocks
}

inline fn Outline.group(self, group: Size) -> BoxBlock {
  BoxBlock.load(@table, group * width, @block_count(), @block_count() - group * width)
}

// Visits the number of each edge that meets this one, in rising order. Call it from a `simd fn`.
pub inline fn Outline.each_meeting(self, edge: Edge, visit: fn(Size)) {
  @each_block(edge.bounds(), block => {
    edges = @block(block)
    if edges.near(edge.bounds()) == 0 { return }
    var hits = edges.meeting(edge)
    while hits != 0 { visit(block * width + take_first(edit hits)) }
  })
}

// The number of an edge that has just these ends. Call it from a `simd fn`.
pub inline fn Outline.find(self, edge: Edge) -> Size? {
  var found: Size? = none
  @each_block(edge.from.bounds(), block => {
    hits = @block(block).equal_to(edge)
    if hits != 0 { found = block * width + hits.trailing_zeros() }
  })

  found
}

// A point off the border is inside if a ray from it crosses the outline an odd number of times.
pub simd fn Outline.locate(self, point: Point) -> Place {
  ray = Bounds { ..point.bounds(), east: max_coordinate }
  var touched: u16 = 0, crossed: u16 = 0
  @each_block(ray, block => {
    edges = @block(block)
    touched |= edges.having(point)
    crossed ^= edges.east_of(point)
  })

  if touched != 0 { :border } else if crossed.count_ones() % 2 == 1 { :inside } else { :outside }
}

// Given that edge `ours` is the other's edge `theirs`, counts how many edges in a row the two have
// in common from there. It stops at the end of either one's list.
pub inline fn Outline.run_along(self, ours: Size, other: Outline, theirs: Size) -> Size {
  most = min(@edge_count - ours, other.edge_count - theirs)
  @matching_run(ours, most, run => {
    (
      row_at(other.table, other.x_at(theirs + run + 1)),
      row_at(other.table, other.y_at(theirs + run + 1)),
    )
  })
}

// The same, if the other outline draws them in the opposite direction.
pub inline fn Outline.run_against(self, ours: Size, other: Outline, theirs: Size) -> Size {
  most = min(@edge_count - ours, theirs + 1)
  @matching_run(ours, most, run => {
    (
      row_back_from(other.table, other.x_at(theirs - run)),
      row_back_from(other.table, other.y_at(theirs - run)),
    )
  })
}

// How many edges from `first` on end where they're expected to.
inline fn Outline.matching_run(
  self,
  first: Size,
  most: Size,
  expected: fn(Size) -> (Row, Row),
) -> Size {
  for run in 0..most by width {
    (xs, ys) = (row_at(@table, @x_at(first + run + 1)), row_at(@table, @y_at(first + run + 1)))
    (their_xs, their_ys) = expected(run)
    different = bitmask_x16(lane => (xs[lane] != their_xs[lane]) | (ys[lane] != their_ys[lane]))
    if different != 0 { return min(run + different.trailing_zeros(), most) }
  }

  most
}
