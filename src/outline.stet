// An area's boundary, laid out for the vector kernels.
part proofs/outline, proofs/rays

import masks { bitmask_x16 }
import ./bit_counts { bits_below }
import ./box_tree { BoxTree, is_rising }
import ./geometry { Bounds, Coordinate, Edge, Point, max_coordinate }
import ./lanes {
  BoxBlock, EdgeBlock, Row, box_in, first_lanes, point_in, row_at, row_back_from, take_first, width,
}

pub type Place = inside | border | outside

// Edge i runs from corner i to the next, and is in lane i % 16 of block i / 16.
//
// One table holds the wests, souths, easts and norths of the blocks' boxes, and then the corners'
// xs and their ys, each with the first repeated at the end. It's padded so that a whole row can be
// read forward or backward from any corner.
pub type Outline {
  pub readonly edge_count: Size,
  pub readonly bounds: Bounds,
  pub readonly is_clockwise: Bool = false,  // This means nothing if the outline is tangled.
  table: List<Coordinate>,
  pub readonly groups: Box<BoxTree>?,  // The box around every 16 blocks, if there are more.
  pub readonly edges: ProofOnly<List<Edge>>,
  pub readonly boxes: ProofOnly<List<Bounds>>,
}
  claim @edges.size == @edge_count and @edge_count >= 3 and @boxes.size == blocks_for(@edge_count)
  claim is_a_loop(@edges) and every edge in @edges { edge.from != edge.to }
  claim every index, edge in @edges { @boxes[index / width].surrounds(edge.bounds()) }
  claim every box in @boxes { @bounds.surrounds(box) }
  claim stores_edges(@table, @edges) and stores_boxes(@table, @boxes)
  claim if @groups is some(tree) { are_groups(tree.boxes, @boxes) } else { @boxes.size <= width }

pub Outline is Equal {
  fn equals(self, other: Outline) -> Bool {
    @edge_count == other.edge_count and @table == other.table
  }
}

// Whether each edge ends where the next starts.
pub spec fn is_a_loop(edges: [Edge]) -> Bool {
  every index, edge in edges {
    edge.to == edges[if index + 1 < edges.size { index + 1 } else { 0 }].from
  }
}

// How many of the first so many edges are crossed on the way east from a point.
pub spec fn crossings(edges: [Edge], point: Point, count: Int) -> Int {
  claim result >= 0

  if count <= 0 { return 0 }
  crossings(edges, point, count - 1)
    + Int(edges.get(count - 1) is some(edge) and edge.is_east_of(point))
}

// The plain check, which tries every edge. A point off the border is inside if a ray from it
// crosses the outline an odd number of times.
pub spec fn place_among(edges: [Edge], point: Point) -> Place {
  opaque
  if any edge in edges { edge.has(point) } { return :border }
  if crossings(edges, point, edges.size) % 2 == 1 { :inside } else { :outside }
}

// Joins the points in order, and the last to the first. A point that's repeated straight away
// counts once, so every edge has a length. Returns none if that leaves fewer than three.
pub fn Outline.of(take corners: List<Point>) -> Outline? {
  corners.dedup()
  Outline.through(corners.map(corner => corner.x), corners.map(corner => corner.y))
}

// The same, for points whose coordinates are listed apart.
pub simd fn Outline.through(xs: [Coordinate], ys: [Coordinate]) -> Outline? {
  require xs.size == ys.size
  claim if result is some(shape)
      and every at in 1..xs.size { xs[at] != xs[at - 1] or ys[at] != ys[at - 1] } {
    shape.edge_count == xs.size - Int(xs[xs.size - 1] == xs[0] and ys[xs.size - 1] == ys[0])
      and every at, edge in shape.edges { edge.from == Point { x: xs[at], y: ys[at] } }
  }

  if xs.size < 3 { return none }
  start = Point { x: xs[0], y: ys[0] }
  count = xs.size - Int(xs[xs.size - 1] == start.x and ys[xs.size - 1] == start.y)
  if count < 3 { return none }

  (first_x, first_y) = (x_at(count, 0), y_at(count, 0))
  var table = List.filled(first_y + count + width, Coordinate(0))
  table[first_x..first_x + count].copy_from(xs[..count])
  table[first_y..first_y + count].copy_from(ys[..count])
  table[first_x + count] = start.x
  table[first_y + count] = start.y
  edges: ProofOnly<List<Edge>> = proof_only(joining(xs[..count], ys[..count]))
  prove stores_edges(table, edges) and is_a_loop(edges)
  if repeats_a_corner(table, count, edges) {
    return Outline.of(List.filled_by(xs.size, i => Point { x: xs[i], y: ys[i] }))
  }

  (bounds, boxes) = measure_blocks(edit table, count, start, edges)
  groups: Box<BoxTree>? = if blocks_for(count) > width {
    Box.of(BoxTree(group_boxes(table, blocks_for(count), boxes)))
  } else {
    none
  }

  var shape = Outline { edge_count: count, bounds, table, groups, edges, boxes }
  shape.is_clockwise = shape.runs_clockwise()
  shape
}

inline fn repeats_a_corner(table: [Coordinate], count: Size, edges: ProofOnly<List<Edge>>) -> Bool {
  proved require edges.size == count and stores_edges(table, edges)
  claim result == any edge in edges { edge.from == edge.to }

  var repeats: u16 = 0
  for block in 0..blocks_for(count) {
    invariant if repeats == 0 {
      every index in 0..min(block * width, count) { edges[index].from != edges[index].to }
    }

    invariant if repeats != 0 {
      any edge in edges { edge.from == edge.to }
    }

    found = load_edges(table, count, block * width, edges).without_length()

    repeats |= found
  }

  repeats != 0
}

// Fills in the blocks' boxes. Returns the box around them all, and for the proofs, a list of them.
inline fn measure_blocks(
  edit table: [Coordinate],
  count: Size,
  start: Point,
  edges: ProofOnly<List<Edge>>,
) -> (Bounds, ProofOnly<List<Bounds>>) {
  proved require edges.size == count and stores_edges(table, edges) and is_a_loop(edges)
  claim result.1.size == blocks_for(count)
    and stores_edges(table, edges)
    and stores_boxes(table, result.1)
  claim every index, edge in edges { result.1[index / width].surrounds(edge.bounds()) }
  claim every box in result.1 { result.0.surrounds(box) }

  stride = blocks_for(count)
  var bounds = start.bounds()
  spec var boxes: List<Bounds> = []
  for block in 0..stride {
    invariant boxes.size == block and stores_edges(table, edges)
    invariant every done, box in boxes {
      box_in(table, done, stride) == box and bounds.surrounds(box)
    }

    invariant every index in 0..min(block * width, count) {
      boxes[index / width].surrounds(edges[index].bounds())
    }

    chain = load_edges(table, count, block * width, edges)
    box = chain.bounds()

    table[block] = box.west
    table[block + stride] = box.south
    table[block + 2 * stride] = box.east
    table[block + 3 * stride] = box.north
    bounds = bounds.union(box)
    spec boxes = boxes + [box]
  }

  (bounds, proof_only(boxes))
}

fn group_boxes(table: [Coordinate], count: Size, boxes: ProofOnly<List<Bounds>>) -> List<Bounds> {
  proved require boxes.size == count and stores_boxes(table, boxes)
  claim are_groups(result, boxes)

  var groups = List.filled_by(blocks_for(count), group => load_box(table, count, group * width))
  for block in 0..count {
    invariant groups.size == blocks_for(count)
      and every done in 0..block { groups[done / width].surrounds(boxes[done]) }

    groups[block / width] = groups[block / width].union(load_box(table, count, block))
  }

  groups
}

inline fn blocks_for(count: Size) -> Size { (count + width - 1) / width }

// Where a corner's coordinates are in the table of an outline that has `count` edges.
inline fn x_at(count: Size, corner: Size) -> Int { max(4 * blocks_for(count), width) + corner }
inline fn y_at(count: Size, corner: Size) -> Int { x_at(count, corner) + count + 1 }

inline fn load_edges(
  table: [Coordinate],
  count: Size,
  first: Size,
  edges: ProofOnly<List<Edge>>,
) -> EdgeBlock {
  proved require edges.size == count and stores_edges(table, edges)
  claim result.has_edges(edges, first)

  EdgeBlock.load(table, x_at(count, first), y_at(count, first), count - first)
}

inline fn load_box(table: [Coordinate], stride: Size, block: Size) -> Bounds {
  claim result == box_in(table, block, stride)

  Bounds {
    west: table[block],
    south: table[block + stride],
    east: table[block + 2 * stride],
    north: table[block + 3 * stride],
  }
}

// The westernmost corner points outward, so the outline turns there the way that it runs.
inline fn Outline.runs_clockwise(self) -> Bool {
  var tip = 0, tip_y = max_coordinate
  for block in @blocks_meeting(Bounds { ..@bounds, east: @bounds.west }) {
    xs = row_at(@table, x_at(@edge_count, block * width))
    var hits =
      first_lanes(@edge_count - block * width) & bitmask_x16(lane => xs[lane] == @bounds.west)
    while hits != 0 {
      index = block * width + take_first(edit hits)
      if @corner(index).y <= tip_y { (tip, tip_y) = (index, Int(@corner(index).y)) }
    }
  }

  @edge_before(tip).side(@edge(tip).to) < 0
}

pub inline fn Outline.block_count(self) -> Size {
  claim result == @boxes.size

  blocks_for(@edge_count)
}

pub inline fn Outline.corner(self, index: Size) -> Point {
  require index <= @edge_count
  claim result == if index < @edge_count { @edges[index].from } else { @edges[index - 1].to }

  Point { x: @table[x_at(@edge_count, index)], y: @table[y_at(@edge_count, index)] }
}

pub fn Outline.corners(self) -> List<Point> { List.filled_by(@edge_count, index => @corner(index)) }

pub inline fn Outline.edge(self, index: Size) -> Edge {
  claim index < @edge_count and result == @edges[index]

  Edge { from: @corner(index), to: @corner(index + 1) }
}

pub fn Outline.edge_before(self, index: Size) -> Edge {
  claim index <= @edge_count
    and result == @edges[if index == 0 { @edge_count - 1 } else { index - 1 }]

  @edge(if index == 0 { @edge_count - 1 } else { index - 1 })
}

pub inline fn Outline.block(self, block: Size) -> EdgeBlock {
  claim result.has_edges(@edges, block * width)

  @edges_from(block * width)
}

// Up to 16 edges, which needn't be those of one block.
pub inline fn Outline.edges_from(self, first: Size) -> EdgeBlock {
  claim result.has_edges(@edges, first)

  load_edges(@table, @edge_count, first, @edges)
}

// The straight line from a block's first corner to its last.
pub inline fn Outline.chord(self, block: Size) -> Edge {
  proved require block < @boxes.size
  claim result.from == @edges[block * width].from
  claim result.to == @edges[min((block + 1) * width, @edge_count) - 1].to

  Edge { from: @corner(block * width), to: @corner(min((block + 1) * width, @edge_count)) }
}

// Starts to fetch the table, or the start of a long one, into the cache.
pub inline fn Outline.prefetch(self) {
  for at in 0..min(@table.size, 512) by width { @table.prefetch(at) }
}

pub inline fn Outline.box(self, block: Size) -> Bounds {
  proved require block < @boxes.size
  claim result == @boxes[block]

  load_box(@table, @block_count(), block)
}

// Some of an outline's blocks, in rising order. A short outline's are in the mask, and a long
// one's in the list.
pub type Blocks {
  mask: u16,
  listed: List<Size>,
  taken: Size = 0,
  pub readonly is_wanted: ProofOnly<List<Bool>>,
  pub readonly reached: ProofOnly<Int> = proof_only(0),  // The blocks before this one are done.
}
  claim 0 <= @reached <= @is_wanted.size
    and @taken <= @listed.size
    and is_rising(@listed)
    and (@mask == 0 or @listed.is_empty())
  claim every block in 0..width {
    if has_bit(@mask, block) { @reached <= block < @is_wanted.size and @is_wanted[block] }
  }
  claim every at, block in @listed {
    block < @is_wanted.size and @is_wanted[block] and (at >= @taken) == (block >= @reached)
  }
  claim every block in @reached..@is_wanted.size {
    if @is_wanted[block] {
      has_bit(@mask, block) or any other in @listed { other == block }
    }
  }

pub spec fn Blocks.is_for(self, shape: Outline, box: Bounds) -> Bool {
  @is_wanted.size == shape.boxes.size
    and every block, other in shape.boxes { @is_wanted[block] == other.meets(box) }
}

pub Blocks is Iterator {
  inline fn next(edit self) -> Size? {
    claim @is_wanted == old @is_wanted
    claim if result is some(block) {
      old @reached <= block < @is_wanted.size and @is_wanted[block] and @reached == block + 1
    } else {
      @reached == old @reached
    }

    claim every block in old @reached..(result else @is_wanted.size) { not @is_wanted[block] }

    if @mask != 0 {
      block = take_first(edit @mask)
      @reached = proof_only(block + 1)
      return block
    }

    block = try @listed.get(@taken)
    @taken += 1
    @reached = proof_only(block + 1)
    block
  }
}

// The blocks whose boxes meet this one. Call it from a `simd fn`.
pub inline fn Outline.blocks_meeting(self, box: Bounds) -> Blocks {
  claim result.reached == 0 and result.is_for(self, box)

  is_wanted: ProofOnly<List<Bool>> = proof_only(@boxes.map(other => other.meets(box)))
  if @groups is some(tree) {
    return Blocks { mask: 0, listed: @search_groups(tree, box), is_wanted }
  }

  Blocks { mask: @group_meeting(0, box), listed: [], is_wanted }
}

simd fn Outline.search_groups(self, groups: BoxTree, box: Bounds) -> List<Size> {
  proved require are_groups(groups.boxes, @boxes)
  claim is_rising(result)
    and every block in result { block < @boxes.size and @boxes[block].meets(box) }
  claim every block, other in @boxes {
    if other.meets(box) { result.has(block) }
  }

  var near = List<Size>(), blocks = List<Size>()
  groups.find_meeting(box, edit near)
  for at, group in near {
    invariant every block, other in @boxes {
      if other.meets(box) and near[..at].has(block / width) { blocks.has(block) }
    }

    var hits = @group_meeting(group, box)
    spec var next = 0
    while hits != 0 {
      invariant 0 <= next <= width and is_rising(blocks)
      invariant every lane in 0..width {
        has_bit(hits, lane)
          == (lane >= next and @boxes.get(group * width + lane) is some(other) and other.meets(box))
      }

      invariant every block in blocks {
        block < @boxes.size and @boxes[block].meets(box) and block < group * width + next
      }

      invariant every block, other in @boxes {
        if other.meets(box)
            and (near[..at].has(block / width)
              or (block / width == group and not has_bit(hits, block % width))) {
          blocks.has(block)
        }
      }

      lane = take_first(edit hits)
      blocks.push(group * width + lane)
      spec next = lane + 1
    }
  }

  blocks
}

inline fn Outline.group_meeting(self, group: Size, box: Bounds) -> u16 {
  claim every lane in 0..width {
    has_bit(result, lane) == (@boxes.get(group * width + lane) is some(other) and other.meets(box))
  }

  @group(group).meeting(box)
}

// The boxes of a group's blocks.
pub inline fn Outline.group(self, group: Size) -> BoxBlock {
  BoxBlock.load(@table, group * width, @block_count(), @block_count() - group * width)
}

// Which of a block's edges meet this one. Call it from a `simd fn`.
pub inline fn Outline.edges_meeting(self, block: Size, edge: Edge) -> u16 {
  claim every lane in 0..width {
    has_bit(result, lane) == (@edges.get(block * width + lane) is some(other) and other.meets(edge))
  }

  edges = @block(block)
  if edges.near(edge.bounds()) == 0 { 0 } else { edges.meeting(edge) }
}

// The number of an edge that has just these ends. Call it from a `simd fn`.
pub inline fn Outline.find(self, edge: Edge) -> Size? {
  claim if result is some(index) { @edges.get(index) == edge }

  var found: Size? = none
  for block in @blocks_meeting(edge.from.bounds()) {
    hits = @block(block).equal_to(edge)
    if hits != 0 { found = block * width + hits.trailing_zeros() }
  }

  found
}

pub simd fn Outline.locate(self, point: Point) -> Place {
  claim result == place_among(@edges, point)

  ray = Bounds { ..point.bounds(), east: max_coordinate }
  var touched: u16 = 0, crossed: u16 = 0
  spec var done = 0
  for block in @blocks_meeting(ray) {
    invariant done == _rest.reached and _rest.is_for(self, ray)
    invariant (touched != 0) == is_touched(@edges, point, done * width)
    invariant crossed.count_ones() % 2 == crossings(@edges, point, done * width) % 2

    edges = @block(block)
    (on, east) = (edges.having(point), edges.east_of(point))
    proof misses_blocks(self, point, done, block)
    proof touches_a_block(@edges, point, block * width, on)
    proof counts_a_block(@edges, point, block * width, east)
    proof bit_counts.parities_add(crossed, east)
    touched |= on
    crossed ^= east
    spec done = block + 1
  }

  proof misses_blocks(self, point, done, @boxes.size)
  proof place_after_all(@edges, point, @boxes.size * width)
  if touched != 0 { :border } else if crossed.count_ones() % 2 == 1 { :inside } else { :outside }
}

// Given that edge `ours` is the other's edge `theirs`, counts how many edges in a row the two have
// in common from there. It stops at the end of either one's list.
pub inline fn Outline.run_along(self, ours: Size, other: Outline, theirs: Size) -> Size {
  proved require ours < @edge_count and other.edges.get(theirs) == @edges[ours]
  claim 1 <= result <= min(@edge_count - ours, other.edge_count - theirs)
  claim every index in ours..ours + result { @edges[index] == other.edges[theirs + index - ours] }

  @matching_run(ours, other, theirs + 1, min(@edge_count - ours, other.edge_count - theirs), false)
}

// The same, if the other outline draws them in the opposite direction.
pub inline fn Outline.run_against(self, ours: Size, other: Outline, theirs: Size) -> Size {
  proved require ours < @edge_count and other.edges.get(theirs) == @edges[ours].reversed()
  claim 1 <= result <= min(@edge_count - ours, theirs + 1)
  claim every index in ours..ours + result {
    @edges[index].reversed() == other.edges[theirs - (index - ours)]
  }

  @matching_run(ours, other, theirs, min(@edge_count - ours, theirs + 1), true)
}

// How many edges from `first` on end at the other outline's corners from `corner` on.
inline fn Outline.matching_run(
  self,
  first: Size,
  other: Outline,
  corner: Size,
  most: Size,
  is_backward: Bool,
) -> Size {
  proved require first + most <= @edge_count and corner <= other.edge_count
  proved require if is_backward {
    most <= corner + 1
  } else {
    corner + most <= other.edge_count + 1
  }

  claim result <= most
  claim every run in 0..result {
    corner_of(@edges, first + run + 1)
      == corner_of(other.edges, if is_backward { corner - run } else { corner + run })
  }

  claim if result < most {
    corner_of(@edges, first + result + 1)
      != corner_of(other.edges, if is_backward { corner - result } else { corner + result })
  }

  for run in 0..most by width {
    (xs, ys) = @corner_rows(first + run + 1, false)
    (their_xs, their_ys) =
      other.corner_rows(if is_backward { corner - run } else { corner + run }, is_backward)
    different = bitmask_x16(lane => (xs[lane] != their_xs[lane]) | (ys[lane] != their_ys[lane]))
    prove every done in run..min(run + width, most) {
      has_bit(different, done - run)
        == (corner_of(@edges, first + done + 1)
          != corner_of(other.edges, if is_backward { corner - done } else { corner + done }))
    }

    if different != 0 { return min(run + different.trailing_zeros(), most) }
  }

  most
}

// The xs and the ys of 16 corners. Lanes that are past either end of the outline hold anything.
inline fn Outline.corner_rows(self, first: Size, is_backward: Bool) -> (Row, Row) {
  claim every lane in 0..width {
    if corner_of(@edges, if is_backward { first - lane } else { first + lane }) is some(corner) {
      result.0[lane] == corner.x and result.1[lane] == corner.y
    }
  }

  (x, y) = (x_at(@edge_count, first), y_at(@edge_count, first))
  if is_backward {
    (row_back_from(@table, x), row_back_from(@table, y))
  } else {
    (row_at(@table, x), row_at(@table, y))
  }
}
