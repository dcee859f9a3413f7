const origin = Point { x: 0, y: 0 }

test "an empty lane matches nothing, though it holds zeros" {
  expect BoxBlock {}.meeting(origin.bounds()) == 0
  no_edges = EdgeBlock.load(List.filled(width + 1, Coordinate(0)), 0, 0, 0)
  expect no_edges.near(origin.bounds()) == 0
  expect no_edges.having(origin) == 0
  expect no_edges.meeting(Edge { from: origin, to: Point { x: 1, y: 1 } }) == 0
}

test "a box's answer is in the lane that it was put in" (lane: Lane16, a: Edge, b: Edge) {
  var block = BoxBlock {}
  block.put(lane, a.bounds())
  expect block.meeting(b.bounds()) == Int(a.bounds().meets(b.bounds())) << lane
}

test "an edge's answers are in its own lane" (lane: Lane16, chain: [Point; width + 1], b: Edge) {
  table = chain.map(corner => corner.x) + chain.map(corner => corner.y)
  block = EdgeBlock.load(table, 0, chain.size, lane + 1)
  a = Edge { from: chain[lane], to: chain[lane + 1] }
  expect block.near(b.bounds()) >> lane == Int(a.bounds().meets(b.bounds()))
  expect block.meeting(b) >> lane == Int(a.meets(b))
  expect block.having(b.from) >> lane == Int(a.has(b.from))
  expect block.east_of(b.from) >> lane == Int(a.is_east_of(b.from))
  (east, in_line) = block.lines().sight(b.from)
  expect in_line >> lane == Int(a.side(b.from) == 0)
  expect a.has(b.from) or east >> lane == Int(a.is_east_of(b.from))
}

test "a mask's lanes come out in order" {
  var mask: u16 = 0x8004
  expect take_first(edit mask) == 2
  expect take_first(edit mask) == 15
  expect mask == 0
}
