const origin = Point { x: 0, y: 0 }

test "an empty lane matches nothing, though it holds zeros" {
  expect BoxBlock {}.meeting(origin.bounds()) == 0
  expect EdgeBlock {}.having(origin) == 0
  expect EdgeBlock {}.meeting(Edge { from: origin, to: Point { x: 1, y: 1 } }) == 0
}

test "a box's answer is in the lane that it was put in" (lane: Lane16, a: Edge, b: Edge) {
  var block = BoxBlock {}
  block.put(lane, a.bounds())
  expect block.meeting(b.bounds()) == Int(a.bounds().meets(b.bounds())) << lane
}

test "an edge's answers are in the lane that it was put in" (lane: Lane16, a: Edge, b: Edge) {
  var block = EdgeBlock {}
  block.put(lane, a)
  expect block.meeting(b) == Int(a.meets(b)) << lane
  expect block.having(b.from) == Int(a.has(b.from)) << lane
  expect block.east_of(b.from) == Int(a.is_east_of(b.from)) << lane
}

test "a mask's lanes come out in order" {
  var mask: u16 = 0x8004
  expect take_first(edit mask) == 2
  expect take_first(edit mask) == 15
  expect mask == 0
}
