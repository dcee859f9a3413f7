fn edge(x0: Coordinate, y0: Coordinate, x1: Coordinate, y1: Coordinate) -> Edge {
  Edge { from: Point { x: x0, y: y0 }, to: Point { x: x1, y: y1 } }
}

test "edges meet if they cross, touch or run together" {
  diagonal = edge(0, 0, 4, 4)
  expect diagonal.meets(
    each(edge(0, 4, 4, 0), edge(2, 2, 9, 0), edge(4, 4, 5, 5), edge(1, 1, 2, 2))
  )
}

test "edges that stop short or run beside each other don't meet" {
  diagonal = edge(0, 0, 4, 4)
  expect not diagonal.meets(each(edge(3, 2, 4, 0), edge(5, 5, 6, 6), edge(1, 0, 5, 4)))
}

test "a ray counts an edge's southern end, and not its northern one" {
  wall = each(edge(5, 0, 5, 4), edge(5, 4, 5, 0))
  expect wall.is_east_of(Point { x: 0, y: 0 })
  expect not wall.is_east_of(Point { x: 0, y: 4 })
  expect not wall.is_east_of(Point { x: 6, y: 2 })
}

test "a miss that a float would round away is seen, right across the grid" {
  long = edge(-1_000_000_000, -1_000_000_000, 1_000_000_000, 999_999_999)
  near = Point { x: 999_999_999, y: 999_999_998 }
  expect long.side(near) == -1
  expect not long.has(near) and long.has(long.to)
}
