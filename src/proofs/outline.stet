// What an outline's table holds.
part of outline

spec fn joining(xs: [Coordinate], ys: [Coordinate]) -> List<Edge> {
  require xs.size == ys.size

  range_list(0, xs.size).map(at => {
    next = if at + 1 < xs.size { at + 1 } else { 0 }
    Edge { from: Point { x: xs[at], y: ys[at] }, to: Point { x: xs[next], y: ys[next] } }
  })
}

spec fn corner_of(edges: [Edge], index: Int) -> Point? {
  if index == edges.size { edges.last()?.to } else { edges.get(index)?.from }
}

spec fn stores_edges(table: [Coordinate], edges: [Edge]) -> Bool {
  first_x = max(4 * ((edges.size + width - 1) / width), width)
  first_y = first_x + edges.size + 1
  table.size == first_y + edges.size + width and every index, edge in edges {
    edge.from == point_in(table, first_x + index, first_y + index)
      and edge.to == point_in(table, first_x + index + 1, first_y + index + 1)
  }
}

spec fn stores_boxes(table: [Coordinate], boxes: [Bounds]) -> Bool {
  every block, box in boxes { box == box_in(table, block, boxes.size) }
}

spec fn are_groups(groups: [Bounds], boxes: [Bounds]) -> Bool {
  groups.size == (boxes.size + width - 1) / width
    and every block, box in boxes { groups[block / width].surrounds(box) }
}
