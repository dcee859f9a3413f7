// Why the quick search for stray meetings passes over no tangle.
part of tangles

// Except in a triangle, an outline that turns straight back has a stray meeting too, since the edge
// before or after the fold touches it.
proof fn a_fold_strays(edges: [Edge]) {
  require edges.size > 3 and is_a_loop(edges)
  require every index in 0..edges.size { keeps_clear(edges, index, 0, edges.size) }

  claim not is_tangled(edges)

  prove every earlier in 0..edges.size {
    every later in earlier + 1..edges.size { not is_tangle(edges, earlier, later) }
  } by {
    if later == earlier + 1 {
      keeps_off(edges, earlier, if later + 1 < edges.size { later + 1 } else { 0 })
      keeps_off(edges, later, if earlier > 0 { earlier - 1 } else { edges.size - 1 })
    } else if earlier == 0 and later == edges.size - 1 {
      keeps_off(edges, earlier, later - 1)
      keeps_off(edges, later, 1)
    }
  }
}

proof fn keeps_off(edges: [Edge], a: Int, b: Int) {
  require 0 <= a < edges.size and 0 <= b < edges.size and 2 <= (a - b).abs() <= edges.size - 2
  require keeps_clear(edges, min(a, b), 0, edges.size)

  claim not edges[a].has(edges[b].from) and not edges[a].has(edges[b].to)

  geometry.edges_meet_by_crossing_or_touching(edges[min(a, b)], edges[max(a, b)])
}

// In an untangled outline, a corner is on just the two edges that it joins, and no edges cross.
pub proof fn walls_keep_apart(edges: [Edge], a: Int, b: Int) {
  require 0 <= a < edges.size
    and 0 <= b < edges.size
    and edges.size >= 3
    and is_a_loop(edges)
    and not is_tangled(edges)

  claim not edges[a].crosses(edges[b])
  claim if edges[a].has(edges[b].from) { b == a or b == a + 1 or (b == 0 and a == edges.size - 1) }

  prove a == b or not is_tangle(edges, min(a, b), max(a, b))

  geometry.edges_meet_by_crossing_or_touching(edges[min(a, b)], edges[max(a, b)])
}
