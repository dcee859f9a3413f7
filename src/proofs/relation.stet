// Where an edge heads from each point at which it meets an outline, and why sharing a border never
// takes it inside.
part of relation

// Positive on the side of an edge that the area is on, going by the way that its outline runs.
spec fn inwardness(area: Outline, wall: Edge, target: Point) -> Int {
  if area.is_clockwise { -wall.side(target) } else { wall.side(target) }
}

spec fn step_from_wall(area: Outline, wall: Edge, target: Point) -> Place {
  depth = inwardness(area, wall, target)
  if depth > 0 { :inside } else if depth < 0 { :outside } else { :border }
}

// Going around the corner, a step lands inside if it comes after one wall and before the other.
// Three directions are in that order if at least two of the turns between them are.
spec fn step_from_corner(area: Outline, corner: Int, target: Point) -> Place {
  require 0 <= corner < area.edges.size

  (arriving, leaving) = (wall_before(area, corner), area.edges[corner])
  step = Edge { from: leaving.from, to: target }
  if leaving.has(target)
      or step.has(leaving.to)
      or arriving.has(target)
      or step.has(arriving.from) {
    return :border
  }

  turns = Int(inwardness(area, leaving, target) > 0)
    + Int(inwardness(area, arriving, target) > 0)
    + Int(inwardness(area, arriving, leaving.to) <= 0)
  if turns >= 2 { :inside } else { :outside }
}

spec fn wall_before(area: Outline, corner: Int) -> Edge {
  require 0 <= corner < area.edges.size

  area.edges[if corner == 0 { area.edges.size - 1 } else { corner - 1 }]
}

// Whether an edge goes on to this place from a point where it meets the area's wall number `met`.
spec fn heads(edge: Edge, area: Outline, met: Int, place: Place) -> Bool {
  opaque
  wall = area.edges.get(met) else return false
  (edge.crosses(wall) and place is not :border)
    or (edge.has(wall.from)
      and wall.from != edge.to
      and step_from_corner(area, met, edge.to) == place)
    or (wall.has(edge.from)
      and edge.from != wall.from
      and edge.from != wall.to
      and step_from_wall(area, wall, edge.to) == place)
}

spec fn edge_goes(edge: Edge, area: Outline, place: Place) -> Bool {
  any met in 0..area.edges.size { heads(edge, area, met, place) }
}

spec fn goes(path: Outline, area: Outline, place: Place) -> Bool {
  any edge in path.edges { edge_goes(edge, area, place) }
}

spec fn goes_nowhere(edge: Edge, area: Outline) -> Bool {
  not edge_goes(edge, area, :inside)
    and not edge_goes(edge, area, :border)
    and not edge_goes(edge, area, :outside)
}

spec fn Route.saw(self, place: Place) -> Bool {
  match place {
    :inside => @entry is not none
    :border => @follows_border
    :outside => @goes_outside
  }
}

spec fn Route.is_true_of(self, path: Outline, area: Outline) -> Bool {
  (if @entry is some(edge) { path.edges.has(edge) and edge_goes(edge, area, :inside) })
    and (if @goes_outside { goes(path, area, :outside) })
    and (if @follows_border { goes(path, area, :border) })
}

// Whether the route has all that the path's first so many edges do.
spec fn Route.has_noted(self, path: Outline, area: Outline, count: Int) -> Bool {
  every index in 0..min(count, path.edges.size) {
    (if edge_goes(path.edges[index], area, :inside) { @entry is not none })
      and (if edge_goes(path.edges[index], area, :border) { @follows_border })
      and (if edge_goes(path.edges[index], area, :outside) { @goes_outside })
  }
}

spec fn Route.only_adds(self, before: Route, edge: Edge, area: Outline) -> Bool {
  (@entry == before.entry or (@entry == edge and edge_goes(edge, area, :inside)))
    and (@follows_border == before.follows_border
      or (@follows_border and edge_goes(edge, area, :border)))
    and (@goes_outside == before.goes_outside
      or (@goes_outside and edge_goes(edge, area, :outside)))
}

spec fn is_a_wall(edge: Edge, area: Outline) -> Bool {
  any wall in area.edges { wall == edge or wall == edge.reversed() }
}

spec fn is_shared_run(path: Outline, first: Int, run: Int, area: Outline) -> Bool {
  first >= 0
    and 1 <= run <= path.edges.size - first
    and (run == 1 or every index in first..first + run { is_a_wall(path.edges[index], area) })
}

proof fn heads_only_where_it_meets(edge: Edge, area: Outline, met: Int, place: Place) {
  require 0 <= met < area.edges.size

  claim if heads(edge, area, met, place) { area.edges[met].meets(edge) }

  geometry.edges_meet_by_crossing_or_touching(area.edges[met], edge)
}

proof fn far_edges_go_nowhere(edge: Edge, area: Outline) {
  require every box in area.boxes { not edge.bounds().meets(box) }

  claim goes_nowhere(edge, area)

  prove every met in 0..area.edges.size {
    every place: Place { not heads(edge, area, met, place) }
  } by {
    heads_only_where_it_meets(edge, area, met, place)
  }
}

proof fn far_blocks_go_nowhere(path: Outline, area: Outline, first: Int, end: Int) {
  require 0 <= first <= end <= path.boxes.size
    and every block in first..end { not path.boxes[block].meets(area.bounds) }

  claim every index in first * width..min(end * width, path.edges.size) {
    goes_nowhere(path.edges[index], area)
  } by {
    far_edges_go_nowhere(path.edges[index], area)
  }
}

pub proof fn far_areas_do_not_overlap(first: Outline, second: Outline) {
  require not first.bounds.meets(second.bounds)

  claim not overlap(first, second)

  far_blocks_go_nowhere(first, second, 0, first.boxes.size)
  prove first.boxes[0].surrounds(first.edges[0].bounds())
    and second.boxes[0].surrounds(second.edges[0].bounds())
  outline.beyond_the_bounds(second, first.edges[0].from)
}

pub proof fn far_areas_share_no_length(first: Outline, second: Outline) {
  require not first.bounds.meets(second.bounds)

  claim not share_a_length(first, second)
}

pub proof fn a_shared_edge_has_length(first: Outline, second: Outline, edge: Edge) {
  claim if first.edges.has(edge) and (second.edges.has(edge) or second.edges.has(edge.reversed())) {
    share_a_length(first, second) and share_a_length(second, first)
  }

  have_two_points(edge, edge.reversed(), edge.from, edge.to)
}

// An edge that an untangled area has too, in either direction, is never taken to enter or leave it.
pub proof fn a_shared_edge_follows_the_border(edge: Edge, area: Outline, place: Place) {
  require not is_tangled(area.edges)

  claim if is_a_wall(edge, area) { edge_goes(edge, area, place) == (place is :border) }

  if area.edges.find_where(wall => wall == edge or wall == edge.reversed()) is some(twin) {
    after = if twin + 1 < area.edges.size { twin + 1 } else { 0 }
    prove heads(edge, area, if area.edges[twin] == edge { twin } else { after }, :border)
    prove every met in 0..area.edges.size {
      place is :border or not heads(edge, area, met, place)
    } by {
      tangles.walls_keep_apart(area.edges, twin, met)
      tangles.walls_keep_apart(area.edges, met, twin)
      tangles.walls_keep_apart(area.edges, met, after)
      prove not edge.crosses(area.edges[met])
    }
  }
}

proof fn a_border_has_length(path: Outline, area: Outline) {
  claim if goes(path, area, :border) { share_a_length(path, area) }

  prove every edge in path.edges {
    every met in 0..area.edges.size {
      if heads(edge, area, met, :border) {
        run_together(edge, area.edges[met]) or run_together(edge, wall_before(area, met))
      }
    }
  } by {
    a_step_has_length(edge, area, met)
  }
}

proof fn a_step_has_length(edge: Edge, area: Outline, met: Int) {
  require 0 <= met < area.edges.size and edge.from != edge.to and heads(edge, area, met, :border)

  claim run_together(edge, area.edges[met]) or run_together(edge, wall_before(area, met))

  (wall, before) = (area.edges[met], wall_before(area, met))
  if edge.has(wall.from)
      and wall.from != edge.to
      and step_from_corner(area, met, edge.to) == :border {
    has_the_rest(edge, wall.from, wall.to)
    has_the_rest(edge, wall.from, before.from)
    have_two_points(edge, wall, wall.from, edge.to)
    have_two_points(edge, wall, wall.from, wall.to)
    have_two_points(edge, before, wall.from, edge.to)
    have_two_points(edge, before, wall.from, before.from)
  } else {
    runs_on_or_past(wall, edge)
    have_two_points(edge, wall, edge.from, edge.to)
    have_two_points(edge, wall, edge.from, wall.from)
    have_two_points(edge, wall, edge.from, wall.to)
  }
}

// The other way round, an outline is seen to follow any length of border that it shares.
proof fn a_length_is_a_border(path: Outline, area: Outline) {
  claim if share_a_length(path, area) { goes(path, area, :border) }

  prove every edge in path.edges {
    every met, wall in area.edges {
      if run_together(edge, wall) { edge_goes(edge, area, :border) }
    }
  } by {
    a_length_has_a_step(edge, area, met)
  }
}

proof fn a_length_has_a_step(edge: Edge, area: Outline, met: Int) {
  require 0 <= met < area.edges.size and run_together(edge, area.edges[met])

  spec after = if met + 1 < area.edges.size { met + 1 } else { 0 }
  claim heads(edge, area, met, :border) or heads(edge, area, after, :border)

  wall = area.edges[met]
  prove wall_before(area, after) == wall and area.edges[after].from == wall.to
  prove every start: Point {
    every end: Point {
      if start != end and edge.has(start) and edge.has(end) and wall.has(start) and wall.has(end) {
        sets_out_along(edge, wall)
      }
    }
  } by {
    two_points_make_a_start(edge, wall, start, end)
  }
}

// Whether an edge goes along a wall from one of the wall's ends, or from its own start.
spec fn sets_out_along(edge: Edge, wall: Edge) -> Bool {
  joins_at_the_start(edge, wall)
    or joins_at_the_start(edge, Edge { from: wall.to, to: wall.from })
    or (wall.has(edge.from)
      and edge.from != wall.from
      and edge.from != wall.to
      and wall.side(edge.to) == 0)
}

spec fn joins_at_the_start(edge: Edge, wall: Edge) -> Bool {
  edge.has(wall.from)
    and wall.from != edge.to
    and (wall.has(edge.to) or Edge { from: wall.from, to: edge.to }.has(wall.to))
}

proof fn two_points_make_a_start(edge: Edge, wall: Edge, start: Point, end: Point) {
  require start != end and edge.has(start) and edge.has(end) and wall.has(start) and wall.has(end)

  claim sets_out_along(edge, wall)

  // All four ends are on one line, so what's left is their order along it.
  two_points_fix_a_line(edge, wall, start, end, edge.from)
  two_points_fix_a_line(edge, wall, start, end, edge.to)
  two_points_fix_a_line(wall, edge, start, end, wall.from)
  two_points_fix_a_line(wall, edge, start, end, wall.to)
  geometry.in_line_and_level(wall, edge.from)
  geometry.in_line_and_level(wall, edge.to)
  geometry.in_line_and_level(edge, wall.from)
  geometry.in_line_and_level(edge, wall.to)
  geometry.in_line_and_level(Edge { from: wall.from, to: edge.to }, wall.to)
  geometry.in_line_and_level(Edge { from: wall.to, to: edge.to }, wall.from)
}

proof fn two_points_fix_a_line(a: Edge, b: Edge, start: Point, end: Point, point: Point) {
  require start != end and a.has(start) and a.has(end) and b.has(start) and b.has(end)
  require a.side(point) == 0

  claim b.side(point) == 0

  between = Edge { from: start, to: end }
  prove between.side(point) == 0 by {
    prove (a.to.x - a.from.x) * between.side(point)
      == (end.x - start.x) * a.side(point)
        + (point.x - end.x) * a.side(start)
        + (start.x - point.x) * a.side(end)
    prove (a.to.y - a.from.y) * between.side(point)
      == (end.y - start.y) * a.side(point)
        + (point.y - end.y) * a.side(start)
        + (start.y - point.y) * a.side(end)
  }

  prove (b.to.x - b.from.x) * between.side(point)
    == (end.x - start.x) * b.side(point)
      + (point.x - end.x) * b.side(start)
      + (start.x - point.x) * b.side(end)
  prove (b.to.y - b.from.y) * between.side(point)
    == (end.y - start.y) * b.side(point)
      + (point.y - end.y) * b.side(start)
      + (start.y - point.y) * b.side(end)
}

proof fn have_two_points(a: Edge, b: Edge, start: Point, end: Point) {
  claim if start != end and a.has(start) and a.has(end) and b.has(start) and b.has(end) {
    run_together(a, b)
  }
}

// An edge has all that's between one of its points and its end.
proof fn has_the_rest(edge: Edge, start: Point, point: Point) {
  require edge.has(start) and start != edge.to

  spec rest = Edge { from: start, to: edge.to }
  claim if rest.has(point) { edge.has(point) }

  prove (edge.to.x - start.x) * edge.side(point)
    == (edge.to.x - edge.from.x) * rest.side(point) + (edge.to.x - point.x) * edge.side(start)
}

// An edge that starts on a wall and is in line with it ends on it, or passes one of its ends.
proof fn runs_on_or_past(wall: Edge, edge: Edge) {
  require wall.has(edge.from) and wall.side(edge.to) == 0 and wall.from != wall.to

  claim wall.has(edge.to) or edge.has(wall.from) or edge.has(wall.to)

  prove (wall.to.x - wall.from.x) * edge.side(wall.from) == 0
      and (wall.to.y - wall.from.y) * edge.side(wall.from) == 0 by {
    prove (wall.to.x - wall.from.x) * edge.side(wall.from)
      == (edge.from.x - wall.from.x) * wall.side(edge.to)
        - (edge.to.x - wall.from.x) * wall.side(edge.from)
  }

  geometry.in_line_and_level(wall, edge.to)
}
