// Decides how two areas lie against each other.
//
// The points where two outlines meet cut each of them into stretches, and every stretch is wholly
// inside the other area, outside it, or on its border. So it's enough to see which way an outline
// heads as it leaves each such point. That takes only signs, and never a crossing's coordinates.
part proofs/relation

import ./geometry { Edge, Point }
import ./lanes { take_first, width }
import ./outline { Outline, Place, place_among }
import ./tangles { is_tangled }

pub type Relation =
  | apart           // They have nothing in common, or only single points.
  | neighbors       // They share a length of border, and no ground.
  | crossing(Edge)  // They overlap in part. This is the first's earliest edge to enter the second.
  | first_inside
  | second_inside
  | same_ground

// Whether two edges have a length in common, and not just a point.
pub spec fn run_together(a: Edge, b: Edge) -> Bool {
  opaque
  any start: Point {
    any end: Point {
      start != end and a.has(start) and a.has(end) and b.has(start) and b.has(end)
    }
  }
}

pub spec fn share_a_length(first: Outline, second: Outline) -> Bool {
  any ours in first.edges {
    any theirs in second.edges { run_together(ours, theirs) }
  }
}

// The plain check, which tries every edge against every wall: whether some of the path is in this
// place, as seen from the area. If the two never meet, any corner stands for the whole path.
pub spec fn reaches(path: Outline, area: Outline, place: Place) -> Bool {
  if goes(path, area, :inside) or goes(path, area, :border) or goes(path, area, :outside) {
    return goes(path, area, place)
  }

  place_among(area.edges, path.edges[0].from) == place
}

// Whether the areas have ground in common: one's outline enters the other, or never leaves it.
pub spec fn overlap(first: Outline, second: Outline) -> Bool {
  opaque
  reaches(first, second, :inside)
    or not reaches(first, second, :outside)
    or (first.bounds.surrounds(second.bounds) and not reaches(second, first, :outside))
}

// Whether this is how two areas overlap. A crossing has to name an edge that enters.
pub spec fn Relation.is_overlap_of(self, first: Outline, second: Outline) -> Bool {
  opaque
  (enters, leaves) = (reaches(first, second, :inside), reaches(first, second, :outside))
  match self {
    :apart | :neighbors => false
    :crossing(edge) =>
      enters and leaves and first.edges.has(edge) and edge_goes(edge, second, :inside)
    :first_inside => enters and not leaves
    :same_ground => not enters and not leaves
    :second_inside => leaves and not enters and not reaches(second, first, :outside)
  }
}

pub fn relate(first: Outline, second: Outline) -> Relation {
  proved require not is_tangled(first.edges) and not is_tangled(second.edges)
  claim (result is :apart | :neighbors) == not overlap(first, second)
  claim result is :apart | :neighbors or result.is_overlap_of(first, second)

  // A corner in common isn't enough, and any length is.
  claim (result is :neighbors) == (share_a_length(first, second) and not overlap(first, second))

  route = follow(first, second)
  if not route.goes_outside {
    return if route.entry is none { :same_ground } else { :first_inside }
  }

  if route.entry is some(edge) { return :crossing(edge) }

  // The first outline stays out of the second area, so it goes around all of it or none of it.
  if first.bounds.contains(second.bounds) and not follow(second, first).goes_outside {
    return :second_inside
  }

  proof a_border_has_length(first, second)
  proof a_length_is_a_border(first, second)
  if route.follows_border { :neighbors } else { :apart }
}

// Where one outline goes, as seen from another area.
type Route {
  entry: Edge? = none,  // The first edge that was seen to go inside.
  goes_outside: Bool = false,
  follows_border: Bool = false,
}

fn Route.note(edit self, edge: Edge, place: Place) {
  claim every other: Place { @saw(other) == ((old self).saw(other) or other == place) }
  claim @entry == old @entry or (@entry == edge and place is :inside)

  match place {
    :inside => if @entry is none { @entry = edge }
    :outside => @goes_outside = true
    :border => @follows_border = true
  }
}

// Whether the areas cross, wherever else the outline goes.
fn Route.is_decided(self) -> Bool { @goes_outside and @entry is not none }

simd fn follow(path: Outline, area: Outline) -> Route {
  proved require not is_tangled(area.edges)
  claim result.saw(:inside) == reaches(path, area, :inside)
    and result.saw(:outside) == reaches(path, area, :outside)
  claim result.is_decided() or if goes(path, area, :border) { result.follows_border }
  claim if result.goes_outside {
    result.is_true_of(path, area) or not (result.saw(:inside) or result.saw(:border))
  }

  var route = Route {}, next = 0
  spec var done = 0
  for block in path.blocks_meeting(area.bounds) {
    invariant done == _rest.reached
      and _rest.is_for(path, area.bounds)
      and route.is_true_of(path, area)
    invariant route.is_decided() or route.has_noted(path, area, max(next, done * width))

    proof far_blocks_go_nowhere(path, area, done, block)
    spec done = block + 1
    if (block + 1) * width <= next or route.is_decided() { continue }
    var near = edges_near(path, block, area)
    while near != 0 {
      invariant route.is_true_of(path, area)
        and route.has_noted(path, area, max(next, block * width))
      invariant every index in max(next, block * width)..min((block + 1) * width, path.edge_count) {
        has_bit(near, index - block * width) or goes_nowhere(path.edges[index], area)
      }

      index = block * width + take_first(edit near)
      if index >= next { next = route.note_edge(path, index, area) }
    }
  }

  proof far_blocks_go_nowhere(path, area, done, path.boxes.size)
  prove route.is_decided() or route.has_noted(path, area, path.edge_count)

  // If the outlines never meet, any corner stands for the whole path.
  if route == Route {} { route.note(path.edge(0), area.locate(path.corner(0))) }
  route
}

// Which of a block's edges come near the area's outline.
inline fn edges_near(path: Outline, block: Size, area: Outline) -> u16 {
  proved require block < path.boxes.size
  claim every index in block * width..min((block + 1) * width, path.edge_count) {
    has_bit(result, index - block * width) or goes_nowhere(path.edges[index], area)
  } by {
    if not has_bit(result, index - block * width) { far_edges_go_nowhere(path.edges[index], area) }
  }

  edges = path.block(block)
  var near: u16 = 0
  for other in area.blocks_meeting(path.box(block)) {
    invariant every lane in 0..width {
      every done in 0.._rest.reached {
        if path.edges.get(block * width + lane) is some(edge)
            and edge.bounds().meets(area.boxes[done]) {
          has_bit(near, lane)
        }
      }
    }

    near |= edges.near(area.box(other))
  }

  near
}

// Notes where an edge goes, and returns the number of the next one that could go anywhere else. An
// edge that both outlines have can only follow the border, so a run of those is passed over.
simd fn Route.note_edge(edit self, path: Outline, index: Size, area: Outline) -> Size {
  proved require not is_tangled(area.edges)
  claim index < result <= path.edge_count
  claim every place: Place {
    @saw(place) == ((old self).saw(place) or edge_goes(path.edges[index], area, place))
  }

  claim @entry == old @entry
    or (@entry == path.edges[index] and edge_goes(path.edges[index], area, :inside))
  claim every skipped in index..result {
    every place: Place {
      if edge_goes(path.edges[skipped], area, place) { @saw(place) }
    }
  }

  edge = path.edge(index)
  var run = 1
  prove every met, wall in area.edges {
    every place: Place {
      if heads(edge, area, met, place) {
        wall.meets(edge) and area.boxes[met / width].meets(edge.bounds())
      }
    }
  } by {
    heads_only_where_it_meets(edge, area, met, place)
  }

  for block in area.blocks_meeting(edge.bounds()) {
    invariant _rest.is_for(area, edge.bounds())
      and is_shared_run(path, index, run, area)
      and @only_adds(old self, edge, area)
    invariant every met in 0..min(_rest.reached * width, area.edge_count) {
      every place: Place {
        if heads(edge, area, met, place) { @saw(place) }
      }
    }

    var hits = area.edges_meeting(block, edge)
    while hits != 0 {
      invariant is_shared_run(path, index, run, area) and @only_adds(old self, edge, area)
      invariant every met in 0..min((block + 1) * width, area.edge_count) {
        every place: Place {
          if heads(edge, area, met, place) { @saw(place) or has_bit(hits, met - block * width) }
        }
      }

      met = block * width + take_first(edit hits)
      @note_meeting(edge, area, met)
      wall = area.edge(met)
      if wall == edge { run = path.run_along(index, area, met) }
      if wall == edge.reversed() { run = path.run_against(index, area, met) }
    }
  }

  prove every skipped in index..index + run {
    every place: Place {
      if run > 1 {
        edge_goes(path.edges[skipped], area, place) == (place is :border)
      }
    }
  } by {
    a_shared_edge_follows_the_border(path.edges[skipped], area, place)
  }

  index + run
}

// Notes where an edge heads after it meets the area's edge number `met`. A point where either of
// them ends is left to the edge that starts there.
fn Route.note_meeting(edit self, edge: Edge, area: Outline, met: Size) {
  claim met < area.edge_count and every place: Place {
    @saw(place) == ((old self).saw(place) or heads(edge, area, met, place))
  }

  claim @entry == old @entry or (@entry == edge and heads(edge, area, met, :inside))

  wall = area.edge(met)
  if edge.crosses(wall) {
    @note(edge, :inside)
    @note(edge, :outside)
  }

  if wall.from != edge.to and edge.has(wall.from) {
    @note(edge, heading_from_corner(area, met, edge.to))
  }

  // If the two run against each other, this holds as well as the case above.
  if edge.from != wall.from and edge.from != wall.to and wall.has(edge.from) {
    @note(edge, heading_from_wall(area, wall, edge.to))
  }
}

// Where a step toward the target lands, from the middle of one of the area's edges.
fn heading_from_wall(area: Outline, wall: Edge, target: Point) -> Place {
  claim result == step_from_wall(area, wall, target)

  side = wall.side(target)
  if side == 0 { :border } else if (side < 0) == area.is_clockwise { :inside } else { :outside }
}

// Where a step toward the target lands, from one of the area's corners.
fn heading_from_corner(area: Outline, corner: Size, target: Point) -> Place {
  claim corner < area.edge_count and result == step_from_corner(area, corner, target)

  (arriving, leaving) = (area.edge_before(corner), area.edge(corner))
  if aims_at(leaving, target) or aims_at(arriving.reversed(), target) { return :border }

  within_arriving = heading_from_wall(area, arriving, target) is :inside
  within_leaving = heading_from_wall(area, leaving, target) is :inside
  is_convex = heading_from_wall(area, arriving, leaving.to) is :inside
  is_inside = if is_convex {
    within_arriving and within_leaving
  } else {
    within_arriving or within_leaving
  }

  if is_inside { :inside } else { :outside }
}

// Whether the target is on the edge, or straight on past its end.
fn aims_at(edge: Edge, target: Point) -> Bool {
  edge.has(target) or Edge { from: edge.from, to: target }.has(edge.to)
}
