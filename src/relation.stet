// Decides how two areas lie against each other.
//
// The points where two outlines meet cut each of them into stretches, and every stretch is wholly
// inside the other area, outside it, or on its border. So it's enough to see which way an outline
// heads as it leaves each such point. That takes only signs, and never a crossing's coordinates.
import ./geometry { Edge, Point }
import ./lanes { take_first, width }
import ./outline { Outline, Place }

pub type Relation =
  | apart           // They have nothing in common, or only single points.
  | neighbors       // They share a length of border, and no ground.
  | crossing(Edge)  // They overlap in part. This is the first's earliest edge to enter the second.
  | first_inside
  | second_inside
  | same_ground

// Neither outline may be tangled.
pub fn relate(first: Outline, second: Outline) -> Relation {
  route = follow(first, second)
  if not route.goes_outside {
    return if route.entry is none { :same_ground } else { :first_inside }
  }

  if route.entry is some(edge) { return :crossing(edge) }

  // The first outline stays out of the second area, so it goes around all of it or none of it.
  if first.bounds.contains(second.bounds) and not follow(second, first).goes_outside {
    return :second_inside
  }

  if route.follows_border { :neighbors } else { :apart }
}

// Where one outline goes, as seen from another area.
type Route {
  entry: Edge? = none,  // The first edge that was seen to go inside.
  goes_outside: Bool = false,
  follows_border: Bool = false,
}

fn Route.note(edit self, edge: Edge, place: Place) {
  match place {
    :inside => if @entry is none { @entry = edge }
    :outside => @goes_outside = true
    :border => @follows_border = true
  }
}

// Whether the areas cross, wherever else the outline goes.
fn Route.is_settled(self) -> Bool { @goes_outside and @entry is not none }

simd fn follow(path: Outline, area: Outline) -> Route {
  var route = Route {}, next = 0
  for block in path.blocks_meeting(area.bounds) {
    if (block + 1) * width <= next or route.is_settled() { continue }
    edges = path.block(block)
    var near: u16 = 0
    for other in area.blocks_meeting(path.box(block)) { near |= edges.near(area.box(other)) }
    while near != 0 {
      index = block * width + take_first(edit near)
      if index >= next { next = route.note_edge(path, index, area) }
    }
  }

  // If the outlines never meet, any corner stands for the whole path.
  if route == Route {} { route.note(path.edge(0), area.locate(path.corner(0))) }
  route
}

// Notes where an edge goes, and returns the number of the next one that could go anywhere else. An
// edge that both outlines have can only follow the border, so a run of those is passed over.
simd fn Route.note_edge(edit self, path: Outline, index: Size, area: Outline) -> Size {
  edge = path.edge(index)
  var run = 1
  for block in area.blocks_meeting(edge.bounds()) {
    var hits = area.edges_meeting(block, edge)
    while hits != 0 {
      met = block * width + take_first(edit hits)
      @note_meeting(edge, area, met)
      wall = area.edge(met)
      if wall == edge { run = path.run_along(index, area, met) }
      if wall == edge.reversed() { run = path.run_against(index, area, met) }
    }
  }

  index + run
}

// Notes where an edge heads after it meets the area's edge number `met`. A point where either of
// them ends is left to the edge that starts there.
fn Route.note_meeting(edit self, edge: Edge, area: Outline, met: Size) {
  wall = area.edge(met)
  if edge.crosses(wall) {
    @note(edge, :inside)
    @note(edge, :outside)
  }

  if wall.from != edge.to and edge.has(wall.from) {
    @note(edge, heading_from_corner(area, met, edge.to))
  }

  // If the two run against each other, this holds as well as the case above.
  if edge.from != wall.from and edge.from != wall.to and wall.has(edge.from) {
    @note(edge, heading_from_wall(area, wall, edge.to))
  }
}

// Where a step toward the target lands, from the middle of one of the area's edges.
fn heading_from_wall(area: Outline, wall: Edge, target: Point) -> Place {
  side = wall.side(target)
  if side == 0 { :border } else if (side < 0) == area.is_clockwise { :inside } else { :outside }
}

// Where a step toward the target lands, from one of the area's corners.
fn heading_from_corner(area: Outline, corner: Size, target: Point) -> Place {
  (arriving, leaving) = (area.edge_before(corner), area.edge(corner))
  if aims_at(leaving, target) or aims_at(arriving.reversed(), target) { return :border }

  within_arriving = heading_from_wall(area, arriving, target) is :inside
  within_leaving = heading_from_wall(area, leaving, target) is :inside
  is_convex = heading_from_wall(area, arriving, leaving.to) is :inside
  is_inside = if is_convex {
    within_arriving and within_leaving
  } else {
    within_arriving or within_leaving
  }

  if is_inside { :inside } else { :outside }
}

// Whether the target is on the edge, or straight on past its end.
fn aims_at(edge: Edge, target: Point) -> Bool {
  edge.has(target) or Edge { from: edge.from, to: target }.has(edge.to)
}
