// The plain geometric check that the program has to match. It tries every edge against every
// other, in 128 bits. It uses the program's data types, and must call none of its functions.
import ./boundaries { Boundaries, Pair }
import ./district { Area }
import ./geometry { Edge, Point }
import ./outline { Place }
import ./tangles { Tangle }
import ./relation { Relation }
import ./tally { Miscount, Tally }

// A point in half units, so that the middle of two grid points is exact.
data Spot { x: i128, y: i128 }

fn spot(point: Point) -> Spot { Spot { x: 2 * i128(point.x), y: 2 * i128(point.y) } }

fn edges(corners: [Point]) -> List<Edge> {
  List.filled_by(corners.size, i => Edge { from: corners[i], to: corners[(i + 1) % corners.size] })
}

// 1 if the edge passes the spot counterclockwise, -1 if clockwise, and 0 if they're in line.
fn turn(edge: Edge, at: Spot) -> i128 {
  (a, b) = (spot(edge.from), spot(edge.to))
  ((a.x - at.x) * (b.y - at.y) - (a.y - at.y) * (b.x - at.x)).sign()
}

fn is_on(edge: Edge, at: Spot) -> Bool {
  (a, b) = (spot(edge.from), spot(edge.to))
  turn(edge, at) == 0 and (a.x - at.x) * (b.x - at.x) + (a.y - at.y) * (b.y - at.y) <= 0
}

// Casts its ray north, where the program's goes east.
fn place_of(boundary: [Edge], at: Spot) -> Place {
  if boundary.any(edge => is_on(edge, at)) { return :border }
  above = boundary.count(edge => {
    (a, b) = (spot(edge.from), spot(edge.to))
    (a.x <= at.x < b.x and turn(edge, at) < 0) or (b.x <= at.x < a.x and turn(edge, at) > 0)
  })

  if above % 2 == 1 { :inside } else { :outside }
}

pub fn locate(corners: [Point], point: Point) -> Place { place_of(edges(corners), spot(point)) }

// Whether the edges cross like an X, away from their ends.
fn cross(a: Edge, b: Edge) -> Bool {
  turn(a, spot(b.from)) * turn(a, spot(b.to)) < 0
    and turn(b, spot(a.from)) * turn(b, spot(a.to)) < 0
}

// How many different ends of the two edges lie on both.
fn common_ends(a: Edge, b: Edge) -> Int {
  Set.of(
    [a.from, a.to, b.from, b.to].filter(end => is_on(a, spot(end)) and is_on(b, spot(end)))
  ).size
}

pub fn tangle(corners: [Point]) -> Tangle? {
  boundary = edges(corners)
  for i, first in boundary {
    for j in i + 1..boundary.size {
      second = boundary[j]
      allowed = if j - i == 1 or j - i == boundary.size - 1 { 1 } else { 0 }
      if cross(first, second) or common_ends(first, second) > allowed {
        return Tangle { first, second }
      }
    }
  }

  none
}

// A part of an edge that's all in one place, as seen from another area.
data Piece { edge: Edge, place: Place, starts_on_border: Bool }

// Cuts each edge of the path at the boundary's corners, and locates the middle of each piece.
fn pieces(path: [Edge], boundary: [Edge]) -> List<Piece> {
  var found = List<Piece>()
  for edge in path {
    if boundary.any(wall => cross(edge, wall)) {
      found.push(Piece { edge, place: :inside, starts_on_border: true })
      found.push(Piece { edge, place: :outside, starts_on_border: true })
      continue
    }

    var cuts = boundary.map(wall => wall.from).filter(corner => is_on(edge, spot(corner)))
    cuts.extend([edge.from, edge.to])
    cuts.sort_by(cut => (Int(cut.x) - edge.from.x).abs() + (Int(cut.y) - edge.from.y).abs())
    cuts.dedup()
    for i in 1..cuts.size {
      (start, end) = (spot(cuts[i - 1]), spot(cuts[i]))
      place = place_of(boundary, Spot { x: (start.x + end.x) / 2, y: (start.y + end.y) / 2 })
      found.push(Piece { edge, place, starts_on_border: place_of(boundary, start) is :border })
    }
  }

  found
}

pub fn relate(first: [Point], second: [Point]) -> Relation {
  ours = pieces(edges(first), edges(second))
  first_is_covered = ours.all(piece => piece.place is not :outside)
  second_is_covered = pieces(edges(second), edges(first)).all(piece => piece.place is not :outside)
  if first_is_covered and second_is_covered { return :same_ground }
  if first_is_covered { return :first_inside }
  if second_is_covered { return :second_inside }
  if ours.first_where(piece => piece.place is :inside and piece.starts_on_border) is some(entry) {
    return :crossing(entry.edge)
  }

  if ours.any(piece => piece.place is :border) { :neighbors } else { :apart }
}

pub fn check_boundaries(areas: [Area], wants_neighbors: [Bool]) -> Boundaries {
  tangles = areas.map(area => tangle(area.outline.corners()))
  var pairs = List<Pair>()
  for first in 0..areas.size {
    for second in first + 1..areas.size {
      if tangles[first] is not none or tangles[second] is not none { continue }
      found = relate(areas[first].outline.corners(), areas[second].outline.corners())
      if found is :neighbors and not (wants_neighbors[first] or wants_neighbors[second]) {
        continue
      }

      if found is not :apart { pairs.push(Pair { first, second, relation: found }) }
    }
  }

  var tangled = List<(Size, Tangle)>()
  for area, found in tangles {
    if found is some(knot) { tangled.push((area, knot)) }
  }

  Boundaries { tangles: tangled, pairs }
}

pub fn count(areas: [Area], buildings: [Point]) -> Tally {
  var total = Tally { workloads: List.filled(areas.size, 0) }
  for number, building in buildings {
    places = areas.map(area => locate(area.outline.corners(), building))
    var claimants = List<Size>()
    for area, place in places {
      if place is :inside or places.find(:border) == area { claimants.push(area) }
    }

    for area in claimants { total.workloads[area] += 1 }
    if claimants.size != 1 {
      total.miscounts.push(Miscount { building: number, at: building, claimants })
    }
  }

  total
}
