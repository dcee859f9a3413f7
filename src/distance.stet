// Straight-line distances, which compare exactly.
part proofs/distance

import ./geometry { Bounds, Edge, Gap, Point, max_gap }

// The square of a distance is `whole + part / parts`. Comparing two plain fractions would take 190
// bits, where this takes 126.
pub type Distance { pub readonly whole: Gap, part: Gap = 0, parts: Gap = 1 } where part < parts

// The square, as one fraction over `parts`.
spec fn Distance.numerator(self) -> Int { @whole * @parts + @part }

// No two points on the grid are farther apart.
pub fn Distance.farthest() -> Distance { Distance { whole: max_gap } }

// From the nearest point of a box, which may be a single point, to the nearest point of an edge.
pub fn Distance.new(box: Bounds, edge: Edge) -> Distance {
  corners = box.corners()
  if corners[0].bounds() == box { return from_point(corners[0], edge) }

  is_split = corners.any(at => edge.side(at) <= 0) and corners.any(at => edge.side(at) >= 0)
  if is_split and box.meets(edge.bounds()) { return Distance { whole: 0 } }

  // They're apart, so the shortest way starts at a corner of one or an end of the other.
  var least = Distance { whole: min(box.gap_to(edge.from.bounds()), box.gap_to(edge.to.bounds())) }
  for corner in corners { least = least.lesser(from_point(corner, edge)) }

  least
}

fn from_point(point: Point, edge: Edge) -> Distance {
  claim result.is_between(point, edge)
  claim never panics

  (along, length) = (edge.along(point), edge.along(edge.to))
  if along <= 0 {
    return Distance { whole: point.bounds().gap_to(edge.from.bounds()) }
  }

  if along >= length {
    return Distance { whole: point.bounds().gap_to(edge.to.bounds()) }
  }

  across = i128(edge.side(point)) * edge.side(point)
  whole = across / length
  proof the_foot_is_nearer_than_the_start(across, along, length, square_to(point, edge, 0, 1))
  Distance { whole: Gap(whole), part: Gap(across - whole * length), parts: length }
}

pub fn Distance.is_less(self, other: Distance) -> Bool {
  claim result == (@numerator() * other.parts < other.numerator() * @parts)
  claim never panics

  if @whole != other.whole { return @whole < other.whole }
  i128(@part) * other.parts < i128(other.part) * @parts
}

pub fn Distance.lesser(self, other: Distance) -> Distance {
  if other.is_less(self) { other } else { self }
}

pub fn Distance.is_within(self, reach: Int) -> Bool {
  claim result == (@numerator() <= reach * reach * @parts)
  claim never panics

  @whole + Int(@part > 0) <= i128(reach) * reach
}
