// Rules out the edges that can't be the nearest to any home in a box, however far off they are.
//
// Take any place on any edge as a landmark. The points that are at least as near to some other
// place as to the landmark make up a half-plane, and if that has a home in it, it has a corner of
// the box. So an edge matters only if it comes as near to a corner as the landmark does.
import ./distance { Distance }
import ./geometry { Bounds, Edge, Gap, Point }

// Its radius is squared and rounded down, as are the distances that it's compared with. So it may
// meet an edge that's just outside it, but misses none.
pub data Circle { center: Point, gap: Gap }

pub fn Circle.meets(self, edge: Edge) -> Bool { Distance(@center.bounds(), edge).whole <= @gap }

// A circle around each corner of the box, through the landmark.
pub type Horizon = List<Circle>

// The landmark is the place on this edge that's nearest to the middle of the box.
pub fn of(box: Bounds, edge: Edge) -> Horizon {
  require edge.from != edge.to

  length = edge.along(edge.to)
  landmark = edge.along(box.middle()).clamp(0, length)
  box.corners().map(corner => {
    (ahead, aside) = (i128(edge.along(corner)) - landmark, i128(edge.side(corner)))
    Circle { center: corner, gap: Gap((ahead * ahead + aside * aside) / length) }
  })
}
