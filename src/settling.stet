// Chooses an area for a building that's claimed twice or never.
import ./atlas { Atlas }
import ./box_tree { BoxTree }
import ./distance { Distance }
import ./district { Area }
import ./geometry { Point }
import ./tally { Miscount }
import ./tangles { Tangle }

// How far from an area a missed home may be.
pub type Reach = Int where it >= 0

pub type Settler {
  areas: [Area],
  reach: Reach?,
  is_tangled: List<Bool>,
  tangled_boxes: BoxTree,
  untangled_boxes: BoxTree,
  untangled: List<Size>,  // The area that each of those boxes belongs to.
}

pub fn Settler.new(areas: [Area], index: Atlas, knots: [(Size, Tangle)], reach: Reach?) -> Settler {
  from areas

  var is_tangled = List.filled(areas.size, false)
  for (area, _) in knots { is_tangled[area] = true }

  order = index.neighborhoods().flat_map(group => group)
  untangled = order.filter(area => not is_tangled[area])
  tangled = order.filter(area => is_tangled[area])
  Settler {
    areas,
    reach,
    is_tangled,
    tangled_boxes: BoxTree(tangled.map(area => areas[area].outline.bounds)),
    untangled_boxes: BoxTree(untangled.map(area => areas[area].outline.bounds)),
    untangled,
  }
}

// Returns none if the building is to be left. Ties go to the first area, whose name sorts first.
pub fn Settler.area_for(self, miscount: Miscount, workloads: [Size]) -> Size? {
  claim if result is some(area) {
    miscount.claimants.is_empty() or miscount.claimants.has(area)
  }

  if miscount.claimants.is_empty() {
    return if @is_by_a_tangle(miscount.at) { none } else { @nearest_in_reach(miscount.at) }
  }

  miscount.claimants.filter(area => not @is_tangled[area]).min_by(area => (workloads[area], area))
}

simd fn Settler.is_by_a_tangle(self, at: Point) -> Bool {
  var found = List<Size>()
  @tangled_boxes.find_meeting(at.bounds(), edit found)
  not found.is_empty()
}

fn Settler.nearest_in_reach(self, at: Point) -> Size? {
  var nearest: Size? = none, least = Distance.farthest()
  @untangled_boxes.visit_nearest(at.bounds(), position => {
    area = @untangled[position]
    found = @areas[area].outline.distance_from(at.bounds())
    wins_a_tie = if nearest is some(other) { area < other } else { true }
    if found.is_less(least) or (wins_a_tie and not least.is_less(found)) {
      (nearest, least) = (area, found)
    }

    least.whole
  })

  if @reach is some(reach) and not least.is_within(reach) { none } else { nearest }
}
