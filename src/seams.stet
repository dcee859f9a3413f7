// Clears most areas of overlapping anything, without comparing them with their neighbors.
//
// An edge is sewn if another area has the very same edge, and lies on its other side. Otherwise
// it's loose. The ground that the other areas cover can end inside an area only along a loose edge.
// So if none of theirs comes near it, they cover all of that area or none, and one point tells
// which.
import parallel
import ./atlas { Atlas }
import ./box_tree { BoxTree }
import ./district { Area }
import ./geometry { Bounds, Point }
import ./lanes { width }
import ./outline { Outline }

// With more areas than this near an outline, trying each for every run of edges would be slow. Its
// edges are then taken to be loose, which only means that those areas are compared in full.
const most_tried = 100

// Returns whether each area might overlap another. Tangled areas are left out.
pub fn suspects(areas: [Area], index: Atlas, is_tangled: [Bool]) -> List<Bool> {
  var is_suspect = List.filled(areas.size, false)
  for found in parallel.map(
    index.neighborhoods(),
    group => suspects_from(group, areas, index, is_tangled),
  ) {
    for area in found { is_suspect[area] = true }
  }

  is_suspect
}

// Lists the areas that these ones' outlines cast doubt on.
simd fn suspects_from(
  group: [Size],
  areas: [Area],
  index: Atlas,
  is_tangled: [Bool],
) -> List<Size> {
  var around = areas[group[0]].outline.bounds, local = List<Size>()
  for area in group { around = around.union(areas[area].outline.bounds) }
  index.find_near(around, edit local)
  local.retain(area => not is_tangled[area])
  local_tree = BoxTree(local.map(area => areas[area].outline.bounds))
  for area in local.first_items(4 * group.size) { areas[area].outline.prefetch() }

  var found = List<Size>(), near = List<Size>()
  for area in group {
    if is_tangled[area] { continue }
    local_tree.find_meeting(areas[area].outline.bounds, edit near)
    for edit other in near { other = local[other] }
    near.retain(other => other != area)
    seam = trace_seam(areas[area].outline, areas, near)
    if not seam.has_ground_to_itself { found.push(area) }
    loose = seam.loose else continue
    for other in near {
      if areas[other].outline.bounds.meets(loose) { found.push(other) }
    }
  }

  found
}

type Seam {
  loose: Bounds? = none,  // A box that has all of an outline's loose edges.
  has_ground_to_itself: Bool = false,
}

simd fn trace_seam(shape: Outline, areas: [Area], near: [Size]) -> Seam {
  var seam = Seam {}, index = 0
  while index < shape.edge_count {
    (partner, run) = sewn_run(shape, index, areas, near) else {
      // More loose edges are likely to follow, so the rest of the block isn't tried.
      box = shape.box(index / width)
      seam.loose = box.union(seam.loose else box)
      index = (index / width + 1) * width
      continue
    }

    // Around a corner in the middle of a run, the partner covers just what this area doesn't.
    if run >= 2 and not seam.has_ground_to_itself {
      corner = shape.corner(index + run / 2)
      seam.has_ground_to_itself =
        near.all(other => other == partner or is_outside(corner, areas[other].outline))
    }

    index += run
  }

  seam
}

// Returns the areas that an outline is sewn to, or none if it has a loose edge. Any other area that
// shares some of its border must overlap it, or one of those.
pub simd fn partners(shape: Outline, areas: [Area], near: [Size]) -> List<Size>? {
  var found = List<Size>(), index = 0
  while index < shape.edge_count {
    (partner, run) = try sewn_run(shape, index, areas, near)
    found.push(partner)
    index += run
  }

  found
}

inline fn is_outside(point: Point, shape: Outline) -> Bool {
  not shape.bounds.meets(point.bounds()) or shape.locate(point) is :outside
}

// Returns an area that an edge is sewn to, and how many edges in a row are, from that one on.
inline fn sewn_run(shape: Outline, index: Size, areas: [Area], near: [Size]) -> (Size, Size)? {
  if near.size > most_tried { return none }

  edge = shape.edge(index)
  for partner in near {
    other = areas[partner].outline
    if not (other.bounds.meets(edge.from.bounds()) & other.bounds.meets(edge.to.bounds())) {
      continue
    }

    if other.is_clockwise == shape.is_clockwise {
      if other.find(edge.reversed()) is some(twin) {
        return (partner, shape.run_against(index, other, twin))
      }
    } else if other.find(edge) is some(twin) {
      return (partner, shape.run_along(index, other, twin))
    }
  }

  none
}
