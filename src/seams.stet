// Clears most areas of overlapping anything, without comparing them with their neighbors.
//
// An edge is sewn if another area has the very same edge, and lies on its other side. Otherwise
// it's loose. The ground that the other areas cover can end inside an area only along a loose edge.
// So if none of theirs comes near it, they cover all of that area or none, and one point tells
// which.
part proofs/seams

import parallel
import ./atlas { Atlas }
import ./box_tree { BoxTree }
import ./district { Area }
import ./geometry { Bounds, Edge, Point }
import ./lanes { width }
import ./outline { Outline, place_among }
import ./relation { share_a_length }

// With more areas than this near an outline, trying each for every run of edges would be slow. Its
// edges are then taken to be loose, which only means that those areas are compared in full.
const most_tried = 100

// Whether the other outline has an edge of this one, and lies on its other side.
pub spec fn sews(other: Outline, shape: Outline, edge: Edge) -> Bool {
  other.edges.has(if other.is_clockwise == shape.is_clockwise { edge.reversed() } else { edge })
}

spec fn is_other_untangled(is_tangled: [Bool], area: Int, other: Int) -> Bool {
  0 <= other < is_tangled.size and other != area and not is_tangled[other]
}

// Whether no other area has a loose edge that comes near this one.
spec fn is_clear_of(areas: [Area], is_tangled: [Bool], area: Int, other: Int) -> Bool {
  opaque

  require 0 <= area < areas.size and 0 <= other < areas.size

  shape = areas[other].outline
  every edge in shape.edges {
    if edge.bounds().meets(areas[area].outline.bounds) {
      any partner in 0..areas.size {
        is_other_untangled(is_tangled, other, partner) and sews(areas[partner].outline, shape, edge)
      }
    }
  }
}

// Whether an outline is sewn to the partner on both sides of a corner.
spec fn is_mid_seam(shape: Outline, corner: Int, partner: Outline) -> Bool {
  0 < corner < shape.edges.size
    and sews(partner, shape, shape.edges[corner - 1])
    and sews(partner, shape, shape.edges[corner])
}

// Whether an area has such a corner that no third area touches.
spec fn has_ground_to_itself(areas: [Area], is_tangled: [Bool], area: Int) -> Bool {
  opaque

  require 0 <= area < areas.size

  shape = areas[area].outline
  any partner in 0..areas.size {
    any corner in 0..shape.edges.size {
      is_other_untangled(is_tangled, area, partner)
        and is_mid_seam(shape, corner, areas[partner].outline)
        and every other in 0..areas.size {
          if is_other_untangled(is_tangled, area, other) and other != partner {
            place_among(areas[other].outline.edges, shape.edges[corner].from) is :outside
          }
        }
    }
  }
}

// All that the argument at the top of this file needs, to conclude that an area overlaps no other.
pub spec fn is_cleared(areas: [Area], is_tangled: [Bool], area: Int) -> Bool {
  require 0 <= area < areas.size

  has_ground_to_itself(areas, is_tangled, area) and every other in 0..areas.size {
    if is_other_untangled(is_tangled, area, other) { is_clear_of(areas, is_tangled, area, other) }
  }
}

// Whether every edge of an area is sewn to a third one, and the other has been cleared. It can't
// then share any of the area's border, as it would overlap the area or that third one.
pub spec fn shuts_out(areas: [Area], is_tangled: [Bool], area: Int, other: Int) -> Bool {
  opaque

  require 0 <= area < areas.size and 0 <= other < areas.size

  shape = areas[area].outline
  is_cleared(areas, is_tangled, other) and every edge in shape.edges {
    any third in 0..areas.size {
      third != other
        and is_other_untangled(is_tangled, area, third)
        and sews(areas[third].outline, shape, edge)
    }
  }
}

// Returns whether each area might overlap another. Tangled areas are left out.
pub fn suspects(areas: [Area], index: Atlas, is_tangled: [Bool]) -> List<Bool> {
  proved require index.is_of(areas) and is_tangled.size == areas.size
  claim result.size == areas.size
  claim every area in 0..areas.size {
    result[area] or is_tangled[area] or is_cleared(areas, is_tangled, area)
  }

  groups = index.neighborhoods()
  doubts = parallel.map(groups, group => suspects_from(group, areas, index, is_tangled))
  prove every area in 0..areas.size {
    any at, group in groups {
      group.has(area) and casts_doubt(areas, is_tangled, area, doubts[at])
    }
  }

  var is_suspect = List.filled(areas.size, false)
  for at, found in doubts {
    invariant is_suspect.size == areas.size
      and every done in 0..at { are_marked(doubts[done], is_suspect) }

    for position, area in found {
      invariant is_suspect.size == areas.size
        and every done in 0..at { are_marked(doubts[done], is_suspect) }
      invariant are_marked(found[..position], is_suspect)

      is_suspect[area] = true
    }
  }

  prove every area in 0..areas.size {
    is_suspect[area] or is_tangled[area] or has_ground_to_itself(areas, is_tangled, area)
  }

  prove every area in 0..areas.size {
    every other in 0..areas.size {
      if is_other_untangled(is_tangled, area, other) and not is_tangled[area] {
        is_suspect[area] or is_clear_of(areas, is_tangled, area, other)
      }
    }
  }

  is_suspect
}

// Whether the list has only other untangled areas, including all whose boxes meet this one's.
pub spec fn are_near(areas: [Area], is_tangled: [Bool], area: Int, near: [Size]) -> Bool {
  0 <= area < areas.size
    and is_tangled.size == areas.size
    and (every other in near { is_other_untangled(is_tangled, area, other) })
    and every other in 0..areas.size {
      if is_other_untangled(is_tangled, area, other)
          and areas[other].outline.bounds.meets(areas[area].outline.bounds) {
        near.has(other)
      }
    }
}

// Takes the area itself out of a list, and those that are tangled.
pub inline fn keep_other_untangled(edit near: List<Size>, area: Size, is_tangled: [Bool]) {
  proved require every other in near { other < is_tangled.size }
  claim every other in near {
    is_other_untangled(is_tangled, area, other) and (old near).has(other)
  }

  claim every other in old near {
    if is_other_untangled(is_tangled, area, other) { near.has(other) }
  }

  near.retain(other => other != area and not is_tangled[other])
}

// Lists the areas that these ones' outlines cast doubt on.
simd fn suspects_from(
  group: [Size],
  areas: [Area],
  index: Atlas,
  is_tangled: [Bool],
) -> List<Size> {
  proved require index.is_of(areas) and is_tangled.size == areas.size
  claim every area in group { casts_doubt(areas, is_tangled, area, result) }

  var around = areas[group[0]].outline.bounds, local = List<Size>()
  for at, area in group {
    invariant every done in group[..at] {
      done < areas.size and around.surrounds(areas[done].outline.bounds)
    }

    around = around.union(areas[area].outline.bounds)
  }

  index.find_near(around, edit local)
  local_tree = BoxTree(local.map(area => areas[area].outline.bounds))
  for area in local.first_items(4 * group.size) { areas[area].outline.prefetch() }

  var found = List<Size>(), near = List<Size>()
  for area in group {
    if is_tangled[area] { continue }
    local_tree.find_meeting(areas[area].outline.bounds, edit near)
    spec positions = near
    atlas.look_up(edit near, local)
    prove every position, other in local {
      if areas[other].outline.bounds.meets(areas[area].outline.bounds) {
        positions.has(position) and near.has(other)
      }
    }

    prove every other in 0..areas.size {
      if not is_tangled[other] and areas[other].outline.bounds.meets(areas[area].outline.bounds) {
        near.has(other)
      }
    }

    keep_other_untangled(edit near, area, is_tangled)
    add_doubts(area, areas, near, proof_only(is_tangled), edit found)
  }

  found
}

inline fn add_doubts(
  area: Size,
  areas: [Area],
  near: [Size],
  is_tangled: ProofOnly<List<Bool>>,
  edit found: List<Size>,
) {
  proved require are_near(areas, is_tangled, area, near)
  claim every kept in old found { found.has(kept) }
  claim casts_doubt(areas, is_tangled, area, found)

  seam = trace_seam(areas[area].outline, areas, near)
  proof a_seam_clears(areas, is_tangled, area, near, seam)
  if not seam.has_ground_to_itself { found.push(area) }
  loose = seam.loose else return
  for at, other in near {
    invariant every done in near[..at] {
      if areas[done].outline.bounds.meets(loose) { found.has(done) }
    }

    if areas[other].outline.bounds.meets(loose) { found.push(other) }
  }
}

type Seam {
  loose: Bounds? = none,  // A box that has all of an outline's loose edges.
  has_ground_to_itself: Bool = false,
}

pub spec fn is_sewn(shape: Outline, edge: Edge, areas: [Area], near: [Size]) -> Bool {
  any partner in near {
    areas.get(partner) is some(other) and sews(other.outline, shape, edge)
  }
}

simd fn trace_seam(shape: Outline, areas: [Area], near: [Size]) -> Seam {
  claim result.covers(shape, shape.edge_count, areas, near)
  claim if result.has_ground_to_itself { has_lone_corner(shape, areas, near) }

  var seam = Seam {}, index = 0
  while index < shape.edge_count {
    (partner, run) = sewn_run(shape, index, areas, near) else {
      // More loose edges are likely to follow, so the rest of the block isn't tried.
      box = shape.box(index / width)
      seam.loose = box.union(seam.loose else box)
      index = (index / width + 1) * width
      continue
    }

    // Around a corner in the middle of a run, the partner covers just what this area doesn't.
    if run >= 2 and not seam.has_ground_to_itself {
      corner = shape.corner(index + run / 2)
      seam.has_ground_to_itself = is_outside_the_rest(corner, areas, near, partner)
    }

    index += run
  }

  seam
}

// Returns the areas that an outline is sewn to, or none if it has a loose edge. Any other area that
// shares some of its border must overlap it, or one of those.
pub simd fn partners(shape: Outline, areas: [Area], near: [Size]) -> List<Size>? {
  claim if result is some(found) {
    every edge in shape.edges { is_sewn(shape, edge, areas, found) }
  }

  claim if result is some(found) {
    every partner in found {
      near.has(partner)
        and partner < areas.size
        and share_a_length(shape, areas[partner].outline)
        and share_a_length(areas[partner].outline, shape)
    }
  }

  var found = List<Size>(), index = 0
  while index < shape.edge_count {
    (partner, run) = try sewn_run(shape, index, areas, near)
    proof relation.a_shared_edge_has_length(shape, areas[partner].outline, shape.edges[index])
    found.push(partner)
    index += run
  }

  found
}

inline fn is_outside_the_rest(point: Point, areas: [Area], near: [Size], partner: Size) -> Bool {
  claim if result {
    every other in near {
      other == partner
        or (other < areas.size and place_among(areas[other].outline.edges, point) is :outside)
    }
  }

  for other in near {
    if other != partner and not is_outside(point, areas[other].outline) { return false }
  }

  true
}

inline fn is_outside(point: Point, shape: Outline) -> Bool {
  claim result == (place_among(shape.edges, point) is :outside)

  proof if not shape.bounds.holds(point) { outline.beyond_the_bounds(shape, point) }
  not shape.bounds.meets(point.bounds()) or shape.locate(point) is :outside
}

// Returns an area that an edge is sewn to, and how many edges in a row are, from that one on.
inline fn sewn_run(shape: Outline, index: Size, areas: [Area], near: [Size]) -> (Size, Size)? {
  claim if result is some((partner, run)) {
    near.has(partner)
      and partner < areas.size
      and 1 <= run <= shape.edge_count - index
      and every sewn in index..index + run {
        sews(areas[partner].outline, shape, shape.edges[sewn])
      }
  }

  if near.size > most_tried { return none }

  edge = shape.edge(index)
  for partner in near {
    other = areas[partner].outline
    if not (other.bounds.meets(edge.from.bounds()) & other.bounds.meets(edge.to.bounds())) {
      continue
    }

    if other.is_clockwise == shape.is_clockwise {
      if other.find(edge.reversed()) is some(twin) {
        return (partner, shape.run_against(index, other, twin))
      }
    } else if other.find(edge) is some(twin) {
      return (partner, shape.run_along(index, other, twin))
    }
  }

  none
}
