// What each stage of the seam shortcut has established.
part of seams

spec fn are_marked(numbers: [Size], marks: [Bool]) -> Bool {
  every number in numbers { marks.get(number) == true }
}

// Whether the list has every area that this one's outline casts doubt on, which may include itself.
spec fn casts_doubt(areas: [Area], is_tangled: [Bool], area: Int, found: [Size]) -> Bool {
  if not (0 <= area < areas.size and is_tangled.size == areas.size) { return false }
  if is_tangled[area] { return true }
  (found.has(area) or has_ground_to_itself(areas, is_tangled, area))
    and every other in 0..areas.size {
      if is_other_untangled(is_tangled, area, other) {
        found.has(other) or is_clear_of(areas, is_tangled, other, area)
      }
    }
}

// Whether a seam is true of an outline's first so many edges.
spec fn Seam.covers(self, shape: Outline, count: Int, areas: [Area], near: [Size]) -> Bool {
  every index in 0..min(count, shape.edges.size) {
    (@loose is some(box) and box.surrounds(shape.edges[index].bounds()))
      or is_sewn(shape, shape.edges[index], areas, near)
  }
}

spec fn is_lone_corner(
  shape: Outline,
  corner: Int,
  partner: Int,
  areas: [Area],
  near: [Size],
) -> Bool {
  0 <= partner < areas.size
    and is_mid_seam(shape, corner, areas[partner].outline)
    and every other in near {
      other == partner
        or (other < areas.size
          and place_among(areas[other].outline.edges, shape.edges[corner].from) is :outside)
    }
}

spec fn has_lone_corner(shape: Outline, areas: [Area], near: [Size]) -> Bool {
  any partner in near {
    any corner in 0..shape.edges.size { is_lone_corner(shape, corner, partner, areas, near) }
  }
}

proof fn a_seam_clears(areas: [Area], is_tangled: [Bool], area: Int, near: [Size], seam: Seam) {
  require are_near(areas, is_tangled, area, near)

  spec shape = areas[area].outline

  require seam.covers(shape, shape.edge_count, areas, near)

  claim if has_lone_corner(shape, areas, near) { has_ground_to_itself(areas, is_tangled, area) }
  claim every other in 0..areas.size {
    if is_other_untangled(is_tangled, area, other) {
      is_clear_of(areas, is_tangled, other, area)
        or (near.has(other) and seam.loose is some(box) and areas[other].outline.bounds.meets(box))
    }
  }

  prove every other in 0..areas.size {
    every edge in shape.edges {
      if is_other_untangled(is_tangled, area, other) and not near.has(other) {
        place_among(areas[other].outline.edges, edge.from) is :outside
      }
    }
  } by {
    outline.beyond_the_bounds(areas[other].outline, edge.from)
  }
}
