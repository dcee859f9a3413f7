// Checks the areas' outlines against themselves and each other.
import parallel
import ./atlas { Atlas }
import ./district { Area }
import ./seams
import ./tangles { Tangle, first_tangle }
import ./relation { Relation, overlap, relate, share_a_length }

pub data Pair { first: Size, second: Size, relation: Relation }

pub data Boundaries {
  tangles: List<(Size, Tangle)>,  // In order of area.
  pairs: List<Pair>,              // In order.
}

pub spec fn tangled_among(areas: [Area]) -> List<Bool> {
  areas.map(area => tangles.is_tangled(area.outline.edges))
}

// Whether two untangled areas share a length of border, or overlap, as the pair says that they do.
pub spec fn Pair.is_true_of(self, areas: [Area]) -> Bool {
  if not (@first < @second < areas.size) { return false }
  (first, second) = (areas[@first].outline, areas[@second].outline)
  not tangles.is_tangled(first.edges)
    and not tangles.is_tangled(second.edges)
    and if @relation is :neighbors {
      share_a_length(first, second)
    } else {
      @relation.is_overlap_of(first, second)
    }
}

spec fn lists_overlap(pairs: [Pair], first: Int, second: Int) -> Bool {
  any pair in pairs {
    pair.first == first and pair.second == second and pair.relation is not :neighbors
  }
}

spec fn is_compared(areas: [Area], is_tangled: [Bool], area: Int) -> Bool {
  0 <= area < min(areas.size, is_tangled.size)
    and not is_tangled[area]
    and not seams.is_cleared(areas, is_tangled, area)
}

// Whether an area is listed just when it's tangled.
pub spec fn are_the_tangles(listed: [(Size, Tangle)], areas: [Area]) -> Bool {
  every area, is_knotted in tangled_among(areas) {
    is_knotted == listed.any(found => found.0 == area)
  }
}

// An overlap may be left out only if one of its areas is tangled, or the seam shortcut clears it.
pub spec fn has_every_overlap(pairs: [Pair], areas: [Area]) -> Bool {
  every second in 0..areas.size {
    every first in 0..second {
      if is_compared(areas, tangled_among(areas), first)
          and is_compared(areas, tangled_among(areas), second)
          and overlap(areas[first].outline, areas[second].outline) {
        lists_overlap(pairs, first, second)
      }
    }
  }
}

// Whether two untangled areas share a length of border, and no ground. This leaves out any two that
// the seam shortcut takes to be apart, which the argument at `shuts_out` says never share one.
pub spec fn are_neighbors(areas: [Area], a: Int, b: Int) -> Bool {
  opaque

  (first, second, is_tangled) = (min(a, b), max(a, b), tangled_among(areas))
  0 <= first < second < areas.size
    and not is_tangled[first]
    and not is_tangled[second]
    and share_a_length(areas[first].outline, areas[second].outline)
    and not overlap(areas[first].outline, areas[second].outline)
    and not seams.shuts_out(areas, is_tangled, first, second)
    and not seams.shuts_out(areas, is_tangled, second, first)
}

pub spec fn lists_neighbors(pairs: [Pair], a: Int, b: Int) -> Bool {
  any pair in pairs {
    pair.relation is :neighbors
      and ((pair.first == a and pair.second == b) or (pair.first == b and pair.second == a))
  }
}

// Whether the tangles and the overlaps are just those of these areas, and every pair is true.
pub spec fn Boundaries.is_true_of(self, areas: [Area]) -> Bool {
  opaque
  (every pair in @pairs { pair.is_true_of(areas) })
    and are_the_tangles(@tangles, areas)
    and has_every_overlap(@pairs, areas)
}

// Lists every two untangled areas that overlap, and the neighbors of those that they're wanted for.
pub fn check(areas: [Area], index: Atlas, wants_neighbors: [Bool]) -> Boundaries {
  proved require index.is_of(areas) and wants_neighbors.size == areas.size
  claim every pair in result.pairs { pair.is_true_of(areas) }
  claim are_the_tangles(result.tangles, areas) and has_every_overlap(result.pairs, areas)
  claim every area, is_wanted in wants_neighbors {
    every other in 0..areas.size {
      if (is_wanted or wants_neighbors[other]) and are_neighbors(areas, area, other) {
        lists_neighbors(result.pairs, area, other)
      }
    }
  }

  knots = find_tangles(areas)
  is_tangled = knots.map(knot => knot is not none)
  var tangled = List<(Size, Tangle)>()
  for area, knot in knots {
    if knot is some(tangle) { tangled.push((area, tangle)) }
  }

  pairing = Pairing {
    areas,
    index,
    is_tangled,
    wants_neighbors,
    is_suspect: seams.suspects(areas, index, is_tangled),
  }

  groups = index.neighborhoods()
  lists = parallel.map(groups, group => pairing.pairs_from(group))
  prove every area in 0..areas.size {
    any at, group in groups { group.has(area) and pairing.has_listed(area, lists[at]) }
  }

  var pairs = lists.flatten()
  prove every list in lists {
    every pair in list { pairs.has(pair) }
  }

  prove every area in 0..areas.size { pairing.has_listed(area, pairs) }
  spec unsorted = pairs
  parallel.sort_by_int(edit pairs, pair => pair.first * areas.size + pair.second)
  prove every area in 0..areas.size { pairing.has_listed(area, pairs) } by {
    stays_listed(pairing, area, unsorted, pairs)
  }

  prove every area, is_wanted in wants_neighbors {
    every other in 0..areas.size {
      if (is_wanted or wants_neighbors[other]) and are_neighbors(areas, area, other) {
        lists_neighbors(pairs, area, other)
      }
    }
  } by {
    prove are_neighbors(areas, other, area) and other != area

    // Whichever of the two is wanted, it falls to one of them to list the pair.
    prove pairing.has_to_join(area, other) or pairing.has_to_join(other, area)
  }

  Boundaries { tangles: tangled, pairs }
}

fn find_tangles(areas: [Area]) -> List<Tangle?> {
  claim result.size == areas.size
  claim every area, knot in result {
    (knot is not none) == tangles.is_tangled(areas[area].outline.edges)
  }

  parallel.filled_by(areas.size, area => {
    if areas.get(area + 1) is some(next) { next.outline.prefetch() }
    first_tangle(areas[area].outline)
  })
}

// What it takes to decide which areas to compare with each other.
type Pairing {
  areas: [Area],
  index: read Atlas,
  is_tangled: [Bool],
  wants_neighbors: [Bool],
  is_suspect: List<Bool>,
}
  claim @is_tangled.size == @areas.size and @is_suspect.size == @areas.size and @index.is_of(@areas)
  claim every area, is_knotted in @is_tangled {
    is_knotted == tangles.is_tangled(@areas[area].outline.edges)
  }
  claim @wants_neighbors.size == @areas.size and @is_tangled == tangled_among(@areas)
  claim every area in 0..@areas.size {
    @is_suspect[area] or @is_tangled[area] or seams.is_cleared(@areas, @is_tangled, area)
  }

fn Pairing.asks_about(self, area: Size, other: Size) -> Bool {
  @wants_neighbors[area] or (@is_suspect[area] and @is_suspect[other])
}

// Whether two areas are untangled suspects that overlap.
spec fn Pairing.has_to_list(self, first: Int, second: Int) -> Bool {
  0 <= first < second < @areas.size
    and not @is_tangled[first]
    and not @is_tangled[second]
    and @is_suspect[first]
    and @is_suspect[second]
    and overlap(@areas[first].outline, @areas[second].outline)
}

// Whether two areas are neighbors that are wanted, and it falls to this one to list them.
spec fn Pairing.has_to_join(self, area: Int, other: Int) -> Bool {
  0 <= min(area, other)
    and max(area, other) < @areas.size
    and (@wants_neighbors[area] or @wants_neighbors[other])
    and @asks_about(area, other)
    and not (other < area and @asks_about(other, area))
    and are_neighbors(@areas, area, other)
}

spec fn Pairing.has_dealt_with(self, area: Int, other: Int, pairs: [Pair]) -> Bool {
  (if @has_to_list(area, other) { lists_overlap(pairs, area, other) })
    and (if @has_to_join(area, other) { lists_neighbors(pairs, area, other) })
}

spec fn Pairing.has_listed(self, area: Int, pairs: [Pair]) -> Bool {
  every other in 0..@areas.size { @has_dealt_with(area, other, pairs) }
}

proof fn stays_listed(pairing: Pairing, area: Int, was: [Pair], now: [Pair]) {
  require pairing.has_listed(area, was) and every pair in was { now.has(pair) }

  claim pairing.has_listed(area, now)
}

simd fn Pairing.pairs_from(self, group: [Size]) -> List<Pair> {
  claim every pair in result { pair.is_true_of(@areas) }
  claim every area in group { @has_listed(area, result) }

  var pairs = List<Pair>(), near = List<Size>()
  for area in group {
    if @is_tangled[area] or not (@wants_neighbors[area] or @is_suspect[area]) { continue }
    @index.find_near(@areas[area].outline.bounds, edit near)
    seams.keep_other_untangled(edit near, area, @is_tangled)
    @add_pairs(area, near, edit pairs)
  }

  pairs
}

// Relates an area to those that it asks about. If two ask about each other, the first does it.
inline fn Pairing.add_pairs(self, area: Size, near: [Size], edit pairs: List<Pair>) {
  proved require seams.are_near(@areas, @is_tangled, area, near) and not @is_tangled[area]
  proved require every pair in pairs { pair.is_true_of(@areas) }
  claim every pair in pairs { pair.is_true_of(@areas) }
  claim every pair in old pairs { pairs.has(pair) }
  claim @has_listed(area, pairs)

  for other in near { @areas.prefetch(other) }
  for other in near {
    if @asks_about(area, other) { @areas[other].outline.prefetch() }
  }

  sewn_to = if @wants_neighbors[area] {
    seams.partners(@areas[area].outline, @areas, near)
  } else {
    none
  }

  for at, other in near {
    invariant every done in near[..at] { @has_dealt_with(area, done, pairs) }

    if not @asks_about(area, other) or (other < area and @asks_about(other, area)) { continue }
    (first, second) = (min(area, other), max(area, other))
    found: Relation = if sewn_to is some(partners) and not @is_suspect[other] {
      if partners.has(other) { :neighbors } else { :apart }
    } else {
      relate(@areas[first].outline, @areas[second].outline)
    }

    prove if sewn_to is some(partners) and not @is_suspect[other] and not partners.has(other) {
      seams.shuts_out(@areas, @is_tangled, area, other)
    }

    prove if are_neighbors(@areas, area, other) { found is :neighbors }
    pair = Pair { first, second, relation: found }
    if @lists(pair) { pairs.push(pair) }
  }

  prove every other in 0..@areas.size {
    if @has_to_list(area, other) { near.has(other) }
  } by {
    if not @areas[area].outline.bounds.meets(@areas[other].outline.bounds) {
      relation.far_areas_do_not_overlap(@areas[area].outline, @areas[other].outline)
    }
  }

  prove every other in 0..@areas.size {
    if are_neighbors(@areas, area, other) { near.has(other) }
  } by {
    if not @areas[area].outline.bounds.meets(@areas[other].outline.bounds) {
      relation.far_areas_share_no_length(
        @areas[min(area, other)].outline,
        @areas[max(area, other)].outline,
      )
    }
  }
}

fn Pairing.lists(self, pair: Pair) -> Bool {
  match pair.relation {
    :apart => false
    :neighbors => @wants_neighbors[pair.first] or @wants_neighbors[pair.second]
    :crossing(_) | :first_inside | :second_inside | :same_ground => true
  }
}
