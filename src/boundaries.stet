// Checks the areas' outlines against themselves and each other.
import parallel
import ./atlas { Atlas }
import ./district { Area }
import ./seams
import ./tangles { Tangle, first_tangle }
import ./relation { Relation, relate }

pub data Pair { first: Size, second: Size, relation: Relation }

pub data Boundaries {
  tangles: List<(Size, Tangle)>,  // In order of area.
  pairs: List<Pair>,              // In order.
}

// Lists every two untangled areas that overlap, and the neighbors of those that they're wanted for.
pub fn check(areas: [Area], index: Atlas, wants_neighbors: [Bool]) -> Boundaries {
  proved require index.is_of(areas)

  knots = find_tangles(areas)
  is_tangled = knots.map(knot => knot is not none)
  var tangled = List<(Size, Tangle)>()
  for area, knot in knots {
    if knot is some(tangle) { tangled.push((area, tangle)) }
  }

  search = Search {
    areas,
    index,
    is_tangled,
    wants_neighbors,
    is_suspect: seams.suspects(areas, index, is_tangled),
  }

  var pairs = parallel.map(index.neighborhoods(), group => search.pairs_from(group)).flatten()
  parallel.sort_by_int(edit pairs, pair => pair.first * areas.size + pair.second)
  Boundaries { tangles: tangled, pairs }
}

fn find_tangles(areas: [Area]) -> List<Tangle?> {
  claim result.size == areas.size
  claim every area, knot in result {
    (knot is not none) == tangles.is_tangled(areas[area].outline.edges)
  }

  parallel.filled_by(areas.size, area => {
    if areas.get(area + 1) is some(next) { next.outline.prefetch() }
    first_tangle(areas[area].outline)
  })
}

type Search {
  areas: [Area],
  index: read Atlas,
  is_tangled: [Bool],
  wants_neighbors: [Bool],
  is_suspect: List<Bool>,
}
  claim @is_tangled.size == @areas.size
  claim every area, is_knotted in @is_tangled {
    is_knotted == tangles.is_tangled(@areas[area].outline.edges)
  }

fn Search.asks_about(self, area: Size, other: Size) -> Bool {
  @wants_neighbors[area] or (@is_suspect[area] and @is_suspect[other])
}

// Relates each area to those that it asks about. If two ask about each other, the first does it.
simd fn Search.pairs_from(self, group: [Size]) -> List<Pair> {
  var pairs = List<Pair>(), near = List<Size>()
  for area in group {
    if @is_tangled[area] or not (@wants_neighbors[area] or @is_suspect[area]) { continue }
    shape = @areas[area].outline
    @index.find_near(shape.bounds, edit near)
    near.retain(other => other != area and not @is_tangled[other])
    for other in near { @areas.prefetch(other) }
    for other in near {
      if @asks_about(area, other) { @areas[other].outline.prefetch() }
    }

    sewn_to = if @wants_neighbors[area] { seams.partners(shape, @areas, near) } else { none }
    for other in near {
      if not @asks_about(area, other) or (other < area and @asks_about(other, area)) { continue }
      (first, second) = (min(area, other), max(area, other))
      found: Relation = if sewn_to is some(partners) and not @is_suspect[other] {
        if partners.has(other) { :neighbors } else { :apart }
      } else {
        relate(@areas[first].outline, @areas[second].outline)
      }

      pair = Pair { first, second, relation: found }
      if @lists(pair) { pairs.push(pair) }
    }
  }

  pairs
}

fn Search.lists(self, pair: Pair) -> Bool {
  match pair.relation {
    :apart => false
    :neighbors => @wants_neighbors[pair.first] or @wants_neighbors[pair.second]
    :crossing(_) | :first_inside | :second_inside | :same_ground => true
  }
}
