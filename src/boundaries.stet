// Checks the areas' outlines against themselves and each other.
import parallel
import ./atlas { Atlas }
import ./district { Area }
import ./seams
import ./tangles { Tangle, first_tangle }
import ./relation { Relation, relate }

const job_count = 256

pub data Pair { first: Size, second: Size, relation: Relation }

pub data Boundaries {
  tangles: List<(Size, Tangle)>,  // In order of area.
  pairs: List<Pair>,              // In order.
}

// Lists every two untangled areas that overlap, and the neighbors of those that they're wanted for.
pub fn check(areas: [Area], index: Atlas, wants_neighbors: [Bool]) -> Boundaries {
  tangles = find_tangles(areas)
  var is_tangled = List.filled(areas.size, false)
  for (area, _) in tangles { is_tangled[area] = true }

  search = Search {
    areas,
    index,
    is_tangled,
    wants_neighbors,
    is_suspect: seams.suspects(areas, index, is_tangled),
  }

  var pairs = parallel.map(index.neighborhoods(), group => search.pairs_from(group)).flatten()
  parallel.sort_by_int(edit pairs, pair => pair.first * areas.size + pair.second)
  Boundaries { tangles, pairs }
}

fn find_tangles(areas: [Area]) -> List<(Size, Tangle)> {
  parallel.fold(
    areas.size,
    job_count,
    List<(Size, Tangle)>(),
    (edit found, area) => {
      if areas.get(area + 1) is some(next) { next.outline.prefetch() }
      if first_tangle(areas[area].outline) is some(tangle) { found.push((area, tangle)) }
    },
    (edit found, take later) => found.append(later),
  )
}

type Search {
  areas: [Area],
  index: read Atlas,
  is_tangled: [Bool],
  wants_neighbors: [Bool],
  is_suspect: List<Bool>,
}

fn Search.asks_about(self, area: Size, other: Size) -> Bool {
  @wants_neighbors[area] or (@is_suspect[area] and @is_suspect[other])
}

// Relates each area to those that it asks about. If two ask about each other, the first does it.
simd fn Search.pairs_from(self, group: [Int]) -> List<Pair> {
  var pairs = List<Pair>()
  for area in group {
    if @is_tangled[area] or not (@wants_neighbors[area] or @is_suspect[area]) { continue }
    @index.each_near(@areas[area].outline.bounds, other => {
      if @is_tangled[other] or not @asks_about(area, other) { return }
      if other <= area and @asks_about(other, area) { return }
      (first, second) = (min(area, other), max(area, other))
      found = relate(@areas[first].outline, @areas[second].outline)
      is_listed = match found {
        :apart => false
        :neighbors => @wants_neighbors[first] or @wants_neighbors[second]
        :crossing(_) | :first_inside | :second_inside | :same_ground => true
      }

      if is_listed { pairs.push(Pair { first, second, relation: found }) }
    })
  }

  pairs
}
