// Checks the areas' outlines against themselves and each other.
import parallel
import ./atlas { Atlas }
import ./district { Area }
import ./tangles { Tangle, first_tangle }
import ./relation { Relation, relate }

pub data Pair { first: Size, second: Size, relation: Relation }

pub data Boundaries {
  tangles: List<Tangle?>,  // One for each area.
  pairs: List<Pair>,       // Every two untangled areas that aren't apart, in order.
}

pub fn check(areas: [Area], index: Atlas) -> Boundaries {
  tangles = parallel.map(areas, area => first_tangle(area.outline))
  pairs = parallel.filled_by(areas.size, first => pairs_from(first, areas, index, tangles))
  Boundaries { tangles, pairs: pairs.flatten() }
}

// Relates an area to those that come after it.
simd fn pairs_from(first: Size, areas: [Area], index: Atlas, tangles: [Tangle?]) -> List<Pair> {
  if tangles[first] is not none { return [] }

  var pairs = List<Pair>()
  index.each_near(areas[first].outline.bounds, second => {
    if second <= first or tangles[second] is not none { return }
    found = relate(areas[first].outline, areas[second].outline)
    if found is not :apart { pairs.push(Pair { first, second, relation: found }) }
  })

  pairs.sort_by(pair => pair.second)
  pairs
}
