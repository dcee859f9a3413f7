// Decides which areas claim a building, given where it stands as seen from each.
import ./district { Area }
import ./geometry { Point }
import ./outline { Place, place_among }

pub spec fn place_of(areas: [Area], area: Int, point: Point) -> Place {
  if areas.get(area) is some(found) { place_among(found.outline.edges, point) } else { :outside }
}

// The rule: an area claims a building that's inside it, or that's on its border and no earlier
// one's.
pub spec fn claims(areas: [Area], area: Int, point: Point) -> Bool {
  place = place_of(areas, area, point)
  place is :inside
    or (place is :border
      and every earlier in 0..area { place_of(areas, earlier, point) is not :border })
}

pub spec fn is_counted_once(areas: [Area], point: Point) -> Bool {
  opaque
  any area in 0..areas.size {
    claims(areas, area, point)
      and every other in 0..areas.size { other == area or not claims(areas, other, point) }
  }
}

// A building that's on a border, and strictly inside no area, is neither missed nor counted twice,
// however many areas meet there.
pub proof fn a_border_has_one_keeper(areas: [Area], point: Point, area: Int) {
  require place_of(areas, area, point) is :border
  require every other in 0..areas.size { place_of(areas, other, point) is not :inside }
  decreases area

  claim is_counted_once(areas, point)

  if range_list(0, area).first_where(other => place_of(areas, other, point) is :border)
      is some(earlier) {
    a_border_has_one_keeper(areas, point, earlier)
  }
}

// Whether there's one true sighting from each area that the point isn't outside.
pub spec fn are_sightings(sightings: [Sighting], areas: [Area], point: Point) -> Bool {
  (every seen in sightings { seen.place == place_of(areas, seen.area, point) })
    and sightings.all_distinct(seen => seen.area)
    and every area in 0..areas.size {
      place_of(areas, area, point) is :outside or sightings.any(seen => seen.area == area)
    }
}

// Whether the list has just the areas that claim the point, once each.
pub spec fn are_claimants(listed: [Size], areas: [Area], point: Point) -> Bool {
  (every area in listed { claims(areas, area, point) })
    and listed.all_distinct(area => area)
    and every area in 0..areas.size {
      if claims(areas, area, point) { listed.any(other => other == area) }
    }
}

// Whether this is an area that claims the point, or is none because none does.
pub spec fn is_any_claimant(found: Size?, areas: [Area], point: Point) -> Bool {
  if found is some(area) { return claims(areas, area, point) }
  every area in 0..areas.size { not claims(areas, area, point) }
}

// Where a building stands, as seen from one area.
pub data Sighting { area: Size, place: Place }

// Leaves just the areas that claim the building: all that it's inside, and the first of those
// whose border it's on.
fn keep_claimants(edit sightings: List<Sighting>) {
  // A building on a border is neither lost nor counted twice, however many areas meet there.
  claim sightings.count(seen => seen.place is :border)
    == Int((old sightings).any(seen => seen.place is :border))
  claim every seen in old sightings {
    if seen.place is :inside { sightings.has(seen) }
  }

  claim every kept in sightings { (old sightings).has(kept) and kept.place is not :outside }
  claim every kept in sightings {
    every seen in old sightings {
      if kept.place is :border and seen.place is :border { kept.area <= seen.area }
    }
  }

  claim if (old sightings).all_distinct(seen => seen.area) {
    sightings.all_distinct(seen => seen.area)
  }

  keeper = first_on_border(sightings)
  sightings.retain(seen => seen.place is :inside)
  if keeper is some(seen) { sightings.push(seen) }
}

fn first_on_border(sightings: [Sighting]) -> Sighting? {
  claim if result is some(first) { first.place is :border and sightings.has(first) }
  claim every seen in sightings {
    if seen.place is :border { result is some(first) and first.area <= seen.area }
  }

  sightings.filter(seen => seen.place is :border).min_by(seen => seen.area)
}

// Lists the areas that claim the building at a point, in order.
pub fn of(
  take sightings: List<Sighting>,
  areas: ProofOnly<List<Area>>,
  point: ProofOnly<Point>,
) -> List<Size> {
  claim if are_sightings(old sightings, areas, point) {
    are_claimants(result, areas, point) and (result.size == 1) == is_counted_once(areas, point)
  }

  spec found = sightings
  keep_claimants(edit sightings)
  var listed: List<Size> = sightings.map(seen => seen.area)
  prove if are_sightings(found, areas, point) { are_claimants(listed, areas, point) } by {
    prove every area in 0..areas.size {
      if claims(areas, area, point) { sightings.any(seen => seen.area == area) }
    }
  }

  listed.sort()
  prove if are_sightings(found, areas, point) { are_claimants(listed, areas, point) }
  proof one_claimant(listed, areas, point)
  listed
}

pub proof fn one_claimant(listed: [Size], areas: [Area], point: Point) {
  claim if are_claimants(listed, areas, point) {
    (listed.size == 1) == is_counted_once(areas, point)
  } by {
    prove if listed.size > 1 { claims(areas, listed[1], point) and listed[0] != listed[1] }
  }
}
