// Works out which areas claim each building.
import cores
import masks { clear_first_set_bit, first_set_bit }
import ./atlas { Atlas }
import ./claimants { Sighting }
import ./district { Area }
import ./geometry { Point }
import ./slot_set { SlotSet }
import ./strips { Strip, Strips, span }
import ./survey { Span, first_slots, locate_all }

// A building that no area claims, or that several do.
pub data Miscount { building: Size, at: Point, claimants: List<Size> }

pub data Tally {
  workloads: List<Size>,           // How many buildings each area claims.
  miscounts: List<Miscount> = [],  // In the buildings' order.
}

pub fn count(areas: [Area], index: Atlas, buildings: Strips) -> Tally {
  var total = cores.fold(
    List.filled_by(buildings.count, number => number),
    :any_order,
    Tally { workloads: List.filled(areas.size, 0) },
    number => {
      strip = buildings.collect(number) else return StripTally {}
      count_strip(areas, index, strip)
    },
    (edit so_far, take part) => {
      for (area, claimed) in part.claims { so_far.workloads[area] += claimed }
      so_far.miscounts.append(take part.miscounts)
    },
  )

  total.miscounts.sort_by_int(miscount => miscount.building)
  total
}

// An area may be listed several times, each with some of its buildings.
type StripTally { claims: List<(Size, Size)> = [], miscounts: List<Miscount> = [] }

// Nearly every building is seen by just one area, and those are counted a span at a time.
simd fn count_strip(areas: [Area], index: Atlas, strip: Strip) -> StripTally {
  var near = List<Size>()
  index.find_near(strip.bounds, edit near)

  var spans = List<Span>(), ends = List<Size>()
  for position, area in near {
    if near.get(position + 3) is some(later) { areas.prefetch(later) }
    if near.get(position + 1) is some(next) { areas[next].outline.prefetch() }
    locate_all(areas[area].outline, strip, edit spans)
    ends.push(spans.size)
  }

  var seen = SlotSet(strip.size), disputed = SlotSet(strip.size)
  for found in spans {
    disputed.add(found.start, seen.span_at(found.start) & found.covered())
    seen.add(found.start, found.covered())
  }

  var tally = StripTally {}, disputes = List<(Size, Sighting)>(), start = 0
  for position, area in near {
    var claimed = 0
    for found in spans[start..ends[position]] {
      var shared = found.covered() & disputed.span_at(found.start)
      claimed += (found.covered() ^ shared).count_ones()
      while shared != 0 {
        lane = first_set_bit(shared)
        disputes.push((found.start + lane, Sighting { area, place: found.place(lane) }))
        shared = clear_first_set_bit(shared)
      }
    }

    if claimed > 0 { tally.claims.push((area, claimed)) }
    start = ends[position]
  }

  disputes.sort_by_int(((slot, _)) => slot)
  for dispute in disputes.chunks_by(((slot, _)) => slot) {
    tally.settle(areas, strip, dispute[0].0, dispute.map(((_, sighting)) => sighting))
  }

  for first in 0..strip.size by span {
    var missing = ~seen.span_at(first) & first_slots(strip.size - first)
    while missing != 0 {
      tally.settle(areas, strip, first + first_set_bit(missing), [])
      missing = clear_first_set_bit(missing)
    }
  }

  tally
}

fn StripTally.settle(
  edit self,
  areas: [Area],
  strip: Strip,
  slot: Size,
  take sightings: List<Sighting>,
) {
  at = strip.point(slot)
  listed = claimants.of(sightings, proof_only(areas), proof_only(at))
  for area in listed { @claims.push((area, 1)) }
  if listed.size != 1 {
    @miscounts.push(Miscount { building: strip.building(slot), at, claimants: listed })
  }
}
