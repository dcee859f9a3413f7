// Works out which areas claim each building.
import cores
import masks { clear_first_set_bit, first_set_bit }
import ./atlas { Atlas }
import ./district { Area }
import ./geometry { Point }
import ./outline { Place }
import ./strips { Strip, Strips, span }
import ./survey { Span, SpanStart, first_slots, locate_all }

// A building that no area claims, or that several do.
pub data Miscount { building: Size, at: Point, claimants: List<Size> }

pub data Tally {
  workloads: List<Size>,           // How many buildings each area claims.
  miscounts: List<Miscount> = [],  // In the buildings' order.
}

// Where a building stands, as seen from one area.
data Sighting { area: Size, place: Place }

// Leaves just the areas that claim the building: all that it's inside, and the first of those
// whose border it's on.
fn keep_claimants(edit sightings: List<Sighting>) {
  // A building on a border is neither lost nor counted twice, however many areas meet there.
  claim sightings.count(seen => seen.place is :border)
    == Int((old sightings).any(seen => seen.place is :border))
  claim every seen in old sightings {
    if seen.place is :inside { sightings.has(seen) }
  }

  claim every kept in sightings { (old sightings).has(kept) and kept.place is not :outside }

  keeper = first_on_border(sightings)
  sightings.retain(seen => seen.place is :inside)
  if keeper is some(seen) { sightings.push(seen) }
}

fn first_on_border(sightings: [Sighting]) -> Sighting? {
  claim if result is some(first) { first.place is :border and sightings.has(first) }
  claim every seen in sightings {
    if seen.place is :border { result is some(first) and first.area <= seen.area }
  }

  sightings.filter(seen => seen.place is :border).min_by(seen => seen.area)
}

pub fn count(areas: [Area], index: Atlas, buildings: Strips) -> Tally {
  var total = cores.fold(
    List.filled_by(buildings.count, number => number),
    :any_order,
    Tally { workloads: List.filled(areas.size, 0) },
    number => {
      strip = buildings.collect(number) else return StripTally {}
      count_strip(areas, index, strip)
    },
    (edit so_far, take part) => {
      for (area, claimed) in part.claims { so_far.workloads[area] += claimed }
      so_far.miscounts.append(take part.miscounts)
    },
  )

  total.miscounts.sort_by_int(miscount => miscount.building)
  total
}

// An area may be listed several times, each with some of its buildings.
type StripTally { claims: List<(Size, Size)> = [], miscounts: List<Miscount> = [] }

// Nearly every building is seen by just one area, and those are counted a span at a time.
simd fn count_strip(areas: [Area], index: Atlas, strip: Strip) -> StripTally {
  var near = List<Size>()
  index.find_near(strip.bounds, edit near)

  var spans = List<Span>(), ends = List<Size>()
  for position, area in near {
    if near.get(position + 3) is some(later) { areas.prefetch(later) }
    if near.get(position + 1) is some(next) { areas[next].outline.prefetch() }
    locate_all(areas[area].outline, strip, edit spans)
    ends.push(spans.size)
  }

  var seen = SlotSet(strip), disputed = SlotSet(strip)
  for found in spans {
    disputed.add(found.start, seen.span_at(found.start) & found.covered())
    seen.add(found.start, found.covered())
  }

  var tally = StripTally {}, disputes = List<(Size, Sighting)>(), start = 0
  for position, area in near {
    var claimed = 0
    for found in spans[start..ends[position]] {
      var shared = found.covered() & disputed.span_at(found.start)
      claimed += (found.covered() ^ shared).count_ones()
      while shared != 0 {
        lane = first_set_bit(shared)
        disputes.push((found.start + lane, Sighting { area, place: found.place(lane) }))
        shared = clear_first_set_bit(shared)
      }
    }

    if claimed > 0 { tally.claims.push((area, claimed)) }
    start = ends[position]
  }

  disputes.sort_by_int(((slot, _)) => slot)
  for dispute in disputes.chunks_by(((slot, _)) => slot) {
    tally.settle(strip, dispute[0].0, dispute.map(((_, sighting)) => sighting))
  }

  seen.each_missing(strip.size, slot => tally.settle(strip, slot, []))
  tally
}

fn StripTally.settle(edit self, strip: Strip, slot: Size, take sightings: List<Sighting>) {
  keep_claimants(edit sightings)
  for seen in sightings { @claims.push((seen.area, 1)) }
  if sightings.size != 1 {
    claimants: List<Size> = sightings.map(seen => seen.area).sorted()
    @miscounts.push(Miscount { building: strip.building(slot), at: strip.point(slot), claimants })
  }
}

// A bit for each slot of a strip.
type SlotSet { bits: List<u8> }

fn SlotSet.new(strip: Strip) -> SlotSet {
  SlotSet { bits: List.filled((strip.size + span) / 8, 0) }
}

inline fn SlotSet.span_at(self, start: SpanStart) -> u64 { @bits.load_le64(start / 8) }

inline fn SlotSet.add(edit self, start: SpanStart, slots: u64) {
  @bits.store_le64(start / 8, @span_at(start) | slots)
}

fn SlotSet.each_missing(self, end: Size, visit: fn(Size)) {
  for start in 0..end by span {
    var missing = ~@span_at(start) & first_slots(end - start)
    while missing != 0 {
      visit(start + first_set_bit(missing))
      missing = clear_first_set_bit(missing)
    }
  }
}
