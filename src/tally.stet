// Works out which areas claim each building.
part proofs/tally, proofs/totals

import masks { clear_first_set_bit, first_set_bit }
import parallel
import ./atlas { Atlas }
import ./bit_counts { bits_below }
import ./claimants {
  Sighting, are_claimants, are_sightings, claims, is_any_claimant, is_counted_once, place_of,
}
import ./district { Area }
import ./geometry { Point }
import ./slot_set { SlotSet }
import ./strips { Strip, Strips, span }
import ./survey { Span, first_slots, locate_all, locates, place_in, end_of_spans }
import ./outline

// A building that no area claims, or that several do.
pub data Miscount { building: Size, at: Point, claimants: List<Size> }

// Whether the building stands there, and those are its claimants, of which there isn't just one.
pub spec fn Miscount.is_true_of(self, areas: [Area], points: [Point]) -> Bool {
  points.get(@building) == @at and are_claimants(@claimants, areas, @at) and @claimants.size != 1
}

// Whether each area has the number of buildings that it claims.
pub spec fn are_workloads(workloads: [Size], areas: [Area], points: [Point]) -> Bool {
  workloads.size == areas.size and every area, workload in workloads {
    workload == points.count(point => claims(areas, area, point))
  }
}

pub data Tally {
  workloads: List<Size>,           // How many buildings each area claims.
  miscounts: List<Miscount> = [],  // In the buildings' order.
}

pub fn count(areas: [Area], index: Atlas, buildings: Strips) -> Tally {
  proved require index.is_of(areas)
  claim are_workloads(result.workloads, areas, buildings.points)
  claim every miscount in result.miscounts { miscount.is_true_of(areas, buildings.points) }

  // Every building is counted once or listed, and none is listed twice.
  claim every building, point in buildings.points {
    is_counted_once(areas, point) or result.miscounts.any(miscount => miscount.building == building)
  }

  claim every at in 1..result.miscounts.size {
    result.miscounts[at - 1].building < result.miscounts[at].building
  }

  parts = parallel.filled_by(buildings.count, number => count_part(areas, index, buildings, number))
  var total = Tally { workloads: List.filled(areas.size, 0) }
  proof nothing_is_counted(total, areas, buildings)
  for number, part in take parts {
    invariant total.is_right(areas, buildings, number)

    spec (before, added) = (total, part)
    total.add(part)
    proof adds_a_strip(before, added, total, areas, buildings, number)
  }

  proof all_are_counted(total, areas, buildings)
  total.miscounts.sort_by_int(miscount => miscount.building)
  prove total.miscounts.all_distinct(miscount => miscount.building)
  total
}

fn Tally.add(edit self, take part: StripTally) {
  claim @workloads.size == old @workloads.size
    and @miscounts == old @miscounts + (old part).miscounts
  claim every area, workload in @workloads {
    workload == (old @workloads)[area] + credited((old part).claims, area)
  }

  for (area, claimed) in part.claims { @workloads[area] += claimed }

  @miscounts.append(take part.miscounts)
}

fn count_part(areas: [Area], index: Atlas, buildings: Strips, number: Size) -> StripTally {
  proved require index.is_of(areas)
  claim result.is_part(areas, buildings, number)

  strip = buildings.collect(number) else return StripTally {}

  tally = count_strip(areas, index, strip)
  proof a_strip_is_a_part(tally, areas, strip, number)
  tally
}

// For each building, an area that claims it, if any does.
pub fn find_claimants(areas: [Area], index: Atlas, buildings: Strips) -> List<Size?> {
  proved require index.is_of(areas)
  claim result.size == buildings.points.size
  claim every building, point in buildings.points {
    is_any_claimant(result[building], areas, point)
  }

  parts =
    parallel.filled_by(buildings.count, number => claimants_in(areas, index, buildings, number))
  var found = List.filled<Size?>(buildings.size(), none)
  for number, part in parts {
    for at, (building, area) in part {
      invariant found.size == buildings.points.size and every other, point in buildings.points {
        if buildings.strip_numbers[other] < number or part[..at].any(done => done.0 == other) {
          is_any_claimant(found[other], areas, point)
        }
      }

      found[building] = area
    }
  }

  found
}

// The same, for one strip. The first area that covers a building always claims it.
simd fn claimants_in(
  areas: [Area],
  index: Atlas,
  buildings: Strips,
  number: Size,
) -> List<(Size, Size?)> {
  proved require index.is_of(areas)
  claim every found in result {
    buildings.points.get(found.0) is some(point) and is_any_claimant(found.1, areas, point)
  }

  claim every building, its_strip in buildings.strip_numbers {
    its_strip != number or result.any(found => found.0 == building)
  }

  strip = buildings.collect(number) else return []

  sight = Sight(areas, index, strip)
  var firsts = List.filled<Size?>(strip.size, none)
  for position, area in sight.near {
    invariant firsts.size == strip.size and every slot, first in firsts {
      if first is some(other) { covers(areas, other, strip, slot) }
    }

    invariant every slot, first in firsts {
      every done in sight.near[..position] {
        if covers(areas, done, strip, slot) { first is some(other) and other <= done }
      }
    }

    spans = sight.spans[sight.starts[position]..sight.starts[position + 1]]
    keep_first(spans, areas, area, strip, edit firsts)
  }

  prove every slot, first in firsts { is_any_claimant(first, areas, strip.points[slot]) }
  List.filled_by(strip.size, slot => (strip.building(slot), firsts[slot]))
}

// Gives an area each slot that it covers, unless an earlier area has it.
inline fn keep_first(spans: [Span], areas: [Area], area: Size, strip: Strip, edit firsts: [Size?]) {
  proved require area < areas.size and locates(spans, areas[area].outline, strip)
  proved require firsts.size == strip.size
  claim has_kept_first(old firsts, firsts, areas, area, strip, strip.size)

  for at, found in spans {
    invariant has_kept_first(old firsts, firsts, areas, area, strip, end_of_spans(spans, at))

    var left = found.covered()
    spec var next: Int = found.start
    while left != 0 {
      invariant found.start <= next <= found.start + span
        and has_kept_first(old firsts, firsts, areas, area, strip, next)
      invariant every slot in found.start..found.start + span {
        has_bit(left, slot - found.start) == (slot >= next and covers(areas, area, strip, slot))
      }

      slot = found.start + first_set_bit(left)
      firsts[slot] = min(area, firsts[slot] else area)
      left = clear_first_set_bit(left)
      spec next = slot + 1
    }
  }
}

// An area may be listed several times, each with some of its buildings.
type StripTally { claims: List<(Size, Size)> = [], miscounts: List<Miscount> = [] }

// Nearly every building is seen by just one area, and those are counted a span at a time.
simd fn count_strip(areas: [Area], index: Atlas, strip: Strip) -> StripTally {
  proved require index.is_of(areas)
  claim result.is_right(areas, strip, range_list(0, strip.size).map(_ => true))

  sight = Sight(areas, index, strip)
  (seen, seen_again) = take sight.mark(areas, strip)
  var (tally, entries) = take sight.count_seen_once(areas, strip, seen, seen_again)
  entries.sort_by_int(((slot, _)) => slot)
  prove has_all_sightings(entries, areas, strip, seen_again)
  tally.count_seen_again(areas, strip, seen, seen_again, entries)
  tally.count_unseen(areas, strip, seen)
  tally
}

// What the areas that are near a strip see of it. Each has a run of the spans.
type Sight { near: List<Size>, spans: List<Span>, starts: List<Size> }

inline fn Sight.new(areas: [Area], index: Atlas, strip: Strip) -> Sight {
  proved require index.is_of(areas)
  claim result.is_of(areas, strip)

  var near = List<Size>()
  index.find_near(strip.bounds, edit near)
  prove every area in 0..areas.size {
    every slot in 0..strip.size { near.has(area) or not covers(areas, area, strip, slot) }
  } by {
    outline.beyond_the_bounds(areas[area].outline, strip.points[slot])
  }

  var spans = List<Span>(), starts: List<Size> = [0]
  for position, area in near {
    invariant starts.size == position + 1 and starts[position] == spans.size
    invariant every done in 0..position {
      is_run(spans, starts[done], starts[done + 1], areas, near[done], strip)
    }

    if near.get(position + 3) is some(later) { areas.prefetch(later) }
    if near.get(position + 1) is some(next) { areas[next].outline.prefetch() }
    locate_all(areas[area].outline, strip, edit spans)

    starts.push(spans.size)
  }

  Sight { near, spans, starts }
}

// Returns the slots that some area covers, and those that several do.
inline fn Sight.mark(self, areas: [Area], strip: Strip) -> (SlotSet, SlotSet) {
  proved require @is_of(areas, strip)
  claim every slot in 0..strip.size { is_marked(result.0, result.1, areas, strip, slot) }

  var seen = SlotSet(strip.size), seen_again = SlotSet(strip.size)
  for position, area in @near {
    invariant every slot in 0..strip.size {
      (if seen_again.has(slot) { seen.has(slot) })
        and (if seen.has(slot) {
          any other in 0..areas.size { covers(areas, other, strip, slot) }
        })
    }

    invariant every slot in 0..strip.size {
      every done in 0..position {
        if covers(areas, @near[done], strip, slot) { seen.has(slot) }
      }
    }

    invariant every slot in 0..strip.size {
      every done in 0..position {
        every earlier in 0..done {
          if covers(areas, @near[done], strip, slot)
              and covers(areas, @near[earlier], strip, slot) {
            seen_again.has(slot)
          }
        }
      }
    }

    mark_area(
      @spans[@starts[position]..@starts[position + 1]],
      areas,
      area,
      strip,
      edit seen,
      edit seen_again,
    )
  }

  (seen, seen_again)
}

inline fn mark_area(
  spans: [Span],
  areas: [Area],
  area: Size,
  strip: Strip,
  edit seen: SlotSet,
  edit seen_again: SlotSet,
) {
  proved require area < areas.size and locates(spans, areas[area].outline, strip)
  claim every slot in 0..strip.size {
    seen.has(slot) == ((old seen).has(slot) or covers(areas, area, strip, slot))
      and seen_again.has(slot)
        == ((old seen_again).has(slot)
          or ((old seen).has(slot) and covers(areas, area, strip, slot)))
  }

  for at, found in spans {
    invariant every slot in 0..strip.size {
      seen.has(slot)
          == ((old seen).has(slot)
            or (slot < end_of_spans(spans, at) and covers(areas, area, strip, slot)))
        and seen_again.has(slot)
          == ((old seen_again).has(slot)
            or (slot < end_of_spans(spans, at)
              and (old seen).has(slot)
              and covers(areas, area, strip, slot)))
    }

    proof a_span_covers(spans, at, areas, area, strip)
    covered = found.covered()
    again = seen.span_at(found.start) & covered

    seen_again.add(found.start, again)
    seen.add(found.start, covered)
  }
}

// A slot that several areas cover, as seen from one of them.
type SlotSighting = (Size, Sighting)

// Counts the buildings that just one area covers, and lists each area's sightings of the others.
inline fn Sight.count_seen_once(
  self,
  areas: [Area],
  strip: Strip,
  seen: SlotSet,
  seen_again: SlotSet,
) -> (StripTally, List<SlotSighting>) {
  proved require @is_of(areas, strip)
    and every slot in 0..strip.size { is_marked(seen, seen_again, areas, strip, slot) }
  claim result.0.is_right(areas, strip, counted_slots(strip, seen, seen_again, 0))
  claim has_all_sightings(result.1, areas, strip, seen_again)

  var tally = StripTally {}, entries = List<SlotSighting>()
  for position, area in @near {
    invariant every other in 0..areas.size {
      credited(tally.claims, other)
        == if @near[..position].has(other) {
          held_alone(areas, other, strip, seen_again, strip.size)
        } else {
          0
        }
    }

    invariant are_true(entries, areas, strip, seen_again)
      and every entry in entries { @near[..position].has(entry.1.area) }
    invariant every done in 0..position {
      has_sightings(entries, areas, @near[done], strip, seen_again, strip.size)
    }

    claimed = count_area(
      @spans[@starts[position]..@starts[position + 1]],
      areas,
      area,
      strip,
      seen_again,
      edit entries,
    )
    if claimed > 0 { tally.claims.push((area, claimed)) }
  }

  prove every area in 0..areas.size {
    credited(tally.claims, area) == held_alone(areas, area, strip, seen_again, strip.size)
  } by {
    if not @near.has(area) { holds_none(areas, area, strip, seen_again, 0, strip.size) }
  }

  proof seen_once_are_counted(tally, areas, strip, seen, seen_again)
  (tally, entries)
}

inline fn count_area(
  spans: [Span],
  areas: [Area],
  area: Size,
  strip: Strip,
  seen_again: SlotSet,
  edit entries: List<SlotSighting>,
) -> Int {
  proved require area < areas.size and locates(spans, areas[area].outline, strip)
  proved require are_true(entries, areas, strip, seen_again)
    and every entry in entries { entry.1.area != area }
  claim result == held_alone(areas, area, strip, seen_again, strip.size)
  claim adds_sightings(old entries, entries, areas, area, strip, seen_again, strip.size)

  var claimed = 0
  for at, found in spans {
    invariant claimed == held_alone(areas, area, strip, seen_again, end_of_spans(spans, at))
    invariant adds_sightings(
      old entries,
      entries,
      areas,
      area,
      strip,
      seen_again,
      end_of_spans(spans, at),
    )

    proof a_span_covers(spans, at, areas, area, strip)
    var shared = found.covered() & seen_again.span_at(found.start)
    alone = found.covered() ^ shared
    prove every slot in found.start..found.start + span {
      has_bit(shared, slot - found.start)
          == (covers(areas, area, strip, slot) and seen_again.has(slot))
        and has_bit(alone, slot - found.start)
          == (covers(areas, area, strip, slot) and not seen_again.has(slot))
    }

    proof holds_none(areas, area, strip, seen_again, end_of_spans(spans, at), found.start)
    proof holds_a_span(areas, area, strip, seen_again, found.start, alone)
    claimed += alone.count_ones()
    spec var next: Int = found.start
    while shared != 0 {
      invariant found.start <= next <= found.start + span
        and adds_sightings(old entries, entries, areas, area, strip, seen_again, next)
      invariant every slot in found.start..found.start + span {
        has_bit(shared, slot - found.start)
          == (slot >= next and covers(areas, area, strip, slot) and seen_again.has(slot))
      }

      lane = first_set_bit(shared)
      entry: SlotSighting = (found.start + lane, Sighting { area, place: found.place(lane) })
      proof adds_a_sighting(old entries, entries, areas, strip, seen_again, next, entry)
      entries.push(entry)
      shared = clear_first_set_bit(shared)
      spec next = found.start + lane + 1
    }
  }

  proof holds_none(
    areas,
    area,
    strip,
    seen_again,
    min(end_of_spans(spans, spans.size), strip.size),
    max(end_of_spans(spans, spans.size), strip.size),
  )
  claimed
}

inline fn StripTally.count_seen_again(
  edit self,
  areas: [Area],
  strip: Strip,
  seen: SlotSet,
  seen_again: SlotSet,
  entries: [SlotSighting],
) {
  proved require every slot in 0..strip.size { is_marked(seen, seen_again, areas, strip, slot) }
  proved require has_all_sightings(entries, areas, strip, seen_again) and are_in_order(entries)
  proved require @is_right(areas, strip, counted_slots(strip, seen, seen_again, 0))
  claim @is_right(areas, strip, seen_or_before(strip, seen, 0))

  proof no_slot_is_passed(entries, 0, 0, areas, strip, seen, seen_again)
  var start = 0
  while start < entries.size {
    invariant @is_right(
      areas,
      strip,
      counted_slots(strip, seen, seen_again, slot_at(entries, start, strip)),
    )

    slot = entries[start].0
    end = start
      + (entries[start..].find_where(((other, _)) => other != slot) else entries.size - start)
    proof a_run_is_one_slot(entries, start, end, areas, strip, seen, seen_again)
    @count_slot(
      areas,
      strip,
      slot,
      entries[start..end].map(((_, sighting)) => sighting),
      proof_only(counted_slots(strip, seen, seen_again, slot)),
    )
    start = end
  }
}

inline fn StripTally.count_unseen(edit self, areas: [Area], strip: Strip, seen: SlotSet) {
  proved require every slot in 0..strip.size {
    seen.has(slot) or every area in 0..areas.size { not covers(areas, area, strip, slot) }
  }

  proved require @is_right(areas, strip, seen_or_before(strip, seen, 0))
  claim @is_right(areas, strip, range_list(0, strip.size).map(_ => true))

  var start = 0
  while start < strip.size {
    invariant start >= 0
      and start % span == 0
      and @is_right(areas, strip, seen_or_before(strip, seen, start))

    var missing = ~seen.span_at(start) & first_slots(strip.size - start)
    spec var next = start
    while missing != 0 {
      invariant start <= next <= start + span
        and @is_right(areas, strip, seen_or_before(strip, seen, next))
      invariant every slot in start..start + span {
        has_bit(missing, slot - start) == (next <= slot < strip.size and not seen.has(slot))
      }

      slot = start + first_set_bit(missing)
      prove seen_or_before(strip, seen, next).with_item_at(slot, true)
        == seen_or_before(strip, seen, slot + 1)
      @count_slot(areas, strip, slot, [], proof_only(seen_or_before(strip, seen, next)))
      missing = clear_first_set_bit(missing)
      spec next = slot + 1
    }

    start += span
  }
}

fn StripTally.count_slot(
  edit self,
  areas: [Area],
  strip: Strip,
  slot: Size,
  take sightings: List<Sighting>,
  is_done: ProofOnly<List<Bool>>,
) {
  proved require slot < strip.size and are_sightings(sightings, areas, strip.points[slot])
  proved require is_done.size == strip.size
    and not is_done[slot]
    and @is_right(areas, strip, is_done)
  claim @is_right(areas, strip, is_done.with_item_at(slot, true))

  at = strip.point(slot)
  listed = claimants.of(sightings, proof_only(areas), proof_only(at))
  for position, area in listed {
    invariant every other in 0..areas.size {
      credited(@claims, other) == credited(old @claims, other) + Int(listed[..position].has(other))
    }

    @claims.push((area, 1))
  }

  if listed.size != 1 {
    @miscounts.push(Miscount { building: strip.building(slot), at, claimants: listed })
  }

  proof counts_a_slot(old self, self, areas, strip, is_done, slot)
}
