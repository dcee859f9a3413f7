// Why each of a strip's buildings is counted for just the areas that claim it.
part of tally

spec fn covers(areas: [Area], area: Int, strip: Strip, slot: Int) -> Bool {
  strip.points.get(slot) is some(point) and place_of(areas, area, point) is not :outside
}

spec fn credited(counts: [(Size, Size)], area: Int) -> Int {
  counts.sum(((its, count)) => if its == area { count } else { 0 })
}

// How many of the first so many points are done, and claimed by the area.
spec fn claimed_among(areas: [Area], area: Int, points: [Point], is_done: [Bool], end: Int) -> Int {
  if end <= 0 { return 0 }
  claimed_among(areas, area, points, is_done, end - 1) + Int(
    is_done.get(end - 1) == true
      and points.get(end - 1) is some(point)
      and claims(areas, area, point)
  )
}

// Whether the tally has just what the plain check finds, for the slots that are done.
spec fn StripTally.is_right(self, areas: [Area], strip: Strip, is_done: [Bool]) -> Bool {
  opaque
  is_done.size == strip.size
    and (every area in 0..areas.size {
      credited(@claims, area) == claimed_among(areas, area, strip.points, is_done, strip.size)
    })
    and (every miscount in @miscounts {
      miscount.is_true_of(areas, strip.source.points) and any slot in 0..strip.size {
        is_done[slot] and strip.buildings[slot] == miscount.building
      }
    })
    and @miscounts.all_distinct(miscount => miscount.building)
    and every slot in 0..strip.size {
      if is_done[slot] and not is_counted_once(areas, strip.points[slot]) {
        @miscounts.any(miscount => miscount.building == strip.buildings[slot])
      }
    }
}

proof fn claims_one_more(
  areas: [Area],
  area: Int,
  points: [Point],
  is_done: [Bool],
  slot: Int,
  end: Int,
) {
  require 0 <= slot < points.size and is_done.size == points.size and not is_done[slot]

  claim claimed_among(areas, area, points, is_done.with_item_at(slot, true), end)
    == claimed_among(areas, area, points, is_done, end)
      + Int(slot < end and claims(areas, area, points[slot]))

  if end > 0 { claims_one_more(areas, area, points, is_done, slot, end - 1) }
}

proof fn counts_a_slot(
  was: StripTally,
  now: StripTally,
  areas: [Area],
  strip: Strip,
  is_done: [Bool],
  slot: Int,
) {
  require 0 <= slot < strip.size
    and is_done.size == strip.size
    and not is_done[slot]
    and was.is_right(areas, strip, is_done)
  require every area in 0..areas.size {
    credited(now.claims, area)
      == credited(was.claims, area) + Int(claims(areas, area, strip.points[slot]))
  }

  require if is_counted_once(areas, strip.points[slot]) {
    now.miscounts == was.miscounts
  } else {
    now.miscounts.last() is some(last)
      and now.miscounts == was.miscounts + [last]
      and last.building == strip.buildings[slot]
      and last.is_true_of(areas, strip.source.points)
  }

  claim now.is_right(areas, strip, is_done.with_item_at(slot, true))

  prove every area in 0..areas.size {
    credited(now.claims, area)
      == claimed_among(areas, area, strip.points, is_done.with_item_at(slot, true), strip.size)
  } by {
    claims_one_more(areas, area, strip.points, is_done, slot, strip.size)
  }
}

spec fn is_run(
  spans: [Span],
  start: Int,
  end: Int,
  areas: [Area],
  area: Int,
  strip: Strip,
) -> Bool {
  0 <= start <= end <= spans.size
    and 0 <= area < areas.size
    and locates(spans[start..end], areas[area].outline, strip)
}

spec fn Sight.is_of(self, areas: [Area], strip: Strip) -> Bool {
  @starts.size == @near.size + 1
    and atlas.is_distinct(@near)
    and (every position, area in @near {
      is_run(@spans, @starts[position], @starts[position + 1], areas, area, strip)
    })
    and every area in 0..areas.size {
      every slot in 0..strip.size { @near.has(area) or not covers(areas, area, strip, slot) }
    }
}

proof fn a_span_covers(spans: [Span], at: Int, areas: [Area], area: Int, strip: Strip) {
  require 0 <= at < spans.size
    and 0 <= area < areas.size
    and locates(spans, areas[area].outline, strip)

  spec start = spans[at].start
  claim 0 <= end_of_spans(spans, at) <= start
    and every slot in end_of_spans(spans, at)..start { not covers(areas, area, strip, slot) }
  claim every slot in start..start + span {
    (spans[at].place_at(slot - start) is not :outside) == covers(areas, area, strip, slot)
  }

  claim every slot in start..min(start + span, strip.size) {
    spans[at].place_at(slot - start) == place_of(areas, area, strip.points[slot])
  }
}

// Whether the area has taken just the slots before `end` that it covers, and no earlier area had.
spec fn has_kept_first(
  was: [Size?],
  now: [Size?],
  areas: [Area],
  area: Size,
  strip: Strip,
  end: Int,
) -> Bool {
  now.size == was.size and every slot, first in now {
    if slot < end and covers(areas, area, strip, slot) {
      first == min(area, was[slot] else area)
    } else {
      first == was[slot]
    }
  }
}

// Whether a slot is seen just if some area covers it, and is seen again if two do.
spec fn is_marked(
  seen: SlotSet,
  seen_again: SlotSet,
  areas: [Area],
  strip: Strip,
  slot: Int,
) -> Bool {
  seen.has(slot) == (any area in 0..areas.size { covers(areas, area, strip, slot) })
    and if seen_again.has(slot) {
      seen.has(slot)
    } else {
      every area in 0..areas.size {
        every other in 0..area {
          not (covers(areas, area, strip, slot) and covers(areas, other, strip, slot))
        }
      }
    }
}

// How many of the slots before `end` the area is the only one to cover.
spec fn held_alone(areas: [Area], area: Int, strip: Strip, seen_again: SlotSet, end: Int) -> Int {
  claim result >= 0

  if end <= 0 { return 0 }
  held_alone(areas, area, strip, seen_again, end - 1)
    + Int(covers(areas, area, strip, end - 1) and not seen_again.has(end - 1))
}

proof fn holds_none(
  areas: [Area],
  area: Int,
  strip: Strip,
  seen_again: SlotSet,
  start: Int,
  end: Int,
) {
  require 0 <= start <= end and every slot in start..end { not covers(areas, area, strip, slot) }
  decreases end - start

  claim held_alone(areas, area, strip, seen_again, end)
    == held_alone(areas, area, strip, seen_again, start)

  if start < end { holds_none(areas, area, strip, seen_again, start, end - 1) }
}

proof fn holds_a_span(
  areas: [Area],
  area: Int,
  strip: Strip,
  seen_again: SlotSet,
  start: Int,
  alone: u64,
) {
  require start >= 0 and every slot in start..start + span {
    has_bit(alone, slot - start) == (covers(areas, area, strip, slot) and not seen_again.has(slot))
  }

  claim held_alone(areas, area, strip, seen_again, start + span)
    == held_alone(areas, area, strip, seen_again, start) + alone.count_ones()

  prove every slot in start..=start + span {
    held_alone(areas, area, strip, seen_again, slot)
      == held_alone(areas, area, strip, seen_again, start) + bits_below(alone, slot - start)
  }
}

spec fn is_true(entry: SlotSighting, areas: [Area], strip: Strip, seen_again: SlotSet) -> Bool {
  (slot, seen) = entry
  slot < strip.size
    and seen_again.has(slot)
    and seen.place is not :outside
    and seen.place == place_of(areas, seen.area, strip.points[slot])
}

spec fn are_true(
  entries: [SlotSighting],
  areas: [Area],
  strip: Strip,
  seen_again: SlotSet,
) -> Bool {
  (every entry in entries { is_true(entry, areas, strip, seen_again) })
    and every later in 0..entries.size {
      every earlier in 0..later {
        entries[earlier].0 != entries[later].0 or entries[earlier].1.area != entries[later].1.area
      }
    }
}

// Whether the list has an area's sightings of the slots before `end` that are seen again.
spec fn has_sightings(
  entries: [SlotSighting],
  areas: [Area],
  area: Int,
  strip: Strip,
  seen_again: SlotSet,
  end: Int,
) -> Bool {
  every slot in 0..end {
    if seen_again.has(slot) and covers(areas, area, strip, slot) {
      any entry in entries { entry.0 == slot and entry.1.area == area }
    }
  }
}

spec fn has_all_sightings(
  entries: [SlotSighting],
  areas: [Area],
  strip: Strip,
  seen_again: SlotSet,
) -> Bool {
  are_true(entries, areas, strip, seen_again) and every area in 0..areas.size {
    has_sightings(entries, areas, area, strip, seen_again, strip.size)
  }
}

spec fn adds_sightings(
  was: [SlotSighting],
  now: [SlotSighting],
  areas: [Area],
  area: Int,
  strip: Strip,
  seen_again: SlotSet,
  end: Int,
) -> Bool {
  are_true(now, areas, strip, seen_again)
    and has_sightings(now, areas, area, strip, seen_again, end)
    and (every entry in was { now.has(entry) })
    and every entry in now {
      if entry.1.area == area { entry.0 < end } else { was.has(entry) }
    }
}

proof fn adds_a_sighting(
  was: [SlotSighting],
  now: [SlotSighting],
  areas: [Area],
  strip: Strip,
  seen_again: SlotSet,
  next: Int,
  entry: SlotSighting,
) {
  spec area = entry.1.area

  require adds_sightings(was, now, areas, area, strip, seen_again, next)
    and is_true(entry, areas, strip, seen_again)
    and next <= entry.0
  require every slot in next..entry.0 {
    not (covers(areas, area, strip, slot) and seen_again.has(slot))
  }

  claim adds_sightings(was, now + [entry], areas, area, strip, seen_again, entry.0 + 1)
}

// The slots that one area covers, and those before `end` that several do.
spec fn counted_slots(strip: Strip, seen: SlotSet, seen_again: SlotSet, end: Int) -> List<Bool> {
  range_list(0, strip.size).map(slot => seen.has(slot) and (slot < end or not seen_again.has(slot)))
}

spec fn seen_or_before(strip: Strip, seen: SlotSet, end: Int) -> List<Bool> {
  range_list(0, strip.size).map(slot => slot < end or seen.has(slot))
}

proof fn seen_once_are_counted(
  tally: StripTally,
  areas: [Area],
  strip: Strip,
  seen: SlotSet,
  seen_again: SlotSet,
) {
  require tally.miscounts.is_empty()
    and every slot in 0..strip.size { is_marked(seen, seen_again, areas, strip, slot) }
  require every area in 0..areas.size {
    credited(tally.claims, area) == held_alone(areas, area, strip, seen_again, strip.size)
  }

  spec is_done = counted_slots(strip, seen, seen_again, 0)
  claim tally.is_right(areas, strip, is_done)

  prove every slot in 0..strip.size {
    every area in 0..areas.size {
      (is_done[slot] and claims(areas, area, strip.points[slot]))
        == (covers(areas, area, strip, slot) and not seen_again.has(slot))
    }
  }

  prove every slot in 0..strip.size {
    if is_done[slot] { is_counted_once(areas, strip.points[slot]) }
  }
}

spec fn are_in_order(entries: [SlotSighting]) -> Bool {
  every later in 0..entries.size {
    every earlier in 0..later { entries[earlier].0 <= entries[later].0 }
  }
}

spec fn starts_a_run(entries: [SlotSighting], at: Int) -> Bool {
  not (0 < at < entries.size) or entries[at - 1].0 < entries[at].0
}

spec fn slot_at(entries: [SlotSighting], at: Int, strip: Strip) -> Int {
  if 0 <= at < entries.size { entries[at].0 } else { strip.size }
}

// No slot between one run of the list and the next is seen again.
proof fn no_slot_is_passed(
  entries: [SlotSighting],
  at: Int,
  first: Int,
  areas: [Area],
  strip: Strip,
  seen: SlotSet,
  seen_again: SlotSet,
) {
  require every slot in 0..strip.size { is_marked(seen, seen_again, areas, strip, slot) }
  require has_all_sightings(entries, areas, strip, seen_again) and are_in_order(entries)
  require 0 <= at <= entries.size
    and 0 <= first <= slot_at(entries, at, strip)
    and (at == 0 or entries[at - 1].0 < first)

  claim counted_slots(strip, seen, seen_again, first)
    == counted_slots(strip, seen, seen_again, slot_at(entries, at, strip))

  prove every slot in 0..strip.size {
    if seen_again.has(slot) {
      any entry in entries { entry.0 == slot }
    }
  }
}

proof fn a_run_is_one_slot(
  entries: [SlotSighting],
  start: Int,
  end: Int,
  areas: [Area],
  strip: Strip,
  seen: SlotSet,
  seen_again: SlotSet,
) {
  require every other in 0..strip.size { is_marked(seen, seen_again, areas, strip, other) }
  require has_all_sightings(entries, areas, strip, seen_again) and are_in_order(entries)
  require 0 <= start < end <= entries.size
    and starts_a_run(entries, start)
    and starts_a_run(entries, end)
  require every at in start..end { entries[at].0 == entries[start].0 }

  spec slot = entries[start].0
  spec sightings = entries[start..end].map(((_, sighting)) => sighting)
  claim slot < strip.size
    and are_sightings(sightings, areas, strip.points[slot])
    and not counted_slots(strip, seen, seen_again, slot)[slot]
  claim counted_slots(strip, seen, seen_again, slot).with_item_at(slot, true)
    == counted_slots(strip, seen, seen_again, slot_at(entries, end, strip))

  prove every at, entry in entries {
    if entry.0 == slot { start <= at < end and sightings[at - start] == entry.1 }
  }

  no_slot_is_passed(entries, end, slot + 1, areas, strip, seen, seen_again)
}
