// Why each of a strip's buildings is counted for just the areas that claim it.
part of tally

spec fn covers(areas: [Area], area: Int, strip: Strip, slot: Int) -> Bool {
  strip.points.get(slot) is some(point) and place_of(areas, area, point) is not :outside
}

spec fn credited(counts: [(Size, Size)], area: Int) -> Int {
  counts.sum(((its, count)) => if its == area { count } else { 0 })
}

// How many of the first so many points are done, and claimed by the area.
spec fn claimed_among(areas: [Area], area: Int, points: [Point], is_done: [Bool], end: Int) -> Int {
  if end <= 0 { return 0 }
  claimed_among(areas, area, points, is_done, end - 1) + Int(
    is_done.get(end - 1) == true
      and points.get(end - 1) is some(point)
      and claims(areas, area, point)
  )
}

// Whether the tally has just what the plain check finds, for the slots that are done.
spec fn StripTally.is_right(self, areas: [Area], strip: Strip, is_done: [Bool]) -> Bool {
  opaque
  is_done.size == strip.size
    and (every area in 0..areas.size {
      credited(@claims, area) == claimed_among(areas, area, strip.points, is_done, strip.size)
    })
    and (every miscount in @miscounts {
      miscount.is_true_of(areas, strip.source.points) and any slot in 0..strip.size {
        is_done[slot] and strip.buildings[slot] == miscount.building
      }
    })
    and @miscounts.all_distinct(miscount => miscount.building)
    and every slot in 0..strip.size {
      if is_done[slot] and not is_counted_once(areas, strip.points[slot]) {
        @miscounts.any(miscount => miscount.building == strip.buildings[slot])
      }
    }
}

proof fn claims_one_more(
  areas: [Area],
  area: Int,
  points: [Point],
  is_done: [Bool],
  slot: Int,
  end: Int,
) {
  require 0 <= slot < points.size and is_done.size == points.size and not is_done[slot]

  claim claimed_among(areas, area, points, is_done.with_item_at(slot, true), end)
    == claimed_among(areas, area, points, is_done, end)
      + Int(slot < end and claims(areas, area, points[slot]))

  if end > 0 { claims_one_more(areas, area, points, is_done, slot, end - 1) }
}

proof fn settles_a_slot(
  was: StripTally,
  now: StripTally,
  areas: [Area],
  strip: Strip,
  is_done: [Bool],
  slot: Int,
) {
  require 0 <= slot < strip.size
    and is_done.size == strip.size
    and not is_done[slot]
    and was.is_right(areas, strip, is_done)
  require every area in 0..areas.size {
    credited(now.claims, area)
      == credited(was.claims, area) + Int(claims(areas, area, strip.points[slot]))
  }

  require if is_counted_once(areas, strip.points[slot]) {
    now.miscounts == was.miscounts
  } else {
    now.miscounts.last() is some(last)
      and now.miscounts == was.miscounts + [last]
      and last.building == strip.buildings[slot]
      and last.is_true_of(areas, strip.source.points)
  }

  claim now.is_right(areas, strip, is_done.with_item_at(slot, true))

  prove every area in 0..areas.size {
    credited(now.claims, area)
      == claimed_among(areas, area, strip.points, is_done.with_item_at(slot, true), strip.size)
  } by {
    claims_one_more(areas, area, strip.points, is_done, slot, strip.size)
  }
}

spec fn is_run(
  spans: [Span],
  start: Int,
  end: Int,
  areas: [Area],
  area: Int,
  strip: Strip,
) -> Bool {
  0 <= start <= end <= spans.size
    and 0 <= area < areas.size
    and locates(spans[start..end], areas[area].outline, strip)
}

spec fn Sight.is_of(self, areas: [Area], strip: Strip) -> Bool {
  @starts.size == @near.size + 1
    and atlas.is_distinct(@near)
    and (every position, area in @near {
      is_run(@spans, @starts[position], @starts[position + 1], areas, area, strip)
    })
    and every area in 0..areas.size {
      every slot in 0..strip.size { @near.has(area) or not covers(areas, area, strip, slot) }
    }
}

proof fn a_span_covers(spans: [Span], at: Int, areas: [Area], area: Int, strip: Strip) {
  require 0 <= at < spans.size
    and 0 <= area < areas.size
    and locates(spans, areas[area].outline, strip)

  spec start = spans[at].start
  claim 0 <= reach(spans, at) <= start
    and every slot in reach(spans, at)..start { not covers(areas, area, strip, slot) }
  claim every slot in start..start + span {
    (spans[at].place_at(slot - start) is not :outside) == covers(areas, area, strip, slot)
  }

  claim every slot in start..min(start + span, strip.size) {
    spans[at].place_at(slot - start) == place_of(areas, area, strip.points[slot])
  }
}

// Whether the area has taken just the slots before `end` that it covers, and no earlier area had.
spec fn has_kept_first(
  was: [Size?],
  now: [Size?],
  areas: [Area],
  area: Size,
  strip: Strip,
  end: Int,
) -> Bool {
  now.size == was.size and every slot, first in now {
    if slot < end and covers(areas, area, strip, slot) {
      first == min(area, was[slot] else area)
    } else {
      first == was[slot]
    }
  }
}

// Whether a slot is seen just if some area covers it, and is disputed if two do.
spec fn is_marked(
  seen: SlotSet,
  disputed: SlotSet,
  areas: [Area],
  strip: Strip,
  slot: Int,
) -> Bool {
  seen.has(slot) == (any area in 0..areas.size { covers(areas, area, strip, slot) })
    and if disputed.has(slot) {
      seen.has(slot)
    } else {
      every area in 0..areas.size {
        every other in 0..area {
          not (covers(areas, area, strip, slot) and covers(areas, other, strip, slot))
        }
      }
    }
}

// How many of the slots before `end` the area covers without dispute.
spec fn held_alone(areas: [Area], area: Int, strip: Strip, disputed: SlotSet, end: Int) -> Int {
  claim result >= 0

  if end <= 0 { return 0 }
  held_alone(areas, area, strip, disputed, end - 1)
    + Int(covers(areas, area, strip, end - 1) and not disputed.has(end - 1))
}

proof fn holds_none(
  areas: [Area],
  area: Int,
  strip: Strip,
  disputed: SlotSet,
  start: Int,
  end: Int,
) {
  require 0 <= start <= end and every slot in start..end { not covers(areas, area, strip, slot) }
  decreases end - start

  claim held_alone(areas, area, strip, disputed, end)
    == held_alone(areas, area, strip, disputed, start)

  if start < end { holds_none(areas, area, strip, disputed, start, end - 1) }
}

proof fn holds_a_span(
  areas: [Area],
  area: Int,
  strip: Strip,
  disputed: SlotSet,
  start: Int,
  alone: u64,
) {
  require start >= 0 and every slot in start..start + span {
    has_bit(alone, slot - start) == (covers(areas, area, strip, slot) and not disputed.has(slot))
  }

  claim held_alone(areas, area, strip, disputed, start + span)
    == held_alone(areas, area, strip, disputed, start) + alone.count_ones()

  prove every slot in start..=start + span {
    held_alone(areas, area, strip, disputed, slot)
      == held_alone(areas, area, strip, disputed, start) + bits_below(alone, slot - start)
  }
}

spec fn is_true(dispute: Dispute, areas: [Area], strip: Strip, disputed: SlotSet) -> Bool {
  (slot, seen) = dispute
  slot < strip.size
    and disputed.has(slot)
    and seen.place is not :outside
    and seen.place == place_of(areas, seen.area, strip.points[slot])
}

spec fn are_true(disputes: [Dispute], areas: [Area], strip: Strip, disputed: SlotSet) -> Bool {
  (every dispute in disputes { is_true(dispute, areas, strip, disputed) })
    and every later in 0..disputes.size {
      every earlier in 0..later {
        disputes[earlier].0 != disputes[later].0
          or disputes[earlier].1.area != disputes[later].1.area
      }
    }
}

// Whether the list has an area's sightings of the disputed slots before `end`.
spec fn has_disputes(
  disputes: [Dispute],
  areas: [Area],
  area: Int,
  strip: Strip,
  disputed: SlotSet,
  end: Int,
) -> Bool {
  every slot in 0..end {
    if disputed.has(slot) and covers(areas, area, strip, slot) {
      any dispute in disputes { dispute.0 == slot and dispute.1.area == area }
    }
  }
}

spec fn are_disputes(disputes: [Dispute], areas: [Area], strip: Strip, disputed: SlotSet) -> Bool {
  are_true(disputes, areas, strip, disputed) and every area in 0..areas.size {
    has_disputes(disputes, areas, area, strip, disputed, strip.size)
  }
}

spec fn adds_disputes(
  was: [Dispute],
  now: [Dispute],
  areas: [Area],
  area: Int,
  strip: Strip,
  disputed: SlotSet,
  end: Int,
) -> Bool {
  are_true(now, areas, strip, disputed)
    and has_disputes(now, areas, area, strip, disputed, end)
    and (every dispute in was { now.has(dispute) })
    and every dispute in now {
      if dispute.1.area == area { dispute.0 < end } else { was.has(dispute) }
    }
}

proof fn adds_a_dispute(
  was: [Dispute],
  now: [Dispute],
  areas: [Area],
  strip: Strip,
  disputed: SlotSet,
  next: Int,
  dispute: Dispute,
) {
  spec area = dispute.1.area

  require adds_disputes(was, now, areas, area, strip, disputed, next)
    and is_true(dispute, areas, strip, disputed)
    and next <= dispute.0
  require every slot in next..dispute.0 {
    not (covers(areas, area, strip, slot) and disputed.has(slot))
  }

  claim adds_disputes(was, now + [dispute], areas, area, strip, disputed, dispute.0 + 1)
}

// The slots that one area covers, and the disputed ones before `end`.
spec fn settled(strip: Strip, seen: SlotSet, disputed: SlotSet, end: Int) -> List<Bool> {
  range_list(0, strip.size).map(slot => seen.has(slot) and (slot < end or not disputed.has(slot)))
}

spec fn seen_or_before(strip: Strip, seen: SlotSet, end: Int) -> List<Bool> {
  range_list(0, strip.size).map(slot => slot < end or seen.has(slot))
}

proof fn undisputed_are_settled(
  tally: StripTally,
  areas: [Area],
  strip: Strip,
  seen: SlotSet,
  disputed: SlotSet,
) {
  require tally.miscounts.is_empty()
    and every slot in 0..strip.size { is_marked(seen, disputed, areas, strip, slot) }
  require every area in 0..areas.size {
    credited(tally.claims, area) == held_alone(areas, area, strip, disputed, strip.size)
  }

  spec is_done = settled(strip, seen, disputed, 0)
  claim tally.is_right(areas, strip, is_done)

  prove every slot in 0..strip.size {
    every area in 0..areas.size {
      (is_done[slot] and claims(areas, area, strip.points[slot]))
        == (covers(areas, area, strip, slot) and not disputed.has(slot))
    }
  }

  prove every slot in 0..strip.size {
    if is_done[slot] { is_counted_once(areas, strip.points[slot]) }
  }
}

spec fn are_in_order(disputes: [Dispute]) -> Bool {
  every later in 0..disputes.size {
    every earlier in 0..later { disputes[earlier].0 <= disputes[later].0 }
  }
}

spec fn starts_a_run(disputes: [Dispute], at: Int) -> Bool {
  not (0 < at < disputes.size) or disputes[at - 1].0 < disputes[at].0
}

spec fn slot_at(disputes: [Dispute], at: Int, strip: Strip) -> Int {
  if 0 <= at < disputes.size { disputes[at].0 } else { strip.size }
}

// There's no disputed slot between one run of the list and the next.
proof fn no_dispute_is_passed(
  disputes: [Dispute],
  at: Int,
  first: Int,
  areas: [Area],
  strip: Strip,
  seen: SlotSet,
  disputed: SlotSet,
) {
  require every slot in 0..strip.size { is_marked(seen, disputed, areas, strip, slot) }
  require are_disputes(disputes, areas, strip, disputed) and are_in_order(disputes)
  require 0 <= at <= disputes.size
    and 0 <= first <= slot_at(disputes, at, strip)
    and (at == 0 or disputes[at - 1].0 < first)

  claim settled(strip, seen, disputed, first)
    == settled(strip, seen, disputed, slot_at(disputes, at, strip))

  prove every slot in 0..strip.size {
    if disputed.has(slot) {
      any dispute in disputes { dispute.0 == slot }
    }
  }
}

proof fn a_run_is_one_dispute(
  disputes: [Dispute],
  start: Int,
  end: Int,
  areas: [Area],
  strip: Strip,
  seen: SlotSet,
  disputed: SlotSet,
) {
  require every other in 0..strip.size { is_marked(seen, disputed, areas, strip, other) }
  require are_disputes(disputes, areas, strip, disputed) and are_in_order(disputes)
  require 0 <= start < end <= disputes.size
    and starts_a_run(disputes, start)
    and starts_a_run(disputes, end)
  require every at in start..end { disputes[at].0 == disputes[start].0 }

  spec slot = disputes[start].0
  spec sightings = disputes[start..end].map(((_, sighting)) => sighting)
  claim slot < strip.size
    and are_sightings(sightings, areas, strip.points[slot])
    and not settled(strip, seen, disputed, slot)[slot]
  claim settled(strip, seen, disputed, slot).with_item_at(slot, true)
    == settled(strip, seen, disputed, slot_at(disputes, end, strip))

  prove every at, dispute in disputes {
    if dispute.0 == slot { start <= at < end and sightings[at - start] == dispute.1 }
  }

  no_dispute_is_passed(disputes, end, slot + 1, areas, strip, seen, disputed)
}
