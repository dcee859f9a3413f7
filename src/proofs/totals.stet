// Why adding up the strips counts each building once.
part of tally

// How many of the buildings before `end` the area claims, in the strips from `first` up to `last`.
spec fn claimed_in(areas: [Area], area: Int, all: Strips, first: Int, last: Int, end: Int) -> Int {
  require end <= all.points.size

  if end <= 0 { return 0 }
  claimed_in(areas, area, all, first, last, end - 1)
    + Int(first <= all.strip_numbers[end - 1] < last and claims(areas, area, all.points[end - 1]))
}

// Whether the list has just the miscounts of the strips from `first` up to `last`, once each.
spec fn are_miscounts(
  listed: [Miscount],
  areas: [Area],
  all: Strips,
  first: Int,
  last: Int,
) -> Bool {
  (every miscount in listed {
    miscount.is_true_of(areas, all.points) and first <= all.strip_numbers[miscount.building] < last
  })
    and listed.all_distinct(miscount => miscount.building)
    and every building, point in all.points {
      if first <= all.strip_numbers[building] < last and not is_counted_once(areas, point) {
        listed.any(miscount => miscount.building == building)
      }
    }
}

spec fn StripTally.is_part(self, areas: [Area], all: Strips, number: Int) -> Bool {
  opaque
  are_miscounts(@miscounts, areas, all, number, number + 1) and every area in 0..areas.size {
    credited(@claims, area) == claimed_in(areas, area, all, number, number + 1, all.points.size)
  }
}

spec fn Tally.is_right(self, areas: [Area], all: Strips, strips: Int) -> Bool {
  @workloads.size == areas.size
    and are_miscounts(@miscounts, areas, all, 0, strips)
    and every area, workload in @workloads {
      workload == claimed_in(areas, area, all, 0, strips, all.points.size)
    }
}

proof fn nothing_is_counted(total: Tally, areas: [Area], all: Strips) {
  require total.miscounts.is_empty()
    and total.workloads.size == areas.size
    and every workload in total.workloads { workload == 0 }

  claim total.is_right(areas, all, 0)
}

proof fn a_strip_is_a_part(tally: StripTally, areas: [Area], strip: Strip, number: Int) {
  spec all = strip.source
  spec every_slot = range_list(0, strip.size).map(_ => true)

  require all.has_listed(number, all.points.size, strip.buildings)
    and tally.is_right(areas, strip, every_slot)

  claim tally.is_part(areas, all, number)

  prove every area in 0..areas.size {
    credited(tally.claims, area)
      == claimed_in(areas, area, all, number, number + 1, all.points.size)
  } by {
    counts_by_slot(areas, area, strip, number, all.points.size)
  }
}

// The slots whose buildings are numbered below `end`.
spec fn slots_before(strip: Strip, end: Int) -> List<Bool> {
  strip.buildings.map(building => building < end)
}

// Counting a strip's buildings in order of slot comes to the same as in order of number.
proof fn counts_by_slot(areas: [Area], area: Int, strip: Strip, number: Int, end: Int) {
  spec all = strip.source

  require 0 <= end <= all.points.size and all.has_listed(number, all.points.size, strip.buildings)
  decreases end

  claim claimed_among(areas, area, strip.points, slots_before(strip, end), strip.size)
    == claimed_in(areas, area, all, number, number + 1, end)

  if end == 0 { return }

  counts_by_slot(areas, area, strip, number, end - 1)
  if strip.buildings.find_where(building => building == end - 1) is some(slot) {
    claims_one_more(areas, area, strip.points, slots_before(strip, end - 1), slot, strip.size)
  }
}

proof fn adds_a_strip(
  was: Tally,
  part: StripTally,
  now: Tally,
  areas: [Area],
  all: Strips,
  number: Int,
) {
  require number >= 0 and was.is_right(areas, all, number) and part.is_part(areas, all, number)
  require now.miscounts == was.miscounts + part.miscounts and now.workloads.size == areas.size
  require every area, workload in now.workloads {
    workload == was.workloads[area] + credited(part.claims, area)
  }

  claim now.is_right(areas, all, number + 1)
}

proof fn all_are_counted(total: Tally, areas: [Area], all: Strips) {
  require total.is_right(areas, all, all.count)

  claim every area, workload in total.workloads {
    workload == all.points.count(point => claims(areas, area, point))
  }
}
