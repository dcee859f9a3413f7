// Why a ruler keeps coordinates in order, and why its counting sort loses none of them.
part of ruler

pub spec fn is_sorted<T: Exact + Ordered>(numbers: [T]) -> Bool {
  every later in 0..numbers.size {
    every earlier in 0..later { numbers[earlier] <= numbers[later] }
  }
}

spec fn Ruler.slot_of(self, coordinate: Coordinate) -> Int {
  (min(max(coordinate, @low), @high) - @low) >> @shift
}

// Whether just the first so many cuts are below `end`.
spec fn are_below(cuts: [Int], count: Int, end: Int) -> Bool {
  0 <= count <= cuts.size and every at, cut in cuts { (at < count) == (cut < end) }
}

proof fn counts_cuts(cuts: [Int], coordinate: Int) {
  require is_sorted(cuts)
  decreases cuts.size

  claim are_below(cuts, cuts.count(cut => cut <= coordinate), coordinate + 1)

  if cuts.size > 0 { counts_cuts(cuts[..cuts.size - 1], coordinate) }
}

// A larger coordinate is never in an earlier part.
pub proof fn keeps_order(ruler: Ruler, lesser: Coordinate, greater: Coordinate) {
  claim if lesser <= greater { ruler.part_of(lesser) <= ruler.part_of(greater) }

  if lesser <= greater {
    (first, second) = (ruler.slot_of(lesser), ruler.slot_of(greater))
    (first_end, second_end) =
      (ruler.low + ((first + 1) << ruler.shift), ruler.low + ((second + 1) << ruler.shift))
    prove 0 <= first <= second < ruler.slots.size
    counts_cuts(ruler.cuts, lesser)
    counts_cuts(ruler.cuts, greater)
    fewer_are_below(
      ruler.cuts,
      ruler.part_of(lesser),
      if ruler.slots[first] == crowded { lesser + 1 } else { first_end },
      ruler.part_of(greater),
      if ruler.slots[second] == crowded { greater + 1 } else { second_end },
    )
  }
}

proof fn fewer_are_below(cuts: [Int], few: Int, early: Int, many: Int, late: Int) {
  require are_below(cuts, few, early) and are_below(cuts, many, late) and early <= late

  claim few <= many
}

// How many of the first `end` are in this part.
spec fn count_in(parts: [u16], part: Int, end: Int) -> Int {
  claim result >= 0

  if end <= 0 {
    0
  } else {
    count_in(parts, part, end - 1) + Int(parts.get(end - 1) is some(its) and its == part)
  }
}

// How many of them are in earlier parts.
spec fn count_below(parts: [u16], part: Int, end: Int) -> Int {
  claim 0 <= result <= max(end, 0)

  if end <= 0 {
    0
  } else {
    count_below(parts, part, end - 1) + Int(parts.get(end - 1) is some(its) and its < part)
  }
}

proof fn one_more_part(parts: [u16], part: Int, end: Int) {
  claim count_below(parts, part + 1, end)
    == count_below(parts, part, end) + count_in(parts, part, end)
  claim count_below(parts, 0, end) == 0
}

proof fn counts_grow(parts: [u16], index: Int, end: Int) {
  require 0 <= index < end <= parts.size

  claim count_in(parts, parts[index], index) < count_in(parts, parts[index], end)

  if index < end - 1 { counts_grow(parts, index, end - 1) }
}

// Each coordinate gets a position of its own, among those of its part, and each position is taken.
pub proof fn sorts_by_part(sorting: Sorting) {
  spec size = sorting.parts.size
  claim is_sorted(sorting.starts) and every start in sorting.starts { start <= size }
  claim every index, part in sorting.parts {
    sorting.starts[part] <= sorting.position_of(index) < sorting.starts[part + 1]
  }

  claim every later in 0..size {
    every earlier in 0..later { sorting.position_of(earlier) != sorting.position_of(later) }
  }

  claim every position in 0..size {
    any index in 0..size { sorting.position_of(index) == position }
  }

  prove every index, part in sorting.parts {
    sorting.starts[part] <= sorting.position_of(index) < sorting.starts[part + 1]
  }

  prove every later in 0..size {
    every earlier in 0..later { sorting.position_of(earlier) != sorting.position_of(later) }
  } by {
    counts_grow(sorting.parts, earlier, later)
  }

  pigeonhole_in_range(range_list(0, size), index => sorting.position_of(index), 0, size)
}
