// Why sorting the buildings twice over loses none, and keeps their numbers.
part of strips

// Whether the list says, for each position, which index the sorting moves there.
spec fn is_order(order: [Int], sorting: Sorting) -> Bool {
  size = sorting.parts.size
  (every index in 0..size { order.get(sorting.position_of(index)) == index })
    and every position in 0..size {
      order.get(position) is some(index)
        and 0 <= index < size
        and sorting.position_of(index) == position
    }
}

// Whether the buildings are those of the first batches, which start at these numbers.
spec fn are_joined(
  batches: [Batch],
  firsts: [Size],
  points: [Point],
  strip_numbers: [u16],
) -> Bool {
  1 <= firsts.size <= batches.size + 1
    and firsts[0] == 0
    and firsts[firsts.size - 1] == points.size
    and every index in 0..firsts.size - 1 {
      firsts[index + 1] == firsts[index] + batches[index].points.size
        and firsts[index + 1] <= points.size
        and every number in firsts[index]..firsts[index + 1] {
          points[number] == batches[index].points[number - firsts[index]]
            and strip_numbers.get(number) == batches[index].sorting.parts[number - firsts[index]]
        }
    }
}

spec fn stand_at(points: [Point], buildings: [Int], xs: [Coordinate], ys: [Coordinate]) -> Bool {
  xs.size == buildings.size
    and ys.size == buildings.size
    and every at, building in buildings { points.get(building) == Point { x: xs[at], y: ys[at] } }
}

spec fn are_in_columns(points: [Point], columns: Ruler, starts: [u32]) -> Bool {
  is_sorted(starts)
    and (every start in starts { start <= points.size })
    and every slot, point in points {
      columns.part_of(point.x) + 1 < starts.size
        and starts[columns.part_of(point.x)] <= slot < starts[columns.part_of(point.x) + 1]
    }
}

// The number of the building that's `back` places before the end of a strip's share of a batch.
spec fn number_before(all: Strips, strip: Int, index: Int, back: Int) -> Int? {
  batch = try all.batches.get(index)
  (end, first) = (try batch.starts.get(strip + 1), try all.first_numbers.get(index))
  first + (try batch.numbers.get(end - back))
}

// Whether the list has a strip's shares of the first batches, which end at these places.
spec fn came_from(all: Strips, strip: Int, ends: [Size], collected: [Int]) -> Bool {
  every index, end in ends {
    end <= collected.size and every arrival in (ends.get(index - 1) else 0)..end {
      number_before(all, strip, index, end - arrival) == collected[arrival]
    }
  } and (ends.last() else 0) == collected.size
}

spec fn share_of(all: Strips, strip: Int, index: Int) -> List<Int> {
  require 0 <= index < all.batches.size and 0 <= strip < all.batches[index].starts.size - 1

  batch = all.batches[index]
  range_list(batch.starts[strip], batch.starts[strip + 1])
    .map(at => all.first_numbers[index] + (batch.numbers.get(at) else 0))
}

proof fn lists_a_share(all: Strips, strip: Int, index: Int) {
  require 0 <= index < all.batches.size and 0 <= strip < all.batches[index].starts.size - 1

  spec batch = all.batches[index]
  spec first = all.first_numbers[index]
  spec share = share_of(all, strip, index)
  claim batch.starts[strip] <= batch.starts[strip + 1] <= batch.numbers.size
    and share.size == batch.starts[strip + 1] - batch.starts[strip]
  claim every at, building in share { building == first + batch.numbers[batch.starts[strip] + at] }
  claim every building in share {
    first <= building < all.first_numbers[index + 1] and all.strip_numbers.get(building) == strip
  }

  claim every building in first..all.first_numbers[index + 1] {
    if all.strip_numbers.get(building) == strip { share.has(building) }
  }

  claim share.all_distinct(building => building)

  ruler.sorts_by_part(batch.sorting)

  prove every building in first..all.first_numbers[index + 1] {
    if all.strip_numbers.get(building) == strip {
      share.get(batch.sorting.position_of(building - first) - batch.starts[strip]) == building
    }
  }
}

proof fn adds_a_share(
  all: Strips,
  strip: Int,
  index: Int,
  collected: [Int],
  xs: [Coordinate],
  ys: [Coordinate],
  ends: [Size],
) {
  require 0 <= index < all.batches.size and 0 <= strip < all.batches[index].starts.size - 1
  require all.has_listed(strip, all.first_numbers[index], collected)
    and stand_at(all.points, collected, xs, ys)
  require ends.size == index and came_from(all, strip, ends, collected)

  spec batch = all.batches[index]
  spec (start, end) = (batch.starts[strip], batch.starts[strip + 1])
  spec more = collected + share_of(all, strip, index)
  claim start <= end <= batch.xs.size and all.has_listed(strip, all.first_numbers[index + 1], more)
  claim stand_at(all.points, more, xs + batch.xs[start..end], ys + batch.ys[start..end])
  claim if more.size <= 1 << 48 { came_from(all, strip, ends + [more.size], more) }

  lists_a_share(all, strip, index)
}
