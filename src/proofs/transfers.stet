// Why no other transfers do better than the flow that's found.
//
// The searches that fail leave a group of areas marked. It has every area that's still over the
// limit, and none with room. No transfer could leave it, and none of the flow's enters it. So
// whatever is moved, the group has at least as many buildings too many as the flow leaves it with.
part of transfers

// Whether the group has the far end of a link, if a search could go there from this area.
spec fn is_followed(links: [Link], amounts: [Size], group: [Bool], area: Int, index: Int) -> Bool {
  0 <= index < min(links.size, amounts.size)
    and (if area == links[index].giver { is_in(group, links[index].taker) })
    and (if area == links[index].taker and amounts[index] > 0 { is_in(group, links[index].giver) })
}

spec fn is_in(group: [Bool], area: Int) -> Bool { 0 <= area < group.size and group[area] }

// Whether a search that starts in the group stays there.
spec fn is_closed(links: [Link], amounts: [Size], group: [Bool]) -> Bool {
  amounts.size == links.size and every index, link in links {
    (if is_in(group, link.giver) { is_in(group, link.taker) })
      and (if is_in(group, link.taker) and amounts[index] > 0 { is_in(group, link.giver) })
  }
}

// Whether no search could find room through the areas that are marked.
spec fn Flow.has_only_dead_ends_marked(self) -> Bool {
  is_closed(@links, @amounts, @is_reached) and every area, excess in @excess {
    if is_in(@is_reached, area) { excess >= 0 }
  }
}

spec fn is_bottleneck(
  group: [Bool],
  workloads: [Size],
  links: [Link],
  amounts: [Size],
  limit: Size,
) -> Bool {
  is_closed(links, amounts, group) and every area, workload in workloads {
    if is_in(group, area) {
      workload + gain(links, amounts, links.size, area) >= limit
    } else {
      workload + gain(links, amounts, links.size, area) <= limit
    }
  }
}

// How many buildings too many the group has after these transfers, among the first `count` areas.
spec fn surplus(
  group: [Bool],
  workloads: [Size],
  moves: [Transfer],
  limit: Size,
  count: Int,
) -> Int {
  require count <= workloads.size

  if count <= 0 { return 0 }
  surplus(group, workloads, moves, limit, count - 1)
    + if is_in(group, count - 1) { workload_after(workloads, moves, count - 1) - limit } else { 0 }
}

proof fn a_move_shifts_the_surplus(
  group: [Bool],
  workloads: [Size],
  moves: [Transfer],
  limit: Size,
  count: Int,
) {
  require moves.size > 0 and 0 <= count <= workloads.size
  decreases count

  spec move = moves[moves.size - 1]
  claim surplus(group, workloads, moves, limit, count)
    == surplus(group, workloads, moves[..moves.size - 1], limit, count)
      + (if move.taker < count and is_in(group, move.taker) { move.buildings } else { 0 })
      - (if move.giver < count and is_in(group, move.giver) { move.buildings } else { 0 })

  if count > 0 {
    a_move_shifts_the_surplus(group, workloads, moves, limit, count - 1)
  }
}

proof fn only_leaving_lowers_the_surplus(
  group: [Bool],
  workloads: [Size],
  moves: [Transfer],
  limit: Size,
) {
  require every move in moves {
    max(move.giver, move.taker) < workloads.size
      and if is_in(group, move.giver) { is_in(group, move.taker) }
  }

  decreases moves.size

  spec before = surplus(group, workloads, [], limit, workloads.size)
  spec after = surplus(group, workloads, moves, limit, workloads.size)
  claim after >= before
  claim if every move in moves { is_in(group, move.giver) == is_in(group, move.taker) } {
    after == before
  }

  if moves.size > 0 {
    only_leaving_lowers_the_surplus(group, workloads, moves[..moves.size - 1], limit)
    a_move_shifts_the_surplus(group, workloads, moves, limit, workloads.size)
  }
}

proof fn the_surplus_is_left_over(
  group: [Bool],
  workloads: [Size],
  moves: [Transfer],
  limit: Size,
  count: Int,
) {
  require 0 <= count <= workloads.size
  decreases count

  claim surplus(group, workloads, moves, limit, count) <= left_over(workloads, moves, limit, count)
  claim if holds_all_the_excess(group, workloads, moves, limit) {
    surplus(group, workloads, moves, limit, count) == left_over(workloads, moves, limit, count)
  }

  if count > 0 {
    the_surplus_is_left_over(group, workloads, moves, limit, count - 1)
  }
}

spec fn holds_all_the_excess(
  group: [Bool],
  workloads: [Size],
  moves: [Transfer],
  limit: Size,
) -> Bool {
  every area in 0..workloads.size {
    if is_in(group, area) {
      workload_after(workloads, moves, area) >= limit
    } else {
      workload_after(workloads, moves, area) <= limit
    }
  }
}

proof fn nothing_beats_a_bottleneck(
  group: [Bool],
  workloads: [Size],
  moves: [Transfer],
  alternative: [Transfer],
  limit: Size,
) {
  require holds_all_the_excess(group, workloads, moves, limit)
  require every move in moves {
    max(move.giver, move.taker) < workloads.size
      and is_in(group, move.giver) == is_in(group, move.taker)
  }

  require every move in alternative {
    max(move.giver, move.taker) < workloads.size
      and if is_in(group, move.giver) { is_in(group, move.taker) }
  }

  claim is_as_good(workloads, moves, alternative, limit)

  // What these moves leave over is the group's surplus, which the alternative can't lower.
  only_leaving_lowers_the_surplus(group, workloads, moves, limit)
  only_leaving_lowers_the_surplus(group, workloads, alternative, limit)
  the_surplus_is_left_over(group, workloads, moves, limit, workloads.size)

  // And the alternative leaves at least its own surplus over.
  the_surplus_is_left_over(group, workloads, alternative, limit, workloads.size)
}
