// Why it's enough to leave the pinned buildings that are over the limit out of the workloads.
part of transfers

spec fn are_eased(eased: [Size], workloads: [Size], pinned: [Size], limit: Size) -> Bool {
  are_within(pinned, workloads)
    and eased.size == workloads.size
    and every area, workload in workloads { eased[area] == workload - max(pinned[area] - limit, 0) }
}

// Only an area that's over the limit gives, and only one that's under it takes.
proof fn direct_moves_go_one_way(workloads: [Size], moves: [Transfer], limit: Size, area: Int) {
  require 0 <= area < workloads.size and every move in moves { move.is_direct(workloads, limit) }
  decreases moves.size

  claim if workloads[area] <= limit { given(moves, area) == 0 }
  claim if workloads[area] >= limit {
    workload_after(workloads, moves, area) == workloads[area] - given(moves, area)
  }

  if moves.size > 0 {
    direct_moves_go_one_way(workloads, moves[..moves.size - 1], limit, area)
  }
}

// What's left out is left over by any transfers that move no pinned building, so it favors none.
proof fn easing_favors_neither(
  eased: [Size],
  workloads: [Size],
  pinned: [Size],
  moves: [Transfer],
  alternative: [Transfer],
  limit: Size,
  count: Int,
) {
  require are_eased(eased, workloads, pinned, limit) and 0 <= count <= workloads.size
  require leaves_pinned(workloads, pinned, moves) and leaves_pinned(workloads, pinned, alternative)
  decreases count

  claim left_over(workloads, moves, limit, count) - left_over(eased, moves, limit, count)
    == left_over(workloads, alternative, limit, count) - left_over(eased, alternative, limit, count)

  if count > 0 {
    easing_favors_neither(eased, workloads, pinned, moves, alternative, limit, count - 1)
  }
}

proof fn gives_its_moves(moves: [Transfer], move: Transfer) {
  decreases moves.size

  claim given(moves, move.giver) >= if moves.has(move) { move.buildings } else { 0 }

  if moves.size > 0 { gives_its_moves(moves[..moves.size - 1], move) }
}

proof fn empty_moves_leave_as_much(workloads: [Size], moves: [Transfer], limit: Size, count: Int) {
  require 0 <= count <= workloads.size
  decreases count

  claim left_over(workloads, moves.filter(move => move.buildings > 0), limit, count)
    == left_over(workloads, moves, limit, count)

  if count > 0 {
    empty_moves_leave_as_much(workloads, moves, limit, count - 1)
  }
}
