// Suggests which neighbors could take buildings from the areas that have too many.
part proofs/pinned, proofs/transfers

import ./boundaries { Pair, lists_neighbors }

pub data Transfer { giver: Size, taker: Size, buildings: Size }

// An overloaded area, and a neighbor that has room.
data Link { giver: Size, taker: Size }

// How many buildings an area has once these transfers are made.
pub spec fn workload_after(workloads: [Size], moves: [Transfer], area: Int) -> Int {
  require 0 <= area < workloads.size

  workloads[area]
    + moves.sum(move => if move.taker == area { move.buildings } else { 0 })
    - moves.sum(move => if move.giver == area { move.buildings } else { 0 })
}

// Whether making every transfer takes no area over the limit, and none that was over it below it.
pub spec fn keeps_to_limit(workloads: [Size], moves: [Transfer], limit: Size) -> Bool {
  every area, workload in workloads {
    if workload <= limit {
      workload_after(workloads, moves, area) <= limit
    } else {
      workload_after(workloads, moves, area) >= limit
    }
  }
}

// How many buildings too many the first `count` areas still have once these transfers are made.
spec fn left_over(workloads: [Size], moves: [Transfer], limit: Size, count: Int) -> Int {
  require count <= workloads.size

  if count <= 0 { return 0 }
  left_over(workloads, moves, limit, count - 1)
    + max(workload_after(workloads, moves, count - 1) - limit, 0)
}

// Whether these transfers leave no more buildings without room than some others do.
pub spec fn is_as_good(
  workloads: [Size],
  moves: [Transfer],
  alternative: [Transfer],
  limit: Size,
) -> Bool {
  left_over(workloads, moves, limit, workloads.size)
    <= left_over(workloads, alternative, limit, workloads.size)
}

// Whether a transfer goes from an area over the limit to one under it.
pub spec fn Transfer.is_direct(self, workloads: [Size], limit: Size) -> Bool {
  max(@giver, @taker) < workloads.size and workloads[@giver] > limit > workloads[@taker]
}

spec fn given(moves: [Transfer], area: Int) -> Int {
  moves.sum(move => if move.giver == area { move.buildings } else { 0 })
}

pub spec fn are_within(pinned: [Size], workloads: [Size]) -> Bool {
  pinned.size == workloads.size and every area, workload in workloads { pinned[area] <= workload }
}

// Whether each area has enough buildings that aren't pinned for all that it gives.
pub spec fn leaves_pinned(workloads: [Size], pinned: [Size], moves: [Transfer]) -> Bool {
  pinned.size == workloads.size
    and every area, workload in workloads { given(moves, area) <= workload - pinned[area] }
}

// Picks the areas whose neighbors have to be found. Every transfer has an end over the limit and an
// end under it, so the rarer kind is enough.
pub fn needs_neighbors(workloads: [Size], limit: Size) -> List<Bool> {
  claim result.size == workloads.size
  claim every giver in 0..workloads.size {
    every taker in 0..workloads.size {
      if workloads[giver] > limit > workloads[taker] { result[giver] or result[taker] }
    }
  }

  if 2 * workloads.count(workload => workload > limit) <= workloads.size {
    workloads.map(workload => workload > limit)
  } else {
    workloads.map(workload => workload < limit)
  }
}

// Moves as many of the extra buildings as the neighbors have room for, but leaves so many pinned
// ones in each area. The transfers are in order of giver, and then start with the taker that has
// the most room.
pub fn suggest(workloads: [Size], pinned: [Size], pairs: [Pair], limit: Size) -> List<Transfer> {
  proved require are_within(pinned, workloads)
  claim every move in result {
    move.is_direct(workloads, limit) and lists_neighbors(pairs, move.giver, move.taker)
  }

  claim every move in result { move.buildings > 0 }
  claim keeps_to_limit(workloads, result, limit) and leaves_pinned(workloads, pinned, result)
  claim every alternative: List<Transfer> {
    if leaves_pinned(workloads, pinned, alternative) and every move in alternative {
      move.is_direct(workloads, limit) and lists_neighbors(pairs, move.giver, move.taker)
    } {
      is_as_good(workloads, result, alternative, limit)
    }
  }

  claim every at in 1..result.size { result[at - 1].giver <= result[at].giver }

  // Pinned buildings that are over the limit by themselves can't be helped, so they're left out.
  eased =
    List.filled_by(workloads.size, area => Size(workloads[area] - max(pinned[area] - limit, 0)))
  moves = suggest_freely(eased, pairs, limit)
  prove every area, workload in eased {
    if workload >= limit { workload_after(eased, moves, area) >= limit }
  } by {
    direct_moves_go_one_way(eased, moves, limit, area)
  }

  prove every area, workload in workloads { given(moves, area) <= workload - pinned[area] } by {
    direct_moves_go_one_way(eased, moves, limit, area)
  }

  prove every alternative: List<Transfer> {
    if leaves_pinned(workloads, pinned, alternative) and every move in alternative {
      move.is_direct(workloads, limit) and lists_neighbors(pairs, move.giver, move.taker)
    } {
      is_as_good(workloads, moves, alternative, limit)
    }
  } by {
    // An area that's wholly pinned isn't over the limit once it's eased, but it can give nothing.
    spec real = alternative.filter(move => move.buildings > 0)
    prove every move in real { move.is_direct(eased, limit) } by {
      gives_its_moves(alternative, move)
    }

    prove is_as_good(eased, moves, real, limit)
    empty_moves_leave_as_much(eased, alternative, limit, eased.size)
    easing_favors_neither(eased, workloads, pinned, moves, alternative, limit, workloads.size)
  }

  moves
}

// The same, where no building is pinned.
fn suggest_freely(workloads: [Size], pairs: [Pair], limit: Size) -> List<Transfer> {
  claim every move in result { lists_neighbors(pairs, move.giver, move.taker) }
  claim every move in result { move.is_direct(workloads, limit) and move.buildings > 0 }

  claim keeps_to_limit(workloads, result, limit)
  claim every alternative: List<Transfer> {
    if every move in alternative {
      move.is_direct(workloads, limit) and lists_neighbors(pairs, move.giver, move.taker)
    } {
      is_as_good(workloads, result, alternative, limit)
    }
  }

  claim every at in 1..result.size { result[at - 1].giver <= result[at].giver }

  links = useful_links(workloads, pairs, limit)
  (amounts, group) = take largest_flow(workloads, links, limit)
  var moves = List<Transfer>()
  for index, link in links {
    invariant every move in moves {
      move.giver < workloads.size
        and move.taker < workloads.size
        and move.buildings > 0
        and workloads[move.giver] > limit > workloads[move.taker]
    }

    invariant every area, workload in workloads {
      workload_after(workloads, moves, area) == workload + gain(links, amounts, index, area)
    }

    invariant every move in moves { is_in(group, move.giver) == is_in(group, move.taker) }
    invariant every at in 1..moves.size { moves[at - 1].giver <= moves[at].giver }
    invariant if moves.last() is some(last) { index > 0 and last.giver <= links[index - 1].giver }

    if amounts[index] > 0 {
      moves.push(Transfer { giver: link.giver, taker: link.taker, buildings: amounts[index] })
    }
  }

  prove holds_all_the_excess(group, workloads, moves, limit)
  prove every alternative: List<Transfer> {
    if every move in alternative {
      move.is_direct(workloads, limit) and lists_neighbors(pairs, move.giver, move.taker)
    } {
      is_as_good(workloads, moves, alternative, limit)
    }
  } by {
    prove every move in alternative { links.has(Link { giver: move.giver, taker: move.taker }) }
    nothing_beats_a_bottleneck(group, workloads, moves, alternative, limit)
  }

  moves
}

spec fn has_links_for(links: [Link], pair: Pair, workloads: [Size], limit: Size) -> Bool {
  (a, b) = (pair.first, pair.second)
  if pair.relation is :neighbors and max(a, b) < workloads.size {
    (if workloads[a] > limit > workloads[b] { links.has(Link { giver: a, taker: b }) })
      and (if workloads[b] > limit > workloads[a] { links.has(Link { giver: b, taker: a }) })
  } else {
    true
  }
}

fn useful_links(workloads: [Size], pairs: [Pair], limit: Size) -> List<Link> {
  claim every link in result { lists_neighbors(pairs, link.giver, link.taker) }
  claim every link in result {
    workloads[link.giver] > limit and workloads[link.taker] < limit
  }

  claim every pair in pairs { has_links_for(result, pair, workloads, limit) }
  claim every at in 1..result.size { result[at - 1].giver <= result[at].giver }

  var links = List<Link>()
  for at, pair in pairs {
    invariant every done in pairs[..at] { has_links_for(links, done, workloads, limit) }
    invariant every link in links {
      link.giver < workloads.size
        and link.taker < workloads.size
        and workloads[link.giver] > limit > workloads[link.taker]
    }

    if pair.relation is not :neighbors { continue }
    (a, b) = (pair.first, pair.second)
    if workloads[a] > limit > workloads[b] { links.push(Link { giver: a, taker: b }) }
    if workloads[b] > limit > workloads[a] { links.push(Link { giver: b, taker: a }) }
  }

  spec unsorted = links
  links.sort_by(link => (link.giver, workloads[link.taker], link.taker))
  prove every link in unsorted { links.has(link) }
  links
}

// What an area gains over the first `count` links, less what it gives.
spec fn gain(links: [Link], amounts: [Size], count: Int, area: Int) -> Int {
  require count <= links.size, count <= amounts.size

  if count <= 0 { return 0 }
  link = links[count - 1]
  gain(links, amounts, count - 1, area) + shifted(link.giver, link.taker, amounts[count - 1], area)
}

pub spec fn shifted(from: Int, to: Int, amount: Int, area: Int) -> Int {
  (if area == to { amount } else { 0 }) - (if area == from { amount } else { 0 })
}

proof fn one_amount_changes(
  links: [Link],
  was: [Size],
  now: [Size],
  index: Int,
  count: Int,
  area: Int,
) {
  require 0 <= index < links.size,
    was.size == links.size,
    now.size == links.size,
    count <= links.size
  require every other in 0..links.size { other == index or now[other] == was[other] }

  claim gain(links, now, count, area)
    == gain(links, was, count, area)
      + if index < count {
        shifted(links[index].giver, links[index].taker, now[index] - was[index], area)
      } else {
        0
      }
}

// How many buildings to send over each link. Serving each area in turn isn't enough, as it could
// fill another's only neighbor, so this finds a maximum flow by augmenting paths.
fn largest_flow(
  workloads: [Size],
  links: [Link],
  limit: Size,
) -> (List<Size>, ProofOnly<List<Bool>>) {
  claim result.0.size == links.size and is_bottleneck(result.1, workloads, links, result.0, limit)
  claim every area, workload in workloads {
    if workload <= limit {
      workload + gain(links, result.0, links.size, area) <= limit
    } else {
      workload + gain(links, result.0, links.size, area) >= limit
    }
  }

  var flow = Flow(workloads, links, limit)
  for area in 0..workloads.size {
    invariant flow.is_within(workloads, links, limit) and flow.has_only_dead_ends_marked()
    invariant every done in 0..area { flow.excess[done] <= 0 or is_in(flow.is_reached, done) }

    while flow.excess[area] > 0 and flow.find_room(area) is some(roomy) {
      invariant flow.is_within(workloads, links, limit) and flow.has_only_dead_ends_marked()
      invariant every done in 0..area { flow.excess[done] <= 0 or is_in(flow.is_reached, done) }

      flow.shift(area, roomy)
    }
  }

  (flow.amounts, proof_only(flow.is_reached))
}

type Flow {
  links: [Link],
  amounts: List<Size>,         // For each link, the buildings that go over it so far.
  excess: List<Int>,           // For each area, how far over the limit it is. Room is negative.
  links_at: List<List<Size>>,  // For each area, the links that it's an end of.
  is_reached: List<Bool>,
  // For each area, the link by which a search last came to it. Until one has, it's any of its
  // links.
  reached_by: List<Size>,
}
  claim @amounts.size == @links.size
  claim every area, indexes in @links_at {
    every index in indexes { is_end(@links, index, area) }
  }
  claim every index, link in @links {
    max(link.giver, link.taker) < @links_at.size
      and @links_at[link.giver].has(index)
      and @links_at[link.taker].has(index)
  }
  claim every link in @links {
    has_way_back(@links, @reached_by, link.giver) and has_way_back(@links, @reached_by, link.taker)
  }

spec fn is_end(links: [Link], index: Int, area: Int) -> Bool {
  0 <= index < links.size and (links[index].giver == area or links[index].taker == area)
}

spec fn has_way_back(links: [Link], reached_by: [Size], area: Int) -> Bool {
  0 <= area < reached_by.size and is_end(links, reached_by[area], area)
}

// Whether each area's excess is what the amounts leave it with, on the side where it started.
spec fn Flow.is_within(self, workloads: [Size], links: [Link], limit: Size) -> Bool {
  @links == links and @excess.size == workloads.size and every area, workload in workloads {
    @excess[area] == workload - limit + gain(@links, @amounts, @links.size, area)
      and (if workload <= limit { @excess[area] <= 0 } else { @excess[area] >= 0 })
      and (if workload >= limit { @excess[area] >= 0 })
  }
}

fn Flow.new(workloads: [Size], links: [Link], limit: Size) -> Flow {
  claim result.is_within(workloads, links, limit) and result.has_only_dead_ends_marked()

  var links_at = List.filled(workloads.size, List<Size>())
  var reached_by = List.filled(workloads.size, Size(0))
  for index, link in links {
    links_at[link.giver].push(index)
    links_at[link.taker].push(index)
    reached_by[link.giver] = index
    reached_by[link.taker] = index
  }

  amounts = List.filled(links.size, Size(0))

  Flow {
    links,
    amounts,
    excess: workloads.map(workload => workload - limit),
    links_at,
    is_reached: List.filled(workloads.size, false),
    reached_by,
  }
}

// Searches breadth first for a taker with room. From a full one, it goes on to the areas that
// filled it, which might send their buildings elsewhere. A search that fails leaves its areas
// marked, since no later one could find room through them.
fn Flow.find_room(edit self, start: Size) -> Size? {
  proved require @has_only_dead_ends_marked()
  claim @has_only_dead_ends_marked()
  claim result is not none or is_in(@is_reached, start)
  claim every area in 0..@excess.size {
    if is_in(old @is_reached, area) { is_in(@is_reached, area) }
  }

  claim @links == old @links and @amounts == old @amounts and @excess == old @excess
  claim if result is some(end) {
    end < @excess.size
      and @excess[end] < 0
      and (end == start or has_way_back(@links, @reached_by, end))
  }

  var queue: List<Size> = [start], next = 0
  @is_reached[start] = true
  while next < queue.size {
    invariant every area in queue { area == start or has_way_back(@links, @reached_by, area) }
    invariant every area, is_marked in @is_reached {
      is_marked == (is_in(old @is_reached, area) or queue.has(area))
    }

    invariant every area in queue {
      area < @is_reached.size and (queue.size == 1 or not is_in(old @is_reached, area))
    }

    invariant every area in queue[..next] {
      area < @excess.size and @excess[area] >= 0 and every index in 0..@links.size {
        is_followed(@links, @amounts, @is_reached, area, index)
      }
    }

    area = queue[next]
    next += 1
    if @excess[area] < 0 {
      for at, reached in queue {
        invariant every other, is_marked in @is_reached {
          if is_in(old @is_reached, other) {
            is_marked
          } else {
            not is_marked or queue[at..].has(other)
          }
        }

        @is_reached[reached] = false
      }

      return area
    }

    for at, index in @links_at[area] {
      invariant every done in @links_at[area][..at] {
        is_followed(@links, @amounts, @is_reached, area, done)
      }

      link = @links[index]
      other = if area == link.giver { link.taker } else { link.giver }
      if @is_reached[other] or (area == link.taker and @amounts[index] == 0) { continue }
      @is_reached[other] = true
      @reached_by[other] = index
      queue.push(other)
    }
  }

  none
}

// Moves all the buildings that it can along the path that find_room has just found.
fn Flow.shift(edit self, start: Size, end: Size) {
  proved require start < @excess.size and end < @excess.size and @excess[start] > 0 > @excess[end]
  proved require has_way_back(@links, @reached_by, end)
  proved require @has_only_dead_ends_marked()
  claim @links == old @links and @excess.size == old @excess.size
  claim @is_reached == old @is_reached and @has_only_dead_ends_marked()

  // Only the path's ends gain or lose, and neither passes the limit.
  claim every area, was in old @excess {
    @excess[area] - was
        == gain(@links, @amounts, @links.size, area) - gain(@links, old @amounts, @links.size, area)
      and min(was, 0) <= @excess[area] <= max(was, 0)
  }

  var steps = List<(Size, Int)>(), area = end, amount = min(@excess[start], -@excess[end])
  spec var path: List<Int> = [end]
  while area != start {
    invariant 0 <= amount <= min(@excess[start], -@excess[end])
    invariant path.size == steps.size + 1 and path[0] == end and path[steps.size] == area
    invariant every at, step in steps { leads(@links, step, path[at + 1], path[at]) }
    invariant amount == 0
      or (not is_in(@is_reached, area)
        and every step in steps { not is_in(@is_reached, @links[step.0].taker) })

    index = @reached_by[area]
    link = @links[index]
    if area == link.taker {
      steps.push((index, 1))
      area = link.giver
    } else {
      steps.push((index, -1))
      amount = min(amount, @amounts[index])
      area = link.taker
    }

    spec path = path + [area]
  }

  for at, (index, direction) in steps {
    invariant every other in 0..@excess.size {
      gain(@links, @amounts, @links.size, other)
        == gain(@links, old @amounts, @links.size, other) + shifted(path[at], end, amount, other)
    }

    spec was = @amounts
    @amounts[index] += direction * amount
    prove every other in 0..@excess.size {
      gain(@links, @amounts, @links.size, other)
        == gain(@links, was, @links.size, other) + shifted(path[at + 1], path[at], amount, other)
    } by {
      one_amount_changes(@links, was, @amounts, index, @links.size, other)
    }
  }

  @excess[start] -= amount
  @excess[end] += amount
}

// Whether a step goes from one area to the other, along its link or back against it.
spec fn leads(links: [Link], step: (Size, Int), from: Int, to: Int) -> Bool {
  (index, direction) = step
  index < links.size
    and ((direction == 1 and links[index].giver == from and links[index].taker == to)
      or (direction == -1 and links[index].taker == from and links[index].giver == to))
}
