// Suggests which neighbors could take buildings from the areas that have too many.
import ./boundaries { Pair }

pub data Transfer { giver: Size, taker: Size, buildings: Size }

// An overloaded area, and a neighbor that has room.
data Link { giver: Size, taker: Size }

spec fn share_an_edge(pairs: [Pair], a: Int, b: Int) -> Bool {
  any pair in pairs {
    pair.relation is :neighbors
      and ((pair.first == a and pair.second == b) or (pair.first == b and pair.second == a))
  }
}

// How many buildings an area has once these transfers are made.
spec fn workload_after(workloads: [Size], moves: [Transfer], area: Int) -> Int {
  require 0 <= area < workloads.size

  workloads[area]
    + moves.sum(move => if move.taker == area { move.buildings } else { 0 })
    - moves.sum(move => if move.giver == area { move.buildings } else { 0 })
}

// Whether making every transfer takes no area over the limit, and none that was over it below it.
pub spec fn keeps_to_limit(workloads: [Size], moves: [Transfer], limit: Size) -> Bool {
  every area, workload in workloads {
    if workload <= limit {
      workload_after(workloads, moves, area) <= limit
    } else {
      workload_after(workloads, moves, area) >= limit
    }
  }
}

// Picks the areas whose neighbors have to be found. Every transfer has an end over the limit and an
// end under it, so the rarer kind is enough.
pub fn needs_neighbors(workloads: [Size], limit: Size) -> List<Bool> {
  claim every giver in 0..workloads.size {
    every taker in 0..workloads.size {
      if workloads[giver] > limit > workloads[taker] { result[giver] or result[taker] }
    }
  }

  if 2 * workloads.count(workload => workload > limit) <= workloads.size {
    workloads.map(workload => workload > limit)
  } else {
    workloads.map(workload => workload < limit)
  }
}

// Moves as many of the extra buildings as the neighbors have room for. The transfers are in order
// of giver, and then start with the taker that has the most room.
pub fn suggest(workloads: [Size], pairs: [Pair], limit: Size) -> List<Transfer> {
  claim every move in result { share_an_edge(pairs, move.giver, move.taker) }
  claim every move in result {
    workloads[move.giver] > limit and workloads[move.taker] < limit and move.buildings > 0
  }

  claim keeps_to_limit(workloads, result, limit)

  links = useful_links(workloads, pairs, limit)
  amounts = largest_flow(workloads, links, limit)
  var moves = List<Transfer>()
  for index, link in links {
    invariant every move in moves {
      move.giver < workloads.size
        and move.taker < workloads.size
        and move.buildings > 0
        and workloads[move.giver] > limit > workloads[move.taker]
    }

    invariant every area, workload in workloads {
      workload_after(workloads, moves, area) == workload + gain(links, amounts, index, area)
    }

    if amounts[index] > 0 {
      moves.push(Transfer { giver: link.giver, taker: link.taker, buildings: amounts[index] })
    }
  }

  moves
}

fn useful_links(workloads: [Size], pairs: [Pair], limit: Size) -> List<Link> {
  claim every link in result { share_an_edge(pairs, link.giver, link.taker) }
  claim every link in result {
    workloads[link.giver] > limit and workloads[link.taker] < limit
  }

  var links = List<Link>()
  for pair in pairs {
    invariant every link in links {
      link.giver < workloads.size
        and link.taker < workloads.size
        and workloads[link.giver] > limit > workloads[link.taker]
    }

    if pair.relation is not :neighbors { continue }
    (a, b) = (pair.first, pair.second)
    if workloads[a] > limit > workloads[b] { links.push(Link { giver: a, taker: b }) }
    if workloads[b] > limit > workloads[a] { links.push(Link { giver: b, taker: a }) }
  }

  links.sort_by(link => (link.giver, workloads[link.taker], link.taker))
  links
}

// What an area gains over the first `count` links, less what it gives.
spec fn gain(links: [Link], amounts: [Size], count: Int, area: Int) -> Int {
  require count <= links.size, count <= amounts.size

  if count <= 0 { return 0 }
  link = links[count - 1]
  gain(links, amounts, count - 1, area) + shifted(link.giver, link.taker, amounts[count - 1], area)
}

spec fn shifted(from: Int, to: Int, amount: Int, area: Int) -> Int {
  (if area == to { amount } else { 0 }) - (if area == from { amount } else { 0 })
}

proof fn one_amount_changes(
  links: [Link],
  was: [Size],
  now: [Size],
  index: Int,
  count: Int,
  area: Int,
) {
  require 0 <= index < links.size,
    was.size == links.size,
    now.size == links.size,
    count <= links.size
  require every other in 0..links.size { other == index or now[other] == was[other] }

  claim gain(links, now, count, area)
    == gain(links, was, count, area)
      + if index < count {
        shifted(links[index].giver, links[index].taker, now[index] - was[index], area)
      } else {
        0
      }
}

// How many buildings to send over each link. Serving each area in turn isn't enough, as it could
// fill another's only neighbor, so this finds a maximum flow by augmenting paths.
fn largest_flow(workloads: [Size], links: [Link], limit: Size) -> List<Size> {
  claim result.size == links.size
  claim every area, workload in workloads {
    if workload <= limit {
      workload + gain(links, result, links.size, area) <= limit
    } else {
      workload + gain(links, result, links.size, area) >= limit
    }
  }

  var flow = Flow(workloads, links, limit)
  for area in 0..workloads.size {
    invariant flow.is_within(workloads, links, limit)

    while flow.excess[area] > 0 and flow.find_room(area) is some(roomy) {
      invariant flow.is_within(workloads, links, limit)

      flow.shift(area, roomy)
    }
  }

  flow.amounts
}

type Flow {
  links: [Link],
  amounts: List<Size>,         // For each link, the buildings that go over it so far.
  excess: List<Int>,           // For each area, how far over the limit it is. Room is negative.
  links_at: List<List<Size>>,  // For each area, the links that it's an end of.
  is_reached: List<Bool>,
  // For each area, the link by which a search last came to it. Until one has, it's any of its
  // links.
  reached_by: List<Size>,
}
  claim @amounts.size == @links.size
  claim every area, indexes in @links_at {
    every index in indexes { is_end(@links, index, area) }
  }
  claim every link in @links {
    has_way_back(@links, @reached_by, link.giver) and has_way_back(@links, @reached_by, link.taker)
  }

spec fn is_end(links: [Link], index: Int, area: Int) -> Bool {
  0 <= index < links.size and (links[index].giver == area or links[index].taker == area)
}

spec fn has_way_back(links: [Link], reached_by: [Size], area: Int) -> Bool {
  0 <= area < reached_by.size and is_end(links, reached_by[area], area)
}

// Whether each area's excess is what the amounts leave it with, on the side where it started.
spec fn Flow.is_within(self, workloads: [Size], links: [Link], limit: Size) -> Bool {
  @links == links and @excess.size == workloads.size and every area, workload in workloads {
    @excess[area] == workload - limit + gain(@links, @amounts, @links.size, area)
      and (if workload <= limit { @excess[area] <= 0 } else { @excess[area] >= 0 })
      and (if workload >= limit { @excess[area] >= 0 })
  }
}

fn Flow.new(workloads: [Size], links: [Link], limit: Size) -> Flow {
  claim result.is_within(workloads, links, limit)

  var links_at = List.filled(workloads.size, List<Size>())
  var reached_by = List.filled(workloads.size, Size(0))
  for index, link in links {
    links_at[link.giver].push(index)
    links_at[link.taker].push(index)
    reached_by[link.giver] = index
    reached_by[link.taker] = index
  }

  amounts = List.filled(links.size, Size(0))

  Flow {
    links,
    amounts,
    excess: workloads.map(workload => workload - limit),
    links_at,
    is_reached: List.filled(workloads.size, false),
    reached_by,
  }
}

// Searches breadth first for a taker with room. From a full one, it goes on to the areas that
// filled it, which might send their buildings elsewhere. A search that fails leaves its areas
// marked, since no later one could find room through them.
fn Flow.find_room(edit self, start: Size) -> Size? {
  claim @links == old @links and @amounts == old @amounts and @excess == old @excess
  claim if result is some(end) {
    end < @excess.size
      and @excess[end] < 0
      and (end == start or has_way_back(@links, @reached_by, end))
  }

  var queue: List<Size> = [start], next = 0
  @is_reached[start] = true
  while next < queue.size {
    invariant every area in queue { area == start or has_way_back(@links, @reached_by, area) }

    area = queue[next]
    next += 1
    if @excess[area] < 0 {
      for reached in queue { @is_reached[reached] = false }
      return area
    }

    for index in @links_at[area] {
      link = @links[index]
      other = if area == link.giver { link.taker } else { link.giver }
      if @is_reached[other] or (area == link.taker and @amounts[index] == 0) { continue }
      @is_reached[other] = true
      @reached_by[other] = index
      queue.push(other)
    }
  }

  none
}

// Moves all the buildings that it can along the path that find_room has just found.
fn Flow.shift(edit self, start: Size, end: Size) {
  proved require start < @excess.size and end < @excess.size and @excess[start] > 0 > @excess[end]
  proved require has_way_back(@links, @reached_by, end)
  claim @links == old @links and @excess.size == old @excess.size

  // Only the path's ends gain or lose, and neither passes the limit.
  claim every area, was in old @excess {
    @excess[area] - was
        == gain(@links, @amounts, @links.size, area) - gain(@links, old @amounts, @links.size, area)
      and min(was, 0) <= @excess[area] <= max(was, 0)
  }

  var steps = List<(Size, Int)>(), area = end, amount = min(@excess[start], -@excess[end])
  spec var path: List<Int> = [end]
  while area != start {
    invariant 0 <= amount <= min(@excess[start], -@excess[end])
    invariant path.size == steps.size + 1 and path[0] == end and path[steps.size] == area
    invariant every at, step in steps { leads(@links, step, path[at + 1], path[at]) }

    index = @reached_by[area]
    link = @links[index]
    if area == link.taker {
      steps.push((index, 1))
      area = link.giver
    } else {
      steps.push((index, -1))
      amount = min(amount, @amounts[index])
      area = link.taker
    }

    spec path = path + [area]
  }

  for at, (index, direction) in steps {
    invariant every other in 0..@excess.size {
      gain(@links, @amounts, @links.size, other)
        == gain(@links, old @amounts, @links.size, other) + shifted(path[at], end, amount, other)
    }

    spec was = @amounts
    @amounts[index] += direction * amount
    prove every other in 0..@excess.size {
      gain(@links, @amounts, @links.size, other)
        == gain(@links, was, @links.size, other) + shifted(path[at + 1], path[at], amount, other)
    } by {
      one_amount_changes(@links, was, @amounts, index, @links.size, other)
    }
  }

  @excess[start] -= amount
  @excess[end] += amount
}

// Whether a step goes from one area to the other, along its link or back against it.
spec fn leads(links: [Link], step: (Size, Int), from: Int, to: Int) -> Bool {
  (index, direction) = step
  index < links.size
    and ((direction == 1 and links[index].giver == from and links[index].taker == to)
      or (direction == -1 and links[index].taker == from and links[index].giver == to))
}
