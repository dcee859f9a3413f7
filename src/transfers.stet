// Suggests which neighbors could take buildings from the areas that have too many.
import ./boundaries { Pair }

pub data Transfer { giver: Size, taker: Size, buildings: Size }

// An overloaded area, and a neighbor that has room.
data Link { giver: Size, taker: Size }

spec fn share_an_edge(pairs: [Pair], a: Int, b: Int) -> Bool {
  any pair in pairs {
    pair.relation is :neighbors
      and ((pair.first == a and pair.second == b) or (pair.first == b and pair.second == a))
  }
}

// Picks the areas whose neighbors have to be found. Every transfer has an end over the limit and an
// end under it, so the rarer kind is enough.
pub fn needs_neighbors(workloads: [Size], limit: Size) -> List<Bool> {
  claim every giver in 0..workloads.size {
    every taker in 0..workloads.size {
      if workloads[giver] > limit > workloads[taker] { result[giver] or result[taker] }
    }
  }

  if 2 * workloads.count(workload => workload > limit) <= workloads.size {
    workloads.map(workload => workload > limit)
  } else {
    workloads.map(workload => workload < limit)
  }
}

// Moves as many of the extra buildings as the neighbors have room for. The transfers are in order
// of giver, and then start with the taker that has the most room.
pub fn suggest(workloads: [Size], pairs: [Pair], limit: Size) -> List<Transfer> {
  claim every move in result { share_an_edge(pairs, move.giver, move.taker) }
  claim every move in result {
    workloads[move.giver] > limit and workloads[move.taker] < limit
  }

  links = useful_links(workloads, pairs, limit)
  amounts = largest_flow(workloads, links, limit)
  var moves = List<Transfer>()
  for index, link in links {
    if amounts[index] > 0 {
      moves.push(Transfer { giver: link.giver, taker: link.taker, buildings: amounts[index] })
    }
  }

  if not stops_at_limit(workloads, moves, limit) { panic("a transfer goes past the limit") }
  moves
}

fn useful_links(workloads: [Size], pairs: [Pair], limit: Size) -> List<Link> {
  claim every link in result { share_an_edge(pairs, link.giver, link.taker) }
  claim every link in result {
    workloads[link.giver] > limit and workloads[link.taker] < limit
  }

  var links = List<Link>()
  for pair in pairs {
    invariant every link in links {
      link.giver < workloads.size
        and link.taker < workloads.size
        and workloads[link.giver] > limit > workloads[link.taker]
    }

    if pair.relation is not :neighbors { continue }
    (a, b) = (pair.first, pair.second)
    if workloads[a] > limit > workloads[b] { links.push(Link { giver: a, taker: b }) }
    if workloads[b] > limit > workloads[a] { links.push(Link { giver: b, taker: a }) }
  }

  links.sort_by(link => (link.giver, workloads[link.taker], link.taker))
  links
}

// Whether the transfers together leave no taker above the limit, and no giver below it.
fn stops_at_limit(workloads: [Size], moves: [Transfer], limit: Size) -> Bool {
  var after = workloads.map(workload => workload - limit)
  for move in moves {
    after[move.giver] -= move.buildings
    after[move.taker] += move.buildings
  }

  moves.all(move => after[move.giver] >= 0 and after[move.taker] <= 0)
}

// How many buildings to send over each link. Serving each area in turn isn't enough, as it could
// fill another's only neighbor, so this finds a maximum flow by augmenting paths.
fn largest_flow(workloads: [Size], links: [Link], limit: Size) -> List<Size> {
  var flow = Flow(workloads, links, limit)
  for area in 0..workloads.size {
    while flow.excess[area] > 0 and flow.find_room(area) is some(roomy) { flow.shift(area, roomy) }
  }

  flow.amounts
}

type Flow {
  links: [Link],
  amounts: List<Size>,         // For each link, the buildings that go over it so far.
  excess: List<Int>,           // For each area, how far over the limit it is. Room is negative.
  links_at: List<List<Size>>,  // For each area, the links that it's an end of.
  is_reached: List<Bool>,
  reached_by: List<Size>,  // For each area, the link by which a search last came to it.
}

fn Flow.new(workloads: [Size], links: [Link], limit: Size) -> Flow {
  var links_at = List.filled(workloads.size, List<Size>())
  for index, link in links {
    links_at[link.giver].push(index)
    links_at[link.taker].push(index)
  }

  Flow {
    links,
    amounts: List.filled(links.size, 0),
    excess: workloads.map(workload => workload - limit),
    links_at,
    is_reached: List.filled(workloads.size, false),
    reached_by: List.filled(workloads.size, 0),
  }
}

// Searches breadth first for a taker with room. From a full one, it goes on to the areas that
// filled it, which might send their buildings elsewhere. A search that fails leaves its areas
// marked, since no later one could find room through them.
fn Flow.find_room(edit self, start: Size) -> Size? {
  var queue: List<Size> = [start], next = 0
  @is_reached[start] = true
  while next < queue.size {
    area = queue[next]
    next += 1
    if @excess[area] < 0 {
      for reached in queue { @is_reached[reached] = false }
      return area
    }

    for index in @links_at[area] {
      link = @links[index]
      other = if area == link.giver { link.taker } else { link.giver }
      if @is_reached[other] or (area == link.taker and @amounts[index] == 0) { continue }
      @is_reached[other] = true
      @reached_by[other] = index
      queue.push(other)
    }
  }

  none
}

// Moves all the buildings that it can along the path that find_room has just found.
fn Flow.shift(edit self, start: Size, end: Size) {
  var steps = List<(Size, Int)>(), area = end, amount = min(@excess[start], -@excess[end])
  while area != start {
    index = @reached_by[area]
    link = @links[index]
    if area == link.taker {
      steps.push((index, 1))
      area = link.giver
    } else {
      steps.push((index, -1))
      amount = min(amount, @amounts[index])
      area = link.taker
    }
  }

  for (index, direction) in steps { @amounts[index] += direction * amount }
  @excess[start] -= amount
  @excess[end] += amount
}
