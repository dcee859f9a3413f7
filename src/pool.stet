// The compounds that an area could still give away. An area may have millions, and thousands of
// neighbors, so they're kept in a tree, and only the groups that are near a taker are measured.
import ./compounds { Compound, Compounds }
import ./distance { Distance }
import ./edge_search { distance_between }
import ./geometry { Bounds }
import ./outline { Outline }

const branches = 8

// The box around some compounds, the lowest of their buildings' numbers, and the smallest one's
// size.
data Group { bounds: Bounds, first: Size, smallest: Size }

fn Group.of(compound: Compound) -> Group {
  Group {
    bounds: compound.at.bounds(),
    first: compound.first_building(),
    smallest: compound.size(),
  }
}

// The tree is laid out like a heap, and each leaf is one compound. A node is none once all the
// compounds under it have been taken.
pub type Pool { nodes: List<Group?>, first_leaf: Size, leaves: Compounds }

// What a taker asks for: at least `count` buildings, and at most `room`.
pub data Request { count: Size, room: Size }

pub fn Pool.new(take leaves: Compounds) -> Pool {
  first_leaf = leaves.count() / (branches - 1) + 1
  var nodes = List.filled<Group?>(branches * first_leaf + 1, none)
  for leaf in 0..leaves.count() { nodes[first_leaf + leaf] = Group.of(leaves.get(leaf)) }

  var pool = Pool { nodes, first_leaf, leaves }
  for node in reverse 0..first_leaf { pool.nodes[node] = pool.group_under(node) }

  pool
}

fn Pool.group_under(self, node: Size) -> Group? {
  var whole: Group? = none
  for child in @nodes[branches * node + 1..][..branches] {
    part = child else continue
    so_far = whole else part
    whole = Group {
      bounds: so_far.bounds.union(part.bounds),
      first: min(so_far.first, part.first),
      smallest: min(so_far.smallest, part.smallest),
    }
  }

  whole
}

// None of a group's compounds comes before the group itself, so a leaf that's first is the next.
data Candidate { node: Size, distance: Distance, first: Size }

fn comes_before(a: Candidate, b: Candidate) -> Bool {
  a.distance.is_less(b.distance) or (a.first < b.first and not b.distance.is_less(a.distance))
}

// Removes compounds until the request is met or none fits, and returns them. The nearest to the
// outline go first, and of those, the one whose first building is earliest. One that doesn't fit is
// passed over.
pub fn Pool.take_nearest(edit self, taker: Outline, request: Request) -> Compounds {
  var taken = Compounds(), buildings = 0, waiting = Heap<Candidate>()
  @offer(0, taker, edit waiting)
  while buildings < request.count and waiting.pop(comes_before) is some(next) {
    group = @nodes[next.node] else panic("nothing is taken from a group that's waiting")
    if buildings + group.smallest > request.room { continue }
    if next.node < @first_leaf {
      for branch in 1..=branches { @offer(branches * next.node + branch, taker, edit waiting) }
    } else {
      compound = @leaves.get(next.node - @first_leaf)
      taken.push(compound)
      buildings += compound.size()
      @remove_leaf(next.node)
    }
  }

  taken
}

fn Pool.offer(self, node: Size, taker: Outline, edit waiting: Heap<Candidate>) {
  group = @nodes[node] else return
  distance = distance_between(group.bounds, taker)
  waiting.push(Candidate { node, distance, first: group.first }, comes_before)
}

fn Pool.remove_leaf(edit self, leaf: Size) {
  var node = leaf, left: Group? = none
  while replace(edit @nodes[node], left) != left and node > 0 {
    node = (node - 1) / branches
    left = @group_under(node)
  }
}
