// The buildings that an area could still give away. An area may have millions, and thousands of
// neighbors, so they're kept in a tree, and only the groups that are near a taker are measured.
import parallel
import ./atlas { hilbert_distance }
import ./distance { Distance }
import ./geometry { Bounds, Point }
import ./outline { Outline }

const branches = 8

// The box around some buildings, and the lowest of their numbers.
data Group { bounds: Bounds, first: Size }

// The tree is laid out like a heap, and each leaf is one building. A node is none once all the
// buildings under it have been taken.
pub type Pool { nodes: List<Group?>, first_leaf: Size }

pub fn Pool.new(buildings: [Size], sites: [Point]) -> Pool {
  var stops =
    parallel.map(buildings, building => (hilbert_distance(sites[building].bounds()), building))
  parallel.sort_by_int(edit stops, ((along, _)) => along)

  first_leaf = buildings.size / (branches - 1) + 1
  var pool = Pool { nodes: List.filled<Group?>(branches * first_leaf + 1, none), first_leaf }
  for leaf, (_, building) in stops {
    pool.nodes[first_leaf + leaf] = Group { bounds: sites[building].bounds(), first: building }
  }

  for node in reverse 0..first_leaf { pool.nodes[node] = pool.group_under(node) }

  pool
}

fn Pool.group_under(self, node: Size) -> Group? {
  var whole: Group? = none
  for child in @nodes[branches * node + 1..][..branches] {
    part = child else continue
    so_far = whole else part
    whole = Group { bounds: so_far.bounds.union(part.bounds), first: min(so_far.first, part.first) }
  }

  whole
}

// None of a group's buildings comes before the group itself, so a leaf that's first is the next.
data Candidate { node: Size, distance: Distance, first: Size }

fn comes_before(a: Candidate, b: Candidate) -> Bool {
  a.distance.is_less(b.distance) or (a.first < b.first and not b.distance.is_less(a.distance))
}

// Removes so many buildings, the nearest to the outline first, and of those the lowest in number.
pub fn Pool.take_nearest(edit self, taker: Outline, count: Size) -> List<Size> {
  var taken = List<Size>(), waiting = Heap<Candidate>()
  @offer(0, taker, edit waiting)
  while taken.size < count {
    next = waiting.pop(comes_before) else panic("a transfer moves no more than its giver has")
    if next.node < @first_leaf {
      for branch in 1..=branches { @offer(branches * next.node + branch, taker, edit waiting) }
    } else {
      taken.push(next.first)
      @remove(next.node)
    }
  }

  taken
}

fn Pool.offer(self, node: Size, taker: Outline, edit waiting: Heap<Candidate>) {
  group = @nodes[node] else return
  distance = taker.distance_from(group.bounds)
  waiting.push(Candidate { node, distance, first: group.first }, comes_before)
}

fn Pool.remove(edit self, leaf: Size) {
  var node = leaf, left: Group? = none
  while replace(edit @nodes[node], left) != left and node > 0 {
    node = (node - 1) / branches
    left = @group_under(node)
  }
}
