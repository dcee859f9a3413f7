// Finds the nearest area to each missed home.
//
// Trees of boxes do that quickly for most. But a slanting edge's box sticks out toward a home, and
// from far off, thousands of boxes are nearer than the nearest edge. Homes that are close together
// then share one search, for the *rivals*: the edges that could be the nearest to any of them.
import parallel
import ./box_tree { BoxTree }
import ./distance { Distance }
import ./district { Area }
import ./edge_search { EdgeSearch, look_no_farther }
import ./geometry { Bounds, Edge, Gap, Point, max_gap }
import ./hilbert
import ./horizon { Horizon }

// Enough to keep the cores busy. More would leave fewer homes to share a search.
const jobs = 32

// A group of this many homes isn't worth halving.
const few_homes = 32

// With n homes and r rivals along a border, each home costs about this many times r / √n steps.
const sharing_cost = 2

// How far from an area a missed home may be.
pub type Reach = Int where it >= 0

pub type Finder {
  areas: [Area],
  reach: Reach?,
  boxes: BoxTree,
  owners: List<Size>,  // The area that each of those boxes belongs to.
}

// An edge of an area.
data Border { area: Size, edge: Edge }

data Match { border: Border, distance: Distance }

// Chooses among just these areas, which should be in an order that keeps nearby ones together.
pub fn Finder.new(areas: [Area], take among: List<Size>, reach: Reach?) -> Finder {
  from areas

  boxes = BoxTree(among.map(area => areas[area].outline.bounds))
  Finder { areas, reach, boxes, owners: among }
}

// Gives none for a home that has no area within reach.
pub fn Finder.areas_for(self, homes: [Point]) -> List<Size?> {
  var order = parallel.filled_by(homes.size, home => Size(home))
  hilbert.sort(edit order, home => homes[home])
  groups = order.chunks(order.size / jobs + 1).list()
  answers = parallel.map(groups, group => {
    var found = List<Size?>()
    @search_for(group.map(home => homes[home]), edit found)
    found
  })

  var areas = List.filled<Size?>(homes.size, none)
  for job, group in groups {
    for at, home in group { areas[home] = answers[job][at] }
  }

  areas
}

// Adds each home's area to `found`, sharing a search wherever that's cheaper than one for each.
fn Finder.search_for(self, homes: [Point], edit found: List<Size?>) {
  if homes.size <= few_homes {
    for home in homes {
      var search = EdgeSearch(home.bounds(), @reach_gap())
      found.push(@area_in_reach(@nearest(edit search)))
    }

    return
  }

  box = box_around(homes)
  span = Int(box.east - box.west) + (box.north - box.south)
  var trial = EdgeSearch(box.middle().bounds(), @reach_gap(margin: span))
  best = @nearest(edit trial) else return found.grow_by(homes.size, none)

  most_rivals = trial.steps * homes.size.isqrt() / sharing_cost
  if @rivals_within(horizon.of(box, best.border.edge), most_rivals) is some(rivals) {
    @choose_among(rivals, homes, edit found)
  } else {
    for half in homes.chunks(homes.size.ceil_div(2)) { @search_for(half, edit found) }
  }
}

// Gives up, and returns none, if there are more than so many.
fn Finder.rivals_within(self, circles: Horizon, most: Size) -> List<Border>? {
  var rivals = List<Border>()
  for done, circle in circles {
    var search = EdgeSearch(circle.center.bounds(), circle.gap)
    @visit_near(edit search, border => {
      if circle.meets(border.edge) and not circles[..done].any(other => other.meets(border.edge)) {
        rivals.push(border)
      }

      if rivals.size > most { look_no_farther } else { circle.gap }
    })

    if rivals.size > most { return none }
  }

  rivals
}

// Adds each home's area to `found`. The rivals have to include every edge that's nearest to one.
fn Finder.choose_among(self, rivals: [Border], homes: [Point], edit found: List<Size?>) {
  box = box_around(homes)
  best = nearest_of(rivals, box.middle()) else panic("a home's nearest edge is a rival")
  circles = horizon.of(box, best.border.edge)
  left = rivals.filter(rival => circles.any(circle => circle.meets(rival.edge)))
  are_all_in_reach = circles.all(circle => circle.gap < @reach_gap())
  if are_all_in_reach and left.all(rival => rival.area == best.border.area) {
    found.grow_by(homes.size, best.border.area)
  } else if homes.size <= few_homes {
    for home in homes { found.push(@area_in_reach(nearest_of(left, home))) }
  } else {
    for half in homes.chunks(homes.size.ceil_div(2)) { @choose_among(left, half, edit found) }
  }
}

fn box_around(homes: [Point]) -> Bounds {
  var box = homes[0].bounds()
  for home in homes { box = box.union(home.bounds()) }
  box
}

fn nearest_of(borders: [Border], at: Point) -> Match? {
  var best: Match? = none
  for border in borders {
    best = Match { border, distance: Distance(at.bounds(), border.edge) }.or_nearer(best)
  }

  best
}

// The square of the reach. A search that's made for all the homes around a point adds a margin.
fn Finder.reach_gap(self, margin: Size = 0) -> Gap {
  reach = @reach else return max_gap
  length = i128(reach) + margin
  Gap(min(length * length, max_gap))
}

fn Finder.area_in_reach(self, best: Match?) -> Size? {
  found = try best
  if @reach is some(reach) and not found.distance.is_within(reach) { return none }
  found.border.area
}

fn Finder.nearest(self, edit search: EdgeSearch) -> Match? {
  box = search.box
  var best: Match? = none
  @visit_near(edit search, border => {
    nearer = Match { border, distance: Distance(box, border.edge) }.or_nearer(best)
    best = nearer
    nearer.distance.whole
  })

  best
}

// Ties go to the first area, whose name sorts first.
fn Match.or_nearer(self, so_far: Match?) -> Match {
  other = so_far else return self
  wins_a_tie = @border.area < other.border.area
  if @distance.is_less(other.distance) or (wins_a_tie and not other.distance.is_less(@distance)) {
    self
  } else {
    other
  }
}

fn Finder.visit_near(self, edit search: EdgeSearch, visit: fn(Border) -> Gap) {
  search.visit_boxes(@boxes, (edit inside, position) => {
    area = @owners[position]
    inside.visit_edges(@areas[area].outline, edge => visit(Border { area, edge }))
  })
}
