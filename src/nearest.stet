// Finds the nearest area to a missed home.
import ./box_tree { BoxTree }
import ./distance { Distance }
import ./district { Area }
import ./geometry { Edge, Gap, Point, max_gap }
import ./outline { Search }

// How far from an area a missed home may be.
pub type Reach = Int where it >= 0

pub type Finder {
  areas: [Area],
  reach: Reach?,
  boxes: BoxTree,
  owners: List<Size>,  // The area that each of those boxes belongs to.
}

// An edge of an area.
data Border { area: Size, edge: Edge }

data Match { border: Border, distance: Distance }

// Chooses among just these areas, which should be in an order that keeps nearby ones together.
pub fn Finder.new(areas: [Area], take among: List<Size>, reach: Reach?) -> Finder {
  from areas

  boxes = BoxTree(among.map(area => areas[area].outline.bounds))
  Finder { areas, reach, boxes, owners: among }
}

// Returns none if no area is within reach.
pub fn Finder.area_for(self, home: Point) -> Size? {
  var search = Search { box: home.bounds(), most: @gap_in_reach() }
  @area_in_reach(@nearest(edit search))
}

fn Finder.gap_in_reach(self) -> Gap {
  reach = @reach else return max_gap
  Gap(min(i128(reach) * reach, max_gap))
}

fn Finder.area_in_reach(self, best: Match?) -> Size? {
  found = try best
  if @reach is some(reach) and not found.distance.is_within(reach) { return none }
  found.border.area
}

fn Finder.nearest(self, edit search: Search) -> Match? {
  box = search.box
  var best: Match? = none
  @visit_near(edit search, border => {
    nearer = Match { border, distance: Distance(box, border.edge) }.or_nearer(best)
    best = nearer
    nearer.distance.whole
  })

  best
}

// Ties go to the first area, whose name sorts first.
fn Match.or_nearer(self, so_far: Match?) -> Match {
  other = so_far else return self
  wins_a_tie = @border.area < other.border.area
  if @distance.is_less(other.distance) or (wins_a_tie and not other.distance.is_less(@distance)) {
    self
  } else {
    other
  }
}

fn Finder.visit_near(self, edit search: Search, visit: fn(Border) -> Gap) {
  (box, most) = (search.box, search.most)
  @boxes.visit_nearest(box, most, position => {
    area = @owners[position]
    @areas[area].outline.visit_near(edit search, edge => visit(Border { area, edge }))
    search.most
  })
}
