// Makes up a district: a patchwork of areas with winding borders, and the buildings in them. The
// buildings are placed first, and some outlines are then drawn wrongly.
import cli
import random { Rng }
import ./geometry { Coordinate, Point }
import ./outline { Outline }

pub data Recipe {
  areas: u32 = 100,        // how many areas
  buildings: u16 = 100,    // about how many buildings are in each
  mistakes: Percent = 10,  // the percentage of areas that have something wrong
  seed: Int = 1,           // the same seed gives the same district
}

pub Recipe is cli.Cli

pub type Percent = Int where 0 <= it <= 100

type Mistake = bulge | dent | enclave | knot | crowd

// Junctions are near the points of a square lattice, and the border between two has a few bends.
// They stray too little for two borders to meet.
const spacing = 1000
const junction_drift = 150
const bend_drift = 40
const edges_per_side = 4

// Passes a map file to `add`, an area at a time.
pub fn write<E>(recipe: Recipe, add: fn([u8]) fails E) {
  columns = Int(recipe.areas).isqrt()
  digits = "{recipe.areas}".size
  for index in 0..Int(recipe.areas) {
    name = "EA{(index + 1).zero_pad(digits)}"
    add(area_lines(recipe, name, Cell { column: index % columns, row: index / columns }))
  }
}

data Cell { column: Int, row: Int }

// Each part of a cell has its own random numbers, so two areas draw their border the same way.
type Part = junction | south_border | west_border | contents

fn Cell.rng(self, seed: Int, part: Part) -> Rng {
  random.stream(seed, ((@row << 32) + @column) * Part.all.size + Int(part))
}

fn Cell.east(self) -> Cell { Cell { ..self, column: @column + 1 } }
fn Cell.north(self) -> Cell { Cell { ..self, row: @row + 1 } }

fn near(edit rng: Rng, x: Int, y: Int, drift: Int) -> Point {
  Point {
    x: Coordinate(x + rng.between(-drift, drift)),
    y: Coordinate(y + rng.between(-drift, drift)),
  }
}

// The cell's southwest corner.
fn Cell.junction(self, seed: Int) -> Point {
  var rng = @rng(seed, :junction)
  near(edit rng, @column * spacing, @row * spacing, junction_drift)
}

// The points from this cell's junction to the other's, including both.
fn Cell.border_to(self, other: Cell, seed: Int) -> List<Point> {
  var rng = @rng(seed, if other.row == @row { :south_border } else { :west_border })
  (start, end) = (@junction(seed), other.junction(seed))
  var points: List<Point> = [start]
  for step in 1..edges_per_side {
    x = start.x + (end.x - start.x) * step / edges_per_side
    y = start.y + (end.y - start.y) * step / edges_per_side
    points.push(near(edit rng, x, y, bend_drift))
  }

  points + [end]
}

fn Cell.true_outline(self, seed: Int) -> Outline {
  opposite = @east().north()
  outward = @border_to(@east(), seed) + @east().border_to(opposite, seed)
  homeward = @border_to(@north(), seed) + @north().border_to(opposite, seed)
  Outline.of(outward + homeward.reversed()) else panic("a cell has four different junctions")
}

fn area_lines(recipe: Recipe, name: Str, cell: Cell) -> Text {
  var rng = cell.rng(recipe.seed, :contents)
  ground = cell.true_outline(recipe.seed)
  var corners = ground.corners(), lines = ""
  var count = Int(recipe.buildings) * rng.between(70, 130) / 100
  if rng.below(100) < recipe.mistakes {
    (x, y) = (cell.column * spacing + spacing / 2, cell.row * spacing + spacing / 2)
    at = rng.below(4) * edges_per_side + edges_per_side / 2  // The middle of one side.
    (out_x, out_y) = (corners[at].x - x, corners[at].y - y)
    match Mistake.all[rng.below(Mistake.all.size)] {
      :bulge => corners[at] = near(edit rng, x + out_x * 13 / 10, y + out_y * 13 / 10, bend_drift)
      :dent => corners[at] = near(edit rng, x + out_x * 7 / 10, y + out_y * 7 / 10, bend_drift)
      :enclave => lines.add("area {name}a {x - 100},{y - 100} {x + 100},{y - 100} {x},{y + 100}\n")
      :knot => corners.swap(at, (at + edges_per_side) % corners.size)
      :crowd => count *= 2
    }
  }

  lines.add("area {name}")
  for corner in corners { lines.add(" {corner}") }
  lines.push('\n')
  for number in 1..=count {
    lines.add("building {name}-{number} {site_in(ground, edit rng)}\n")
  }

  lines
}

// One building in fifty stands right on the border.
fn site_in(ground: Outline, edit rng: Rng) -> Point {
  if rng.below(50) == 0 { return ground.corner(rng.below(ground.edge_count)) }

  box = ground.bounds
  loop {
    site = Point {
      x: Coordinate(rng.between(box.west, box.east)),
      y: Coordinate(rng.between(box.south, box.north)),
    }

    if ground.locate(site) is not :outside { return site }
  }
}
