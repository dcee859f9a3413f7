// Prints the maps that the check is timed on: `load areas`, `load buildings` or `load shuffled`.
// They're 200,000 areas with winding borders, in centimeters, and 24 million buildings.
import cli
import io
import math { tau }
import parallel
import random { Rng }
import /src/geometry { Coordinate, Point }
import /src/outline { Outline }

const area_count = 200_000
const columns = 500
const origin = 60_000_000
const spacing = 200_000
const states: List<Text> = ["KN", "BA", "JI", "KD", "GO"]

// Prints a map to time the check on.
type Command =
  | areas      // the outlines, of which one in twenty has a mistake
  | buildings  // the buildings, area by area
  | shuffled   // the same buildings, in no order

Command is cli.Cli

data Cell { column: Int, row: Int }
data Site { area: u32, number: u16, at: Point }
type Part = junction | south_border | west_border | mistake | buildings

fn cell_of(area: Int) -> Cell { Cell { column: area % columns, row: area / columns } }

fn name_of(area: Int) -> Text {
  "{states[area * states.size / area_count]}{area.zero_pad(6)}"
}

fn Cell.rng(self, part: Part) -> Rng {
  random.stream(1, ((@row << 32) + @column) * Part.all.size + Int(part))
}

fn point(x: Int, y: Int) -> Point { Point { x: Coordinate(x), y: Coordinate(y) } }

fn Cell.junction(self) -> Point {
  var rng = @rng(:junction)
  point(
    origin + @column * spacing + rng.between(-spacing / 7, spacing / 7),
    origin + @row * spacing + rng.between(-spacing / 7, spacing / 7),
  )
}

// A rough wave that leans, so that it can double back, and that dies away toward the junctions.
fn Cell.border_to(self, other: Cell) -> List<Point> {
  var rng = @rng(if other.row == @row { :south_border } else { :west_border })
  (start, end) = (@junction(), other.junction())
  (run, rise) = (F64(end.x - start.x), F64(end.y - start.y))
  edges = if rng.below(200) == 0 { rng.between(200, 1850) } else { rng.between(5, 50) }
  (waves, phase, lean) = (1.0 + 3.0 * rng.float(), rng.float(), 1.6 * rng.float() - 0.8)
  List.filled_by(edges + 1, step => {
    progress = F64(step) / F64(edges)
    roughness = (rng.float() - 0.5) * min(0.6, 20.0 / F64(edges))
    wave = 0.7 * (tau * (waves * progress + phase)).sin() + roughness
    aside = wave * min(0.12, 0.4 * min(progress, 1.0 - progress))
    along = progress + lean * aside
    point(
      start.x + (along * run - aside * rise).to_int_clamped(-origin, origin),
      start.y + (along * rise + aside * run).to_int_clamped(-origin, origin),
    )
  })
}

fn Cell.corners(self) -> List<Point> {
  (east, north) = (Cell { ..self, column: @column + 1 }, Cell { ..self, row: @row + 1 })
  opposite = Cell { column: east.column, row: north.row }
  outward = @border_to(east) + east.border_to(opposite)
  var corners = outward + (@border_to(north) + north.border_to(opposite)).reversed()
  corners.dedup()
  corners.pop()
  corners
}

fn area_lines(area: Int) -> Text {
  cell = cell_of(area)
  var rng = cell.rng(:mistake), corners = cell.corners(), lines = ""
  corners.rotate_left(rng.below(corners.size))
  if rng.below(2) == 0 { corners.reverse() }
  x = origin + cell.column * spacing + spacing / 2
  y = origin + cell.row * spacing + spacing / 2
  match rng.below(80) {
    0 | 1 => {
      tenths = if rng.below(2) == 0 { 7 } else { 13 }  // A dent or a bulge.
      for edit corner in corners.first_items(corners.size / 10) {
        corner = point(x + (corner.x - x) * tenths / 10, y + (corner.y - y) * tenths / 10)
      }
    }
    2 => corners.swap(0, corners.size / 4)
    3 => lines.add("area {name_of(area)}a {x},{y} {x + spacing / 5},{y} {x},{y + spacing / 5}\n")
    else => {}
  }

  lines.add("area {name_of(area)}")
  for corner in corners { lines.add(" {corner}") }
  lines + "\n"
}

fn sites_in(area: Int) -> List<Site> {
  corners = cell_of(area).corners()
  ground = Outline.of(corners) else panic("a cell has four different junctions")
  box = ground.bounds
  var rng = cell_of(area).rng(:buildings), sites = List<Site>()
  count = if rng.below(20) == 0 { rng.between(160, 240) } else { rng.between(90, 142) }
  while sites.size < count {
    var at = corners[rng.below(corners.size)]
    if rng.below(1000) != 0 {
      loop {
        at = point(rng.between(box.west, box.east), rng.between(box.south, box.north))
        if ground.locate(at) is :inside { break }
      }
    }

    sites.push(Site { area: u32(area), number: u16(sites.size), at })
  }

  sites
}

fn main() -> u8 {
  command = cli.read<Command>("load") catch e { return cli.report(e) }
  io.with_stdout(add => {
    if command is :areas {
      for area in 0..area_count { add(area_lines(area)) }
      return
    }

    var sites = parallel.filled_by(area_count, sites_in).flatten(), rng = random.new(1)
    if command is :shuffled { rng.shuffle(edit sites) }
    for site in sites {
      add("building {name_of(site.area)}-{site.number * 10} {site.at}\n")
    }
  })

  0
}
