// Outlines for the tests to try.
import random { Rng }
import ./district { Area }
import ./geometry { Point }
import ./outline { Outline }
import ./ruler { PartCount, Ruler }
import ./strips { Batch, Strips }
import ./tangles { first_tangle }

pub fn point(x: Int, y: Int) -> Point { Point { x: i32(x), y: i32(y) } }

// Reads points such as "0,0 4,0 0,4".
pub fn points(text: Str) -> List<Point> {
  text.words().map(word => {
    [x, y] = word.split(',').filter_map(number => number.to_int()) else panic("not a point")
    point(x, y)
  })
}

pub fn joined(corners: [Point]) -> Outline { Outline.of(corners) else panic("too few corners") }

pub fn drawn(text: Str) -> Outline { joined(points(text)) }

pub fn random_point(edit rng: Rng, spread: Int) -> Point {
  point(rng.between(-spread, spread), rng.between(-spread, spread))
}

// Joins random points, so it may cross itself.
pub fn scribble(edit rng: Rng, corners: Size, spread: Int) -> Outline {
  loop {
    scattered = List.filled_by(corners, _ => random_point(edit rng, spread))
    if Outline.of(scattered) is some(shape) { return shape }
  }
}

pub fn untangled(edit rng: Rng, spread: Int) -> Outline {
  corners = rng.between(3, 6)
  loop {
    shape = scribble(edit rng, corners, spread)
    if first_tangle(shape) is none { return shape }
  }
}

pub fn moved(shape: Outline, step: Point) -> Outline {
  joined(shape.corners().map(corner => point(corner.x + step.x, corner.y + step.y)))
}

pub fn scaled(shape: Outline, factor: Int) -> Outline {
  joined(shape.corners().map(corner => point(corner.x * factor, corner.y * factor)))
}

pub fn areas_drawn(texts: [Str]) -> List<Area> {
  texts.map(text => Area { name: "area", outline: drawn(text) })
}

// Small areas that are dropped close together, of which a few are tangled.
pub fn strewn_areas(edit rng: Rng, count: Size, spread: Int) -> List<Area> {
  List.filled_by(count, _ => {
    shape = if rng.below(8) == 0 {
      scribble(edit rng, 5, 2)
    } else {
      untangled(edit rng, rng.between(1, 2))
    }

    Area { name: "area", outline: moved(shape, random_point(edit rng, spread)) }
  })
}

// Sorts buildings into strips, by way of batches of the given size.
pub fn in_strips(places: [Point], count: PartCount, batch_size: Size = 70) -> Strips {
  rows = Ruler(places.map(at => Int(at.y)), count)
  batches = places.chunks(batch_size)
    .map(batch => { Batch(rows, batch.map(at => at.x), batch.map(at => at.y)) })

  Strips(rows, batches)
}

// Where each building stands, in order of number.
pub fn listed(buildings: Strips) -> List<Point> {
  var found = List<(Size, Point)>()
  for number in 0..buildings.count {
    strip = buildings.collect(number) else continue
    for slot in 0..strip.size { found.push((strip.building(slot), strip.point(slot))) }
  }

  found.sorted_by(((building, _)) => building).map(((_, at)) => at)
}
