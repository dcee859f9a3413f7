import ./geometry { max_coordinate }
import ./shapes { in_strips, random_point }

test "with no buildings, a strip is empty" { expect in_strips([], 3).collect(each(0..3)) is none }

test "every building is in one strip, where a search for it looks" (seed: u32) {
  var rng = random.new(seed)
  for spread in [0, 5, max_coordinate] {
    points = List.filled_by(rng.below(150), _ => random_point(edit rng, spread))
    all = in_strips(points, rng.between(1, 5), rng.between(1, 60))
    expect all.sites() == points
    var found = List<Size>()
    for number in 0..all.count {
      strip = all.collect(number) else continue
      for slot in 0..strip.size {
        at = strip.point(slot)
        (start, end) = strip.slots_near(at.bounds())
        expect points[strip.building(slot)] == at
        expect start <= slot < end and strip.bounds.contains(at.bounds())
        found.push(strip.building(slot))
      }
    }

    expect found.sorted() == List.filled_by(points.size, building => building)
  }
}
