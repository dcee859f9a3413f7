import ./geometry { max_coordinate }
import ./shapes { random_point }

test "with no buildings there are no strips" { expect Strips(each([], [[]]), 3).count == 0 }

test "every building is in one strip, where a search for it looks" (seed: u32) {
  var rng = random.new(seed)
  for reach in [0, 5, max_coordinate] {
    batches: List<Batch> =
      List.filled_by(4, _ => List.filled_by(rng.below(3) * 30, _ => random_point(edit rng, reach)))
    (points, all) = (batches.flatten(), Strips(batches, rng.between(1, 5)))
    var found = List<Size>()
    for number in 0..all.count {
      strip = all.collect(number) else continue
      for slot in 0..strip.size {
        at = strip.point(slot)
        (start, end) = strip.slots_near(at.bounds())
        expect points[strip.building(slot)] == at
        expect start <= slot < end and strip.bounds.contains(at.bounds())
        found.push(strip.building(slot))
      }
    }

    expect found.sorted() == List.filled_by(points.size, building => building)
  }
}
