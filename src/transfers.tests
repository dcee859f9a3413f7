import random

fn neighbors(first: Size, second: Size) -> Pair { Pair { first, second, relation: :neighbors } }

fn sends(giver: Size, taker: Size, buildings: Size) -> Transfer {
  Transfer { giver, taker, buildings }
}

test "the neighbor with the most room is asked first, and a full one isn't asked" {
  pairs = [neighbors(0, 1), neighbors(1, 2), neighbors(1, 3)]
  expect suggest_freely([7, 18, 4, 10], pairs, 10) == [sends(1, 2, 6), sends(1, 0, 2)]
}

test "an area at the limit gives nothing" {
  expect suggest_freely([10, 0], [neighbors(0, 1)], 10) == []
}

test "nothing goes to an area that's apart or overlapping" {
  pair = Pair {
    first: 0,
    second: 1,
    relation: each(:apart, :first_inside, :second_inside, :same_ground),
  }

  expect suggest_freely([20, 0], [pair], 10) == []
}

test "an area makes way for one that has no other neighbor" {
  pairs = [neighbors(0, 2), neighbors(0, 3), neighbors(1, 2)]
  expect suggest_freely([14, 14, 5, 7], pairs, 10)
    == [sends(0, 2, 1), sends(0, 3, 3), sends(1, 2, 4)]
}

test "two areas that share one neighbor don't overfill it together" {
  expect suggest_freely([14, 14, 5], [neighbors(0, 2), neighbors(1, 2)], 10)
    == [sends(0, 2, 4), sends(1, 2, 1)]
}

test "pinned buildings stay, and the room that they'd have taken goes to another area" {
  pairs = [neighbors(0, 2), neighbors(1, 2)]
  expect suggest([14, 14, 5], [10, 0, 5], pairs, 10) == [sends(0, 2, 4), sends(1, 2, 1)]
  expect suggest([14, 14, 5], [12, 0, 5], pairs, 10) == [sends(0, 2, 2), sends(1, 2, 3)]
  expect suggest([14, 14, 5], [14, 0, 0], pairs, 10) == [sends(1, 2, 4)]
}

test "an area that's overloaded with pinned buildings takes no more" {
  expect suggest([14, 14], [14, 0], [neighbors(0, 1)], 10) == []
}

test "neighbors are found for the rarer kind of area" {
  expect needs_neighbors([11, 10, 9, 9], 10) == [true, false, false, false]
  expect needs_neighbors([11, 11, 11, 10, 9], 10) == [false, false, false, false, true]
}

// By Hall's theorem, what has to stay is the most by which any group of overloaded areas outgrows
// the room in its neighbors. This tries every group.
fn unavoidable_excess(workloads: [Size], pairs: [Pair], limit: Size) -> Int {
  var worst = 0
  for group in 0..1 << workloads.size {
    is_member =
      List.filled_by(workloads.size, area => workloads[area] > limit and ((group >> area) & 1) == 1)
    var shortfall = 0
    for area, workload in workloads {
      is_beside = pairs.any(
        pair => (pair.first == area and is_member[pair.second])
          or (pair.second == area and is_member[pair.first])
      )
      if is_member[area] or (is_beside and workload < limit) { shortfall += workload - limit }
    }

    worst = max(worst, shortfall)
  }

  worst
}

test "moves as many buildings as any transfers could, and overloads nobody" (seed: u32) {
  var rng = random.new(seed), pairs = List<Pair>()
  workloads: List<Size> = List.filled_by(8, _ => rng.below(21))
  for a in 0..8 {
    for b in a + 1..8 {
      if rng.chance(0.45) { pairs.push(neighbors(a, b)) }
    }
  }

  var after = copy workloads
  for move in suggest_freely(workloads, pairs, 10) {
    expect pairs.has(neighbors(min(move.giver, move.taker), max(move.giver, move.taker)))
    after[move.giver] -= move.buildings
    after[move.taker] += move.buildings
    expect move.buildings > 0 and after[move.giver] >= 10 >= after[move.taker]
  }

  expect after.sum(workload => max(workload - 10, 0)) == unavoidable_excess(workloads, pairs, 10)
}
