import random
import ./geometry { Edge, Point }

simd fn search(tree: BoxTree, box: Bounds) -> List<Int> {
  var found: List<Size> = [7]
  tree.find_meeting(box, edit found)
  found.map(position => Int(position))
}

fn plain_search(boxes: [Bounds], box: Bounds) -> List<Int> {
  List.filled_by(boxes.size, index => index).filter(index => {
    other = boxes[index]
    max(box.west, other.west) <= min(box.east, other.east)
      and max(box.south, other.south) <= min(box.north, other.north)
  })
}

fn random_box(edit rng: random.Rng) -> Bounds {
  from = Point { x: i32(rng.between(-20, 20)), y: i32(rng.between(-20, 20)) }
  Edge { from, to: Point { x: from.x + i32(rng.below(5)), y: from.y + i32(rng.below(5)) } }.bounds()
}

test "finds what a plain search does, on both sides of each new level" {
  var rng = random.new(1)
  boxes = List.filled_by(each(0, 1, 16, 17, 256, 257, 4096, 4097), _ => random_box(edit rng))
  tree = BoxTree(boxes)
  for _ in 0..20 {
    box = random_box(edit rng)
    expect search(tree, box) == plain_search(boxes, box)
  }

  expect search(tree, Bounds { west: -99, south: -99, east: 99, north: 99 }).size == boxes.size
}

test "finds what a plain search does, anywhere on the grid" (edges: List<Edge>, wanted: Edge) {
  boxes = edges.map(edge => edge.bounds())
  expect search(BoxTree(boxes), wanted.bounds()) == plain_search(boxes, wanted.bounds())
}

test "visits every box that's as near as is asked, and no other" {
  var rng = random.new(1)
  boxes = List.filled_by(each(0, 1, 16, 17, 257, 4097), _ => random_box(edit rng))
  tree = BoxTree(boxes)
  for most in [0, 25, 9999] {
    box = random_box(edit rng)
    var visited = List<Size>()
    tree.visit_nearest(box, most, position => {
      visited.push(position)
      most
    })

    near = visited.filter(position => boxes[position].gap_to(box) <= most)
    expect Set.of(near).size == boxes.count(other => other.gap_to(box) <= most)
    expect visited == near
  }
}
