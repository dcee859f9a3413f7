// Locates a strip's buildings against one outline, a span of 64 at a time.
//
// A building is inside if a ray that runs east from it crosses an odd number of edges. If it's west
// of a block's box, the ray crosses an odd number of that block's edges just when it passes between
// the block's two ends. So only the buildings inside the box are tested against the edges.
part proofs/survey

import masks { clear_first_set_bit, first_set_bit }
import ./geometry { Bounds, Coordinate, Edge, Point, max_coordinate }
import ./lanes { LineBlock, PointBlock, width }
import ./outline { Outline, Place, crossings, is_touched, place_among }
import ./strips { Strip, span }

// A multiple of 8, so that a span is whole bytes of a set of slots.
pub type SpanStart = Size where it % 8 == 0

// Bit k of each mask is about the building in slot start + k.
pub type Span { pub readonly start: SpanStart, crossed_oddly: u64 = 0, on_border: u64 = 0 }

// The buildings that aren't outside.
pub inline fn Span.covered(self) -> u64 {
  claim every lane in 0..span { has_bit(result, lane) == (@place_at(lane) is not :outside) }

  @crossed_oddly | @on_border
}

pub spec fn Span.place_at(self, lane: Int) -> Place {
  if has_bit(@on_border, lane) {
    :border
  } else if has_bit(@crossed_oddly, lane) {
    :inside
  } else {
    :outside
  }
}

pub fn Span.place(self, lane: Int) -> Place {
  claim result == @place_at(lane)

  bit = u64(1) << lane
  if (@on_border & bit) != 0 { return :border }
  if (@crossed_oddly & bit) != 0 { :inside } else { :outside }
}

// A mask of that many of a span's slots, or of them all.
pub inline fn first_slots(count: Size) -> u64 {
  require count > 0
  claim every lane in 0..span { has_bit(result, lane) == (lane < count) }

  u64.max_value() >> (span - min(count, span))
}

// Where the plain check puts the building in a slot. The slots past the strip's end have none.
pub spec fn place_in(shape: Outline, strip: Strip, slot: Int) -> Place {
  if strip.points.get(slot) is some(point) { place_among(shape.edges, point) } else { :outside }
}

// Where the first so many spans end.
pub spec fn end_of_spans(spans: [Span], count: Int) -> Int {
  if spans.get(count - 1) is some(last) { last.start + span } else { 0 }
}

// Whether the spans are in order and agree with the plain check, and the slots that they leave out
// are all outside.
pub spec fn locates(spans: [Span], shape: Outline, strip: Strip) -> Bool {
  opaque
  (every at, found in spans {
    end_of_spans(spans, at) <= found.start < strip.size
      and (every slot in end_of_spans(spans, at)..found.start {
        place_in(shape, strip, slot) is :outside
      })
      and every slot in found.start..found.start + span {
        found.place_at(slot - found.start) == place_in(shape, strip, slot)
      }
  })
    and every slot in end_of_spans(spans, spans.size)..strip.size {
      place_in(shape, strip, slot) is :outside
    }
}

// Adds spans that have every building which isn't outside the outline.
pub simd fn locate_all(shape: Outline, strip: Strip, edit spans: List<Span>) {
  claim (old spans).is_prefix_of(spans) and locates(spans[(old spans).size..], shape, strip)

  (first_near, end) = strip.slots_near(shape.bounds)
  (first_span, first) = (spans.size, first_near / 8 * 8)
  var start = first
  while start < end {
    invariant (old spans).is_prefix_of(spans) and start == first + (spans.size - first_span) * span
    invariant every at in first_span..spans.size {
      spans[at].start == first + (at - first_span) * span
        and spans[at].start < end
        and spans[at].crossed_oddly == 0
        and spans[at].on_border == 0
    }

    spans.push(Span { start })
    start += span
  }

  edit added = spans[first_span..]
  follow_rays(shape, strip, edit added)
  spec followed = added
  if added.size > 0 { added[added.size - 1].stop_at(strip.size) }
  proof spans_locate(followed, added, shape, strip, first, end)
}

inline fn Span.stop_at(edit self, end: Size) {
  claim @start == old @start
  claim every lane in 0..span {
    @place_at(lane) == if @start + lane < end { (old self).place_at(lane) } else { :outside }
  }

  real = if @start < end { first_slots(end - @start) } else { 0 }
  @crossed_oddly &= real
  @on_border &= real
}

// Follows the ray from each of the spans' buildings across the whole outline.
inline fn follow_rays(shape: Outline, strip: Strip, edit spans: [Span]) {
  proved require every found in spans { found.crossed_oddly == 0 and found.on_border == 0 }
  claim every at, found in spans {
    found.start == (old spans)[at].start and found.has_passed(shape, strip, shape.boxes.size)
  }

  rays = Bounds { ..strip.bounds, east: max_coordinate }
  spec var done = 0
  for block in shape.blocks_meeting(rays) {
    invariant done == _rest.reached and _rest.is_for(shape, rays)
    invariant every at, found in spans {
      found.start == (old spans)[at].start and found.has_passed(shape, strip, done)
    }

    prove every found in spans { found.has_passed(shape, strip, block) } by {
      passes_far_blocks(found, shape, strip, done, block)
    }

    (box, chord, lines) = (shape.box(block), shape.chord(block), shape.block(block).lines())
    for next in 0..spans.size {
      invariant every at, found in spans {
        found.start == (old spans)[at].start
          and found.has_passed(shape, strip, block + Int(at < next))
      }

      spans[next].pass(shape, strip, block, box, chord, lines)
    }

    spec done = block + 1
  }

  prove every found in spans { found.has_passed(shape, strip, shape.boxes.size) } by {
    passes_far_blocks(found, shape, strip, done, shape.boxes.size)
  }
}

// Follows a span's rays across one block.
inline fn Span.pass(
  edit self,
  shape: Outline,
  strip: Strip,
  block: Size,
  box: Bounds,
  chord: Edge,
  lines: LineBlock,
) {
  proved require block < shape.boxes.size
    and box == shape.boxes[block]
    and chord == chord_of(shape, block)
    and lines.is_of(shape.edges, block * width)
  proved require @has_passed(shape, strip, block)
  claim @start == old @start and @has_passed(shape, strip, block + 1)

  (xs, ys) = (strip.xs[@start..][..span], strip.ys[@start..][..span])
  var (crossed, in_box) = against_box(xs, ys, box, chord)
  spec points = range_list(0, span).map(k => Point { x: xs[k], y: ys[k] })
  prove every k, point in points {
    if not has_bit(in_box, k) { is_step(shape, block, point, has_bit(crossed, k), false) }
  } by {
    outline.beside_a_block(shape, point, block)
  }

  var touched: u64 = 0
  while in_box != 0 {
    invariant every k, point in points {
      if has_bit(in_box, k) {
        not has_bit(crossed, k) and not has_bit(touched, k)
      } else {
        is_step(shape, block, point, has_bit(crossed, k), has_bit(touched, k))
      }
    }

    k = first_set_bit(in_box)
    in_box = clear_first_set_bit(in_box)
    (is_odd, is_on) = against_edges(Point { x: xs[k], y: ys[k] }, shape, block, lines)
    crossed = with_bit(crossed, k, is_odd)
    touched = with_bit(touched, k, is_on)
  }

  @crossed_oddly ^= crossed
  @on_border |= touched
  prove every k in 0..span {
    has_bit(@crossed_oddly, k) == (has_bit(old @crossed_oddly, k) != has_bit(crossed, k))
      and has_bit(@on_border, k) == (has_bit(old @on_border, k) or has_bit(touched, k))
  }

  prove every slot in @start..min(@start + span, strip.size) {
    strip.points[slot] == points[slot - @start]
  }
}

inline fn with_bit(mask: u64, lane: Int, is_set: Bool) -> u64 {
  require 0 <= lane < span
  claim every other in 0..span {
    has_bit(result, other) == (has_bit(mask, other) or (is_set and other == lane))
  }

  mask | (u64(Int(is_set)) << lane)
}

// Returns the buildings whose rays pass between a block's ends from the west, and those in its box.
inline fn against_box(xs: [Coordinate], ys: [Coordinate], box: Bounds, chord: Edge) -> (u64, u64) {
  require xs.size == span and ys.size == span
  claim every k in 0..span {
    has_bit(result.0, k) == (xs[k] < box.west and (chord.from.y > ys[k]) != (chord.to.y > ys[k]))
  }

  claim every k in 0..span {
    has_bit(result.1, k) == box.holds(Point { x: xs[k], y: ys[k] })
  }

  var crossed: u64 = 0, in_box: u64 = 0
  for row in 0..span / width {
    invariant every k in 0..span {
      has_bit(crossed, k)
        == (k < row * width and xs[k] < box.west and (chord.from.y > ys[k]) != (chord.to.y > ys[k]))
    }

    invariant every k in 0..span {
      has_bit(in_box, k) == (k < row * width and box.holds(Point { x: xs[k], y: ys[k] }))
    }

    buildings = PointBlock.load(xs, ys, row * width)
    crossed = with_row(crossed, row, buildings.passing(chord, box.west))
    in_box = with_row(in_box, row, buildings.within(box))
  }

  (crossed, in_box)
}

inline fn with_row(mask: u64, row: Int, lanes: u16) -> u64 {
  require 0 <= row < span / width
  claim every k in 0..span {
    has_bit(result, k) == (has_bit(mask, k) or has_bit(lanes, k - row * width))
  }

  mask | (u64(lanes) << (row * width))
}

// Returns whether a building's ray crosses an odd number of a block's edges, and if it's on any.
inline fn against_edges(at: Point, shape: Outline, block: Size, lines: LineBlock) -> (Bool, Bool) {
  proved require lines.is_of(shape.edges, block * width)
  claim is_step(shape, block, at, result.0, result.1)

  (east, in_line) = lines.sight(at)
  on = if in_line != 0 { shape.block(block).having(at) } else { 0 }
  prove every lane in 0..width {
    has_bit(on, lane) == (shape.edges.get(block * width + lane) is some(edge) and edge.has(at))
  } by {
    lanes.sight_agrees_with_edges(lines, shape.edges, block * width, at, lane)
  }

  prove every lane in 0..width {
    has_bit(on, lane)
      or has_bit(east, lane)
        == (shape.edges.get(block * width + lane) is some(edge) and edge.is_east_of(at))
  } by {
    lanes.sight_agrees_with_edges(lines, shape.edges, block * width, at, lane)
  }

  proof outline.touches_a_block(shape.edges, at, block * width, on)
  proof if on == 0 { outline.counts_a_block(shape.edges, at, block * width, east) }
  (east.count_ones() % 2 == 1, on != 0)
}
