// Locates a strip's buildings against one outline, a span of 64 at a time.
//
// A building is inside if a ray that runs east from it crosses an odd number of edges. If it's west
// of a block's box, the ray crosses an odd number of that block's edges just when it passes between
// the block's two ends. So only the buildings inside the box are tested against the edges.
import masks { clear_first_set_bit, first_set_bit }
import ./geometry { Bounds, Point, max_coordinate }
import ./lanes { PointBlock, width }
import ./outline { Outline, Place }
import ./strips { Strip, span }

// A multiple of 8, so that a span is whole bytes of a set of slots.
pub type SpanStart = Size where it % 8 == 0

// Bit k of each mask is about the building in slot start + k.
pub type Span { pub readonly start: SpanStart, crossed_oddly: u64 = 0, on_border: u64 = 0 }

// The buildings that aren't outside.
pub inline fn Span.covered(self) -> u64 { @crossed_oddly | @on_border }

pub fn Span.place(self, lane: Int) -> Place {
  bit = u64(1) << lane
  if (@on_border & bit) != 0 { return :border }
  if (@crossed_oddly & bit) != 0 { :inside } else { :outside }
}

// A mask of that many of a span's slots, or of them all.
pub inline fn first_slots(count: Size) -> u64 {
  require count > 0

  u64.max_value() >> (span - min(count, span))
}

// Adds spans that have every building which isn't outside the outline.
pub simd fn locate_all(shape: Outline, strip: Strip, edit spans: List<Span>) {
  (first_near, end) = strip.slots_near(shape.bounds)
  first_span = spans.size
  for start in first_near / 8 * 8..end by span { spans.push(Span { start }) }
  edit added = spans[first_span..]
  for block in shape.blocks_meeting(Bounds { ..strip.bounds, east: max_coordinate }) {
    (box, chord, edges) = (shape.box(block), shape.chord(block), shape.block(block))
    lines = edges.lines()
    for edit found in added {
      (xs, ys) = (strip.xs[found.start..][..span], strip.ys[found.start..][..span])
      var crossed: u64 = 0, in_box: u64 = 0
      for first in 0..span by width {
        row = PointBlock.load(xs, ys, first)
        crossed |= u64(row.passing(chord, box.west)) << first
        in_box |= u64(row.within(box)) << first
      }

      while in_box != 0 {
        k = first_set_bit(in_box)
        in_box = clear_first_set_bit(in_box)
        at = Point { x: xs[k], y: ys[k] }
        (east, in_line) = lines.sight(at)
        crossed ^= u64(east.count_ones() & 1) << k
        if in_line != 0 and shape.block(block).having(at) != 0 { found.on_border |= u64(1) << k }
      }

      found.crossed_oddly ^= crossed
    }
  }

  if edit added.last() is some(last) {
    real = if last.start < strip.size { first_slots(strip.size - last.start) } else { 0 }
    last.crossed_oddly &= real
    last.on_border &= real
  }
}
