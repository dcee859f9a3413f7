// What a span knows as its rays are followed across an outline, a block at a time.
part of survey

spec fn chord_of(shape: Outline, block: Int) -> Edge {
  require 0 <= block < shape.boxes.size

  Edge {
    from: shape.edges[block * width].from,
    to: shape.edges[min((block + 1) * width, shape.edge_count) - 1].to,
  }
}

// Whether this is what a block adds for a point. Crossings don't matter once it's on the border.
spec fn is_step(shape: Outline, block: Int, point: Point, is_odd: Bool, is_on: Bool) -> Bool {
  (first, end) = (block * width, block * width + width)
  is_touched(shape.edges, point, end) == (is_touched(shape.edges, point, first) or is_on)
    and (is_on
      or is_odd
        == (crossings(shape.edges, point, end) % 2 != crossings(shape.edges, point, first) % 2))
}

spec fn Span.has_passed(self, shape: Outline, strip: Strip, blocks: Int) -> Bool {
  every slot in @start..min(@start + span, strip.size) {
    has_bit(@on_border, slot - @start)
        == is_touched(shape.edges, strip.points[slot], blocks * width)
      and (has_bit(@on_border, slot - @start)
        or has_bit(@crossed_oddly, slot - @start)
          == (crossings(shape.edges, strip.points[slot], blocks * width) % 2 == 1))
  }
}

proof fn passes_far_blocks(found: Span, shape: Outline, strip: Strip, first: Int, end: Int) {
  require 0 <= first <= end <= shape.boxes.size and found.has_passed(shape, strip, first)
  require every block in first..end {
    not shape.boxes[block].meets(Bounds { ..strip.bounds, east: max_coordinate })
  }

  claim found.has_passed(shape, strip, end)

  prove every point in strip.points {
    is_touched(shape.edges, point, end * width) == is_touched(shape.edges, point, first * width)
      and crossings(shape.edges, point, end * width) == crossings(shape.edges, point, first * width)
  } by {
    outline.misses_blocks(shape, point, first, end)
  }
}

proof fn spans_locate(
  followed: [Span],
  spans: [Span],
  shape: Outline,
  strip: Strip,
  first: Int,
  end: Int,
) {
  require followed.size == spans.size
    and 0 <= first
    and end <= strip.size
    and end <= first + spans.size * span
  require every slot, point in strip.points {
    if shape.bounds.holds(point) { first <= slot < end }
  }

  require every at, found in spans {
    found.start == first + at * span
      and found.start < end
      and followed[at].start == found.start
      and followed[at].has_passed(shape, strip, shape.boxes.size)
      and every lane in 0..span {
        found.place_at(lane)
          == if found.start + lane < strip.size { followed[at].place_at(lane) } else { :outside }
      }
  }

  claim locates(spans, shape, strip)

  prove every slot, point in strip.points {
    first <= slot < end or place_in(shape, strip, slot) is :outside
  } by {
    outline.beyond_the_bounds(shape, point)
  }

  prove every found in spans {
    every slot in found.start..found.start + span {
      found.place_at(slot - found.start) == place_in(shape, strip, slot)
    }
  } by {
    if slot < strip.size {
      outline.place_after_all(shape.edges, strip.points[slot], shape.boxes.size * width)
    }
  }
}
