// What each stage of an outline has built, partway through.
part of regions

spec fn is_beside(spans: [Span], x: Int, y: Int, distance: Int) -> Bool {
  any span in spans {
    span.y == y and span.left - distance <= x < span.right + distance
  }
}

spec fn is_widened(wide: Region, spans: [Span], distance: Int, width: Int) -> Bool {
  every y: Pixels {
    every x: Pixels {
      wide.has(x, y) == (x < width and is_beside(spans, x, y, distance))
    }
  }
}

spec fn Region.has_in_column(self, x: Int, top: Int, bottom: Int) -> Bool {
  any y in top..=bottom { @has(x, y) }
}

spec fn is_smeared(
  smear: Region,
  source: Region,
  direction: Int,
  distance: Int,
  height: Int,
) -> Bool {
  (above, below) = if direction == 1 { (distance, 0) } else { (0, distance) }
  every y: Pixels {
    every x: Pixels {
      smear.has(x, y) == (y < height and source.has_in_column(x, y - above, y + below))
    }
  }
}

proof fn pixels_are_on_grid(spans: [Span], x: Int, y: Int) {
  about has_pixel(spans, x, y)
  claim if has_pixel(spans, x, y) { 0 <= x < max_coordinate and 0 <= y <= max_coordinate }
}

proof fn grows_a_square(
  source: Region,
  wide: Region,
  lower: Region,
  grown: Region,
  distance: Pixels,
  width: Pixels,
  height: Pixels,
  x: Pixels,
  y: Pixels,
) {
  require source.is_within(width, height) and is_widened(wide, source.spans, distance, width)
  require is_smeared(lower, wide, 1, distance, height)
    and is_smeared(grown, lower, -1, distance, height)
  claim grown.has(x, y) == (x < width and y < height and source.is_near(x, y, distance))

  found = source.spans.first_where(
    span => y - distance <= span.y <= y + distance
      and span.left - distance <= x < span.right + distance
  )
  if found is some(span) {
    prove source.has(min(max(x, span.left), span.right - 1), span.y)
    if x < width and y < height { prove lower.has(x, max(y, span.y)) }
  } else {
    prove not grown.has(x, y)
  }
}

// This is has_pixel, for the first `count` spans.
spec fn has_among(spans: [Span], count: Int, x: Int, y: Int) -> Bool {
  decreases max(count, 0)
  claim result == any index, span in spans { index < count and span.has(x, y) }

  count > 0
    and (has_among(spans, count - 1, x, y) or (count <= spans.size and spans[count - 1].has(x, y)))
}

// The region has the first `kept` spans, and a copy of the first `moved`.
spec fn is_merged(
  both: Region,
  spans: [Span],
  kept: Int,
  moved: Int,
  drop: Int,
  height: Int,
) -> Bool {
  every y: Pixels {
    every x: Pixels {
      both.has(x, y)
        == (has_among(spans, kept, x, y) or (y < height and has_among(spans, moved, x, y - drop)))
    }
  }
}

// The holes have been cut out of all that comes before this pixel, and `next` is the first that's
// left.
spec fn is_cut_to(
  rest: [Span],
  spans: [Span],
  holes: [Span],
  next: Int,
  column: Int,
  row: Int,
) -> Bool {
  opaque

  are_in_order(rest)
    and (every span in rest { (Int(span.y), Int(span.right)) < (row, column) })
    and (every index, hole in holes {
      if index < next {
        (Int(hole.y), Int(hole.right)) <= (row, column)
      } else {
        (Int(hole.y), Int(hole.left)) >= (row, column)
      }
    })
    and every y: Pixels {
      every x: Pixels {
        has_pixel(rest, x, y)
          == ((Int(y), Int(x)) < (row, column)
            and has_pixel(spans, x, y)
            and not has_pixel(holes, x, y))
      }
    }
}

spec fn fits_in(hole: Span, spans: [Span]) -> Bool {
  any span in spans {
    span.y == hole.y and span.left <= hole.left and hole.right <= span.right
  }
}

proof fn hole_fits(outer: Region, inner: Region, hole: Span) {
  require every y: Pixels {
    every x: Pixels {
      if inner.has(x, y) { outer.has(x, y) }
    }
  }

  require inner.spans.has(hole)
  claim fits_in(hole, outer.spans)

  prove inner.has(hole.left, hole.y)
  prove outer.has(hole.left, hole.y)

  if outer.spans.first_where(span => span.has(hole.left, hole.y)) is some(span) {
    prove not outer.has(span.right, span.y)
    prove not inner.has(span.right, span.y)
  }
}

spec fn with_span(spans: [Span], span: Span) -> [Span] {
  claim every y: Pixels {
    every x: Pixels {
      has_pixel(result, x, y) == (has_pixel(spans, x, y) or span.has(x, y))
    }
  }

  if span.left < span.right { spans + [span] } else { spans }
}

proof fn passes_hole(
  rest: [Span],
  outer: Region,
  inner: Region,
  index: Size,
  next: Size,
  left: Pixels,
) {
  require index < outer.spans.size and next < inner.spans.size

  spec (span, hole) = (outer.spans[index], inner.spans[next])

  require span.left <= left and hole.y == span.y and hole.right <= span.right
  require is_cut_to(rest, outer.spans, inner.spans, next, left, span.y)

  claim is_cut_to(
    with_span(rest, Span { y: span.y, left, right: hole.left }),
    outer.spans,
    inner.spans,
    next + 1,
    hole.right,
    span.y,
  )
}

proof fn passes_span(
  rest: [Span],
  outer: Region,
  inner: Region,
  index: Size,
  next: Size,
  left: Pixels,
) {
  require index < outer.spans.size, every hole in inner.spans { fits_in(hole, outer.spans) }

  spec span = outer.spans[index]
  spec ahead = outer.spans.get(index + 1)
  spec (column, row) =
    (ahead?.left else 0, ahead.map(each => Int(each.y)) else (max_coordinate + 1))

  require span.left <= left <= span.right
  require if inner.spans.get(next) is some(hole) { hole.y != span.y or hole.right > span.right }
  require is_cut_to(rest, outer.spans, inner.spans, next, left, span.y)

  claim is_cut_to(
    with_span(rest, Span { ..span, left }),
    outer.spans,
    inner.spans,
    next,
    column,
    row,
  )
}

pub proof fn spans_are_within(region: Region, width: Int, height: Int) {
  require region.is_within(width, height)
  claim every span in region.spans { span.y < height and span.right <= width }
}

// The region has the selected pixels that come before this one.
spec fn is_read_to(
  region: Region,
  image: [Row],
  bounds: Bounds,
  is_selected: [Bool],
  column: Int,
  row: Int,
) -> Bool {
  every y: Pixels {
    every x: Pixels {
      region.has(x, y)
        == ((Int(y), Int(x)) < (row, column)
          and bounds.has(x, y)
          and y < image.size
          and is_selected.get(image[y].owner_at(x)) == true)
    }
  }
}
