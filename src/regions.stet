// Sets of pixels, kept as spans. Each operation is a merge of sorted spans, so none of them looks
// at single pixels.
import ./grid { Bounds, Pixels, max_coordinate }
import ./rows { Row }

part proofs/regions

// The pixels of row y whose x is in left..right.
pub data Span { y: Pixels, left: Pixels, right: Pixels }

pub spec fn Span.has(self, x: Int, y: Int) -> Bool { y == @y and @left <= x < @right }

pub spec fn has_pixel(spans: [Span], x: Int, y: Int) -> Bool {
  opaque

  any span in spans { span.has(x, y) }
}

// The spans are in reading order. None is empty, and no two in a row touch.
pub spec fn are_in_order(spans: [Span]) -> Bool {
  (every span in spans { span.left < span.right }) and every j in 0..spans.size {
    every i in 0..j { (spans[i].y, spans[i].right) < (spans[j].y, spans[j].left) }
  }
}

pub type Region { spans: List<Span> }
  claim are_in_order(@spans)

pub spec fn Region.has(self, x: Int, y: Int) -> Bool { has_pixel(@spans, x, y) }

pub spec fn Region.is_within(self, width: Int, height: Int) -> Bool {
  every y: Pixels {
    every x: Pixels {
      if @has(x, y) { x < width and y < height }
    }
  }
}

// It has a pixel that's at most `distance` from this one, both across and down.
pub spec fn Region.is_near(self, x: Int, y: Int, distance: Int) -> Bool {
  any row in y - distance..=y + distance {
    any column in x - distance..=x + distance { @has(column, row) }
  }
}

pub fn Region.new() -> Region { Region { spans: [] } }

// The pixels within the bounds whose owners are selected.
pub fn Region.of_owners(image: [Row], bounds: Bounds, is_selected: [Bool]) -> Region {
  proved require bounds.bottom <= image.size and every row in image {
    bounds.right <= row.width()
      and every x in 0..bounds.right { row.owner_at(x) < is_selected.size }
  }

  claim every y: Pixels {
    every x: Pixels {
      result.has(x, y) == (bounds.has(x, y) and is_selected[image[y].owner_at(x)])
    }
  }

  var region = Region.new()
  for y in bounds.top..bounds.bottom {
    var left = bounds.left
    runs = image[y].runs_from(left)
    for index, run in runs {
      invariant bounds.left <= left
        and left
          == if index == 0 { bounds.left } else { min(Int(runs[index - 1].end), bounds.right) }
      invariant region.can_add_at(left, y)
        and is_read_to(region, image, bounds, is_selected, left, y)

      if left >= bounds.right { break }
      right = min(Int(run.end), bounds.right)
      if is_selected[run.owner] { region.add(Span { y, left, right }) }
      left = right
    }
  }

  region
}

pub fn Region.into_spans(take self) -> List<Span> { take @spans }

// Spans have to be added in order of where they start, but may overlap.
pub inline fn Region.add(edit self, span: Span) {
  proved require span.left < span.right and @can_add_at(span.left, span.y)
  claim @can_add_at(span.left, span.y)
  claim every y: Pixels {
    every x: Pixels { @has(x, y) == ((old self).has(x, y) or span.has(x, y)) }
  }

  if edit @spans.last() is some(last) and last.y == span.y and last.right >= span.left {
    last.right = max(last.right, span.right)
  } else {
    @spans.push(span)
  }
}

pub spec fn Region.can_add_at(self, x: Int, y: Int) -> Bool {
  if @spans.last() is some(last) { (Int(last.y), Int(last.left)) <= (y, x) } else { true }
}

// The pixels of a width by height grid that are outside the region, and at most `thickness` steps
// from it. A step may be diagonal, so corners are square.
pub fn Region.surround(self, thickness: Pixels, width: Pixels, height: Pixels) -> Region {
  proved require @is_within(width, height)
  claim result.is_within(width, height)
  claim every y in 0..height {
    every x in 0..width {
      result.has(x, y) == (@is_near(x, y, thickness) and not @has(x, y))
    }
  }

  var grown = @widened(thickness, width)
  spec wide = grown
  grown.smear(1, thickness, height)
  spec lower = grown
  grown.smear(-1, thickness, height)
  prove every y: Pixels {
    every x: Pixels {
      grown.has(x, y) == (x < width and y < height and @is_near(x, y, thickness))
    }
  } by {
    grows_a_square(self, wide, lower, grown, thickness, width, height, x, y)
  }

  grown.without(self)
}

fn Region.widened(self, thickness: Pixels, width: Pixels) -> Region {
  proved require @is_within(width, max_coordinate)
  claim is_widened(result, @spans, thickness, width)

  var wide = Region.new()
  for span in @spans {
    (left, right) = (max(span.left - thickness, 0), min(span.right + thickness, width))
    wide.add(Span { y: span.y, left, right })
  }

  wide
}

// Grows each pixel into a column, downward if the direction is 1 and upward if it's -1. A copy can
// be a whole column away and leave no gap, so each round doubles the distance.
fn Region.smear(edit self, direction: Int, thickness: Pixels, height: Pixels) {
  require direction == 1 or direction == -1
  proved require @is_within(max_coordinate, height)
  claim is_smeared(self, old self, direction, thickness, height)

  var distance = 0
  while distance < thickness {
    // Each pixel has grown by exactly `distance`, with no gap.
    invariant 0 <= distance <= thickness and is_smeared(self, old self, direction, distance, height)

    step = min(distance + 1, thickness - distance)
    self = @with_copy(direction * step, height)
    distance += step
  }
}

// The union of the region and a copy that's `drop` rows lower, within the rows 0..height.
fn Region.with_copy(self, drop: Int, height: Pixels) -> Region {
  require -max_coordinate <= drop <= max_coordinate
  claim every y: Pixels {
    every x: Pixels {
      result.has(x, y) == (@has(x, y) or (y < height and @has(x, y - drop)))
    }
  }

  var both = Region.new(), next = 0
  for done, span in @spans {
    // The next span of the region, and the next of its copy, can each still be added in order.
    invariant if @spans.get(next) is some(own) { both.can_add_at(own.left, own.y) }
    invariant if @spans.get(done) is some(moved) { both.can_add_at(moved.left, moved.y + drop) }

    y = span.y + drop
    if not 0 <= y < height { continue }
    while next < @spans.size and (@spans[next].y, @spans[next].left) <= (y, span.left) {
      // Adding the region's own spans keeps that so.
      invariant if @spans.get(next) is some(own) { both.can_add_at(own.left, own.y) }

      both.add(@spans[next])
      next += 1
    }

    both.add(Span { ..span, y })
  }

  for index in next..@spans.size {
    invariant is_merged(both, @spans, index, @spans.size, drop, height)

    both.add(@spans[index])
  }

  both
}

fn Region.without(self, inner: Region) -> Region {
  proved require every y: Pixels {
    every x: Pixels {
      if inner.has(x, y) { @has(x, y) }
    }
  }

  claim every y: Pixels {
    every x: Pixels { result.has(x, y) == (@has(x, y) and not inner.has(x, y)) }
  }

  // Spans don't touch, so each of inner's is within just one of this region's.
  prove every hole in inner.spans { fits_in(hole, @spans) } by { hole_fits(self, inner, hole) }

  var rest = List<Span>(), next = 0
  for done, span in @spans {
    invariant 0 <= next <= inner.spans.size
    invariant if @spans.get(done) is some(ahead) {
      is_cut_to(rest, @spans, inner.spans, next, ahead.left, ahead.y)
    } else {
      is_cut_to(rest, @spans, inner.spans, next, 0, max_coordinate + 1)
    }

    var left = span.left
    while inner.spans.get(next) is some(hole) and hole.y == span.y and hole.right <= span.right {
      invariant 0 <= next <= inner.spans.size and span.left <= left <= span.right
      invariant is_cut_to(rest, @spans, inner.spans, next, left, span.y)

      proof passes_hole(rest, self, inner, done, next, left)
      if left < hole.left { rest.push(Span { y: span.y, left, right: hole.left }) }
      left = hole.right
      next += 1
    }

    proof passes_span(rest, self, inner, done, next, left)
    if left < span.right { rest.push(Span { ..span, left }) }
  }

  Region { spans: rest }
}

// Fills the spans in an image whose rows follow each other with no gaps.
pub fn paint<Color: Plain>(
  edit image: [Color],
  width: Pixels,
  height: Pixels,
  spans: [Span],
  color: Color,
) {
  require image.size == width * height
  proved require every span in spans { span.y < height and span.left <= span.right <= width }
  claim image.size == old image.size and every y in 0..height {
    every x in 0..width {
      identical(
        image[y * width + x],
        if has_pixel(spans, x, y) { color } else { (old image)[y * width + x] },
      )
    }
  }

  for span in spans {
    row_start = span.y * width
    image[row_start + span.left..row_start + span.right].fill(color)
  }
}
