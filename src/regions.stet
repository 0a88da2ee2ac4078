// Sets of pixels, kept as spans. Each operation is a merge of sorted spans, so none of them looks
// at single pixels.
import ./grid { Pixels }

// The pixels of row y whose x is in left..right.
pub data Span { y: Pixels, left: Pixels, right: Pixels }

// The spans are in reading order. None is empty, and no two in a row touch.
pub type Region { spans: List<Span> }

pub fn Region.new() -> Region { Region { spans: [] } }

pub fn Region.into_spans(take self) -> List<Span> { take @spans }

// Spans have to be added in order of where they start, but may overlap.
pub inline fn Region.add(edit self, span: Span) {
  if edit @spans.last() is some(last) and last.y == span.y and last.right >= span.left {
    last.right = max(last.right, span.right)
  } else {
    @spans.push(span)
  }
}

// The pixels of a width by height grid that are outside the region, and at most `thickness` steps
// from it. A step may be diagonal, so corners are square.
pub fn Region.surround(self, thickness: Pixels, width: Pixels, height: Pixels) -> Region {
  var grown = Region.new()
  for span in @spans {
    (left, right) = (max(span.left - thickness, 0), min(span.right + thickness, width))
    grown.add(Span { y: span.y, left, right })
  }

  // Once each pixel has grown into a column, a copy can be a whole column away and leave no gap. So
  // each round doubles the distance.
  for direction in [1, -1] {
    var distance = 0
    while distance < thickness {
      step = min(distance + 1, thickness - distance)
      grown = grown.with_copy(direction * step, height)
      distance += step
    }
  }

  grown.without(self)
}

// The union of the region and a copy that's `drop` rows lower, within the rows 0..height.
fn Region.with_copy(self, drop: Int, height: Pixels) -> Region {
  var both = Region.new(), next = 0
  for span in @spans {
    y = span.y + drop
    if not 0 <= y < height { continue }
    while next < @spans.size and (@spans[next].y, @spans[next].left) <= (y, span.left) {
      both.add(@spans[next])
      next += 1
    }

    both.add(Span { ..span, y })
  }

  for span in @spans[next..] { both.add(span) }
  both
}

// Each of inner's spans has to be within one of this region's.
fn Region.without(self, inner: Region) -> Region {
  var rest = List<Span>(), next = 0
  for span in @spans {
    var left = span.left
    while inner.spans.get(next) is some(hole) and hole.y == span.y and hole.right <= span.right {
      if left < hole.left { rest.push(Span { y: span.y, left, right: hole.left }) }
      left = hole.right
      next += 1
    }

    if left < span.right { rest.push(Span { ..span, left }) }
  }

  Region { spans: rest }
}
