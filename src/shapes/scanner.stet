// Turns a figure into the spans of pixels that it covers.
part of shapes

// Figures are scanned a band of rows at a time, so that the work in progress stays in the cache.
pub const band_height = 32

// The figure has no pixels outside the bands first_band()..end_band().
pub fn Figure.first_band(self) -> Size { @bounds.top / band_height }
pub fn Figure.end_band(self) -> Size { @bounds.bottom.ceil_div(band_height) }

// An edge's winding applies to the pixels of a row from x on.
type Crossing { x: Pixels, winding: i8 }

// Working memory that any number of scans can reuse.
pub type Scratch { crossings: List<List<Crossing>> } where crossings.size == band_height

pub fn Scratch.new() -> Scratch { Scratch { crossings: List.filled(band_height, []) } }

// Adds a stroke for each span that the figure covers in one band, to a list for each of its rows.
pub inline fn Figure.scan(
  self,
  band: Pixels,
  edit scratch: Scratch,
  edit lists: [List<Stroke>],
  owner: Owner = background,
) {
  require lists.size == band_height
  claim lists.size == band_height
  claim every row in 0..band_height {
    @is_traced((old lists)[row], lists[row], band * band_height + row, owner)
  }

  first = band * band_height
  (top, bottom) = (max(@bounds.top, first), min(@bounds.bottom, first + band_height))
  prove every row in 0..band_height {
    if @bounds.is_empty() or not top <= first + row < bottom {
      @is_traced(lists[row], lists[row], first + row, owner)
    }
  }

  if @bounds.is_empty() or top >= bottom { return }
  if @form is :edges(edges) {
    scratch.find_crossings(edges, Bounds { ..@bounds, top, bottom })
  }

  for y in top..bottom {
    invariant lists.size == band_height
    invariant every row in 0..band_height {
      if top <= first + row < y {
        @is_traced((old lists)[row], lists[row], first + row, owner)
      } else {
        lists[row] == (old lists)[row]
      }
    }

    @scan_row(y, scratch.crossings[y - top], edit lists[y - first], owner)
  }
}

// `after` is `before` and then some strokes with this owner, which have just the pixels that the
// figure covers in row y. They go from left to right and don't overlap, and none is empty.
pub spec fn Figure.is_traced(
  self,
  before: [Stroke],
  after: [Stroke],
  y: Int,
  owner: Owner,
) -> Bool {
  @is_traced_to(before, after, y, owner, @bounds.right)
}

spec fn Figure.is_traced_to(
  self,
  before: [Stroke],
  after: [Stroke],
  y: Int,
  owner: Owner,
  end: Int,
) -> Bool {
  before.is_prefix_of(after)
    and (every i in before.size..after.size {
      after[i].owner == owner and after[i].left < after[i].right <= end
    })
    and (every j in before.size..after.size {
      every i in before.size..j { after[i].right <= after[j].left }
    })
    and (every i in before.size..after.size {
      every x in Int(after[i].left)..after[i].right { @covers(x, y) }
    })
    and (every x in 0..end {
      if @covers(x, y) {
        any i in before.size..after.size { after[i].has(x) }
      }
    })
}

inline fn Figure.scan_row(
  self,
  y: Pixels,
  crossings: [Crossing],
  edit strokes: List<Stroke>,
  owner: Owner,
) {
  proved require not @bounds.is_empty() and @bounds.top <= y < @bounds.bottom
  proved require if @form is :edges(edges) {
    are_crossings(crossings, edges, y, @bounds.left, @bounds.right) and go_rightward(crossings)
  }

  claim @is_traced(old strokes, strokes, y, owner)

  match @form {
    :box => strokes.push(Stroke.new(@bounds.left, @bounds.right, owner))
    :disc(disc) => if disc.span(y, @bounds) is some((left, right)) {
      strokes.push(Stroke.new(left, right, owner))
    }
    :edges(_) => @sweep(y, crossings, edit strokes, owner)
  }
}

// Adds a stroke for each stretch between the crossings where the winding isn't zero.
inline fn Figure.sweep(
  self,
  y: Pixels,
  crossings: [Crossing],
  edit strokes: List<Stroke>,
  owner: Owner,
) {
  proved require go_rightward(crossings) and crossings.sum(each => each.winding) == 0
  proved require every each in crossings { each.x <= @bounds.right }
  proved require every x in 0..@bounds.right { @covers(x, y) == (winding_from(crossings, x) != 0) }
  claim @is_traced(old strokes, strokes, y, owner)

  var winding = 0, left: Pixels = 0
  spec var reached = 0
  for done, crossing in crossings {
    invariant winding == crossings[..done].sum(each => each.winding)
    invariant reached == if done == 0 { 0 } else { crossings[done - 1].x }
    invariant left <= reached
    invariant @is_traced_to(
      old strokes,
      strokes,
      y,
      owner,
      if winding == 0 { reached } else { left },
    )
    invariant if winding != 0 {
      every x in left..reached { @covers(x, y) }
    }

    prove every x in reached..crossing.x { @covers(x, y) == (winding != 0) } by {
      winding_between(crossings, done, x)
    }

    if winding == 0 { left = crossing.x }
    winding += crossing.winding
    if winding == 0 and left < crossing.x { strokes.push(Stroke.new(left, crossing.x, owner)) }
    spec reached = crossing.x
  }
}

// Lists where the edges cross each of the window's rows, from left to right.
fn Scratch.find_crossings(edit self, edges: [Edge], window: Bounds) {
  require window.top <= window.bottom <= window.top + band_height
  proved require window.left < window.right
  claim every row in 0..window.bottom - window.top {
    are_crossings(@crossings[row], edges, window.top + row, window.left, window.right)
      and go_rightward(@crossings[row])
  }

  row_count = window.bottom - window.top
  for row in 0..row_count { @crossings[row].clear() }
  for done, edge in edges {
    invariant every row in 0..row_count {
      are_crossings(@crossings[row], edges[..done], window.top + row, window.left, window.right)
    }

    prove every row in 0..row_count {
      if not edge.top <= window.top + row < edge.bottom {
        are_crossings(
          @crossings[row],
          edges[..done + 1],
          window.top + row,
          window.left,
          window.right,
        )
      }
    } by {
      one_more_edge(@crossings[row], @crossings[row], edges, done, window.top + row, window)
    }

    // The loop below is costly to start, even for no rows.
    if edge.bottom <= window.top or edge.top >= window.bottom { continue }

    for y in max(edge.top, window.top)..min(edge.bottom, window.bottom) {
      // This edge has been added to each of its rows above y.
      invariant every row in 0..row_count {
        are_crossings(
          @crossings[row],
          edges[..done + Int(not y <= window.top + row < edge.bottom)],
          window.top + row,
          window.left,
          window.right,
        )
      }

      spec before = @crossings[y - window.top]
      @crossings[y - window.top].push(edge.crossing(y, window))
      proof one_more_edge(before, @crossings[y - window.top], edges, done, y, window)
    }
  }

  for row in 0..row_count {
    invariant every other in 0..row_count {
      are_crossings(@crossings[other], edges, window.top + other, window.left, window.right)
    }

    // The rows above are sorted already.
    invariant every other in 0..row { go_rightward(@crossings[other]) }

    spec before = @crossings[row]
    @crossings[row].sort_with((a, b) => a.x < b.x)
    proof order_is_ignored(
      @crossings[row],
      before,
      edges,
      window.top + row,
      window.left,
      window.right,
    )
  }
}
