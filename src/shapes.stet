// Turns shapes into the spans of pixels that they cover.
//
// A shape covers a pixel if the pixel's probe is inside it. That's decided exactly, so no shape has
// a pixel that's missed by the shapes which cover it.
//
// The probe is a hair to the right of the pixel's center, and much less below it. Edges often pass
// right through centers, where the least rounding in a caller's pan or zoom could put a pixel in
// one shape and not in another that was meant to cover it. They miss the probes by far more.

import ./exact {
  Coordinate, Position, Units, beyond_rim, compare_to_rim, grains, in_grains, is_line_left_of,
  is_sum_at_most, max_units, passes_left, units_per_pixel,
}
import ./grid { Bounds, Pixels, max_coordinate }
import ./rows { Owner, Stroke, background }

part geometry, proofs/rounding, proofs/shapes

pub data Point { x: F64, y: F64 }

// Coordinates are in pixels, and may be fractional or off the buffer.
pub type Shape =
  // A negative width or height extends to the left or upward, as a drag may.
  | rect(x: F64, y: F64, width: F64, height: F64)
  | circle(x: F64, y: F64, radius: F64)
  // The last corner is joined to the first. It may cross itself, and is filled by the nonzero
  // winding rule, which is the default of SVG and of a canvas.
  | polygon(List<Point>)
  // Several rings that are filled together, so that one which runs the other way cuts a hole.
  | path(List<List<Point>>)

pub type ShapeError = out_of_range | negative_radius

ShapeError is Shown {
  fn text(self) -> Text {
    match self {
      :out_of_range => "a coordinate isn't a number from -{max_coordinate} to {max_coordinate}"
      :negative_radius => "a circle's radius is negative"
    }
  }
}

// Where a probe is in its pixel. Even the smaller step from the center is more than the error in a
// caller's floats, which are 2 units apart at the largest coordinates.
const probe_across = units_per_pixel / 2 + 65_536
const probe_down = units_per_pixel / 2 + 16

// A shape that has been checked and clipped to a buffer.
pub type Figure { pub readonly bounds: Bounds, form: Form }
  claim if @form is :edges(edges) { are_closed(edges) }

pub spec fn Figure.covers(self, x: Int, y: Int) -> Bool {
  opaque

  @bounds.has(x, y) and match @form {
    :box => true
    :disc(disc) => disc.covers(x, y)
    :edges(edges) => winding_at(edges, x, y) != 0
  }
}

type Form = box | disc(Disc) | edges(List<Edge>)

type Disc { center: Position, radius: Coordinate }
  claim @radius.value() >= 0

// An edge crosses the probes of the rows top..bottom.
type Edge { upper: Position, lower: Position, top: Pixels, bottom: Pixels, winding: i8 }
  claim if @top < @bottom {
    @upper.y.units <= probe_y(@top) and probe_y(@bottom - 1) < @lower.y.units
  }

// An edge's winding applies to the pixels of a row from x on.
type Crossing { x: Pixels, winding: i8 }

// Working memory that any number of scans can reuse.
pub type Scratch { crossings: List<List<Crossing>> } where crossings.size == band_height

pub fn Scratch.new() -> Scratch { Scratch { crossings: List.filled(band_height, []) } }

// The figure has just the shape's pixels that are in the clip.
pub spec fn Figure.is_of(self, shape: Shape, clip: Bounds) -> Bool {
  @bounds.right <= clip.right
    and @bounds.bottom <= clip.bottom
    and every y in clip.top..clip.bottom {
      every x in clip.left..clip.right { @covers(x, y) == shape.covers(x, y) }
    }
}

pub fn Figure.new(shape: Shape, clip: Bounds) -> Figure fails ShapeError {
  claim succeeds == shape.is_valid()
  claim if fails reason { shape.has_fault(reason) }
  claim if succeeds { result.is_of(shape, clip) }

  match shape {
    :rect(x, y, width, height) => {
      (x0, x1) = sides_of(x, width, probe_across)
      (y0, y1) = sides_of(y, height, probe_down)
      bounds = pixels_within(clip, min(x0, x1), min(y0, y1), max(x0, x1), max(y0, y1))
      prove every column in clip.left..clip.right {
        (bounds.left <= column < bounds.right)
          == is_between(in_grains(probe_x(column)), grains(x), grains(x) + grains(width))
      }

      prove every row in clip.top..clip.bottom {
        (bounds.top <= row < bounds.bottom)
          == is_between(in_grains(probe_y(row)), grains(y), grains(y) + grains(height))
      }

      Figure { bounds, form: :box }
    }
    :circle(x, y, radius) => {
      if radius < 0.0 { fail :negative_radius }
      disc = Disc { center: position_of(Point { x, y }), radius: coordinate_of(radius) }
      Figure { bounds: disc.bounds(clip), form: :disc(disc) }
    }
    :polygon(corners) => figure_of_rings([corners], clip)
    :path(rings) => figure_of_rings(rings, clip)
  }
}

// Where a rectangle starts and ends along one axis, in units. Each is at or before a probe just
// when the exact side is. `probe` says where a probe is in its pixel.
fn sides_of(start: F64, length: F64, probe: Units) -> (Int, Int) fails ShapeError {
  claim never panics
  claim succeeds == (is_in_range(start) and is_in_range(start + length))
  claim if fails reason { reason == :out_of_range }
  claim if succeeds {
    every pixel: Pixels {
      place = pixel * units_per_pixel + probe
      (result.0 <= place) == (grains(start) <= in_grains(place))
        and (result.1 <= place) == (grains(start) + grains(length) <= in_grains(place))
    }
  }

  check_range(start + length)
  (near, size) = (coordinate_of(start), Coordinate.new(length))

  // Both were rounded up, so this may be a unit too far. That only matters if it passes a probe.
  far = near.units + size.units
  is_just_past = (far - 1 - probe) % units_per_pixel == 0
  (near.units, if is_just_past and is_sum_at_most(near, size, far - 1) { far - 1 } else { far })
}

fn figure_of_rings(rings: [List<Point>], clip: Bounds) -> Figure fails ShapeError {
  claim succeeds == every corners in rings { are_in_range(corners) }
  claim if fails reason { reason == :out_of_range }
  claim if succeeds {
    result.bounds.right <= clip.right
      and result.bounds.bottom <= clip.bottom
      and every y in clip.top..clip.bottom {
        every x in clip.left..clip.right { result.covers(x, y) == (total_turns(rings, x, y) != 0) }
      }
  }

  var edges = List<Edge>(), extent = Extent {}
  for done, corners in rings {
    invariant every ring in rings[..done] { extent.has_all(ring) }
    invariant every y in clip.top..clip.bottom {
      every x in clip.left..clip.right {
        winding_at(edges, x, y) == total_turns(rings[..done], x, y)
      }
    }

    add_ring(edit edges, edit extent, corners, clip)
  }

  bounds = pixels_within(clip, extent.left, extent.top, extent.right, extent.bottom)
  prove every y in clip.top..clip.bottom {
    every x in clip.left..clip.right {
      if not bounds.has(x, y) { total_turns(rings, x, y) == 0 }
    }
  } by {
    no_turns_outside(rings, extent, x, y)
  }

  Figure { bounds, form: :edges(edges) }
}

// The box around some corners, which starts inside out.
type Extent {
  left: Units = max_units,
  top: Units = max_units,
  right: Units = -max_units,
  bottom: Units = -max_units,
}

inline fn add_ring(edit edges: List<Edge>, edit extent: Extent, corners: [Point], clip: Bounds)
    fails ShapeError {
  proved require are_closed(edges)
  claim succeeds == are_in_range(corners)
  claim if fails reason { reason == :out_of_range }
  claim if succeeds {
    are_closed(edges) and extent.has_all(corners) and extent.includes(old extent)
  }

  claim if succeeds {
    every y in clip.top..clip.bottom {
      every x in clip.left..clip.right {
        winding_at(edges, x, y) == winding_at(old edges, x, y) + ring_turns(corners, x, y)
      }
    }
  }

  last = corners.last() else return
  var from = position_of(last)
  for done, corner in corners {
    spec previous = corners[if done == 0 { corners.size - 1 } else { done - 1 }]

    invariant from.x.value() == grains(previous.x) and from.y.value() == grains(previous.y)
    invariant are_in_range(corners[..done])
      and extent.has_all(corners[..done])
      and extent.includes(old extent)
    invariant every row in 0..max_coordinate {
      net_winding(edges, row) == direction(grains(last.y), from.y.value(), row, clip)
    }

    invariant every y in clip.top..clip.bottom {
      every x in clip.left..clip.right {
        winding_at(edges, x, y) == winding_at(old edges, x, y) + turns_before(corners, done, x, y)
      }
    }

    to = position_of(corner)
    (extent.left, extent.right) = (min(extent.left, to.x.units), max(extent.right, to.x.units))
    (extent.top, extent.bottom) = (min(extent.top, to.y.units), max(extent.bottom, to.y.units))
    add_edge(edit edges, from, to, clip)
    from = to
  }
}

inline fn add_edge(edit edges: List<Edge>, from: Position, to: Position, clip: Bounds) {
  claim every row in 0..max_coordinate {
    net_winding(edges, row)
      == net_winding(old edges, row) + direction(from.y.value(), to.y.value(), row, clip)
  }

  claim every y in clip.top..clip.bottom {
    every x in clip.left..clip.right {
      winding_at(edges, x, y) == winding_at(old edges, x, y) + turn_between(from, to, x, y)
    }
  }

  edge = Edge.new(from, to, clip)
  if edge.top < edge.bottom { edges.push(edge) }
}

fn Edge.new(from: Position, to: Position, clip: Bounds) -> Edge {
  claim every row in 0..max_coordinate {
    result.winding_in(row) == direction(from.y.value(), to.y.value(), row, clip)
  }

  claim every row in clip.top..clip.bottom {
    every column in clip.left..clip.right {
      result.winding_at(column, row) == turn_between(from, to, column, row)
    }
  }

  is_downward = from.y.units < to.y.units
  (upper, lower) = if is_downward { (from, to) } else { (to, from) }
  Edge {
    upper,
    lower,
    top: first_row_from(upper.y.units, clip),
    bottom: first_row_from(lower.y.units, clip),
    winding: if is_downward { 1 } else { -1 },
  }
}

fn check_range(float: F64) fails ShapeError {
  if not float.abs() <= F64(max_coordinate) { fail :out_of_range }
}

fn coordinate_of(float: F64) -> Coordinate fails ShapeError {
  claim never panics
  claim succeeds == (float.abs() <= 4_000_000.0)
  claim if fails reason { reason == :out_of_range }
  claim if succeeds {
    result.value() == grains(float) and (float < 0.0 or result.value() >= 0)
  }

  check_range(float)
  Coordinate.new(float)
}

fn position_of(point: Point) -> Position fails ShapeError {
  Position { x: coordinate_of(point.x), y: coordinate_of(point.y) }
}

fn level_of_probes(row: Pixels) -> Units { row * units_per_pixel + probe_down }

// These give the first column or row whose probes are at or after a position, within the clip.
fn first_column_from(x: Int, clip: Bounds) -> Pixels {
  min(max((x - probe_across).ceil_div(units_per_pixel), clip.left), clip.right)
}

fn first_row_from(y: Int, clip: Bounds) -> Pixels {
  min(max((y - probe_down).ceil_div(units_per_pixel), clip.top), clip.bottom)
}

fn pixels_within(clip: Bounds, left: Int, top: Int, right: Int, bottom: Int) -> Bounds {
  Bounds {
    left: first_column_from(left, clip),
    top: first_row_from(top, clip),
    right: first_column_from(right, clip),
    bottom: first_row_from(bottom, clip),
  }
}

// Figures are scanned a band of rows at a time, so that the work in progress stays in the cache.
pub const band_height = 32

// The figure has no pixels outside the bands first_band()..end_band().
pub fn Figure.first_band(self) -> Size { @bounds.top / band_height }
pub fn Figure.end_band(self) -> Size { @bounds.bottom.ceil_div(band_height) }

// Adds a stroke for each span that the figure covers in one band, to a list for each of its rows.
pub inline fn Figure.scan(
  self,
  band: Pixels,
  edit scratch: Scratch,
  edit lists: [List<Stroke>],
  owner: Owner = background,
) {
  require lists.size == band_height
  claim lists.size == band_height
  claim every row in 0..band_height {
    @is_traced((old lists)[row], lists[row], band * band_height + row, owner)
  }

  first = band * band_height
  (top, bottom) = (max(@bounds.top, first), min(@bounds.bottom, first + band_height))
  prove every row in 0..band_height {
    if @bounds.is_empty() or not top <= first + row < bottom {
      @is_traced(lists[row], lists[row], first + row, owner)
    }
  }

  if @bounds.is_empty() or top >= bottom { return }
  if @form is :edges(edges) {
    scratch.find_crossings(edges, Bounds { ..@bounds, top, bottom })
  }

  for y in top..bottom {
    invariant lists.size == band_height
    invariant every row in 0..band_height {
      if top <= first + row < y {
        @is_traced((old lists)[row], lists[row], first + row, owner)
      } else {
        lists[row] == (old lists)[row]
      }
    }

    @scan_row(y, scratch.crossings[y - top], edit lists[y - first], owner)
  }
}

// `after` is `before` and then some strokes with this owner, which have just the pixels that the
// figure covers in row y. They go from left to right and don't overlap, and none is empty.
pub spec fn Figure.is_traced(
  self,
  before: [Stroke],
  after: [Stroke],
  y: Int,
  owner: Owner,
) -> Bool {
  @is_traced_to(before, after, y, owner, @bounds.right)
}

spec fn Figure.is_traced_to(
  self,
  before: [Stroke],
  after: [Stroke],
  y: Int,
  owner: Owner,
  end: Int,
) -> Bool {
  before.is_prefix_of(after)
    and (every i in before.size..after.size {
      after[i].owner == owner and after[i].left < after[i].right <= end
    })
    and (every j in before.size..after.size {
      every i in before.size..j { after[i].right <= after[j].left }
    })
    and (every i in before.size..after.size {
      every x in Int(after[i].left)..after[i].right { @covers(x, y) }
    })
    and (every x in 0..end {
      if @covers(x, y) {
        any i in before.size..after.size { after[i].has(x) }
      }
    })
}

inline fn Figure.scan_row(
  self,
  y: Pixels,
  crossings: [Crossing],
  edit strokes: List<Stroke>,
  owner: Owner,
) {
  proved require not @bounds.is_empty() and @bounds.top <= y < @bounds.bottom
  proved require if @form is :edges(edges) {
    are_crossings(crossings, edges, y, @bounds.left, @bounds.right) and go_rightward(crossings)
  }

  claim @is_traced(old strokes, strokes, y, owner)

  match @form {
    :box => strokes.push(Stroke.new(@bounds.left, @bounds.right, owner))
    :disc(disc) => if disc.span(y, @bounds) is some((left, right)) {
      strokes.push(Stroke.new(left, right, owner))
    }
    :edges(_) => @sweep(y, crossings, edit strokes, owner)
  }
}

// Adds a stroke for each stretch between the crossings where the winding isn't zero.
inline fn Figure.sweep(
  self,
  y: Pixels,
  crossings: [Crossing],
  edit strokes: List<Stroke>,
  owner: Owner,
) {
  proved require go_rightward(crossings) and crossings.sum(each => each.winding) == 0
  proved require every each in crossings { each.x <= @bounds.right }
  proved require every x in 0..@bounds.right { @covers(x, y) == (winding_from(crossings, x) != 0) }
  claim @is_traced(old strokes, strokes, y, owner)

  var winding = 0, left: Pixels = 0
  spec var reached = 0
  for done, crossing in crossings {
    invariant winding == crossings[..done].sum(each => each.winding)
    invariant reached == if done == 0 { 0 } else { crossings[done - 1].x }
    invariant left <= reached
    invariant @is_traced_to(
      old strokes,
      strokes,
      y,
      owner,
      if winding == 0 { reached } else { left },
    )
    invariant if winding != 0 {
      every x in left..reached { @covers(x, y) }
    }

    prove every x in reached..crossing.x { @covers(x, y) == (winding != 0) } by {
      winding_between(crossings, done, x)
    }

    if winding == 0 { left = crossing.x }
    winding += crossing.winding
    if winding == 0 and left < crossing.x { strokes.push(Stroke.new(left, crossing.x, owner)) }
    spec reached = crossing.x
  }
}

// Lists where the edges cross each of the window's rows, from left to right.
fn Scratch.find_crossings(edit self, edges: [Edge], window: Bounds) {
  require window.top <= window.bottom <= window.top + band_height
  proved require window.left < window.right
  claim every row in 0..window.bottom - window.top {
    are_crossings(@crossings[row], edges, window.top + row, window.left, window.right)
      and go_rightward(@crossings[row])
  }

  row_count = window.bottom - window.top
  for row in 0..row_count { @crossings[row].clear() }
  for done, edge in edges {
    invariant every row in 0..row_count {
      are_crossings(@crossings[row], edges[..done], window.top + row, window.left, window.right)
    }

    prove every row in 0..row_count {
      if not edge.top <= window.top + row < edge.bottom {
        are_crossings(
          @crossings[row],
          edges[..done + 1],
          window.top + row,
          window.left,
          window.right,
        )
      }
    } by {
      one_more_edge(@crossings[row], @crossings[row], edges, done, window.top + row, window)
    }

    // The loop below is costly to start, even for no rows.
    if edge.bottom <= window.top or edge.top >= window.bottom { continue }

    for y in max(edge.top, window.top)..min(edge.bottom, window.bottom) {
      invariant every row in 0..row_count {
        are_crossings(
          @crossings[row],
          edges[..done + Int(not y <= window.top + row < edge.bottom)],
          window.top + row,
          window.left,
          window.right,
        )
      }

      spec before = @crossings[y - window.top]
      @crossings[y - window.top].push(edge.crossing(y, window))
      proof one_more_edge(before, @crossings[y - window.top], edges, done, y, window)
    }
  }

  for row in 0..row_count {
    invariant every other in 0..row_count {
      are_crossings(@crossings[other], edges, window.top + other, window.left, window.right)
    }

    // The rows above are sorted already.
    invariant every other in 0..row { go_rightward(@crossings[other]) }

    spec before = @crossings[row]
    @crossings[row].sort_with((a, b) => a.x < b.x)
    proof order_is_ignored(
      @crossings[row],
      before,
      edges,
      window.top + row,
      window.left,
      window.right,
    )
  }
}

inline fn Edge.crossing(self, y: Pixels, window: Bounds) -> Crossing {
  proved require @top <= y < @bottom and window.left < window.right
  claim never panics
  claim @is_crossed_at(result, y, window)

  level = level_of_probes(y)
  (run, drop) = (@lower.x.units - @upper.x.units, @lower.y.units - @upper.y.units)
  proof product_is_within(level - @upper.y.units, run, drop, 2 * max_units)
  offset = (level - @upper.y.units).mul_div(run, drop, :ceiling) else never

  // The more nearly level an edge is, the further its rounding moves a crossing.
  error = 2 * run.abs() / drop + 4
  proof edge_crosses_near(self, y, offset, error)
  x = Border.line(@upper, @lower).first_column(y, @upper.x.units + offset, error, window)
  Crossing { x, winding: @winding }
}

// A probe is a whole number of units, so rounding up can't take the left or top side past one.
fn Disc.bounds(self, clip: Bounds) -> Bounds {
  claim result.right <= clip.right and result.bottom <= clip.bottom
  claim every row in clip.top..clip.bottom {
    every column in clip.left..clip.right {
      if @covers(column, row) { result.has(column, row) }
    }
  } by {
    within_radius(self, column, row)
  }

  (x, y, radius) = (@center.x.units, @center.y.units, @radius.units)
  pixels_within(clip, x - radius, y - radius, x + radius, y + radius)
}

fn Disc.span(self, y: Pixels, clip: Bounds) -> (Pixels, Pixels)? {
  proved require clip.left <= clip.right
  claim if result is some((from, to)) { clip.left <= from < to <= clip.right }
  claim every x in clip.left..clip.right {
    @covers(x, y) == (result is some((from, to)) and from <= x < to)
  }

  (x, level) = (@center.x.units, level_of_probes(y))
  (radius, rise) = (@radius.units, level - @center.y.units)
  prove every column in clip.left..clip.right {
    if @covers(column, y) { rise.abs() <= radius }
  } by {
    within_radius(self, column, y)
  }

  if rise.abs() > radius { return none }
  half_width = half_chord(radius, rise)

  // Rounding moves the rim's crossings furthest near its top and bottom.
  error = 4 * radius / (half_width + 1) + 8
  proof rim_crosses_near(self, y, half_width, error)
  left = Border.left_rim(self).first_column(y, x - half_width, error, clip)
  right = Border.right_rim(self).first_column(y, x + half_width, error, clip)
  if left < right { (left, right) } else { none }
}

// Something that crosses a row once. A line is given by its upper end, and then its lower one.
type Border = line(Position, Position) | left_rim(Disc) | right_rim(Disc)

// Finds the first column whose probe is on the border or to its right, given where it crosses the
// row to within some error. A probe is hardly ever that near, so the loop hardly ever runs.
inline fn Border.first_column(self, y: Pixels, estimate: Int, error: Int, clip: Bounds) -> Pixels {
  proved require 0 <= error <= 1 << 58 and estimate.abs() <= 1 << 58
  proved require clip.left <= clip.right and @crosses_near(y, estimate, error)
  claim clip.left <= result <= clip.right
  claim every x in clip.left..clip.right { (result <= x) == @is_left_of(x, y) }

  var low = first_column_from(estimate - error, clip)
  var high = first_column_from(estimate + error, clip)
  while low < high {
    // Only the columns low..high are still in doubt.
    invariant clip.left <= low <= high <= clip.right

    // The border is past the columns before those, and to the left of the ones after.
    invariant every x in clip.left..low { not @is_left_of(x, y) }
    invariant every x in high..clip.right { @is_left_of(x, y) }

    middle = (low + high) / 2
    if @is_passed_by(middle, y) { high = middle } else { low = middle + 1 }
  }

  low
}

fn Border.is_passed_by(self, column: Pixels, row: Pixels) -> Bool {
  claim result == @is_left_of(column, row)

  (x, y) = (column * units_per_pixel + probe_across, level_of_probes(row))
  match self {
    :line(upper, lower) => is_line_left_of(upper, lower, x, y)
    :left_rim(Disc { center, radius }) =>
      x >= center.x.units or compare_to_rim(center, radius, x, y) <= 0
    :right_rim(Disc { center, radius }) =>
      x >= center.x.units and compare_to_rim(center, radius, x, y) >= 0
  }
}

fn squared(length: Int) -> i128 {
  claim result == length * length and result >= 0
  claim if -max_units <= length <= max_units { result <= max_units * max_units }

  i128(length) * length
}

// Half of a circle's width at some height above its center, rounded down. The float's root is
// within a few units, so the loops are short.
fn half_chord(radius: Units, rise: Units) -> Units {
  proved require -radius <= rise <= radius
  claim result >= 0
    and result * result <= radius * radius - rise * rise < (result + 1) * (result + 1)

  area = squared(radius) - squared(rise)
  var root: Units = (F64(radius - rise) * F64(radius + rise)).sqrt().to_int_clamped(0, max_units)
  while squared(root) > area {
    decreases root + max_units  // An importer's `must terminate` can't work this out.

    root -= 1
  }

  while squared(root + 1) <= area { root += 1 }
  root
}
