// Turns shapes into the spans of pixels that they cover.
//
// A shape covers a pixel if the pixel's center is inside it. A center that's exactly on a straight
// edge goes to the shape on its right or below it, so shapes that share an edge neither overlap nor
// leave a gap.
import ./grid { Bounds, Pixels, max_coordinate }

pub data Point { x: F64, y: F64 }

// Coordinates are in pixels, and may be fractional or off the buffer.
pub type Shape =
  // A negative width or height extends to the left or upward, as a drag may.
  | rect(x: F64, y: F64, width: F64, height: F64)
  | circle(x: F64, y: F64, radius: F64)
  // The last corner is joined to the first. It may cross itself, and is filled by the nonzero
  // winding rule, which is the default of SVG and of a canvas.
  | polygon(List<Point>)
  // Several rings that are filled together, so that one which runs the other way cuts a hole.
  | path(List<List<Point>>)

pub type ShapeError = out_of_range | negative_radius

ShapeError is Shown {
  fn text(self) -> Text {
    match self {
      :out_of_range => "a coordinate isn't a number from -{max_coordinate} to {max_coordinate}"
      :negative_radius => "a circle's radius is negative"
    }
  }
}

const units_per_pixel = 256
const half_pixel = units_per_pixel / 2
const max_units = max_coordinate * units_per_pixel

type Units = Int where -max_units <= it <= max_units

// A shape that has been checked, converted to integers and clipped to a buffer.
pub type Figure { pub readonly bounds: Bounds, form: Form }

type Form = box | disc(Disc) | edges(List<Edge>)
type Disc { x: Units, y: Units, radius: Units }

// An edge goes from its upper end at (x, y) to (x + run, y + drop), and crosses the centers of the
// rows top..bottom.
type Edge { x: Units, y: Units, run: i32, drop: i32, top: Pixels, bottom: Pixels, winding: i8 }

// An edge's winding applies to the pixels of a row from x on.
type Crossing { x: Pixels, winding: i8 }

// Working memory that any number of scans can reuse.
pub type Scratch { crossings: List<List<Crossing>> }

pub fn Scratch.new() -> Scratch { Scratch { crossings: List.filled(band_height, []) } }

pub fn Figure.new(shape: Shape, clip: Bounds) -> Figure fails ShapeError {
  match shape {
    :rect(x, y, width, height) => {
      (x0, y0, x1, y1) = (snap(x), snap(y), snap(x + width), snap(y + height))
      bounds = pixels_within(clip, min(x0, x1), min(y0, y1), max(x0, x1), max(y0, y1))
      Figure { bounds, form: :box }
    }
    :circle(center_x, center_y, size) => {
      if size < 0.0 { fail :negative_radius }
      (x, y, radius) = (snap(center_x), snap(center_y), snap(size))
      bounds = pixels_within(clip, x - radius, y - radius, x + radius, y + radius)
      Figure { bounds, form: :disc(Disc { x, y, radius }) }
    }
    :polygon(corners) => figure_of_rings([corners], clip)
    :path(rings) => figure_of_rings(rings, clip)
  }
}

fn figure_of_rings(rings: [List<Point>], clip: Bounds) -> Figure fails ShapeError {
  var edges = List<Edge>()
  var left = max_units, top = max_units, right = -max_units, bottom = -max_units
  for corners in rings {
    last = corners.last() else continue
    var from = (snap(last.x), snap(last.y))
    for corner in corners {
      (x, y) = (snap(corner.x), snap(corner.y))
      (left, top, right, bottom) = (min(left, x), min(top, y), max(right, x), max(bottom, y))
      edge = Edge.new(from, (x, y), clip)
      if edge.top < edge.bottom { edges.push(edge) }
      from = (x, y)
    }
  }

  Figure { bounds: pixels_within(clip, left, top, right, bottom), form: :edges(edges) }
}

fn Edge.new(from: (Units, Units), to: (Units, Units), clip: Bounds) -> Edge {
  is_downward = from.1 < to.1
  ((x, y), (lower_x, lower_y)) = if is_downward { (from, to) } else { (to, from) }
  Edge {
    x,
    y,
    run: i32(lower_x - x),
    drop: i32(lower_y - y),
    top: first_pixel_from(y, clip.top, clip.bottom),
    bottom: first_pixel_from(lower_y, clip.top, clip.bottom),
    winding: if is_downward { 1 } else { -1 },
  }
}

fn snap(coordinate: F64) -> Units fails ShapeError {
  units = (coordinate * F64(units_per_pixel)).round_half_ceiling()
  units.to_int(-max_units, max_units) else fail :out_of_range
}

fn center_of(pixel: Pixels) -> Int { pixel * units_per_pixel + half_pixel }

// The first pixel whose center is at or after a position, clipped to low..=high.
fn first_pixel_from(units: Int, low: Pixels, high: Pixels) -> Pixels {
  min(max((units - half_pixel).ceil_div(units_per_pixel), low), high)
}

fn pixels_within(clip: Bounds, left: Int, top: Int, right: Int, bottom: Int) -> Bounds {
  Bounds {
    left: first_pixel_from(left, clip.left, clip.right),
    top: first_pixel_from(top, clip.top, clip.bottom),
    right: first_pixel_from(right, clip.left, clip.right),
    bottom: first_pixel_from(bottom, clip.top, clip.bottom),
  }
}

// Figures are scanned a band of rows at a time, so that the work in progress stays in the cache.
pub const band_height = 32

// The figure has no pixels outside the bands first_band()..end_band().
pub fn Figure.first_band(self) -> Size { @bounds.top / band_height }
pub fn Figure.end_band(self) -> Size { @bounds.bottom.ceil_div(band_height) }

// Calls visit(y, left, right) for each span that the figure covers in one band. No span is empty,
// and those of one row come from left to right and don't overlap.
pub inline fn Figure.scan(
  self,
  band: Size,
  edit scratch: Scratch,
  visit: fn(Pixels, Pixels, Pixels),
) {
  top = max(@bounds.top, band * band_height)
  bottom = min(@bounds.bottom, (band + 1) * band_height)
  if @bounds.is_empty() or top >= bottom { return }
  match @form {
    :box => for y in top..bottom { visit(y, @bounds.left, @bounds.right) }
    :disc(disc) => for y in top..bottom {
      if disc.span(y, @bounds) is some((left, right)) { visit(y, left, right) }
    }
    :edges(edges) => {
      scratch.find_crossings(edges, Bounds { ..@bounds, top, bottom })
      for y in top..bottom {
        var winding = 0, left: Pixels = 0
        for crossing in scratch.crossings[y - top] {
          if winding == 0 { left = crossing.x }
          winding += crossing.winding
          if winding == 0 and left < crossing.x { visit(y, left, crossing.x) }
        }
      }
    }
  }
}

// Lists where the edges cross each of the window's rows, from left to right.
fn Scratch.find_crossings(edit self, edges: [Edge], window: Bounds) {
  edit rows = @crossings[..window.bottom - window.top]
  for edit row in rows { row.clear() }
  for edge in edges {
    for y in max(edge.top, window.top)..min(edge.bottom, window.bottom) {
      units = edge.x + ((center_of(y) - edge.y) * edge.run).ceil_div(edge.drop)
      x = first_pixel_from(units, window.left, window.right)
      rows[y - window.top].push(Crossing { x, winding: edge.winding })
    }
  }

  for edit row in rows { row.sort_with((a, b) => a.x < b.x) }
}

fn Disc.span(self, y: Pixels, clip: Bounds) -> (Pixels, Pixels)? {
  rise = center_of(y) - @y
  room = @radius * @radius - rise * rise
  if room <= 0 { return none }

  // This is the greatest distance whose square is less than room, since the rim is outside.
  half_width = (room - 1).isqrt()
  left = first_pixel_from(@x - half_width, clip.left, clip.right)
  right = first_pixel_from(@x + half_width + 1, clip.left, clip.right)
  if left < right { (left, right) } else { none }
}
