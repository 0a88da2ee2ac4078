// Turns shapes into the spans of pixels that they cover.
//
// A shape covers a pixel if the pixel's center is inside it. A center that's exactly on a straight
// edge goes to the shape on its right or below it, so shapes that share an edge neither overlap nor
// leave a gap.
import ./grid { Bounds, Pixels, max_coordinate }

// Coordinates are in pixels, and may be fractional or off the buffer.
pub type Shape =
  // A negative width or height extends to the left or upward, as a drag may.
  | rect(x: F64, y: F64, width: F64, height: F64)
  | circle(x: F64, y: F64, radius: F64)

pub type ShapeError = out_of_range | negative_radius

ShapeError is Shown {
  fn text(self) -> Text {
    match self {
      :out_of_range => "a coordinate isn't a number from -{max_coordinate} to {max_coordinate}"
      :negative_radius => "a circle's radius is negative"
    }
  }
}

const units_per_pixel = 256
const half_pixel = units_per_pixel / 2
const max_units = max_coordinate * units_per_pixel

type Units = Int where -max_units <= it <= max_units

// A shape that has been checked, converted to integers and clipped to a buffer.
pub type Figure { pub readonly bounds: Bounds, form: Form }

type Form = box | disc(Disc)
type Disc { x: Units, y: Units, radius: Units }

pub fn Figure.new(shape: Shape, clip: Bounds) -> Figure fails ShapeError {
  match shape {
    :rect(x, y, width, height) => {
      (x0, y0, x1, y1) = (snap(x), snap(y), snap(x + width), snap(y + height))
      bounds = pixels_within(clip, min(x0, x1), min(y0, y1), max(x0, x1), max(y0, y1))
      Figure { bounds, form: :box }
    }
    :circle(center_x, center_y, size) => {
      if size < 0.0 { fail :negative_radius }
      (x, y, radius) = (snap(center_x), snap(center_y), snap(size))
      bounds = pixels_within(clip, x - radius, y - radius, x + radius, y + radius)
      Figure { bounds, form: :disc(Disc { x, y, radius }) }
    }
  }
}

fn snap(coordinate: F64) -> Units fails ShapeError {
  units = (coordinate * F64(units_per_pixel)).round_half_ceiling()
  units.to_int(-max_units, max_units) else fail :out_of_range
}

fn center_of(pixel: Pixels) -> Int { pixel * units_per_pixel + half_pixel }

// The first pixel whose center is at or after a position, clipped to low..=high.
fn first_pixel_from(units: Int, low: Pixels, high: Pixels) -> Pixels {
  min(max((units - half_pixel).ceil_div(units_per_pixel), low), high)
}

fn pixels_within(clip: Bounds, left: Int, top: Int, right: Int, bottom: Int) -> Bounds {
  Bounds {
    left: first_pixel_from(left, clip.left, clip.right),
    top: first_pixel_from(top, clip.top, clip.bottom),
    right: first_pixel_from(right, clip.left, clip.right),
    bottom: first_pixel_from(bottom, clip.top, clip.bottom),
  }
}

// Figures are scanned a band of rows at a time, so that the work in progress stays in the cache.
pub const band_height = 32

// The figure has no pixels outside the bands first_band()..end_band().
pub fn Figure.first_band(self) -> Size { @bounds.top / band_height }
pub fn Figure.end_band(self) -> Size { @bounds.bottom.ceil_div(band_height) }

// Calls visit(y, left, right) for each span that the figure covers in one band. No span is empty,
// and those of one row come from left to right and don't overlap.
pub inline fn Figure.scan(self, band: Size, visit: fn(Pixels, Pixels, Pixels)) {
  if @bounds.is_empty() { return }
  top = max(@bounds.top, band * band_height)
  bottom = min(@bounds.bottom, (band + 1) * band_height)
  match @form {
    :box => for y in top..bottom { visit(y, @bounds.left, @bounds.right) }
    :disc(disc) => for y in top..bottom {
      if disc.span(y, @bounds) is some((left, right)) { visit(y, left, right) }
    }
  }
}

fn Disc.span(self, y: Pixels, clip: Bounds) -> (Pixels, Pixels)? {
  rise = center_of(y) - @y
  room = @radius * @radius - rise * rise
  if room <= 0 { return none }

  // This is the greatest distance whose square is less than room, since the rim is outside.
  half_width = (room - 1).isqrt()
  left = first_pixel_from(@x - half_width, clip.left, clip.right)
  right = first_pixel_from(@x + half_width + 1, clip.left, clip.right)
  if left < right { (left, right) } else { none }
}
