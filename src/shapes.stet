// The shapes that a caller can draw. The parts in shapes/ turn them into spans of pixels.
//
// A shape covers a pixel if the pixel's probe, a point just beside its center, is inside it. That's
// decided exactly, so no shape has a pixel that's missed by the shapes which cover it.

import ./exact {
  Coordinate, Position, Units, beyond_rim, compare_to_rim, grains, in_grains, is_line_left_of,
  is_sum_at_most, max_units, passes_left, units_per_pixel,
}
import ./grid { Bounds, Pixels, max_coordinate }
import ./rows { Owner, Stroke, background }

part shapes/checks, shapes/probes, shapes/figures, shapes/scanner, shapes/borders
part geometry, proofs/rounding, proofs/shapes

pub data Point { x: F64, y: F64 }

// Coordinates are in pixels, and may be fractional or off the buffer.
pub type Shape =
  // A negative width or height extends to the left or upward, as a drag may.
  | rect(x: F64, y: F64, width: F64, height: F64)
  | circle(x: F64, y: F64, radius: F64)
  // The last corner is joined to the first. It may cross itself, and is filled by the nonzero
  // winding rule, which is the default of SVG and of a canvas.
  | polygon(List<Point>)
  // Several rings that are filled together, so that one which runs the other way cuts a hole.
  | path(List<List<Point>>)

pub type ShapeError = out_of_range | negative_radius

ShapeError is Shown {
  fn text(self) -> Text {
    match self {
      :out_of_range => "a coordinate isn't a number from -{max_coordinate} to {max_coordinate}"
      :negative_radius => "a circle's radius is negative"
    }
  }
}
