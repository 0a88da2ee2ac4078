// Where the probes are, and which pixels have theirs within some range.
//
// The probe is a hair to the right of the pixel's center, and much less below it. Edges often pass
// right through centers, where the least rounding in a caller's pan or zoom could put a pixel in
// one shape and not in another that was meant to cover it. They miss the probes by far more.
part of shapes

// Where a probe is in its pixel. Even the smaller step from the center is more than the error in a
// caller's floats, which are 2 units apart at the largest coordinates.
table Axis | offset: Units {
  across   | units_per_pixel / 2 + 65_536
  down     | units_per_pixel / 2 + 16
}

// Where the probes of a column are across the buffer, or those of a row down it.
fn Axis.probe(self, pixel: Pixels) -> Units { pixel * units_per_pixel + @offset }

fn Axis.has_probe_at(self, place: Int) -> Bool { (place - @offset) % units_per_pixel == 0 }

// These give the first column or row whose probes are at or after a position, within the clip.
fn first_column_from(x: Int, clip: Bounds) -> Pixels {
  min(max((x - Axis.across.offset).ceil_div(units_per_pixel), clip.left), clip.right)
}

fn first_row_from(y: Int, clip: Bounds) -> Pixels {
  min(max((y - Axis.down.offset).ceil_div(units_per_pixel), clip.top), clip.bottom)
}

fn pixels_within(clip: Bounds, left: Int, top: Int, right: Int, bottom: Int) -> Bounds {
  Bounds {
    left: first_column_from(left, clip),
    top: first_row_from(top, clip),
    right: first_column_from(right, clip),
    bottom: first_row_from(bottom, clip),
  }
}
