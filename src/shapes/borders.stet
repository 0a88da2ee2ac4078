// Finds where an edge or a circle's rim crosses a row. An estimate from the rounded coordinates
// nearly always settles it, and the close calls are searched by exact comparisons.
part of shapes

inline fn Edge.crossing(self, y: Pixels, window: Bounds) -> Crossing {
  proved require @top <= y < @bottom and window.left < window.right
  claim never panics
  claim @is_crossed_at(result, y, window)

  level = Axis.down.probe(y)
  (run, drop) = (@lower.x.units - @upper.x.units, @lower.y.units - @upper.y.units)
  proof product_is_within(level - @upper.y.units, run, drop, 2 * max_units)
  offset = (level - @upper.y.units).mul_div(run, drop, :ceiling) else never

  error = line_error(run, drop)
  proof edge_crosses_near(self, y, offset, error)
  x = Border.line(@upper, @lower).first_column(y, @upper.x.units + offset, error, window)
  Crossing { x, winding: @winding }
}

// How far one coordinate is past another, in units.
type Distance = Int where -2 * max_units <= it <= 2 * max_units

// How many units an edge's estimated crossing may be from the true one. Rounding the heights of its
// ends changes the share of it that's above the row by up to 2 / drop, which moves the crossing by
// that share of the run. The 4 allows a unit for each other rounding: of the upper end's x, of the
// run, of the estimate's division and of this one.
inline fn line_error(run: Distance, drop: Distance) -> Int {
  proved require drop > 0

  2 * run.abs() / drop + 4
}

fn Disc.span(self, y: Pixels, clip: Bounds) -> (Pixels, Pixels)? {
  proved require clip.left <= clip.right
  claim if result is some((from, to)) { clip.left <= from < to <= clip.right }
  claim every x in clip.left..clip.right {
    @covers(x, y) == (result is some((from, to)) and from <= x < to)
  }

  (x, level) = (@center.x.units, Axis.down.probe(y))
  (radius, rise) = (@radius.units, level - @center.y.units)
  prove every column in clip.left..clip.right {
    if @covers(column, y) { rise.abs() <= radius }
  } by {
    within_radius(self, column, y)
  }

  if rise.abs() > radius { return none }
  half_width = half_chord(radius, rise)
  error = rim_error(radius, half_width)
  proof rim_crosses_near(self, y, half_width, error)
  left = Border.left_rim(self).first_column(y, x - half_width, error, clip)
  right = Border.right_rim(self).first_column(y, x + half_width, error, clip)
  if left < right { (left, right) } else { none }
}

// How many units a rim's estimated crossing may be from the true one. Rounding the radius and the
// rise changes each of their squares by up to about 2 * radius, and so the half width's square by
// 4 * radius. The half width itself moves by that over its own size, which is most near the
// circle's top and bottom. The 8 is a margin for rounding the center's x, the root and this
// division.
inline fn rim_error(radius: Units, half_width: Units) -> Int {
  proved require half_width >= 0

  4 * radius / (half_width + 1) + 8
}

// Something that crosses a row once. A line is given by its upper end, and then its lower one.
type Border = line(Position, Position) | left_rim(Disc) | right_rim(Disc)

// Finds the first column whose probe is on the border or to its right, given where it crosses the
// row to within some error. A probe is hardly ever that near, so the loop hardly ever runs.
inline fn Border.first_column(self, y: Pixels, estimate: Int, error: Int, clip: Bounds) -> Pixels {
  proved require 0 <= error <= 1 << 58 and estimate.abs() <= 1 << 58
  proved require clip.left <= clip.right and @crosses_near(y, estimate, error)
  claim clip.left <= result <= clip.right
  claim every x in clip.left..clip.right { (result <= x) == @is_left_of(x, y) }

  var low = first_column_from(estimate - error, clip)
  var high = first_column_from(estimate + error, clip)
  while low < high {
    // Only the columns low..high are still in doubt.
    invariant clip.left <= low <= high <= clip.right

    // The border is past the columns before those, and to the left of the ones after.
    invariant every x in clip.left..low { not @is_left_of(x, y) }
    invariant every x in high..clip.right { @is_left_of(x, y) }

    middle = (low + high) / 2
    if @is_passed_by(middle, y) { high = middle } else { low = middle + 1 }
  }

  low
}

fn Border.is_passed_by(self, column: Pixels, row: Pixels) -> Bool {
  claim result == @is_left_of(column, row)

  (x, y) = (Axis.across.probe(column), Axis.down.probe(row))
  match self {
    :line(upper, lower) => is_line_left_of(upper, lower, x, y)
    :left_rim(Disc { center, radius }) =>
      x >= center.x.units or compare_to_rim(center, radius, x, y) <= 0
    :right_rim(Disc { center, radius }) =>
      x >= center.x.units and compare_to_rim(center, radius, x, y) >= 0
  }
}

// Half of a circle's width at some height above its center, rounded down. The float's root is
// within a few units, so the loops are short.
fn half_chord(radius: Units, rise: Units) -> Units {
  proved require -radius <= rise <= radius
  claim result >= 0
    and result * result <= radius * radius - rise * rise < (result + 1) * (result + 1)

  area = squared(radius) - squared(rise)
  var root: Units = (F64(radius - rise) * F64(radius + rise)).sqrt().to_int_clamped(0, max_units)
  while squared(root) > area {
    decreases root + max_units  // An importer's `must terminate` can't work this out.

    root -= 1
  }

  while squared(root + 1) <= area { root += 1 }
  root
}

fn squared(length: Int) -> i128 {
  claim result == length * length and result >= 0
  claim if -max_units <= length <= max_units { result <= max_units * max_units }

  i128(length) * length
}
