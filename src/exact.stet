// Compares a caller's coordinates with a point, as if nothing were ever rounded.
//
// The comparisons take big integers, which are slow. So a coordinate also has its value in units of
// 2^-32 of a pixel, which is enough to settle all but the closest calls.
import big { Integer, power }

part proofs/exact

// Every F64 is a whole number of grains, which are 2^-1074 of a pixel. This is that number, as
// IEEE 754 defines it.
pub spec fn grains(coordinate: F64) -> Int {
  opaque

  bits = Int(coordinate.bits() % (1 << 63))
  (exponent, fraction) = (bits / (1 << 52), bits % (1 << 52))
  size = if exponent == 0 { fraction } else { ((1 << 52) + fraction) * power(2, exponent - 1) }
  if coordinate.bits() < 1 << 63 { size } else { -size }
}

pub spec fn in_grains(units: Int) -> Int { units * (1 << 1042) }

const unit_shift = 1042

pub const units_per_pixel = 1 << 32

// This is a little over 8,000,000 pixels, since a rectangle may be that wide.
pub const max_units = 1 << 55

pub type Units = Int where -max_units <= it <= max_units

// Its units are rounded up, so they're at or before a whole number of units just when it is.
pub type Coordinate { pub readonly units: Units, float: F64 }
  claim in_grains(@units - 1) < @value() <= in_grains(@units)

pub spec fn Coordinate.value(self) -> Int { grains(@float) }

pub inline fn Coordinate.new(float: F64) -> Coordinate {
  proved require float.abs() < 8_388_608.0
  claim never panics
  claim result.value() == grains(float)
  claim float < 0.0 or result.value() >= 0

  // The digits are multiplied by 4 so that even the largest coordinate is shifted to the right.
  Scaled { digits, shift } = Scaled.of_float(float)
  units = -((-4 * digits) >> min(unit_shift + 2 - shift, 63))
  proof shift_rounds_up(digits, shift, units)
  Coordinate { units, float }
}

pub data Position { x: Coordinate, y: Coordinate }

// Whether start + length is at or before a position.
pub fn is_sum_at_most(start: Coordinate, length: Coordinate, limit: Int) -> Bool {
  claim result == (start.value() + length.value() <= in_grains(limit))

  start.scaled().integer().compare(Scaled.of_units(limit).minus(length.scaled())) <= 0
}

// Whether the line from an upper position to a lower one passes through (x, y), or to its left.
pub fn is_line_left_of(upper: Position, lower: Position, x: Units, y: Units) -> Bool {
  claim result == passes_left(upper, lower, x, y)

  (x0, y0, x1, y1) = (upper.x.scaled(), upper.y.scaled(), lower.x.scaled(), lower.y.scaled())
  product(Scaled.of_units(y), y0, x1, x0).compare(product(Scaled.of_units(x), x0, y1, y0)) <= 0
}

pub spec fn passes_left(upper: Position, lower: Position, x: Int, y: Int) -> Bool {
  (in_grains(y) - upper.y.value()) * (lower.x.value() - upper.x.value())
    <= (in_grains(x) - upper.x.value()) * (lower.y.value() - upper.y.value())
}

// This is -1 if (x, y) is inside a circle, 0 if it's on the rim, and 1 if it's outside.
pub fn compare_to_rim(center: Position, radius: Coordinate, x: Units, y: Units) -> Int {
  claim result == beyond_rim(center, radius, x, y).sign()

  (x0, y0, x1, y1) = (center.x.scaled(), center.y.scaled(), Scaled.of_units(x), Scaled.of_units(y))
  size = radius.scaled()
  product(x1, x0, x1, x0).add(product(y1, y0, y1, y0)).compare(size.times(size.integer()))
}

// The square of the distance from the center, less that of the radius.
pub spec fn beyond_rim(center: Position, radius: Coordinate, x: Int, y: Int) -> Int {
  (across, down) = (in_grains(x) - center.x.value(), in_grains(y) - center.y.value())
  across * across + down * down - radius.value() * radius.value()
}

// A number of grains, which is digits * 2^shift.
type Scaled { digits: Int, shift: Int } where 0 <= shift < 2048

spec fn Scaled.value(self) -> Int { @digits * power(2, @shift) }

inline fn Scaled.of_float(float: F64) -> Scaled {
  claim result.value() == grains(float) and result.digits.abs() < 1 << 53
  claim float < 0.0 or float.is_nan() or result.digits >= 0
  claim if float.abs() < 8_388_608.0 { result.shift <= 1044 }

  bits = float.bits()
  (exponent, fraction) = (Int((bits >> 52) & 0x7ff), Int(bits & ((1 << 52) - 1)))
  size = if exponent == 0 { fraction } else { (1 << 52) + fraction }
  Scaled { digits: if bits >> 63 == 0 { size } else { -size }, shift: max(exponent - 1, 0) }
}

fn Scaled.of_units(units: Int) -> Scaled {
  claim result.value() == in_grains(units)

  Scaled { digits: units, shift: unit_shift }
}

fn Coordinate.scaled(self) -> Scaled { Scaled.of_float(@float) }

fn Scaled.integer(self) -> Integer { Integer.from_int(@digits).shl(@shift) }

fn Scaled.minus(self, other: Scaled) -> Integer { @integer().sub(other.integer()) }

// `Integer.mul` is recursive, so no call that reached it could be proved never to panic.
fn Scaled.times(self, other: Integer) -> Integer {
  claim result.value() == @value() * other.value()

  other.mul_int(@digits).shl(@shift)
}

// This is (a - b) * (c - d).
fn product(a: Scaled, b: Scaled, c: Scaled, d: Scaled) -> Integer {
  claim result.value() == (a.value() - b.value()) * (c.value() - d.value())

  second = c.minus(d)
  a.times(second).sub(b.times(second))
}
