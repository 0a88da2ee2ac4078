fn at(x: F64, y: F64) -> Position { Position { x: Coordinate(x), y: Coordinate(y) } }

const pixel = units_per_pixel

// These are much less than a unit, down to the least F64 of all.
fn hair() -> F64 { each(1e-12, 1e-100, F64.smallest_normal(), F64.from_bits(1)) }

// Scaling by a power of two is exact, so this checks the reading of a float's bits.
test "a float is read exactly" (digits: Units, exponent: u16) {
  whole = digits / 8
  shift = Int(exponent) % 1045
  scaled = Scaled.of_float(F64(whole).ldexp(shift - 1074))
  expect scaled.integer() == Integer.from_int(whole).shl(shift)
}

test "any coordinate is rounded up to a whole unit" (units: Units) {
  nearest = units / each(2, 8, 4096, 1 << 32)
  exact = F64(nearest) + each(-0.5, -0.001, 0.0, 0.001)
  expect F64(Coordinate(exact / 4_294_967_296.0).units) == exact.ceil()
}

test "the least and greatest coordinates are rounded up too" {
  tiny = hair()
  expect [-tiny, -0.0, 0.0, tiny].map(float => Coordinate(float).units) == [0, 0, 0, 1]
  expect Coordinate(8e6).units == 8_000_000 * pixel and Coordinate(-8e6).units == -8_000_000 * pixel
}

test "a sum isn't rounded" {
  tiny = hair()
  sums =
    [-tiny, 0.0, tiny].map(length => is_sum_at_most(Coordinate(7), Coordinate(length), 7 * pixel))
  expect sums == [true, true, false]
}

test "a line is told from a point that it only just misses" {
  tiny = hair()
  sides =
    [-tiny, 0.0, tiny].map(x => is_line_left_of(at(x, 0), at(4e6, 2), 2_000_000 * pixel, pixel))
  expect sides == [true, true, false]
}

test "a rim is told from a point that it only just misses" {
  tiny = hair()
  sides = [-tiny, 0.0, tiny].map(x => compare_to_rim(at(x, 0), Coordinate(5), 3 * pixel, 4 * pixel))
  expect sides == [1, 0, -1]
  expect compare_to_rim(at(tiny, 0), Coordinate(5), 0, 5 * pixel) == 1
}
