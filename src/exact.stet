// The exact values of a caller's coordinates.
import big { power }

// Every F64 is a whole number of grains, which are 2^-1074 of a pixel. This is that number, as
// IEEE 754 defines it.
pub spec fn grains(coordinate: F64) -> Int {
  opaque

  bits = Int(coordinate.bits() % (1 << 63))
  (exponent, fraction) = (bits / (1 << 52), bits % (1 << 52))
  size = if exponent == 0 { fraction } else { ((1 << 52) + fraction) * power(2, exponent - 1) }
  if coordinate.bits() < 1 << 63 { size } else { -size }
}

// A unit is 2^-32 of a pixel.
pub spec fn in_grains(units: Int) -> Int { units * (1 << 1042) }
