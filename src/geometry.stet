// Which shapes are valid, and which pixels they cover. The claims are stated in these terms, so
// this asks about one point at a time, rounds nothing, and shares no code with the scanner.
part of shapes

pub spec fn Shape.is_valid(self) -> Bool {
  opaque

  match self {
    :rect(x, y, width, height) =>
      is_in_range(x) and is_in_range(y) and is_in_range(x + width) and is_in_range(y + height)
    :circle(x, y, radius) =>
      is_in_range(x) and is_in_range(y) and is_in_range(radius) and not radius < 0.0
    :polygon(corners) => are_in_range(corners)
    :path(rings) => every corners in rings { are_in_range(corners) }
  }
}

// This is a true reason to refuse the shape.
pub spec fn Shape.has_fault(self, reason: ShapeError) -> Bool {
  is_negative = self is :circle(_, _, radius) and radius < 0.0
  match reason {
    :negative_radius => is_negative
    :out_of_range => not is_negative and not @is_valid()
  }
}

spec fn are_in_range(corners: [Point]) -> Bool {
  every corner in corners { is_in_range(corner.x) and is_in_range(corner.y) }
}

spec fn is_in_range(coordinate: F64) -> Bool { coordinate.abs() <= 4_000_000.0 }

pub spec fn Shape.covers(self, column: Int, row: Int) -> Bool {
  opaque

  @contains(in_grains(probe_x(column)), in_grains(probe_y(row)))
}

// These two are in units of 2^-32 of a pixel. A pixel's probe is 2^-16 to the right of its center,
// and 2^-28 below it.
spec fn probe_x(column: Int) -> Int { column * 0x1_0000_0000 + 0x8001_0000 }
spec fn probe_y(row: Int) -> Int { row * 0x1_0000_0000 + 0x8000_0010 }

// Whether the shape has any given point of the plane, in grains. It has a point of its edge if it's
// just to the right of that point, or for a level side, just below it.
pub spec fn Shape.contains(self, x: Int, y: Int) -> Bool {
  opaque

  match self {
    :rect(left, top, width, height) => is_between(x, grains(left), grains(left) + grains(width))
      and is_between(y, grains(top), grains(top) + grains(height))
    :circle(center_x, center_y, radius) =>
      is_in_circle(x - grains(center_x), y - grains(center_y), grains(radius))
    :polygon(corners) => turns_around(corners, x, y) != 0
    :path(rings) => rings.sum(corners => turns_around(corners, x, y)) != 0
  }
}

spec fn is_between(value: Int, a: Int, b: Int) -> Bool { a <= value < b or b <= value < a }

spec fn is_in_circle(across: Int, down: Int, radius: Int) -> Bool {
  excess = across * across + down * down - radius * radius
  excess < 0 or (excess == 0 and across < 0)
}

// The winding number of a ring around a point.
spec fn turns_around(corners: [Point], x: Int, y: Int) -> Int {
  opaque

  range_list(0, corners.size).sum(index => turn(corners, index, x, y))
}

// This is 1 if the side that ends at this corner goes down through the point or to its left, and -1
// if it goes up there.
spec fn turn(corners: [Point], index: Int, x: Int, y: Int) -> Int {
  opaque

  to = corners.get(index) else return 0
  from = corners[if index == 0 { corners.size - 1 } else { index - 1 }]
  side_turn(grains(from.x), grains(from.y), grains(to.x), grains(to.y), x, y)
}

spec fn side_turn(x0: Int, y0: Int, x1: Int, y1: Int, x: Int, y: Int) -> Int {
  opaque

  if y0 <= y < y1 and (y - y0) * (x1 - x0) <= (x - x0) * (y1 - y0) { return 1 }
  if y1 <= y < y0 and (y - y1) * (x0 - x1) <= (x - x1) * (y0 - y1) { return -1 }
  0
}
