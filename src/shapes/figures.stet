// Checks a shape and clips it to a buffer, which makes a figure that's ready to scan.
part of shapes

// A shape that has been checked and clipped to a buffer.
pub type Figure { pub readonly bounds: Bounds, form: Form }
  claim if @form is :edges(edges) { are_closed(edges) }

pub spec fn Figure.covers(self, x: Int, y: Int) -> Bool {
  opaque

  @bounds.has(x, y) and match @form {
    :box => true
    :disc(disc) => disc.covers(x, y)
    :edges(edges) => winding_at(edges, x, y) != 0
  }
}

type Form = box | disc(Disc) | edges(List<Edge>)

type Disc { center: Position, radius: Coordinate }
  claim @radius.value() >= 0

// An edge crosses the probes of the rows top..bottom.
type Edge { upper: Position, lower: Position, top: Pixels, bottom: Pixels, winding: i8 }
  claim if @top < @bottom {
    @upper.y.units <= probe_y(@top) and probe_y(@bottom - 1) < @lower.y.units
  }

// The figure has just the shape's pixels that are in the clip.
pub spec fn Figure.is_of(self, shape: Shape, clip: Bounds) -> Bool {
  @bounds.right <= clip.right
    and @bounds.bottom <= clip.bottom
    and every y in clip.top..clip.bottom {
      every x in clip.left..clip.right { @covers(x, y) == shape.covers(x, y) }
    }
}

pub fn Figure.new(shape: Shape, clip: Bounds) -> Figure fails ShapeError {
  claim succeeds == shape.is_valid()
  claim if fails reason { shape.has_fault(reason) }
  claim if succeeds { result.is_of(shape, clip) }

  match shape {
    :rect(x, y, width, height) => {
      (x0, x1) = sides_of(x, width, :across)
      (y0, y1) = sides_of(y, height, :down)
      bounds = pixels_within(clip, min(x0, x1), min(y0, y1), max(x0, x1), max(y0, y1))
      prove every column in clip.left..clip.right {
        (bounds.left <= column < bounds.right)
          == is_between(in_grains(probe_x(column)), grains(x), grains(x) + grains(width))
      }

      prove every row in clip.top..clip.bottom {
        (bounds.top <= row < bounds.bottom)
          == is_between(in_grains(probe_y(row)), grains(y), grains(y) + grains(height))
      }

      Figure { bounds, form: :box }
    }
    :circle(x, y, radius) => {
      if radius < 0.0 { fail :negative_radius }
      disc = Disc { center: position_of(Point { x, y }), radius: coordinate_of(radius) }
      Figure { bounds: disc.bounds(clip), form: :disc(disc) }
    }
    :polygon(corners) => figure_of_rings([corners], clip)
    :path(rings) => figure_of_rings(rings, clip)
  }
}

// Where a rectangle starts and ends along one axis, in units. Each is at or before a probe just
// when the exact side is.
fn sides_of(start: F64, length: F64, axis: Axis) -> (Int, Int) fails ShapeError {
  claim never panics
  claim succeeds == (is_in_range(start) and is_in_range(start + length))
  claim if fails reason { reason == :out_of_range }
  claim if succeeds {
    every pixel: Pixels {
      place = axis.probe(pixel)
      (result.0 <= place) == (grains(start) <= in_grains(place))
        and (result.1 <= place) == (grains(start) + grains(length) <= in_grains(place))
    }
  }

  check_range(start + length)
  (near, size) = (coordinate_of(start), Coordinate.new(length))

  // Both were rounded up, so this may be a unit too far. That only matters if it passes a probe.
  far = near.units + size.units
  is_just_past = axis.has_probe_at(far - 1)
  (near.units, if is_just_past and is_sum_at_most(near, size, far - 1) { far - 1 } else { far })
}

// A probe is a whole number of units, so rounding up can't take the left or top side past one.
fn Disc.bounds(self, clip: Bounds) -> Bounds {
  claim result.right <= clip.right and result.bottom <= clip.bottom
  claim every row in clip.top..clip.bottom {
    every column in clip.left..clip.right {
      if @covers(column, row) { result.has(column, row) }
    }
  } by {
    within_radius(self, column, row)
  }

  (x, y, radius) = (@center.x.units, @center.y.units, @radius.units)
  pixels_within(clip, x - radius, y - radius, x + radius, y + radius)
}

fn figure_of_rings(rings: [List<Point>], clip: Bounds) -> Figure fails ShapeError {
  claim succeeds == every corners in rings { are_in_range(corners) }
  claim if fails reason { reason == :out_of_range }
  claim if succeeds {
    result.bounds.right <= clip.right
      and result.bounds.bottom <= clip.bottom
      and every y in clip.top..clip.bottom {
        every x in clip.left..clip.right { result.covers(x, y) == (total_turns(rings, x, y) != 0) }
      }
  }

  var edges = List<Edge>(), extent = Extent {}
  for done, corners in rings {
    invariant every ring in rings[..done] { extent.has_all(ring) }
    invariant every y in clip.top..clip.bottom {
      every x in clip.left..clip.right {
        winding_at(edges, x, y) == total_turns(rings[..done], x, y)
      }
    }

    add_ring(edit edges, edit extent, corners, clip)
  }

  bounds = pixels_within(clip, extent.left, extent.top, extent.right, extent.bottom)
  prove every y in clip.top..clip.bottom {
    every x in clip.left..clip.right {
      if not bounds.has(x, y) { total_turns(rings, x, y) == 0 }
    }
  } by {
    no_turns_outside(rings, extent, x, y)
  }

  Figure { bounds, form: :edges(edges) }
}

// The box around some corners, which starts inside out.
type Extent {
  left: Units = max_units,
  top: Units = max_units,
  right: Units = -max_units,
  bottom: Units = -max_units,
}

inline fn add_ring(edit edges: List<Edge>, edit extent: Extent, corners: [Point], clip: Bounds)
    fails ShapeError {
  proved require are_closed(edges)
  claim succeeds == are_in_range(corners)
  claim if fails reason { reason == :out_of_range }
  claim if succeeds {
    are_closed(edges) and extent.has_all(corners) and extent.includes(old extent)
  }

  claim if succeeds {
    every y in clip.top..clip.bottom {
      every x in clip.left..clip.right {
        winding_at(edges, x, y) == winding_at(old edges, x, y) + ring_turns(corners, x, y)
      }
    }
  }

  last = corners.last() else return
  var from = position_of(last)
  for done, corner in corners {
    spec previous = corners[if done == 0 { corners.size - 1 } else { done - 1 }]

    invariant from.x.value() == grains(previous.x) and from.y.value() == grains(previous.y)
    invariant are_in_range(corners[..done])
      and extent.has_all(corners[..done])
      and extent.includes(old extent)
    invariant every row in 0..max_coordinate {
      net_winding(edges, row) == direction(grains(last.y), from.y.value(), row, clip)
    }

    invariant every y in clip.top..clip.bottom {
      every x in clip.left..clip.right {
        winding_at(edges, x, y) == winding_at(old edges, x, y) + turns_before(corners, done, x, y)
      }
    }

    to = position_of(corner)
    (extent.left, extent.right) = (min(extent.left, to.x.units), max(extent.right, to.x.units))
    (extent.top, extent.bottom) = (min(extent.top, to.y.units), max(extent.bottom, to.y.units))
    add_edge(edit edges, from, to, clip)
    from = to
  }
}

inline fn add_edge(edit edges: List<Edge>, from: Position, to: Position, clip: Bounds) {
  claim every row in 0..max_coordinate {
    net_winding(edges, row)
      == net_winding(old edges, row) + direction(from.y.value(), to.y.value(), row, clip)
  }

  claim every y in clip.top..clip.bottom {
    every x in clip.left..clip.right {
      winding_at(edges, x, y) == winding_at(old edges, x, y) + turn_between(from, to, x, y)
    }
  }

  edge = Edge.new(from, to, clip)
  if edge.top < edge.bottom { edges.push(edge) }
}

fn Edge.new(from: Position, to: Position, clip: Bounds) -> Edge {
  claim every row in 0..max_coordinate {
    result.winding_in(row) == direction(from.y.value(), to.y.value(), row, clip)
  }

  claim every row in clip.top..clip.bottom {
    every column in clip.left..clip.right {
      result.winding_at(column, row) == turn_between(from, to, column, row)
    }
  }

  is_downward = from.y.units < to.y.units
  (upper, lower) = if is_downward { (from, to) } else { (to, from) }
  Edge {
    upper,
    lower,
    top: first_row_from(upper.y.units, clip),
    bottom: first_row_from(lower.y.units, clip),
    winding: if is_downward { 1 } else { -1 },
  }
}
