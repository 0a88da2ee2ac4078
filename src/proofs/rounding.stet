// How far the rounding of a shape's coordinates can move its crossing of a row.
part of shapes

// The border passes through the pixel's probe, or to the left of it.
spec fn Border.is_left_of(self, x: Int, y: Int) -> Bool {
  opaque

  match self {
    :line(upper, lower) => passes_left(upper, lower, probe_x(x), probe_y(y))
    :left_rim(disc) => probe_x(x) >= disc.center.x.units or disc.beyond(x, y) <= 0
    :right_rim(disc) => probe_x(x) >= disc.center.x.units and disc.beyond(x, y) >= 0
  }
}

// The border crosses the row once, between the same probes as some point near the estimate.
spec fn Border.crosses_near(self, y: Int, estimate: Int, error: Int) -> Bool {
  (every x: Pixels {
    if @is_left_of(x, y) { probe_x(x) >= estimate - error } else { probe_x(x) < estimate + error }
  })
    and (every right: Pixels {
      every left in 0..right {
        if @is_left_of(left, y) { @is_left_of(right, y) }
      }
    })
}

proof fn edge_crosses_near(edge: Edge, y: Int, offset: Int, error: Int) {
  spec down = probe_y(y) - edge.upper.y.units
  spec run = edge.lower.x.units - edge.upper.x.units
  spec drop = edge.lower.y.units - edge.upper.y.units

  require 0 <= down < drop and (offset - 1) * drop < down * run <= offset * drop
  require error == line_error(run, drop)

  claim Border.line(edge.upper, edge.lower).crosses_near(y, edge.upper.x.units + offset, error)

  (upper, lower, estimate) = (edge.upper, edge.lower, edge.upper.x.units + offset)
  line = Border.line(upper, lower)
  prove every x: Pixels {
    if line.is_left_of(x, y) {
      probe_x(x) >= estimate - error
    } else {
      probe_x(x) < estimate + error
    }
  } by {
    line_is_near(upper, lower, probe_x(x), probe_y(y), offset, error)
  }

  prove every right: Pixels {
    every left in 0..right {
      if line.is_left_of(left, y) { line.is_left_of(right, y) }
    }
  } by {
    mul_monotonic(
      in_grains(probe_x(left)) - upper.x.value(),
      in_grains(probe_x(right)) - upper.x.value(),
      lower.y.value() - upper.y.value(),
    )
  }
}

proof fn line_is_near(upper: Position, lower: Position, x: Int, y: Int, offset: Int, error: Int) {
  spec down = y - upper.y.units
  spec run = lower.x.units - upper.x.units
  spec drop = lower.y.units - upper.y.units

  require 0 <= down < drop and (offset - 1) * drop < down * run <= offset * drop
  require error == line_error(run, drop)

  claim if x < upper.x.units + offset - error { not passes_left(upper, lower, x, y) }
  claim if x >= upper.x.units + offset + error { passes_left(upper, lower, x, y) }

  (true_down, true_drop) = (in_grains(y) - upper.y.value(), lower.y.value() - upper.y.value())
  (true_across, true_run) = (in_grains(x) - upper.x.value(), lower.x.value() - upper.x.value())
  share_is_near(y - upper.y.units, lower.y.units - upper.y.units, true_down, true_drop)
  offset_is_near(
    y - upper.y.units,
    lower.x.units - upper.x.units,
    lower.y.units - upper.y.units,
    true_down,
    true_run,
    true_drop,
    offset,
    error,
  )
  scaling_keeps_order(true_across, in_grains(offset - error), true_drop)
  scaling_keeps_order(in_grains(offset + error), true_across, true_drop)
}

// The share of an edge that's above a row is less than it should be, but by no more than 2 / drop.
proof fn share_is_near(down: Int, drop: Int, true_down: Int, true_drop: Int) {
  require 0 <= down < drop and in_grains(down) <= true_down < in_grains(down + 1)
  require in_grains(drop - down - 1) < true_drop - true_down <= in_grains(drop - down)
  claim 0 <= true_down * drop - down * true_drop <= 2 * true_drop

  (above, below) = (true_down - in_grains(down), in_grains(drop - down) - (true_drop - true_down))
  prove true_down * drop - down * true_drop == above * (drop - down) + below * down
  product_grows(above, drop - down, in_grains(1), drop - down)
  product_grows(below, down, in_grains(1), down)
  prove true_down * drop - down * true_drop <= 2 * true_drop by { cases drop == 1 }
}

proof fn offset_is_near(
  down: Int,
  run: Distance,
  drop: Distance,
  true_down: Int,
  true_run: Int,
  true_drop: Int,
  offset: Int,
  error: Int,
) {
  require drop > 0
    and 0 <= true_down < true_drop
    and (true_run - in_grains(run)).abs() < in_grains(1)
  require 0 <= true_down * drop - down * true_drop <= 2 * true_drop
  require (offset - 1) * drop < down * run <= offset * drop and error == line_error(run, drop)
  claim in_grains(offset - error) * true_drop
    <= true_down * true_run
    <= in_grains(offset + error) * true_drop

  // First with the rounded run, and then with what that leaves out.
  prove (offset - error + 1) * true_drop <= true_down * run <= (offset + error - 1) * true_drop

  product_is_within(true_down, true_run - in_grains(run), true_drop, in_grains(1))
}

proof fn product_is_within(a: Int, b: Int, most_a: Int, most_b: Int) {
  require 0 <= a <= most_a and -most_b <= b <= most_b
  claim -(most_a * most_b) <= a * b <= most_a * most_b
}

spec fn Disc.beyond(self, x: Int, y: Int) -> Int {
  opaque

  beyond_rim(@center, @radius, probe_x(x), probe_y(y))
}

proof fn rim_crosses_near(disc: Disc, y: Int, half_width: Units, error: Int) {
  spec center = disc.center.x.units
  spec radius = disc.radius.units
  spec rise = probe_y(y) - disc.center.y.units

  require rise.abs() <= radius and half_width >= 0
  require half_width * half_width
    <= radius * radius - rise * rise
    < (half_width + 1) * (half_width + 1)
  require error == rim_error(radius, half_width)

  claim Border.left_rim(disc).crosses_near(y, center - half_width, error)
  claim Border.right_rim(disc).crosses_near(y, center + half_width, error)
  claim every x: Pixels {
    disc.covers(x, y)
      == (Border.left_rim(disc).is_left_of(x, y) and not Border.right_rim(disc).is_left_of(x, y))
  }

  prove every x: Pixels {
    (if (probe_x(x) - disc.center.x.units).abs() >= half_width + error { disc.beyond(x, y) > 0 })
      and (if (probe_x(x) - disc.center.x.units).abs() <= half_width - error {
        disc.beyond(x, y) < 0
      })
  } by {
    rim_is_near(disc.center, disc.radius, probe_x(x), probe_y(y), half_width, error)
  }

  prove every right: Pixels {
    every left in 0..right {
      (if Border.left_rim(disc).is_left_of(left, y) { Border.left_rim(disc).is_left_of(right, y) })
        and (if Border.right_rim(disc).is_left_of(left, y) {
          Border.right_rim(disc).is_left_of(right, y)
        })
    }
  } by {
    rim_is_convex(disc, left, right, y)
  }
}

proof fn rim_is_near(
  center: Position,
  radius: Coordinate,
  x: Int,
  y: Int,
  half_width: Units,
  error: Int,
) {
  spec room = radius.units * radius.units - (y - center.y.units) * (y - center.y.units)

  require (y - center.y.units).abs() <= radius.units and half_width >= 0
  require half_width * half_width <= room < (half_width + 1) * (half_width + 1)
  require error == rim_error(radius.units, half_width)

  claim if (x - center.x.units).abs() >= half_width + error { beyond_rim(center, radius, x, y) > 0 }
  claim if (x - center.x.units).abs() <= half_width - error { beyond_rim(center, radius, x, y) < 0 }

  square_is_near(radius.value(), radius.units)
  square_is_near(in_grains(y) - center.y.value(), y - center.y.units)
  square_is_near(in_grains(x) - center.x.value(), x - center.x.units)
  root_is_near(x - center.x.units, half_width, radius.units, error)
}

proof fn square_is_near(value: Int, units: Int) {
  require in_grains(units - 1) <= value <= in_grains(units + 1)
  claim in_grains(in_grains(units * units - 2 * units.abs())) <= value * value
  claim value * value <= in_grains(in_grains(units * units + 2 * units.abs() + 1))

  slip = value - in_grains(units)
  prove value * value
    == in_grains(in_grains(units * units)) + 2 * in_grains(units * slip) + slip * slip
  product_grows(slip, slip, in_grains(1), in_grains(1))
  product_grows(-slip, -slip, in_grains(1), in_grains(1))
  product_is_within(units.abs(), slip, units.abs(), in_grains(1))
}

proof fn root_is_near(across: Int, root: Units, radius: Units, error: Int) {
  require root >= 0 and radius >= 0 and error == rim_error(radius, root)
  claim if across.abs() >= root + error {
    across * across - 2 * across.abs() > (root + 1) * (root + 1) + 4 * radius + 1
  }

  claim if across.abs() <= root - error {
    across * across + 2 * across.abs() + 1 < root * root - 4 * radius - 1
  }
}

// Along a row, a probe is further beyond the rim the further it is from the center.
proof fn rim_is_convex(disc: Disc, left: Int, right: Int, y: Int) {
  require left <= right
  claim if probe_x(right) < disc.center.x.units { disc.beyond(left, y) >= disc.beyond(right, y) }
  claim if probe_x(left) >= disc.center.x.units { disc.beyond(left, y) <= disc.beyond(right, y) }

  (a, b) = (
    in_grains(probe_x(left)) - disc.center.x.value(),
    in_grains(probe_x(right)) - disc.center.x.value(),
  )
  product_grows(a, a, b, b)
  product_grows(-b, -b, -a, -a)
}
