// What edges and crossings mean, and the arithmetic that scanning relies on.
part of shapes

spec fn Disc.covers(self, x: Int, y: Int) -> Bool {
  is_in_circle(
    in_grains(probe_x(x)) - @center.x.value(),
    in_grains(probe_y(y)) - @center.y.value(),
    @radius.value(),
  )
}

// The edge's line passes through the pixel's probe, or to the left of it.
spec fn Edge.is_left_of(self, x: Int, y: Int) -> Bool {
  opaque

  Border.line(@upper, @lower).is_left_of(x, y)
}

spec fn turn_between(from: Position, to: Position, x: Int, y: Int) -> Int {
  side_turn(
    from.x.value(),
    from.y.value(),
    to.x.value(),
    to.y.value(),
    in_grains(probe_x(x)),
    in_grains(probe_y(y)),
  )
}

spec fn Edge.winding_in(self, y: Int) -> Int {
  if @top <= y < @bottom { @winding } else { 0 }
}

spec fn Edge.winding_at(self, x: Int, y: Int) -> Int {
  if @is_left_of(x, y) { @winding_in(y) } else { 0 }
}

spec fn winding_at(edges: [Edge], x: Int, y: Int) -> Int {
  edges.sum(edge => edge.winding_at(x, y))
}

spec fn net_winding(edges: [Edge], y: Int) -> Int { edges.sum(edge => edge.winding_in(y)) }

// This is 1 for a move down across the probes of one of the clip's rows, and -1 for a move up.
spec fn direction(from: Int, to: Int, y: Int, clip: Bounds) -> Int {
  if clip.top <= y < clip.bottom {
    Int(in_grains(probe_y(y)) < to) - Int(in_grains(probe_y(y)) < from)
  } else {
    0
  }
}

// As many cross each row going up as going down.
spec fn are_closed(edges: [Edge]) -> Bool {
  every y in 0..max_coordinate { net_winding(edges, y) == 0 }
}

spec fn winding_from(crossings: [Crossing], x: Int) -> Int {
  crossings.sum(each => if each.x <= x { each.winding } else { 0 })
}

spec fn go_rightward(crossings: [Crossing]) -> Bool {
  every j in 0..crossings.size {
    every i in 0..j { crossings[i].x <= crossings[j].x }
  }
}

// The crossings give each of the pixels left..right of row y the winding that the edges do.
spec fn are_crossings(crossings: [Crossing], edges: [Edge], y: Int, left: Int, right: Int) -> Bool {
  opaque

  (every each in crossings { left <= each.x <= right })
    and crossings.sum(each => each.winding) == net_winding(edges, y)
    and (every x in left..right { winding_from(crossings, x) == winding_at(edges, x, y) })
}

proof fn order_is_ignored(
  after: [Crossing],
  before: [Crossing],
  edges: [Edge],
  y: Int,
  left: Int,
  right: Int,
) {
  require is_permutation(after, before) and are_crossings(before, edges, y, left, right)
  claim are_crossings(after, edges, y, left, right)
}

proof fn one_more_edge(
  before: [Crossing],
  after: [Crossing],
  edges: [Edge],
  at: Size,
  y: Pixels,
  window: Bounds,
) {
  require at < edges.size and are_crossings(before, edges[..at], y, window.left, window.right)
  require if edges[at].top <= y < edges[at].bottom {
    after.size == before.size + 1
      and before.is_prefix_of(after)
      and edges[at].is_crossed_at(after[before.size], y, window)
  } else {
    after == before
  }

  claim are_crossings(after, edges[..at + 1], y, window.left, window.right)

  prove net_winding(edges[..at + 1], y) == net_winding(edges[..at], y) + edges[at].winding_in(y)
  prove after == before or after == before + [after[before.size]]
}

spec fn Edge.is_crossed_at(self, crossing: Crossing, y: Int, window: Bounds) -> Bool {
  crossing.winding == @winding
    and window.left <= crossing.x <= window.right
    and every x in window.left..window.right { (crossing.x <= x) == @is_left_of(x, y) }
}

proof fn winding_between(crossings: [Crossing], passed: Int, x: Int) {
  require 0 <= passed <= crossings.size
  require every i, each in crossings { (each.x <= x) == (i < passed) }
  claim winding_from(crossings, x) == crossings[..passed].sum(each => each.winding)
}

spec fn Extent.has_all(self, corners: [Point]) -> Bool {
  every corner in corners {
    in_grains(@left - 1) < grains(corner.x) <= in_grains(@right)
      and in_grains(@top - 1) < grains(corner.y) <= in_grains(@bottom)
  }
}

spec fn Extent.includes(self, other: Extent) -> Bool {
  @left <= other.left and @top <= other.top and @right >= other.right and @bottom >= other.bottom
}

spec fn Extent.has_pixel(self, x: Int, y: Int) -> Bool {
  @left <= probe_x(x) < @right and @top <= probe_y(y) < @bottom
}

spec fn turn_at(corners: [Point], index: Int, x: Int, y: Int) -> Int {
  turn(corners, index, in_grains(probe_x(x)), in_grains(probe_y(y)))
}

spec fn ring_turns(corners: [Point], x: Int, y: Int) -> Int {
  turns_around(corners, in_grains(probe_x(x)), in_grains(probe_y(y)))
}

spec fn total_turns(rings: [List<Point>], x: Int, y: Int) -> Int {
  rings.sum(corners => ring_turns(corners, x, y))
}

// The turns of the sides that end at the first `count` corners.
spec fn turns_before(corners: [Point], count: Int, x: Int, y: Int) -> Int {
  decreases max(count, 0)
  claim result == range_list(0, count).sum(index => turn_at(corners, index, x, y))

  if count <= 0 {
    0
  } else {
    turns_before(corners, count - 1, x, y) + turn_at(corners, count - 1, x, y)
  }
}

proof fn no_turns_outside(rings: [List<Point>], extent: Extent, x: Int, y: Int) {
  require every corners in rings { extent.has_all(corners) }
  claim extent.has_pixel(x, y) or total_turns(rings, x, y) == 0

  if extent.has_pixel(x, y) { return }
  prove every corners in rings { ring_turns(corners, x, y) == 0 } by {
    if corners.size > 0 { turns_cancel(corners, corners.size, extent, x, y) }
  }
}

// Every side passes to the left of a pixel that's to the right of the ring, so only where they
// start and end matters. None passes to the left of any other pixel outside it.
proof fn turns_cancel(corners: [Point], count: Int, extent: Extent, x: Int, y: Int) {
  require 0 < count <= corners.size and extent.has_all(corners) and not extent.has_pixel(x, y)
  claim turns_before(corners, count, x, y)
    == if probe_x(x) >= extent.right {
      Int(in_grains(probe_y(y)) < grains(corners[count - 1].y))
        - Int(in_grains(probe_y(y)) < grains(corners[corners.size - 1].y))
    } else {
      0
    }

  if count > 1 { turns_cancel(corners, count - 1, extent, x, y) }
  (from, to) = (corners[if count == 1 { corners.size - 1 } else { count - 2 }], corners[count - 1])
  beside_a_side(
    grains(from.x),
    grains(from.y),
    grains(to.x),
    grains(to.y),
    in_grains(probe_x(x)),
    in_grains(probe_y(y)),
  )
}

proof fn beside_a_side(x0: Int, y0: Int, x1: Int, y1: Int, x: Int, y: Int) {
  claim if x < min(x0, x1) or (y < y0) == (y < y1) { side_turn(x0, y0, x1, y1, x, y) == 0 }
  claim if x >= max(x0, x1) { side_turn(x0, y0, x1, y1, x, y) == Int(y < y1) - Int(y < y0) }
}

proof fn within_radius(disc: Disc, x: Int, y: Int) {
  spec radius = disc.radius.units
  claim if disc.covers(x, y) {
    -radius <= probe_x(x) - disc.center.x.units < radius
      and -radius <= probe_y(y) - disc.center.y.units < radius
  }

  within_square(
    in_grains(probe_x(x)) - disc.center.x.value(),
    in_grains(probe_y(y)) - disc.center.y.value(),
    disc.radius.value(),
  )
}

proof fn within_square(across: Int, down: Int, radius: Int) {
  require radius >= 0
  claim if is_in_circle(across, down, radius) {
    -radius <= across < radius and -radius < down < radius
  }
}
