// What edges and crossings mean, and the arithmetic that scanning relies on.
part of shapes

spec fn center(pixel: Int) -> Int { pixel * 256 + 128 }

spec fn Disc.covers(self, x: Int, y: Int) -> Bool {
  (center(x) - @x) * (center(x) - @x) + (center(y) - @y) * (center(y) - @y) < @radius * @radius
}

// The edge's line passes through the pixel's center, or to the left of it.
spec fn Edge.is_left_of(self, x: Int, y: Int) -> Bool {
  opaque

  (center(y) - @y) * @run <= (center(x) - @x) * @drop
}

spec fn Edge.winding_in(self, y: Int) -> Int {
  if @top <= y < @bottom { @winding } else { 0 }
}

spec fn Edge.winding_at(self, x: Int, y: Int) -> Int {
  if @is_left_of(x, y) { @winding_in(y) } else { 0 }
}

spec fn winding_at(edges: [Edge], x: Int, y: Int) -> Int {
  edges.sum(edge => edge.winding_at(x, y))
}

spec fn net_winding(edges: [Edge], y: Int) -> Int { edges.sum(edge => edge.winding_in(y)) }

// This is 1 for a move down across the center of one of the clip's rows, and -1 for a move up.
spec fn direction(from: Int, to: Int, y: Int, clip: Bounds) -> Int {
  if clip.top <= y < clip.bottom { Int(center(y) < to) - Int(center(y) < from) } else { 0 }
}

// None is level, and as many cross each row going up as going down.
spec fn are_closed(edges: [Edge]) -> Bool {
  (every edge in edges { edge.drop > 0 })
    and (every y in 0..max_coordinate { net_winding(edges, y) == 0 })
}

spec fn winding_from(crossings: [Crossing], x: Int) -> Int {
  crossings.sum(each => if each.x <= x { each.winding } else { 0 })
}

spec fn go_rightward(crossings: [Crossing]) -> Bool {
  every j in 0..crossings.size {
    every i in 0..j { crossings[i].x <= crossings[j].x }
  }
}

// The crossings give each of the pixels left..right of row y the winding that the edges do.
spec fn are_crossings(crossings: [Crossing], edges: [Edge], y: Int, left: Int, right: Int) -> Bool {
  opaque

  (every each in crossings { left <= each.x <= right })
    and crossings.sum(each => each.winding) == net_winding(edges, y)
    and (every x in left..right { winding_from(crossings, x) == winding_at(edges, x, y) })
}

proof fn one_more_edge(
  crossings: [Crossing],
  edges: [Edge],
  edge: Edge,
  y: Pixels,
  window: Bounds,
) {
  require edge.drop > 0 and window.left < window.right
  require are_crossings(crossings, edges, y, window.left, window.right)
  claim if edge.top <= y < edge.bottom {
    are_crossings(
      crossings + [edge.crossing(y, window)],
      edges + [edge],
      y,
      window.left,
      window.right,
    )
  } else {
    are_crossings(crossings, edges + [edge], y, window.left, window.right)
  }
}

proof fn order_is_ignored(
  after: [Crossing],
  before: [Crossing],
  edges: [Edge],
  y: Int,
  left: Int,
  right: Int,
) {
  require is_permutation(after, before) and are_crossings(before, edges, y, left, right)
  claim are_crossings(after, edges, y, left, right)
}

proof fn winding_between(crossings: [Crossing], passed: Int, x: Int) {
  require 0 <= passed <= crossings.size
  require every i, each in crossings { (each.x <= x) == (i < passed) }
  claim winding_from(crossings, x) == crossings[..passed].sum(each => each.winding)
}

proof fn rounds_up(amount: Int, divisor: Int, quotient: Int, other: Int) {
  require divisor > 0 and (quotient - 1) * divisor < amount <= quotient * divisor
  claim (quotient <= other) == (amount <= other * divisor)
}

proof fn within_root(room: Int, root: Int, distance: Int) {
  require root >= 0 and root * root < room <= (root + 1) * (root + 1)
  claim (distance * distance < room) == (-root <= distance <= root)
}
