// Objects that are only just covered, because they reach right up to the edge of their cover.
//
// The claims and the plain picture say what's covered one point at a time. These tests' answers
// don't depend on any such rule, since their shapes are known to be covered from how they were
// built.
import deckpick { Group, Hit, Item, PickBuffer, Point, Shape }
import math { tau }
import random { Rng }

import ./plans { rect }
import ./polygons { polygon }

fn zoomed(corners: [(F64, F64)], zoom: F64, pan: F64 = 0) -> Shape {
  polygon(corners.map(((x, y)) => (x * zoom + pan, y * zoom + pan)))
}

test "cabins along a slanted hull can't be picked through their cover, at any zoom" {
  for percent in 50..=150 {
    zoom = F64(percent) / 100.0
    buffer = PickBuffer(90, 60, [
      Item { id: 1, shape: zoomed([(0, 0), (30, 10), (30, 30), (0, 20)], zoom) },
      Item { id: 2, shape: zoomed([(30, 10), (60, 20), (60, 40), (30, 30)], zoom) },
      Item { id: 9, shape: zoomed([(0, 0), (60, 20), (60, 40), (0, 20)], zoom), role: :solid },
    ])

    expect buffer.pick(15, 10, 24) is none and buffer.enclosed_by(:rect(0, 0, 90, 60)).is_empty()
  }
}

test "an icon whose corners touch a pillar's rim can't be picked through the pillar" {
  diamond = polygon([(5.5, 10.5), (10.5, 5.5), (15.5, 10.5), (10.5, 15.5)])
  buffer = PickBuffer(20, 20, [
    Item { id: 1, shape: each(diamond, Shape.rect(7.5, 6.5, 6, 8)) },
    Item { id: 9, shape: :circle(10.5, 10.5, 5), role: :solid },
  ])

  expect buffer.pick(10, 10, 8) is none and buffer.visible_pixels(1) == 0
}

// The cover's top side drops 1 pixel in 4,000, which takes it within a hair of some pixel's probe.
fn under_long_cover(items: [Item]) -> PickBuffer {
  cover = Item {
    id: 9,
    shape: polygon([(0.5, 10), (4000.5, 11), (4000.5, 30), (0.5, 30)]),
    role: :solid,
  }

  PickBuffer(3840, 2160, items + [cover])
}

fn flush_cabin() -> Item {
  Item {
    id: 1,
    shape: polygon([(1963.5, 10.49075), (2003.5, 10.50075), (2003.5, 25), (1963.5, 25)]),
  }
}

test "a cabin doesn't show along a nearly level side of its cover" {
  buffer = under_long_cover([flush_cabin()])
  expect buffer.visible_pixels(1) == 0 and buffer.pick(2000, 18, 8) is none
}

test "nor is it found through its group, by a loop or by an outline" {
  buffer = under_long_cover([flush_cabin()]).with_groups([Group { id: 101, kind: 1, members: [1] }])
  expect buffer.visible_pixels(101) == 0 and buffer.pick_by_kind(2000, 18, 8, 1) is none
  expect buffer.enclosed_by(:rect(1900, 0, 200, 40)).is_empty()
  expect buffer.enclosed_by_kind(:rect(1900, 0, 200, 40), 1).is_empty()
  expect buffer.outline([1]).is_empty()
}

test "a cabin doesn't show where two covers meet" {
  buffer = under_long_cover([
    rect(1, 1990, 5, 12, 10),
    Item {
      id: 8,
      shape: polygon([(1963.5, 0), (2003.5, 0), (2003.5, 10.50075), (1963.5, 10.49075)]),
      role: :solid,
    },
  ])

  expect buffer.visible_pixels(1) == 0 and buffer.pick(2000, 18, 8) is none
}

test "a cabin doesn't show along an ordinary slope" {
  buffer = PickBuffer(60, 60, [
    Item { id: 1, shape: polygon([(20, 19.4499984779), (41, 21.5499984779), (41, 35), (20, 35)]) },
    Item {
      id: 9,
      shape: polygon([(0, 17.4499984779), (60, 23.4499984779), (60, 50), (0, 50)]),
      role: :solid,
    },
  ])

  expect buffer.visible_pixels(1) == 0 and buffer.pick(30, 25, 20) is none
}

// Here the view's own rounding leaves slivers, which are far too thin to reach a probe.
test "cabins all along a nearly level side stay covered in ordinary views" {
  length = each(4000.0, 4100.0, 4200.0)
  pan = each(0.0, 0.5)
  for percent in 50..=150 {
    zoom = F64(percent) / 100.0
    cabins = List.filled_by(100, i => strip(1, F64(40 * i), F64(40 * i + 40), length, zoom, pan))
    buffer = PickBuffer(3840, 50, cabins + [strip(9, 0, length, length, zoom, pan)])
    expect buffer.visible_pixels(1) == 0 and buffer.visible_pixels(9) > 0
  }
}

// Its top side is on a line that drops 1 pixel in `length`.
fn strip(id: Int, left: F64, right: F64, length: F64, zoom: F64, pan: F64) -> Item {
  corners = [
    (left, 10.0 + left / length),
    (right, 10.0 + right / length),
    (right, 30.0),
    (left, 30.0),
  ]
  Item { id, shape: zoomed(corners, zoom, pan) }
}

test "a cabin that sticks out by one pixel can be picked" {
  buffer = under_long_cover([rect(1, 1960, 9, 1, 16)])
  expect buffer.visible_pixels(1) == 1 and buffer.pick(1960, 12, 8) == Hit { id: 1, x: 1960, y: 9 }
}

test "what a plan covers stays covered, at any pan, zoom or angle" (seed: u32) {
  var rng = random.new(seed)
  for _ in 0..20 {
    view = random_view(edit rng)
    for (hidden, cover) in snug_fits(edit rng) + [far_corridor(edit rng)] {
      buffer = view.draw(hidden, cover)
      expect buffer.visible_pixels(1) == 0 and buffer.visible_pixels(2) > 0
    }
  }
}

test "what a plan covers stays covered, however near its edges come to a probe" (seed: u32) {
  var rng = random.new(seed)
  for _ in 0..20 {
    for (hidden, cover) in snug_fits(edit rng) {
      on_edges = (hidden + cover).flat_map(points_on_edge)
      buffer = aimed_view(edit rng, on_edges[rng.below(on_edges.size)]).draw(hidden, cover)
      expect buffer.visible_pixels(1) == 0 and buffer.visible_pixels(2) > 0
    }
  }
}

// Each pair has some shapes, and then others that completely cover them.
fn snug_fits(edit rng: Rng) -> List<(List<Shape>, List<Shape>)> {
  // A cabin has sides of three steps each, and its pieces meet partway along them.
  across = (rng.between(3, 12), rng.between(-4, 4))
  down = (rng.between(-2, 2), rng.between(5, 60))
  cabin = on_grid([(0, 0), (3, 0), (3, 3), (0, 3)], across, down)
  pieces: List<Shape> = [
    on_grid([(0, 0), (1, 0), (2, 3), (0, 3)], across, down),
    on_grid([(1, 0), (3, 0), (3, 1)], across, down),
    on_grid([(1, 0), (3, 1), (3, 3), (2, 3)], across, down),
  ]

  (x, y) = (F64(rng.between(-9, 9)), F64(rng.between(-9, 9)))
  unit = F64(rng.between(1, 6))
  circle = Shape.circle(x, y, 5 * unit)
  inscribed = rng.sample(on_rim, 4).map(((dx, dy)) => Point { x: x + dx * unit, y: y + dy * unit })
  (dx, dy) = on_rim[rng.below(on_rim.size)]
  square = Shape.rect(x - 5 * unit, y - 5 * unit, 10 * unit, 10 * unit)
  halves: List<Shape> = [
    :rect(x + 5 * unit, y, -10 * unit, 5 * unit),
    :rect(x - 5 * unit, y - 5 * unit, 10 * unit, 5 * unit),
  ]

  [
    (pieces, [cabin]),
    ([cabin], pieces),
    (halves, [square]),
    ([square], halves),
    ([circle], [square]),
    ([:polygon(inscribed)], [circle]),
    ([:rect(x - 3 * unit, y - 4 * unit, 6 * unit, 8 * unit)], [circle]),
    ([circle], [:circle(x + dx, y + dy, 5 * unit + 5)]),
  ]
}

// A corridor and its cover. It starts so far off the screen that its floats have few digits to
// spare.
fn far_corridor(edit rng: Rng) -> (List<Shape>, List<Shape>) {
  (x, y, unit) = (F64(rng.between(-9, 9)), F64(rng.between(-9, 9)), F64(rng.between(1, 6)))
  far = F64(rng.between(1_000_000, 1_400_000))  // It stays in range in any view.
  (
    [:rect(x - far, y - far, far + unit, far + unit)],
    [:rect(x - 200, y - 200, 200 + unit, 200 + unit)],
  )
}

// For the shapes of a snug fit, these are all multiples of 1/8.
fn points_on_edge(shape: Shape) -> List<Point> {
  match shape {
    :rect(x, y, width, height) => points_on_ring([
      Point { x, y },
      Point { x: x + width, y },
      Point { x: x + width, y: y + height },
      Point { x, y: y + height },
    ])
    :circle(x, y, radius) =>
      on_rim.map(((dx, dy)) => Point { x: x + dx * radius / 5.0, y: y + dy * radius / 5.0 })
    :polygon(corners) => points_on_ring(corners)
    :path(rings) => rings.flat_map(ring => points_on_ring(ring))
  }
}

fn points_on_ring(corners: [Point]) -> List<Point> {
  List.filled_by(8 * corners.size, step => {
    (from, to) = (corners[step / 8], corners[(step / 8 + 1) % corners.size])
    along = F64(step % 8) / 8.0
    Point { x: from.x + (to.x - from.x) * along, y: from.y + (to.y - from.y) * along }
  })
}

// These are exactly 5 from the origin.
const on_rim: List<(F64, F64)> = [
  (5, 0),
  (4, 3),
  (3, 4),
  (0, 5),
  (-3, 4),
  (-4, 3),
  (-5, 0),
  (-4, -3),
  (-3, -4),
  (0, -5),
  (3, -4),
  (4, -3),
]

fn on_grid(steps: [(Int, Int)], across: (Int, Int), down: (Int, Int)) -> Shape {
  :polygon(steps.map(((i, j)) => Point {
    x: F64(i * across.0 + j * down.0),
    y: F64(i * across.1 + j * down.1),
  }))
}

const screen_size = 200

// How a caller puts its plan on the screen.
type View { angle: F64, zoom: F64, pan: Point }

// Most of these have round numbers, so that edges often pass right through the centers of pixels.
fn random_view(edit rng: Rng) -> View {
  steps = [1, 2, 10, 100, 1_000_003][rng.below(5)]
  View {
    angle: if rng.chance(0.5) { 0 } else { tau * F64(rng.below(4 * steps)) / F64(4 * steps) },
    zoom: fraction(edit rng, 1, 2, steps),
    pan: Point { x: fraction(edit rng, 90, 110, steps), y: fraction(edit rng, 90, 110, steps) },
  }
}

fn fraction(edit rng: Rng, low: Int, high: Int, steps: Int) -> F64 {
  F64(rng.between(low * steps, high * steps)) / F64(steps)
}

// Puts the target on the probe of a pixel in the middle of the screen, or very near it. A snug
// fit's coordinates all come out as multiples of 2^-42 below 1,024, so none of them is rounded.
fn aimed_view(edit rng: Rng, target: Point) -> View {
  zoom = fraction(edit rng, 1, 2, if rng.chance(0.2) { 1 } else { 1 << 39 })
  x = 100.5 + F64(2).powi(-16) + near_miss(edit rng)
  y = 100.5 + F64(2).powi(-28) + near_miss(edit rng)
  View { angle: 0, zoom, pan: Point { x: x - target.x * zoom, y: y - target.y * zoom } }
}

fn near_miss(edit rng: Rng) -> F64 {
  most = if rng.chance(0.5) { 0 } else { 1 << rng.below(14) }
  F64(rng.between(-most, most)).ldexp(-42)
}

fn View.draw(self, hidden: [Shape], cover: [Shape]) -> PickBuffer {
  PickBuffer(screen_size, screen_size, @items(1, hidden) + @items(2, cover))
}

fn View.items(self, id: Int, shapes: [Shape]) -> List<Item> {
  shapes.map(shape => Item { id, shape: @shape(shape) })
}

fn View.shape(self, shape: Shape) -> Shape {
  match shape {
    :rect(x, y, width, height) if @angle == 0.0 => {
      corner = @point(x, y)
      :rect(corner.x, corner.y, width * @zoom, height * @zoom)
    }
    :rect(x, y, width, height) => :polygon([
      @point(x, y),
      @point(x + width, y),
      @point(x + width, y + height),
      @point(x, y + height),
    ])
    :circle(x, y, radius) => {
      center = @point(x, y)
      :circle(center.x, center.y, radius * @zoom)
    }
    :polygon(corners) => :polygon(corners.map(corner => @point(corner.x, corner.y)))
    :path(rings) => :path(rings.map(ring => ring.map(corner => @point(corner.x, corner.y))))
  }
}

fn View.point(self, x: F64, y: F64) -> Point {
  (sin, cos) = (@angle.sin(), @angle.cos())
  Point { x: (x * cos - y * sin) * @zoom + @pan.x, y: (x * sin + y * cos) * @zoom + @pan.y }
}
