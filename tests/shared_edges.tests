// Cabins whose side lies along their cover's, at slopes that take it within a hair of the point
// that's tested in some pixel.
import deckpick { Group, Hit, Item, PickBuffer, Point, Role }

import ./plans { rect }

fn polygon(id: Int, corners: [(F64, F64)], role: Role = :selectable) -> Item {
  Item { id, shape: :polygon(corners.map(((x, y)) => Point { x, y })), role }
}

// The cover's top side drops 1 pixel in 4,000.
fn under_long_cover(items: [Item]) -> PickBuffer {
  cover = polygon(9, [(0.5, 10), (4000.5, 11), (4000.5, 30), (0.5, 30)], :solid)
  PickBuffer(3840, 2160, items + [cover])
}

fn flush_cabin() -> Item {
  polygon(1, [(1963.5, 10.49075), (2003.5, 10.50075), (2003.5, 25), (1963.5, 25)])
}

test "a cabin doesn't show along a nearly level side of its cover" {
  buffer = under_long_cover([flush_cabin()])
  expect buffer.visible_pixels(1) == 0 and buffer.pick(2000, 18, 8) is none
}

test "nor is it found through its group, by a loop or by an outline" {
  buffer = under_long_cover([flush_cabin()]).with_groups([Group { id: 101, kind: 1, members: [1] }])
  expect buffer.visible_pixels(101) == 0 and buffer.pick_by_kind(2000, 18, 8, 1) is none
  expect buffer.enclosed_by(:rect(1900, 0, 200, 40)).is_empty()
  expect buffer.enclosed_by_kind(:rect(1900, 0, 200, 40), 1).is_empty()
  expect buffer.outline([1]).is_empty()
}

test "a cabin doesn't show where two covers meet" {
  buffer = under_long_cover([
    rect(1, 1990, 5, 12, 10),
    polygon(8, [(1963.5, 0), (2003.5, 0), (2003.5, 10.50075), (1963.5, 10.49075)], :solid),
  ])

  expect buffer.visible_pixels(1) == 0 and buffer.pick(2000, 18, 8) is none
}

test "a cabin doesn't show along an ordinary slope" {
  buffer = PickBuffer(60, 60, [
    polygon(1, [(20, 19.4499984779), (41, 21.5499984779), (41, 35), (20, 35)]),
    polygon(9, [(0, 17.4499984779), (60, 23.4499984779), (60, 50), (0, 50)], :solid),
  ])

  expect buffer.visible_pixels(1) == 0 and buffer.pick(30, 25, 20) is none
}

// Here the view's own rounding leaves slivers, which are far too thin to reach a probe.
test "cabins all along a nearly level side stay covered in ordinary views" {
  length = each(4000.0, 4100.0, 4200.0)
  pan = each(0.0, 0.5)
  for percent in 50..=150 {
    zoom = F64(percent) / 100.0
    cabins = List.filled_by(100, i => strip(1, F64(40 * i), F64(40 * i + 40), length, zoom, pan))
    buffer = PickBuffer(3840, 50, cabins + [strip(9, 0, length, length, zoom, pan)])
    expect buffer.visible_pixels(1) == 0 and buffer.visible_pixels(9) > 0
  }
}

// Its top side is on a line that drops 1 pixel in `length`.
fn strip(id: Int, left: F64, right: F64, length: F64, zoom: F64, pan: F64) -> Item {
  corners = [
    (left, 10.0 + left / length),
    (right, 10.0 + right / length),
    (right, 30.0),
    (left, 30.0),
  ]
  polygon(id, corners.map(((x, y)) => (x * zoom + pan, y * zoom + pan)))
}

test "a cabin that sticks out by one pixel can be picked" {
  buffer = under_long_cover([rect(1, 1960, 9, 1, 16)])
  expect buffer.visible_pixels(1) == 1 and buffer.pick(1960, 12, 8) == Hit { id: 1, x: 1960, y: 9 }
}

test "a center on a left or top edge is inside, and one on a right or bottom edge isn't" {
  circle = Item { id: 2, shape: :circle(20.5, 10.5, 5) }
  buffer = PickBuffer(30, 20, [rect(1, 2.5, 2.5, 3, 2), circle])
  expect buffer.visible_pixels(1) == 6 and buffer.visible_pixels(2) == 75
  for (x, y, id) in [(2, 2, 1), (15, 10, 2), (20, 5, 2)] { expect buffer.pick(x, y, 0)?.id == id }
  for (x, y) in [(5, 2), (25, 10), (20, 15)] { expect buffer.pick(x, y, 0) is none }
}
