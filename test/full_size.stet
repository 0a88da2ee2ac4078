// Checks a whole ship and the largest buffers against answers that were worked out by hand.
import deckpick { Enclosed, Hit, Item, PickBuffer, Point }

import ../bench/ship

fn main() {
  check_ship()
  check_many_objects()
  check_inset_rect(4_000_000, 3)
  check_inset_rect(3, 4_000_000)
  check_inset_rect(70_000, 70_000)  // This one's count doesn't fit in 32 bits.
}

fn check(is_right: Bool, what: Str) {
  if not is_right { panic("wrong answer for {what}") }
}

fn check_ship() {
  buffer = PickBuffer(ship.width, ship.height, ship.items())
  (wall, door, icon) = (22, 28, 52)
  for cabin in 0..ship.cabin_count {
    check(buffer.visible_pixels(cabin) == 34 * 22 - wall - door - icon, "a cabin's pixels")
    check(buffer.visible_pixels(ship.door_id(cabin)) == door, "a door's pixels")
    check(buffer.visible_pixels(ship.icon_id(cabin)) == icon, "an icon's pixels")

    (x, y) = ship.corner_of(cabin)
    check(buffer.pick(x + 22, y + 7, 24)?.id == cabin, "a tap on a label, beside an icon")
    check(buffer.pick(x + 23, y + 7, 24)?.id == ship.icon_id(cabin), "a tap on an icon")
    check(buffer.pick(x, y + 9, 24) == Hit { id: cabin, x: x + 1, y: y + 9 }, "a tap on a wall")
  }

  found = buffer.enclosed_by(:polygon(List.filled_by(100_000, step => {
    angle = F64(step) / 1000.0
    Point { x: 1920.0 + 2200.0 * angle.cos(), y: 1080.0 + 2200.0 * angle.sin() }
  })))

  check(found.count(each => each.is_whole()) == 3 * ship.cabin_count, "a loop of 16 laps")

  // A wall hides the cabin's first column, which leaves 33 by 22 pixels with its door and icon.
  last = ship.cabin_count - 1
  var image = List.filled(ship.width * ship.height, u32(0))
  buffer.paint_outline(edit image, [last, ship.door_id(last), ship.icon_id(last)], 7, thickness: 2)
  (left, top) = ship.corner_of(last)
  check(image[(top - 2) * ship.width + left - 1] == 7, "an outline's corner")
  check(image.count(color => color != 0) == 37 * 26 - 33 * 22, "a painted outline")
}

// Draws more objects than 16 bits can number, each on a pixel of its own, with a gap to its right.
fn check_many_objects() {
  (columns, rows) = (70_000, 4)
  buffer = PickBuffer(3 * columns, rows, List.filled_by(columns * rows, id => {
    Item { id, shape: :rect(F64(id % columns * 3), F64(id / columns), 1, 1) }
  }))

  found = buffer.enclosed_by(:rect(0, 0, F64(3 * columns), F64(rows)))
  check(found.size == columns * rows, "a loop around many objects")
  for id, each in found {
    (x, y) = (id % columns * 3, id / columns)
    check(each == Enclosed { id, pixels_inside: 1, visible_pixels: 1 }, "one of many counts")
    check(buffer.object_at(x, y) == id, "one of many pixels")
    check(buffer.pick(x + 1, y, 1) == Hit { id, x, y }, "a tap beside one of many objects")
  }
}

// Draws one rectangle that leaves a margin of a pixel all around.
fn check_inset_rect(width: deckpick.Pixels, height: deckpick.Pixels) {
  item = Item { id: 1, shape: :rect(1, 1, F64(width - 2), F64(height - 2)) }
  buffer = PickBuffer(width, height, [item])
  area = (width - 2) * (height - 2)
  check(buffer.visible_pixels(1) == area, "a large count")
  check(buffer.enclosed_by(item.shape)[0].pixels_inside == area, "a large loop")
  check(buffer.pick(width, height, 3) == Hit { id: 1, x: width - 2, y: height - 2 }, "a far tap")

  margin = buffer.outline([1]).sum(span => span.right - span.left)
  check(margin == width * height - area, "a large outline")
}
