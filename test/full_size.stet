// Checks a whole ship and the largest buffers against answers that were worked out by hand.
import deckpick { Enclosed, Group, Hit, Item, ObjectId, PickBuffer, Point }

import ../bench/ship
import ../tests/polygons { polygon }

fn main() {
  check_ship()
  check_grouped_ship()
  check_favorites()
  check_deep_groups()
  check_many_objects()
  check_close_calls()
  check_inset_rect(4_000_000, 3)
  check_inset_rect(3, 4_000_000)
  check_inset_rect(70_000, 70_000)  // This one's count doesn't fit in 32 bits.
}

fn check(is_right: Bool, what: Str) {
  if not is_right { panic("wrong answer for {what}") }
}

fn check_ship() {
  buffer = PickBuffer(ship.width, ship.height, ship.items())
  (wall, door, icon) = (22, 28, 52)
  for cabin in 0..ship.cabin_count {
    check(buffer.visible_pixels(cabin) == 34 * 22 - wall - door - icon, "a cabin's pixels")
    check(buffer.visible_pixels(ship.door_id(cabin)) == door, "a door's pixels")
    check(buffer.visible_pixels(ship.icon_id(cabin)) == icon, "an icon's pixels")

    (x, y) = ship.corner_of(cabin)
    check(buffer.pick(x + 22, y + 7, 24)?.id == cabin, "a tap on a label, beside an icon")
    check(buffer.pick(x + 23, y + 7, 24)?.id == ship.icon_id(cabin), "a tap on an icon")
    check(buffer.pick(x, y + 9, 24) == Hit { id: cabin, x: x + 1, y: y + 9 }, "a tap on a wall")
  }

  found = buffer.enclosed_by(:polygon(List.filled_by(100_000, step => {
    angle = F64(step) / 1000.0
    Point { x: 1920.0 + 2200.0 * angle.cos(), y: 1080.0 + 2200.0 * angle.sin() }
  })))

  check(found.count(each => each.is_whole()) == 3 * ship.cabin_count, "a loop of 16 laps")

  // A wall hides the cabin's first column, which leaves 33 by 22 pixels with its door and icon.
  last = ship.cabin_count - 1
  var image = List.filled(ship.width * ship.height, u32(0))
  buffer.paint_outline(edit image, [last, ship.door_id(last), ship.icon_id(last)], 7, thickness: 2)
  (left, top) = ship.corner_of(last)
  check(image[(top - 2) * ship.width + left - 1] == 7, "an outline's corner")
  check(image.count(color => color != 0) == 37 * 26 - 33 * 22, "a painted outline")
}

fn check_grouped_ship() {
  buffer = PickBuffer(ship.width, ship.height, ship.items()).with_groups(ship.groups())
  screen = deckpick.Shape.rect(0, 0, F64(ship.width), F64(ship.height))
  found = buffer.enclosed_by_kind(screen, ship.cabin_kind)
  check(found.size == ship.cabin_count, "a loop around every cabin")
  for cabin, each in found {
    (id, area) = (ship.group_id(cabin), 33 * 22)
    check(each == Enclosed { id, pixels_inside: area, visible_pixels: area }, "a cabin's counts")
    check(buffer.visible_pixels(ship.suite_id(cabin)) == 2 * area, "a suite's pixels")

    (x, y) = ship.corner_of(cabin)
    suite = buffer.pick_by_kind(x + 23, y + 7, 24, ship.suite_kind)
    check(suite?.id == ship.suite_id(cabin), "a tap on a suite's icon")
    outline = buffer.outline([id], 2).sum(span => span.right - span.left)
    check(outline == 37 * 26 - area, "a cabin's outline")
  }
}

fn check_favorites() {
  buffer = PickBuffer(ship.width, ship.height, ship.items()).with_groups(ship.groups())
  cabins = List.filled_by(ship.cabin_count, cabin => cabin)
  halves = [0, 1].map(parity => cabins.filter(cabin => cabin % 2 == parity).map(ship.group_id))

  // An odd cabin's wall is a pixel from its own floor, and from that of the even one to its left.
  start = Clock.monotonic()
  for odd in 1..ship.cabin_count by 16 {
    (x, y) = ship.corner_of(odd)
    for (cabin, column) in [(odd - 1, x - 1), (odd, x + 1)] {
      hit = buffer.pick_by_kind(x, y + 9, 24, ship.cabin_kind, halves[cabin % 2])
      check(hit == Hit { id: ship.group_id(cabin), x: column, y: y + 9 }, "a tap between cabins")
    }
  }

  check(Clock.monotonic() - start < 5s, "1,000 taps with favorites, which were far too slow")

  (left, top) = ship.corner_of(49)
  aft = cabins.filter(ship.is_aft).map(ship.group_id)
  far = buffer.pick(4_000_000, top + 9, 4_000_000, aft)
  check(far == Hit { id: 49, x: left + 33, y: top + 9 }, "a favorite behind 50 other cabins")
}

// Group 1,000,000 + i has object i and the next group, so the last object is 100,000 deep.
fn chain(kind_of: fn(Int) -> Int) -> List<Group> {
  List.filled_by(100_000, i => {
    members: List<ObjectId> = if i < 99_999 { [i, 1_000_001 + i] } else { [i] }
    Group { id: 1_000_000 + i, kind: kind_of(i), members }
  })
}

// Anything here that took time for the objects times their depth would take 5 billion steps.
fn check_deep_groups() {
  drawn = PickBuffer(1000, 100, List.filled_by(100_000, id => {
    Item { id, shape: :rect(F64(id % 1000), F64(id / 1000), 1, 1) }
  }))

  everything = deckpick.Shape.rect(0, 0, 1000, 100)
  whole = Enclosed { id: 1_000_000, pixels_inside: 100_000, visible_pixels: 100_000 }
  for groups in [chain(_ => 1), chain(_ => 1).reversed(), chain(i => i + 1)] {
    start = Clock.monotonic()
    buffer = (copy drawn).with_groups(groups)
    check(buffer.enclosed_by_kind(everything, 1) == [whole], "a loop around deep groups")
    check(buffer.visible_pixels(1_050_000) == 50_000, "a deep group's pixels")
    check(buffer.pick_by_kind(999, 99, 0, 1)?.id == 1_000_000, "a tap on the deepest object")
    check(buffer.enclosed_by_kind(everything, 0).size == 100_000, "a kind that no group has")

    lower_half = groups.map(group => group.id).filter(id => id >= 1_050_000)
    check(
      buffer.outline(lower_half) == [deckpick.Span { y: 49, left: 0, right: 1000 }],
      "an outline of groups that are in each other",
    )
    check(
      buffer.pick(7, -1, 51, favorites: lower_half) == Hit { id: 50_007, x: 7, y: 50 },
      "favorites that are in each other",
    )
    check(Clock.monotonic() - start < 5s, "deep groups, which were far too slow")
  }

  var cycle = chain(_ => 1)
  cycle[99_999].members.push(1_000_000)
  _ = drawn.with_groups(cycle) catch error {
    return check(error is :inside_itself(_), "a long cycle")
  }

  panic("a long cycle wasn't refused")
}

// Draws more objects than 16 bits can number, each on a pixel of its own, with a gap to its right.
fn check_many_objects() {
  (columns, rows) = (70_000, 4)
  buffer = PickBuffer(3 * columns, rows, List.filled_by(columns * rows, id => {
    Item { id, shape: :rect(F64(id % columns * 3), F64(id / columns), 1, 1) }
  }))

  found = buffer.enclosed_by(:rect(0, 0, F64(3 * columns), F64(rows)))
  check(found.size == columns * rows, "a loop around many objects")
  for id, each in found {
    (x, y) = (id % columns * 3, id / columns)
    check(each == Enclosed { id, pixels_inside: 1, visible_pixels: 1 }, "one of many counts")
    check(buffer.object_at(x, y) == id, "one of many pixels")
    check(buffer.pick(x + 1, y, 1) == Hit { id, x, y }, "a tap beside one of many objects")
  }
}

// Rounded coordinates can't say which side of these edges a probe is on.
fn check_close_calls() {
  (x, y) = (0.5 + F64(2).powi(-16), 0.5 + F64(2).powi(-28))
  (above, below) = (y.nextafter(0), y.nextafter(1))
  wedge = polygon([(-2e6, above), (4e6, below), (4e6, 1), (-2e6, 1)])
  widest = PickBuffer(4_000_000, 1, [Item { id: 1, shape: wedge }])
  check(widest.visible_pixels(1) == 1_000_000, "a long side that's all but level")

  column = polygon([(x, 0), (x + 1.0, 0), (x + 1.0, 4e6), (x, 4e6)])
  tall = PickBuffer(2, 400_000, [Item { id: 1, shape: column }])
  check(tall.visible_pixels(1) == 400_000 and tall.object_at(0, 399_999) == 1, "sides on probes")
}

// Draws one rectangle that leaves a margin of a pixel all around.
fn check_inset_rect(width: deckpick.Pixels, height: deckpick.Pixels) {
  item = Item { id: 1, shape: :rect(1, 1, F64(width - 2), F64(height - 2)) }
  buffer = PickBuffer(width, height, [item])
  area = (width - 2) * (height - 2)
  check(buffer.visible_pixels(1) == area, "a large count")
  check(buffer.enclosed_by(item.shape)[0].pixels_inside == area, "a large loop")
  check(buffer.pick(width, height, 3) == Hit { id: 1, x: width - 2, y: height - 2 }, "a far tap")

  unfavored = buffer.pick(0, 0, 4_000_000, favorites: [2])
  check(unfavored == Hit { id: 1, x: 1, y: 1 }, "a search of every row for an absent favorite")

  margin = buffer.outline([1]).sum(span => span.right - span.left)
  check(margin == width * height - area, "a large outline")
}
