// Taps, drags and highlights on a corner of a deck that's small enough to print, with a character
// for each pixel.
import deckpick { Group, Item, ObjectId, PickBuffer, Point }

const pillar = 1
const watermark = 2
const old_locker = 100

// The items are listed from back to front, as they're drawn on the screen.
fn deck() -> List<Item> {
  [
    Item { id: old_locker, shape: :rect(4, 3, 4, 2) },
    Item { id: 101, shape: :rect(2, 2, 11, 6) },
    Item { id: 102, shape: :rect(13, 2, 11, 6) },
    Item { id: 103, shape: :rect(27, 2, 11, 6) },
    Item { id: 104, shape: :polygon(points([(38, 2), (46, 2), (58, 8), (38, 8)])) },
    Item { id: pillar, shape: :circle(24, 8, 3.4), role: :solid },
    Item { id: watermark, shape: :rect(0, 3, 60, 3), role: :see_through },
  ]
}

fn points(pairs: [(F64, F64)]) -> List<Point> { pairs.map(((x, y)) => Point { x, y }) }

fn main() {
  buffer = PickBuffer(60, 12, deck())
  for id in [old_locker, 101, 102] {
    Console.print("{id} has {buffer.visible_pixels(id)} visible pixels")
  }

  for (x, y) in [(5, 4), (26, 7), (58, 0)] {
    match buffer.pick(x, y, reach: 3) {
      some(hit) => Console.print("A tap at {x},{y} picks {hit.id} at {hit.x},{hit.y}")
      none => Console.print("A tap at {x},{y} picks nothing")
    }
  }

  var selection = List<ObjectId>()
  for cabin in buffer.enclosed_by(:polygon(points([(0, 1), (33, 0), (29, 10), (1, 11)]))) {
    Console.print(
      "The loop has {cabin.pixels_inside} of {cabin.id}'s {cabin.visible_pixels} pixels"
    )
    if cabin.is_whole() { selection.push(cabin.id) }
  }

  print_outlined(buffer, selection)
  show_groups()
}

const cabin_kind = 1
const suite_kind = 2

// Gives 103 an icon, a door and a wall, and makes a suite of it and 104.
fn show_groups() {
  (icon, door, wall) = (107, 108, 109)
  fittings: List<Item> = [
    Item { id: icon, shape: :rect(31, 4, 2, 2) },
    Item { id: door, shape: :rect(33, 7, 3, 2) },
    Item { id: wall, shape: :rect(37, 2, 1, 6), role: :solid },
  ]

  buffer = PickBuffer(60, 12, deck() + fittings).with_groups([
    Group { id: 1103, kind: cabin_kind, members: [103, icon, door, wall] },
    Group { id: 2000, kind: suite_kind, members: [1103, 104] },
  ])

  for kind in [cabin_kind, suite_kind] {
    if buffer.pick_by_kind(31, 4, 3, kind) is some(hit) {
      Console.print("By kind {kind}, a tap on the icon picks {hit.id}")
    }

    for found in buffer.enclosed_by_kind(:rect(26, 0, 15, 12), kind) {
      Console.print(
        "A loop has {found.pixels_inside} of {found.id}'s {found.visible_pixels} pixels"
      )
    }
  }

  print_outlined(buffer, [1103])
}

fn print_outlined(buffer: PickBuffer, selection: [ObjectId]) {
  var screen = visible_plan(buffer)
  buffer.paint_outline(edit screen, selection, '#')
  for row in screen.chunks(buffer.width) { Console.print(row.utf8_lossy()) }
}

// This stands in for your own renderer. A cabin shows as the last digit of its number.
fn visible_plan(buffer: PickBuffer) -> List<u8> {
  List.filled_by(buffer.width * buffer.height, index => {
    id = buffer.object_at(index % buffer.width, index / buffer.width) else return '.'
    if id == pillar { 'o' } else { "0123456789"[id % 10] }
  })
}
