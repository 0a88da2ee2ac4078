// A user's program that makes each call that needs no groups, and rests its own claims on the
// package's. An importer only proves the claims that it relies on, so a new call belongs here or in
// group_calls.stet.

must terminate

import deckpick { Enclosed, Hit, Item, ObjectId, PickBuffer, Pixels, Shape, Span }

// Painting is generic, so an importer proves it again for its own type of pixel.
data Color { red: u8, green: u8, blue: u8 }

fn draw(width: Pixels, height: Pixels, items: [Item]) -> PickBuffer {
  require items.size <= u32.max_value()
  claim never panics
  claim terminates
  claim if succeeds { result.width == width and result.height == height }
  claim if items.is_empty() { succeeds and result.object_at(0, 0) is none }

  PickBuffer(width, height, items)
}

fn count(buffer: PickBuffer, id: ObjectId) -> Int {
  claim never panics
  claim terminates
  claim if buffer.height == 0 { result == 0 }

  buffer.visible_pixels(id)
}

fn tap(buffer: PickBuffer, x: Int, y: Int, favorites: [ObjectId]) -> Hit? {
  claim never panics
  claim terminates
  claim if result is some(hit) { buffer.object_at(hit.x, hit.y) == hit.id }

  buffer.pick(x, y, reach: 8, favorites: favorites)
}

fn drag(buffer: PickBuffer, lasso: Shape) -> List<Enclosed> {
  claim never panics
  claim terminates
  claim if succeeds {
    every i in 1..result.size { result[i - 1].id < result[i].id }
  }

  buffer.enclosed_by(lasso)
}

fn trace_around(buffer: PickBuffer, selection: [ObjectId]) -> List<Span> {
  claim never panics
  claim terminates
  claim every span in result { span.y < buffer.height and span.right <= buffer.width }

  buffer.outline(selection)
}

fn highlight(buffer: PickBuffer, edit image: [Color], selection: [ObjectId]) {
  require image.size == buffer.width * buffer.height
  claim never panics
  claim terminates
  claim image.size == old image.size

  buffer.paint_outline(edit image, selection, Color { red: 255, green: 136, blue: 0 })
}

fn main() {
  buffer = draw(10, 10, [
    Item { id: 1, shape: :rect(1, 1, 3, 2) },
    Item { id: 2, shape: :rect(7, 1, 2, 2) },
  ])

  Console.print("1 has {count(buffer, 1)} pixels")
  if tap(buffer, 6, 2, [1]) is some(hit) { Console.print("{hit.id} at {hit.x},{hit.y}") }
  for found in drag(buffer, :rect(0, 0, 3, 10)) {
    Console.print("{found.id} has {found.pixels_inside} inside, whole: {found.is_whole()}")
  }

  var image = List.filled(100, Color { red: 0, green: 0, blue: 0 })
  highlight(buffer, edit image, [1])
  painted = image.count(color => color.red == 255)
  Console.print("{trace_around(buffer, [1]).size} spans, {painted} pixels painted")
}
