// A user's program that rests one claim of its own on a tap's.
import deckpick { Item, PickBuffer }

fn tap(buffer: PickBuffer, x: Int, y: Int) -> deckpick.Hit? {
  claim if result is some(hit) { buffer.object_at(hit.x, hit.y) == hit.id }

  buffer.pick(x, y, reach: 8)
}

fn main() {
  buffer = PickBuffer(10, 10, [Item { id: 1, shape: :rect(1, 1, 3, 2) }])
  if tap(buffer, 6, 2) is some(hit) { Console.print("{hit.id} at {hit.x},{hit.y}") }
}
