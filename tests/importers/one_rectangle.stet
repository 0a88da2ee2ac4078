// A user's smallest program, which only draws and counts.
import deckpick { Item, PickBuffer }

fn main() {
  buffer = PickBuffer(10, 10, [Item { id: 1, shape: :rect(1, 1, 3, 2) }])
  Console.print("{buffer.visible_pixels(1)}")
}
