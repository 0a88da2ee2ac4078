#!/bin/sh
# Someone who imports the package can release the examples that have no groups.
set -eu

importers/release.sh '6' <<'END'
import ship/deckpick { Item, PickBuffer }

fn main() {
  buffer = PickBuffer(10, 10, [Item { id: 1, shape: :rect(1, 1, 3, 2) }])
  Console.print("{buffer.visible_pixels(1)}")
}
END

importers/release.sh '1 at 3,2' <<'END'
import ship/deckpick { Item, PickBuffer }

fn tap(buffer: PickBuffer, x: Int, y: Int) -> deckpick.Hit? {
  claim if result is some(hit) { buffer.object_at(hit.x, hit.y) == hit.id }

  buffer.pick(x, y, reach: 8)
}

fn main() {
  buffer = PickBuffer(10, 10, [Item { id: 1, shape: :rect(1, 1, 3, 2) }])
  if tap(buffer, 6, 2) is some(hit) { Console.print("{hit.id} at {hit.x},{hit.y}") }
}
END

importers/readme_example.sh 1 | importers/release.sh '8101 has 1140 visible pixels
[8102]'

importers/readme_example.sh 3 | importers/release.sh '8102 at 52,20
8101 at 47,20'
