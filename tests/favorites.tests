import deckpick { Hit, PickBuffer }
import random

import ./plans { deck, group_id_count, random_grouped, rect }

const lift = Hit { id: 30, x: 22, y: 4 }

test "a favorite beats a nearer object, but only if it's in reach" {
  buffer = deck()
  expect buffer.pick(21, 4, 3, favorites: []) == lift
  expect buffer.pick(21, 4, 3, favorites: [21]) == Hit { id: 21, x: 18, y: 4 }
  expect buffer.pick(21, 4, 2, favorites: [21]) == lift
}

test "a tie between favorites goes to the higher, whatever their order" {
  buffer = deck()
  expect buffer.pick(10, 4, 2, favorites: [11]) == Hit { id: 11, x: 9, y: 4 }
  expect buffer.pick(10, 4, 0, favorites: [11]) is none
  for favorites in [[11, 21], [21, 11]] {
    expect buffer.pick(10, 4, 2, favorites) == Hit { id: 21, x: 11, y: 4 }
    expect buffer.pick(10, 4, 0, favorites) is none
  }
}

test "a tap off the buffer picks the nearest favorite, and a repeated one counts once" {
  expect deck().pick(-1, 4, 30, favorites: [30, 12, 12]) == Hit { id: 12, x: 5, y: 4 }
}

test "a group stands for its selectable objects, and not for its wall" {
  expect deck().pick(21, 4, 12, favorites: [101]) == Hit { id: 11, x: 9, y: 4 }
  expect deck().pick(21, 4, 11, favorites: [101]) == lift
}

test "a favorite that's solid, see-through or absent adds nothing" {
  expect deck().pick(21, 4, 30, favorites: [13, 50, 98, 99]) == lift
}

test "a favorite that's covered or off the buffer adds nothing" {
  buffer = deck([rect(40, 5, 4, 2, 2, :solid), rect(41, 31, 4, 2, 2)])
  expect buffer.pick(21, 4, 30, favorites: [12, 41]) == lift
}

test "reach is measured to what's visible of a favorite" {
  buffer = deck([rect(40, 17, 2, 2, 6, :solid)])
  expect buffer.pick(21, 4, 4, favorites: [21]) == lift
  expect buffer.pick(21, 4, 5, favorites: [21]) == Hit { id: 21, x: 16, y: 4 }
}

test "a direct hit beats a favorite in reach" {
  expect deck().pick(22, 4, 30, favorites: [21]) == lift
  expect deck().pick(5, 4, 30, favorites: [11]) == Hit { id: 12, x: 5, y: 4 }
}

test "a tap on a solid decoration isn't a direct hit, so a favorite beats the cabin around it" {
  buffer = PickBuffer(200, 100, [
    rect(1, 10, 10, 38, 30),
    rect(2, 52, 10, 38, 30),
    rect(3, 42, 18, 4, 4, :solid),
  ])

  expect buffer.pick(45, 20, 8, favorites: [2]) == Hit { id: 2, x: 52, y: 20 }
  expect buffer.pick(47, 20, 8, favorites: [2]) == Hit { id: 1, x: 47, y: 20 }
  expect buffer.pick(45, 20, 8) == Hit { id: 1, x: 46, y: 20 }
}

test "favoring 0 means the object with that id, and never the background" {
  expect deck().pick(21, 4, 30, favorites: [0]) == lift
  expect deck([rect(0, 28, 4, 1, 1)]).pick(21, 4, 30, favorites: [0]) == Hit { id: 0, x: 28, y: 4 }
}

test "a tap by kind finds the same favored pixel, and only its id differs" {
  buffer = deck()
  for (kind, id) in [(1, 101), (2, 500), (7, 12)] {
    expect buffer.pick_by_kind(-1, 4, 30, kind, favorites: [30, 12, 12]) == Hit { id, x: 5, y: 4 }
  }

  expect buffer.pick_by_kind(21, 4, 12, kind: 2, favorites: [101]) == Hit { id: 500, x: 9, y: 4 }
  expect buffer.pick_by_kind(21, 4, 11, kind: 2, favorites: [101]) == lift
}

test "a suite favors its objects at any depth, but a door doesn't favor its cabin" {
  buffer = deck()
  expect buffer.pick_by_kind(21, 4, 12, kind: 1, favorites: [500]) == Hit { id: 102, x: 18, y: 4 }
  expect buffer.pick_by_kind(21, 4, 12, kind: 1, favorites: [22]) == Hit { id: 102, x: 15, y: 7 }
}

test "a tap right on a cabin picks it by kind, though the next one is favored" {
  expect deck().pick_by_kind(9, 4, 8, kind: 1, favorites: [102]) == Hit { id: 101, x: 9, y: 4 }
}

test "taps with favorites agree with measuring to every pixel" (seed: u32) {
  var rng = random.new(seed)
  (buffer, picture) = random_grouped(edit rng)
  for reach in [0, 2, 5, 13, 40, 200].repeat(2) {
    (x, y) = (rng.between(-3, buffer.width + 3), rng.between(-3, buffer.height + 3))
    favorites = List.filled_by(rng.below(8), _ => rng.below(group_id_count))
    plain = picture.pick(x, y, reach, favorites)
    expect buffer.pick(x, y, reach, favorites) == plain

    kind = rng.below(4)
    expect buffer.pick_by_kind(x, y, reach, kind, favorites)
      == plain.map(hit => Hit { ..hit, id: picture.answer_for(hit.id, kind) })
  }
}
