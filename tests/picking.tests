import deckpick { Hit, Item, PickBuffer }
import random

import ./plans { id_count, random_plan, random_shape, rect }

test "a direct hit beats a nearby object that's higher in the stack" {
  buffer = PickBuffer(20, 10, [rect(1, 0, 0, 10, 10), rect(2, 5, 5, 2, 2)])
  expect buffer.pick(4, 5, 50) == Hit { id: 1, x: 4, y: 5 }
  expect buffer.pick(5, 5, 0) == Hit { id: 2, x: 5, y: 5 }
}

test "reach is a circle, and includes its rim" {
  buffer = PickBuffer(20, 20, [rect(1, 13, 14, 1, 1)])
  expect buffer.pick(10, 10, 5) == Hit { id: 1, x: 13, y: 14 }
  expect buffer.pick(10, 10, 4) is none and buffer.pick(9, 10, 5) is none
}

test "a tap on a wall goes to the nearer cabin, and a tie to the upper one" {
  (west, east, wall) = (rect(1, 0, 0, 5, 5), rect(2, 5, 0, 6, 5), rect(3, 4, 0, 3, 5, :solid))
  buffer = PickBuffer(11, 5, [west, east, wall])
  expect [4, 5, 6].filter_map(x => buffer.pick(x, 2, 9)?.id) == [1, 2, 2]
  expect buffer.pick(5, 2, 1) is none
  expect PickBuffer(11, 5, [east, west, wall]).pick(5, 2, 9)?.id == 1
}

test "in a tie, an object is as high as its topmost part that isn't see-through" {
  (west, east) = (rect(1, 0, 0, 1, 1), rect(2, 2, 0, 1, 1))
  expect PickBuffer(3, 1, [west, east, rect(1, 50, 0, 1, 1)]).pick(1, 0, 1)?.id == 1
  expect PickBuffer(3, 1, [west, east, rect(1, 0, 0, 1, 1, :see_through)]).pick(1, 0, 1)?.id == 2
}

test "of an object's equally near pixels, the hit has the first in reading order" {
  pillar = rect(2, 3, 3, 1, 1, :solid)
  expect PickBuffer(7, 7, [rect(1, 0, 0, 7, 7), pillar]).pick(3, 3, 1) == Hit { id: 1, x: 3, y: 2 }
  expect PickBuffer(7, 7, [rect(1, 0, 3, 7, 1), pillar]).pick(3, 3, 1) == Hit { id: 1, x: 2, y: 3 }
}

test "a tap may be anywhere off the buffer" {
  buffer = PickBuffer(4, 4, [rect(1, -9, -9, 30, 30)])
  expect buffer.pick(-3, 7, 5) == Hit { id: 1, x: 0, y: 3 } and buffer.pick(-3, 7, 4) is none
  expect buffer.pick(2, -4_000_000, 4_000_000) == Hit { id: 1, x: 2, y: 0 }
  expect buffer.pick(4_000_003, 1, 4_000_000) == Hit { id: 1, x: 3, y: 1 }
  far = each(Int.min_value(), Int.max_value())
  expect buffer.pick(far, 0, 4_000_000) is none and buffer.pick(0, far, 4_000_000) is none
}

test "taps agree with measuring to every pixel" (seed: u32) {
  var rng = random.new(seed)
  plan = random_plan(edit rng)
  (buffer, picture) = (plan.buffer(), plan.picture())
  for reach in [0, 1, 2, 5, 13, 200].repeat(5) {
    (x, y) = (rng.between(-4, plan.width + 4), rng.between(-4, plan.height + 4))
    expect buffer.pick(x, y, reach) == picture.pick(x, y, reach)
  }
}

test "no tap or loop picks an object that's completely covered" (seed: u32) {
  var rng = random.new(seed)
  var plan = random_plan(edit rng)
  (hidden, shape) = (id_count, random_shape(edit rng, plan.width, plan.height))
  plan.items.insert(rng.below(plan.items.size + 1), Item { id: hidden, shape })
  plan.items.push(Item { id: hidden + 1, shape, role: each(:solid, :selectable) })
  buffer = plan.buffer()
  expect buffer.visible_pixels(hidden) == 0
  expect buffer.enclosed_by(:rect(0, 0, 999, 999)).all(found => found.id != hidden)
  for y in 0..plan.height by 3 {
    for x in 0..plan.width by 3 { expect buffer.pick(x, y, 4)?.id != hidden }
  }
}

test "see-through decorations change nothing, whatever ids they have" (seed: u32) {
  var rng = random.new(seed)
  var plan = random_plan(edit rng)
  bare = plan.buffer()
  for id in 0..id_count {
    shape = random_shape(edit rng, plan.width, plan.height)
    plan.items.insert(rng.below(plan.items.size + 1), Item { id, shape, role: :see_through })
  }

  plan.items.push(rect(0, 0, 0, 999, 999, :see_through))
  decorated = plan.buffer()
  lasso = random_shape(edit rng, plan.width, plan.height)
  expect decorated.enclosed_by(lasso) == bare.enclosed_by(lasso)
  expect decorated.outline([0, 1, 2]) == bare.outline([0, 1, 2])
  for id in 0..id_count {
    expect decorated.visible_pixels(id) == bare.visible_pixels(id)
  }

  for y in 0..plan.height by 3 {
    for x in 0..plan.width by 3 { expect decorated.pick(x, y, 4) == bare.pick(x, y, 4) }
  }
}
