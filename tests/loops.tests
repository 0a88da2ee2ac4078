import deckpick { Enclosed, PickBuffer }
import random

import ./plans { random_plan, random_shape, rect }
import ./polygons { polygon }

// Three cabins in a row. A pillar hides 4 pixels of the first.
fn cabins() -> PickBuffer {
  rooms: List<deckpick.Item> = [
    rect(1, 0, 0, 10, 10),
    rect(2, 10, 0, 10, 10),
    rect(3, 20, 0, 10, 10),
  ]
  PickBuffer(30, 10, rooms + [rect(9, 4, 4, 2, 2, :solid)])
}

test "a loop reports whole and cut cabins, and no pillars" {
  found = cabins().enclosed_by(:rect(13, 12, -20, -20))
  expect found == [
    Enclosed { id: 1, pixels_inside: 96, visible_pixels: 96 },
    Enclosed { id: 2, pixels_inside: 30, visible_pixels: 100 },
  ]

  expect found.map(cabin => cabin.is_whole()) == [true, false]
}

test "a cabin isn't whole if a single pixel is outside the loop" {
  [cabin] = PickBuffer(200, 1, [rect(1, 0, 0, 200, 1)]).enclosed_by(:rect(0, 0, 199, 1)) else never
  expect cabin.pixels_inside == 199 and not cabin.is_whole()
}

test "a cabin that's mostly off the buffer is whole if the loop has the rest" {
  found = PickBuffer(200, 100, [rect(1, 199, 10, 40, 30)]).enclosed_by(:rect(190, 0, 10, 50))
  expect found == [Enclosed { id: 1, pixels_inside: 30, visible_pixels: 30 }]
  expect found[0].is_whole()
}

test "circling twice counts each pixel once" {
  lap = [(10.0, 0.0), (20.0, 0.0), (20.0, 10.0), (10.0, 10.0)]
  expect cabins().enclosed_by(polygon(lap.repeat(2)))
    == [Enclosed { id: 2, pixels_inside: 100, visible_pixels: 100 }]
}

test "circling a cabin again drops it, but only if the second lap goes the other way" {
  buffer = PickBuffer(200, 100, [rect(1, 40, 30, 40, 30)])
  first: List<(F64, F64)> = [(0, 0), (120, 0), (120, 90), (0, 90), (0, 0)]
  other_way: List<(F64, F64)> = [(20, 20), (20, 70), (100, 70), (100, 20), (20, 20)]
  expect buffer.enclosed_by(polygon(first + other_way)).is_empty()
  expect buffer.enclosed_by(polygon(first + other_way.reversed()))
    == [Enclosed { id: 1, pixels_inside: 1200, visible_pixels: 1200 }]
}

test "a drag that has only just begun encloses nothing" {
  positions = [(5.0, 5.0), (25.0, 6.0)]
  expect cabins().enclosed_by(polygon(positions[..each(0..3)])).is_empty()
}

test "a loop with a position that isn't a number is refused" {
  expect cabins().enclosed_by(polygon([(0, 0), (9, 0), (F64.nan(), 9)])) fails :out_of_range
}

test "loops agree with asking about every pixel" (seed: u32) {
  var rng = random.new(seed)
  plan = random_plan(edit rng)
  (buffer, picture) = (plan.buffer(), plan.picture())
  for _ in 0..10 {
    lasso = random_shape(edit rng, plan.width, plan.height)
    expect buffer.enclosed_by(lasso) == picture.enclosed_by(lasso)
  }
}
