import deckpick { Item, PickBuffer, PlanError }
import random

import ./plans { id_count, random_plan, rect }
import ./polygons { polygon }

test "later shapes cover earlier ones" {
  buffer = PickBuffer(20, 10, [rect(7, 0, 0, 10, 10), rect(0, 8, 0, 4, 5, :solid)])
  expect buffer.object_at(7, 0) == 7 and buffer.object_at(8, 0) == 0
  expect buffer.object_at(12, 0) is none
  expect buffer.visible_pixels(7) == 90 and buffer.visible_pixels(0) == 20
}

test "a center on a left or top edge is inside, and one on a right or bottom edge isn't" {
  circle = Item { id: 2, shape: :circle(20.5, 10.5, 5) }
  buffer = PickBuffer(30, 20, [rect(1, 2.5, 2.5, 3, 2), circle])
  expect buffer.visible_pixels(1) == 6 and buffer.visible_pixels(2) == 75
  for (x, y, id) in [(2, 2, 1), (15, 10, 2), (20, 5, 2)] { expect buffer.pick(x, y, 0)?.id == id }
  for (x, y) in [(5, 2), (25, 10), (20, 15)] { expect buffer.pick(x, y, 0) is none }
}

test "overlapping parts of one object are counted once" {
  expect PickBuffer(9, 9, [rect(1, 0, 0, 4, 4), rect(1, 2, 2, 4, 4)]).visible_pixels(1) == 28
}

test "covered, see-through, distant and unknown objects have no pixels" {
  buffer = PickBuffer(9, 9, [
    rect(1, 1, 1, 2, 2),
    rect(2, 0, 0, 4, 4),
    rect(3, 0, 0, 9, 9, :see_through),
    rect(4, 9, 0, 4, 4),
  ])

  expect [0, 1, 2, 3, 4].map(id => buffer.visible_pixels(id)) == [0, 0, 16, 0, 0]
}

test "a refused plan names the object that's at fault" {
  expect PickBuffer(9, 9, [rect(1, 0, 0, 1, 1), rect(2, F64.nan(), 0, 1, 1)]) fails :bad_shape(
    2,
    :out_of_range,
  )
  expect PickBuffer(9, 9, [
    rect(5, 0, 0, 1, 1),
    rect(5, 20, 0, 1, 1, :solid),
  ]) fails :both_selectable_and_solid(5)
}

test "a refused plan gives the shape's own reason, unless that shape is see-through" {
  bad = Item { id: 3, shape: :circle(1, 1, -1) }
  expect PickBuffer(9, 9, [bad]) fails :bad_shape(3, :negative_radius)
  expect PickBuffer(9, 9, [Item { ..bad, role: :see_through }]) succeeds
}

test "an item that's out of range gets the plan refused, even far off the buffer" {
  items: List<Item> = [rect(1, 40, 30, 40, 30), rect(2, 4_059_000, 0, 40, 30)]
  expect PickBuffer(200, 100, items) fails :bad_shape(2, :out_of_range)
}

test "a polygon with two corners has no pixel, and is only refused for a bad coordinate" {
  line = Item { id: 1, shape: polygon([(1, 1), (5, 5)]) }
  expect PickBuffer(200, 100, [line]).visible_pixels(1) == 0

  bad = Item { id: 1, shape: polygon([(1, 1), (F64.nan(), 5)]) }
  expect PickBuffer(200, 100, [bad]) fails :bad_shape(1, :out_of_range)
}

fn message(error: PlanError) -> Text { "{error}" }

test "a refusal says what to mend" {
  expect message(:bad_shape(2, :out_of_range))
    == "object 2 can't be drawn: a coordinate isn't a number from -4000000 to 4000000"
  expect message(:bad_shape(2, :negative_radius))
    == "object 2 can't be drawn: a circle's radius is negative"
  expect message(:both_selectable_and_solid(5)) == "object 5 has both selectable and solid parts"
}

test "every pixel and every count agrees with the plain picture" (seed: u32) {
  var rng = random.new(seed)
  plan = random_plan(edit rng)
  (buffer, picture) = (plan.buffer(), plan.picture())
  for y in -1..=plan.height {
    for x in -1..=plan.width { expect buffer.object_at(x, y) == picture.cell(x, y)?.id }
  }

  for id in 0..id_count {
    expect buffer.visible_pixels(id) == picture.visible_pixels(id)
  }
}
