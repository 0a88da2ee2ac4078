// Times each call on a whole ship.
import deckpick { ObjectId, PickBuffer, Point, Shape }
import math { tau }
import random
import extra/timing

import ./ship

// A wobbly drag of 500 positions around the middle of the screen.
fn lasso(radius: F64) -> Shape {
  :polygon(List.filled_by(500, step => {
    angle = tau * F64(step) / 500.0
    distance = radius * (1.0 + 0.05 * (angle * 17.0).sin())
    Point { x: 1920.0 + 1.7 * distance * angle.cos(), y: 1080.0 + distance * angle.sin() }
  }))
}

fn main() {
  items = ship.items()
  buffer = PickBuffer(ship.width, ship.height, items)
  var rng = random.new(1)
  taps = timing.inputs(List.filled_by(10_000, _ => (rng.below(ship.width), rng.below(ship.height))))
  cabins = List.filled_by(ship.cabin_count, cabin => cabin)
  (small_loop, large_loop) = (timing.inputs([lasso(100)]), timing.inputs([lasso(1000)]))
  (plan, one_cabin) = (timing.inputs([items]), timing.inputs(cabins))
  far_apart = timing.inputs([[0, ship.cabin_count - 1]])
  every_cabin = timing.inputs([cabins])

  (groups, kind) = (ship.groups(), ship.cabin_kind)
  grouped = buffer.with_groups(groups)
  group_ids = cabins.map(ship.group_id)
  (one_group, every_group) = (timing.inputs(group_ids), timing.inputs([group_ids]))

  // These taps are on walls, since a direct hit never looks at its favorites.
  wall_taps = timing.inputs(List.filled_by(10, _ => ship.corner_of(rng.below(ship.cabin_count))))
  var free = copy group_ids
  rng.shuffle(edit free)
  free.truncate(ship.cabin_count / 2)

  // From the bow, a tap has to search every row, past half of the cabins.
  bow = timing.inputs([(ship.width - 1, ship.height / 2)])
  aft = cabins.filter(ship.is_aft).map(ship.group_id)

  report = timing.run((edit bench) => {
    bench.time("draw", plan, all => PickBuffer(ship.width, ship.height, all).visible_pixels(0))
    bench.time("tap, reach 24", taps, ((x, y)) => buffer.pick(x, y, 24))
    bench.time("small loop", small_loop, shape => buffer.enclosed_by(shape).size)
    bench.time("screen-wide loop", large_loop, shape => buffer.enclosed_by(shape).size)
    bench.time("outline one cabin", one_cabin, cabin => buffer.outline([cabin], 2).size)
    bench.time("outline two, far apart", far_apart, both => buffer.outline(both, 2).size)
    bench.time("outline every cabin", every_cabin, all => buffer.outline(all, 2).size)

    bench.time("draw with groups", plan, all => {
      PickBuffer(ship.width, ship.height, all).with_groups(groups).visible_pixels(0)
    })

    bench.time("tap by kind", taps, ((x, y)) => grouped.pick_by_kind(x, y, 24, kind))
    bench.time(
      "small loop by kind",
      small_loop,
      shape => grouped.enclosed_by_kind(shape, kind).size,
    )
    bench.time("wide loop by kind", large_loop, shape => grouped.enclosed_by_kind(shape, kind).size)
    bench.time("outline one group", one_group, id => grouped.outline([id], 2).size)
    bench.time("outline every group", every_group, all => grouped.outline(all, 2).size)

    bench.time("favor half", wall_taps, ((x, y)) => grouped.pick_by_kind(x, y, 24, kind, free))
    bench.time("favor the far half", bow, ((x, y)) => grouped.pick_by_kind(x, y, 4000, kind, aft))
  })

  Console.print("{items.size} shapes on {ship.width} by {ship.height} pixels")
  Console.print(report.text())
}
