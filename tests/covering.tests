// Objects that are only just covered, because they reach right up to the edge of their cover.
import deckpick { Item, PickBuffer, Point, Shape }

fn zoomed(corners: [(F64, F64)], zoom: F64) -> Shape {
  :polygon(corners.map(((x, y)) => Point { x: x * zoom, y: y * zoom }))
}

test "cabins along a slanted hull can't be picked through their cover, at any zoom" {
  for percent in 50..=150 {
    zoom = F64(percent) / 100.0
    buffer = PickBuffer(90, 60, [
      Item { id: 1, shape: zoomed([(0, 0), (30, 10), (30, 30), (0, 20)], zoom) },
      Item { id: 2, shape: zoomed([(30, 10), (60, 20), (60, 40), (30, 30)], zoom) },
      Item { id: 9, shape: zoomed([(0, 0), (60, 20), (60, 40), (0, 20)], zoom), role: :solid },
    ])

    expect buffer.pick(15, 10, 24) is none and buffer.enclosed_by(:rect(0, 0, 90, 60)).is_empty()
  }
}

test "an icon whose corners touch a pillar's rim can't be picked through the pillar" {
  diamond = zoomed([(5.5, 10.5), (10.5, 5.5), (15.5, 10.5), (10.5, 15.5)], 1)
  buffer = PickBuffer(20, 20, [
    Item { id: 1, shape: each(diamond, Shape.rect(7.5, 6.5, 6, 8)) },
    Item { id: 9, shape: :circle(10.5, 10.5, 5), role: :solid },
  ])

  expect buffer.pick(10, 10, 8) is none and buffer.visible_pixels(1) == 0
}
