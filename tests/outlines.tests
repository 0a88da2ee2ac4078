import deckpick { ObjectId, PickBuffer, Pixels }
import random
import sim
import tasks

import ./plans { id_count, random_plan, rect }

// The outline as rows of text, with a space between them.
fn painted(buffer: PickBuffer, selection: [ObjectId], thickness: Pixels = 1) -> Text {
  var image = List<u8>.filled(buffer.width * buffer.height, '.')
  buffer.paint_outline(edit image, selection, '#', thickness)
  image.chunks(buffer.width).map(row => row.utf8_lossy()).join(" ")
}

test "an outline follows what's visible, and not the whole shape" {
  buffer = PickBuffer(6, 5, [rect(1, 1, 1, 4, 3), rect(2, 3, 2, 9, 9, :solid)])
  expect painted(buffer, [1]) == "###### #....# #..### #..#.. ####.."
}

test "neighbors that are both selected share one outline" {
  buffer = PickBuffer(6, 3, [rect(1, 1, 1, 2, 1), rect(2, 3, 1, 2, 1)])
  expect painted(buffer, [2, 1, 2]) == "###### #....# ######"
  expect painted(buffer, [1]) == "####.. #..#.. ####.."
}

test "a hole is outlined, and the buffer's edge isn't" {
  buffer = PickBuffer(5, 5, [rect(1, 0, 0, 5, 5), rect(2, 1, 1, 3, 3)])
  expect painted(buffer, [1]) == "..... .###. .#.#. .###. ....."
}

test "a cabin that fills the buffer has no outline" {
  buffer = PickBuffer(200, 100, [rect(1, -10, -10, 300, 200)])
  expect buffer.visible_pixels(1) == 20_000 and buffer.outline([1], 1).is_empty()
}

test "a solid object can be outlined and counted, though no tap or loop finds it" {
  buffer = PickBuffer(6, 5, [rect(1, 2, 2, 2, 1, :solid)])
  expect buffer.visible_pixels(1) == 2
  expect painted(buffer, [1]) == "...... .####. .#..#. .####. ......"
  expect buffer.pick(2, 2, 9) is none and buffer.enclosed_by(:rect(0, 0, 6, 5)).is_empty()
}

test "a covered or unknown object has no outline" {
  buffer = PickBuffer(5, 5, [rect(1, 2, 2, 1, 1), rect(2, 1, 1, 3, 3)])
  expect buffer.outline([0, 1, 99]).is_empty() and buffer.outline([]).is_empty()
}

test "the thinnest outline is nothing, and the thickest is everything else" {
  buffer = PickBuffer(4, 4, [rect(1, 0, 1, 1, 1)])
  expect painted(buffer, [1], 0) == ".... .... .... ...."
  expect painted(buffer, [1], 4_000_000) == "#### .### #### ####"
}

test "an outline of any thickness has no gap, and goes no further" {
  buffer = PickBuffer(1, 301, [rect(1, 0, 150, 1, 1)])
  for thickness in 0..=160 {
    rows = List.filled_by(301, y => y).filter(y => 0 < (y - 150).abs() <= thickness)
    expect buffer.outline([1], thickness).map(span => Int(span.y)) == rows
  }
}

// Says whether painting onto an image with this many pixels gets through without a panic.
fn can_paint(buffer: PickBuffer, size: Size) -> Bool {
  tasks.isolated(() => {
    var image = List.filled(size, 0)
    buffer.paint_outline(edit image, [1], 1)
  }) catch _ {
    return false
  }

  true
}

test "an image that's larger or smaller than the buffer is refused" {
  sim.allow_panics(1)
  size = each(0, 19, 20, 21, 25, 40)
  expect can_paint(PickBuffer(5, 4, [rect(1, 0, 0, 1, 1)]), size) == (size == 20)
}

test "outlines agree with stamping around every pixel" (seed: u32) {
  var rng = random.new(seed)
  plan = random_plan(edit rng)
  (buffer, picture) = (plan.buffer(), plan.picture())
  for thickness in [1, 2, rng.below(10)] {
    selection = List.filled_by(rng.below(7), _ => rng.below(id_count))
    expect buffer.outline(selection, thickness) == picture.outline(selection, thickness)
  }
}
