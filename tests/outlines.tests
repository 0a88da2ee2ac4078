import deckpick { ObjectId, PickBuffer, Pixels }
import random

import ./plans { id_count, random_plan, rect }

// The outline as rows of text, with a space between them.
fn painted(buffer: PickBuffer, selection: [ObjectId], thickness: Pixels = 1) -> Text {
  var image = List<u8>.filled(buffer.width * buffer.height, '.')
  buffer.paint_outline(edit image, selection, '#', thickness)
  image.chunks(buffer.width).map(row => row.utf8_lossy()).join(" ")
}

test "an outline follows what's visible, and not the whole shape" {
  buffer = PickBuffer(6, 5, [rect(1, 1, 1, 4, 3), rect(2, 3, 2, 9, 9, :solid)])
  expect painted(buffer, [1]) == "###### #....# #..### #..#.. ####.."
}

test "neighbors that are both selected share one outline" {
  buffer = PickBuffer(6, 3, [rect(1, 1, 1, 2, 1), rect(2, 3, 1, 2, 1)])
  expect painted(buffer, [2, 1, 2]) == "###### #....# ######"
  expect painted(buffer, [1]) == "####.. #..#.. ####.."
}

test "a hole is outlined, and the buffer's edge isn't" {
  buffer = PickBuffer(5, 5, [rect(1, 0, 0, 5, 5), rect(2, 1, 1, 3, 3)])
  expect painted(buffer, [1]) == "..... .###. .#.#. .###. ....."
}

test "a covered or unknown object has no outline" {
  buffer = PickBuffer(5, 5, [rect(1, 2, 2, 1, 1), rect(2, 1, 1, 3, 3)])
  expect buffer.outline([0, 1, 99]).is_empty() and buffer.outline([]).is_empty()
}

test "the thinnest outline is nothing, and the thickest is everything else" {
  buffer = PickBuffer(4, 4, [rect(1, 0, 1, 1, 1)])
  expect painted(buffer, [1], 0) == ".... .... .... ...."
  expect painted(buffer, [1], 4_000_000) == "#### .### #### ####"
}

test "outlines agree with stamping around every pixel" (seed: u32) {
  var rng = random.new(seed)
  plan = random_plan(edit rng)
  (buffer, picture) = (plan.buffer(), plan.picture())
  for thickness in [1, 2, rng.below(10)] {
    selection = List.filled_by(rng.below(7), _ => rng.below(id_count))
    expect buffer.outline(selection, thickness) == picture.outline(selection, thickness)
  }
}
