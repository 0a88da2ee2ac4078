// Traces around what's visible of a selection.
part of deckpick

// Traces around the visible pixels of the selected objects, taken together. The outline has each
// unselected pixel that's within `thickness` of a selected one, both across and down. Its spans are
// in reading order, and don't overlap. A group stands for all of its objects, and an id with no
// visible pixels adds nothing.
pub fn PickBuffer.outline(self, selection: [ObjectId], thickness: Pixels = 1) -> List<Span> {
  claim never panics
  claim terminates

  claim are_in_order(result) and every span in result { span.y < @height and span.right <= @width }

  // It goes all the way around what's visible of the selection, and never over it.
  claim every y in 0..@height {
    every x in 0..@width {
      has_pixel(result, x, y) == @is_on_outline(selection, thickness, x, y)
    }
  }

  around = @region_of(selection).surround(thickness, @width, @height)
  proof regions.spans_are_within(around, @width, @height)
  around.into_spans()
}

// Paints the outline onto an image of the buffer's size, whose rows follow each other with no gaps.
pub fn PickBuffer.paint_outline<Color: Plain>(
  self,
  edit image: [Color],
  selection: [ObjectId],
  color: Color,
  thickness: Pixels = 1,
) {
  require image.size == @width * @height, "the image has to be the same size as the buffer"
  claim never panics
  claim terminates

  // The outline gets the color, and every other pixel is left alone.
  claim image.size == old image.size and every y in 0..@height {
    every x in 0..@width {
      at = y * @width + x
      identical(
        image[at],
        if @is_on_outline(selection, thickness, x, y) { color } else { (old image)[at] },
      )
    }
  }

  regions.paint(edit image, @width, @height, @outline(selection, thickness), color)
}

fn PickBuffer.region_of(self, selection: [ObjectId]) -> Region {
  claim result.is_within(@width, @height)
  claim every y: Pixels {
    every x: Pixels { result.has(x, y) == @is_selected_at(selection, x, y) }
  }

  selected = @mark_objects(selection)
  Region.of_owners(@rows, selected.bounds, selected.is_marked)
}
