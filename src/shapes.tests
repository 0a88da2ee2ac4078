import ../tests/polygons { polygon, ring }

// Draws a shape as rows of text with a space between them. A pixel that's visited twice shows as 2.
fn picture(shape: Shape, width: Pixels, height: Pixels) -> Text {
  figure = Figure.new(shape, Bounds.of_size(width, height))
  var visits = List.filled(height, List.filled(width, 0)), scratch = Scratch.new()
  for band in figure.first_band()..figure.end_band() {
    var lists = List.filled(band_height, List<Stroke>())
    figure.scan(band, edit scratch, edit lists)
    for row, strokes in lists {
      for stroke in strokes {
        for x in stroke.left..stroke.right { visits[band * band_height + row][x] += 1 }
      }
    }
  }

  visits.map(row => row.map(mark).join("")).join(" ")
}

fn mark(visits: Int) -> Text {
  match visits {
    0 => "."
    1 => "#"
    else => "{visits}"
  }
}

test "a rectangle covers the pixels whose centers are in it" {
  expect picture(:rect(1, 1, 2, 1), 4, 3) == ".... .##. ...."
  expect picture(:rect(0.6, 0.4, 2, 1), 4, 2) == ".##. ...."
  expect picture(:rect(0.5, 0.5, 2, 1), 4, 2) == "##.. ...."
  expect picture(:rect(3, 2, -2, -1), 4, 3) == ".... .##. ...."
  expect picture(:rect(1.5, 0, 0, 2), 3, 2) == "... ..."
}

test "a circle has the centers on the left and top of its rim, as a rectangle does" {
  expect picture(:circle(2, 2, 2), 4, 4) == ".##. #### #### .##."
  expect picture(:circle(1.5, 1.5, 1), 3, 3) == ".#. ##. ..."
  expect picture(:circle(0.5, 0.5, 0), 1, 1) == "."
}

test "shapes are clipped to the buffer, up to the largest" {
  expect picture(:rect(-5, 1, 7, 9), 3, 2) == "... ##."
  expect picture(:circle(9, 1, 2), 3, 2) == "... ..."
  expect picture(:rect(-4e6, -4e6, 8e6, 8e6), 2, 2) == "## ##"
  expect picture(:circle(-3_999_999, 0, 4e6), 2, 2) == "#. #."
}

test "a shape that crosses bands covers each row once" {
  expect picture(:rect(0, 0, 1, 100), 1, 100) == "# ".repeat(100).trim()
}

test "numbers that can't be drawn are refused" {
  bad = each(F64.nan(), F64.infinity(), -4_000_001.0, 4_000_000.001, 1e300)
  expect picture(:rect(bad, 0, 1, 1), 1, 1) fails :out_of_range
  expect picture(:rect(0, 0, 1, bad), 1, 1) fails :out_of_range
  expect picture(:circle(0, 0, bad.abs()), 1, 1) fails :out_of_range
  expect picture(polygon([(0, 0), (0, bad), (1, 1)]), 1, 1) fails :out_of_range
  expect picture(:circle(0, 0, -1), 1, 1) fails :negative_radius
}

test "triangles that share an edge split its pixels between them" {
  expect picture(polygon([(0, 0), (3, 0), (3, 3)]), 3, 3) == "### .## ..#"
  expect picture(polygon([(0, 0), (0, 3), (3, 3)]), 3, 3) == "... #.. ##."
}

test "the longest edge is placed exactly" {
  expect picture(polygon([(-4e6, -4e6), (4e6, -4e6), (4e6, 4e6)]), 3, 3) == "### .## ..#"
}

test "a polygon may cross itself or go around twice" {
  expect picture(polygon([(0, 0), (6, 3), (6, 0), (0, 3)]), 6, 3) == "#....# ###### #....#"
  square = ring([(0, 0), (2, 0), (2, 2), (0, 2)])
  expect picture(:polygon(square + square), 3, 2) == "##. ##."
}

test "a ring that runs the other way cuts a hole" {
  outer = ring([(0, 0), (3, 0), (3, 3), (0, 3)])
  inner = ring([(1, 1), (2, 1), (2, 2), (1, 2)])
  expect picture(:path([outer, inner.reversed()]), 3, 3) == "### #.# ###"
  expect picture(:path([outer, inner]), 3, 3) == "### ### ###"
}

test "fewer than three corners cover nothing" {
  corners = ring([(0, 0), (2, 2)]).first_items(each(0..3)).list()
  expect picture(:polygon(corners), 2, 2) == ".. .."
}

const probe = Point { x: 0.5 + F64(2).powi(-16), y: 0.5 + F64(2).powi(-28) }

test "a pixel's probe is exactly 2^-16 to the right of its center, and 2^-28 below it" {
  expect picture(:rect(probe.x, 0, 1, 1), 2, 1) == "#."
  expect picture(:rect(probe.x.nextafter(1), 0, 1, 1), 2, 1) == ".#"
  expect picture(:rect(0, probe.y, 1, 1), 1, 2) == "# ."
  expect picture(:rect(0, probe.y.nextafter(1), 1, 1), 1, 2) == ". #"
}

test "a shape has a probe that it reaches by a hair, and not one that it misses by a hair" {
  (tiny, x, y) = (each(1e-12, 1e-100, F64.from_bits(1)), probe.x, probe.y)
  expect picture(:rect(x, y, tiny, tiny), 1, 1) == "#"
  for (shift, mark) in [(-tiny, "."), (0.0, "."), (tiny, "#")] {
    expect picture(:rect(shift, 0, x, 1), 1, 1) == mark
    expect picture(:rect(0, shift, 1, y), 1, 1) == mark
    expect picture(polygon([(shift, 0), (2 * x, 2 * y), (0, 2 * y)]), 1, 1) == mark
    expect picture(:circle(shift, y, x), 1, 1) == mark
  }
}

test "a probe on a circle's rim is inside if it's to the left of the center" {
  circle = Shape.circle(probe.x + 1, probe.y + 1, 1)
  expect picture(circle, 3, 3) == "... ##. ..."
}

test "a side that's all but level crosses a row where it should" {
  (above, below) = (probe.y.nextafter(0), probe.y.nextafter(1))
  expect picture(polygon([(0, above), (10, below), (10, 1), (0, 1)]), 10, 1) == "#####....."
}
