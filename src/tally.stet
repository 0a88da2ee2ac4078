// Counts each owner's pixels, a run at a time.
import ./grid { Pixels, count_pixels, max_coordinate }
import ./rows { Owner, Row, Stroke, background }
import ./shapes { Figure, Scratch, band_height }

part proofs/tally

pub type Tally {
  pub readonly counts: List<Int>,
  pub readonly touched: List<Owner> = [],  // Each owner whose count isn't zero.
}
  claim every owner in @touched { owner < @counts.size }
  claim every owner, count in @counts {
    count >= 0 and (count > 0) == any each in @touched { each == owner }
  }
  claim every j in 0..@touched.size {
    every i in 0..j { @touched[i] != @touched[j] }
  }

pub spec fn is_owner(image: [Row], owner: Int, x: Int, y: Int) -> Bool {
  opaque

  0 <= x < max_coordinate and image.get(y) is some(row) and row.owner_at(x) == owner
}

// The rows are this wide, and their owners are below `owner_count`.
pub spec fn is_image(image: [Row], width: Pixels, owner_count: Int) -> Bool {
  image.size <= max_coordinate and every row in image {
    row.width() == width and every x in 0..width { row.owner_at(x) < owner_count }
  }
}

pub fn Tally.of_image(image: [Row], width: Pixels, owner_count: Size) -> Tally {
  proved require is_image(image, width, owner_count)
  claim result.counts.size == owner_count
  claim every owner, count in result.counts {
    count == count_pixels(width, image.size, (x, y) => is_owner(image, owner, x, y))
  }

  var tally = Tally { counts: List.filled(owner_count, 0) }
  for y in 0..image.size {
    invariant tally.counts.size == owner_count
    invariant every owner, count in tally.counts {
      count <= y * max_coordinate
        and count == count_pixels(width, y, (column, row) => is_owner(image, owner, column, row))
    }

    tally.add(image, y, 0, width)
  }

  tally
}

// Counts just the pixels that a figure covers.
pub fn Tally.of_figure(image: [Row], width: Pixels, owner_count: Size, figure: Figure) -> Tally {
  proved require is_image(image, width, owner_count)
  proved require figure.bounds.right <= width and figure.bounds.bottom <= image.size
  claim result.counts.size == owner_count
  claim every owner, count in result.counts {
    count == count_pixels(
      width,
      image.size,
      (x, y) => figure.covers(x, y) and is_owner(image, owner, x, y),
    )
  }

  var tally = Tally { counts: List.filled(owner_count, 0) }, scratch = Scratch.new()
  var lists = List.filled(band_height, List<Stroke>())
  proof skips_rows(tally, image, width, figure, 0, figure.first_band() * band_height)
  for band in figure.first_band()..figure.end_band() {
    invariant tally.counts.size == owner_count and lists.size == band_height
    invariant tally.has_rows(image, width, figure, band * band_height)

    for edit strokes in lists { strokes.clear() }
    figure.scan(band, edit scratch, edit lists)
    for row, strokes in lists {
      invariant tally.counts.size == owner_count
      invariant tally.has_rows(image, width, figure, band * band_height + row)

      y = band * band_height + row
      prove figure.is_traced([], strokes, y, background)
      spec before = tally
      for done, stroke in strokes {
        invariant tally.has_inside(before, image, figure, y, end_before(strokes, done))

        prove figure.covers(stroke.left, y)
        spec earlier = tally
        tally.add(image, y, stroke.left, stroke.right)
        proof one_more_stroke(before, earlier, tally, image, figure, y, strokes, done)
      }

      proof ends_row(before, tally, image, width, figure, y, strokes)
    }
  }

  spec end = max(figure.first_band(), figure.end_band()) * band_height
  prove every owner in 0..owner_count {
    inside_rows(image, width, figure, owner, end)
      == inside_rows(image, width, figure, owner, image.size)
  } by {
    empty_rows(image, width, figure, owner, min(end, image.size), max(end, image.size))
  }

  tally
}

// Adds the pixels from..to of row y.
inline fn Tally.add(edit self, image: [Row], y: Size, from: Pixels, to: Pixels) {
  proved require y < image.size and from <= to <= image[y].width()
  proved require every x in from..to { image[y].owner_at(x) < @counts.size }
  claim @has_added(old self, image, y, from, to)

  var left = from
  runs = image[y].runs_from(from)
  for index, run in runs {
    invariant from <= left
      and left == if index == 0 { from } else { min(Int(runs[index - 1].end), to) }
    invariant @has_added(old self, image, y, from, left)

    if left >= to { return }
    right = min(Int(run.end), to)
    prove every owner in 0..@counts.size {
      count_in_row(image, owner, y, from, right)
        == count_in_row(image, owner, y, from, left)
          + if owner == run.owner { right - left } else { 0 }
    } by {
      one_more_run(image, owner, y, from, left, right, owner == run.owner)
    }

    if @counts[run.owner] == 0 { @touched.push(run.owner) }
    @counts[run.owner] += right - left
    left = right
  }
}
