// Counts each owner's pixels, a run at a time.
import ./grid { Pixels, count_pixels, max_coordinate }
import ./rows { Owner, Row }

part proofs/tally

pub type Tally { pub readonly counts: List<Int> }

pub spec fn is_owner(image: [Row], owner: Int, x: Int, y: Int) -> Bool {
  opaque

  0 <= x < max_coordinate and image.get(y) is some(row) and row.owner_at(x) == owner
}

// The rows are this wide, and their owners are below `owner_count`.
pub spec fn is_image(image: [Row], width: Pixels, owner_count: Int) -> Bool {
  image.size <= max_coordinate and every row in image {
    row.width() == width and every x in 0..width { row.owner_at(x) < owner_count }
  }
}

pub fn Tally.of_image(image: [Row], width: Pixels, owner_count: Size) -> Tally {
  proved require is_image(image, width, owner_count)
  claim result.counts.size == owner_count
  claim every owner, count in result.counts {
    count == count_pixels(width, image.size, (x, y) => is_owner(image, owner, x, y))
  }

  var tally = Tally { counts: List.filled(owner_count, 0) }
  for y in 0..image.size {
    invariant tally.counts.size == owner_count
    invariant every owner, count in tally.counts {
      count <= y * max_coordinate
        and count == count_pixels(width, y, (column, row) => is_owner(image, owner, column, row))
    }

    tally.add(image, y, 0, width)
  }

  tally
}

// Adds the pixels from..to of row y.
inline fn Tally.add(edit self, image: [Row], y: Size, from: Pixels, to: Pixels) {
  proved require y < image.size and from <= to <= image[y].width()
  proved require every x in from..to { image[y].owner_at(x) < @counts.size }
  claim @has_added(old self, image, y, from, to)

  var left = from
  runs = image[y].runs_from(from)
  for index, run in runs {
    invariant from <= left
      and left == if index == 0 { from } else { min(Int(runs[index - 1].end), to) }
    invariant @has_added(old self, image, y, from, left)

    if left >= to { return }
    right = min(Int(run.end), to)
    prove every owner in 0..@counts.size {
      count_in_row(image, owner, y, from, right)
        == count_in_row(image, owner, y, from, left)
          + if owner == run.owner { right - left } else { 0 }
    } by {
      one_more_run(image, owner, y, from, left, right, owner == run.owner)
    }

    @counts[run.owner] += right - left
    left = right
  }
}
