// How a count grows by a run, a stroke or a row.
part of tally

spec fn count_in_row(image: [Row], owner: Int, y: Int, from: Int, to: Int) -> Int {
  opaque

  range_list(from, to).count(x => is_owner(image, owner, x, y))
}

spec fn Tally.has_added(self, before: Tally, image: [Row], y: Int, from: Int, to: Int) -> Bool {
  @counts.size == before.counts.size and every owner, count in @counts {
    count == before.counts[owner] + count_in_row(image, owner, y, from, to)
      and count <= before.counts[owner] + to - from
  }
}

proof fn one_more_run(
  image: [Row],
  owner: Int,
  y: Int,
  from: Int,
  left: Int,
  right: Int,
  is_owned: Bool,
) {
  require from <= left <= right, every x in left..right { is_owner(image, owner, x, y) == is_owned }
  claim count_in_row(image, owner, y, from, right)
    == count_in_row(image, owner, y, from, left) + if is_owned { right - left } else { 0 }
}

// How many of the owner's pixels the figure covers in row y, to the left of `end`.
spec fn inside_row(image: [Row], figure: Figure, owner: Int, y: Int, end: Int) -> Int {
  opaque

  range_list(0, end).count(x => figure.covers(x, y) and is_owner(image, owner, x, y))
}

// How many it covers in the rows above `end`.
spec fn inside_rows(image: [Row], width: Pixels, figure: Figure, owner: Int, end: Int) -> Int {
  opaque

  range_list(0, end).sum(y => inside_row(image, figure, owner, y, width))
}

spec fn Tally.has_rows(self, image: [Row], width: Pixels, figure: Figure, end: Int) -> Bool {
  every owner, count in @counts {
    count == inside_rows(image, width, figure, owner, end) and count <= end * max_coordinate
  }
}

spec fn Tally.has_inside(
  self,
  before: Tally,
  image: [Row],
  figure: Figure,
  y: Int,
  end: Int,
) -> Bool {
  @counts.size == before.counts.size and every owner, count in @counts {
    count == before.counts[owner] + inside_row(image, figure, owner, y, end)
      and count <= before.counts[owner] + end
  }
}

spec fn end_before(strokes: [Stroke], index: Int) -> Int { strokes.get(index - 1)?.right else 0 }

proof fn one_more_stroke(
  before: Tally,
  earlier: Tally,
  after: Tally,
  image: [Row],
  figure: Figure,
  y: Int,
  strokes: [Stroke],
  index: Int,
) {
  require figure.is_traced([], strokes, y, background) and 0 <= index < strokes.size
  require earlier.has_inside(before, image, figure, y, end_before(strokes, index))
  require after.has_added(earlier, image, y, strokes[index].left, strokes[index].right)
  claim after.has_inside(before, image, figure, y, strokes[index].right)

  (gap, left, right) =
    (end_before(strokes, index), Int(strokes[index].left), Int(strokes[index].right))
  prove every owner in 0..after.counts.size {
    inside_row(image, figure, owner, y, right)
      == inside_row(image, figure, owner, y, gap) + count_in_row(image, owner, y, left, right)
  } by {
    gap_and_stroke(image, figure, owner, y, gap, left, right)
  }
}

proof fn gap_and_stroke(
  image: [Row],
  figure: Figure,
  owner: Int,
  y: Int,
  gap: Int,
  left: Int,
  right: Int,
) {
  require 0 <= gap <= left <= right, every x in gap..right { figure.covers(x, y) == (x >= left) }
  decreases right
  claim inside_row(image, figure, owner, y, right)
    == inside_row(image, figure, owner, y, gap) + count_in_row(image, owner, y, left, right)

  if gap < right {
    gap_and_stroke(image, figure, owner, y, gap, min(left, right - 1), right - 1)
  }
}

proof fn ends_row(
  before: Tally,
  after: Tally,
  image: [Row],
  width: Pixels,
  figure: Figure,
  y: Int,
  strokes: [Stroke],
) {
  require figure.is_traced([], strokes, y, background) and figure.bounds.right <= width and y >= 0
  require before.has_rows(image, width, figure, y)
  require after.has_inside(before, image, figure, y, end_before(strokes, strokes.size))
  claim after.has_rows(image, width, figure, y + 1)

  gap = end_before(strokes, strokes.size)
  prove every owner in 0..after.counts.size {
    inside_row(image, figure, owner, y, width) == inside_row(image, figure, owner, y, gap)
  } by {
    gap_and_stroke(image, figure, owner, y, gap, width, width)
  }
}

proof fn skips_rows(tally: Tally, image: [Row], width: Pixels, figure: Figure, from: Int, to: Int) {
  require 0 <= from <= to <= figure.bounds.top and tally.has_rows(image, width, figure, from)
  claim tally.has_rows(image, width, figure, to)

  prove every owner in 0..tally.counts.size {
    inside_rows(image, width, figure, owner, from) == inside_rows(image, width, figure, owner, to)
  } by {
    empty_rows(image, width, figure, owner, from, to)
  }
}

proof fn empty_rows(image: [Row], width: Pixels, figure: Figure, owner: Int, from: Int, to: Int) {
  require 0 <= from <= to and (to <= figure.bounds.top or from >= figure.bounds.bottom)
  decreases to
  claim inside_rows(image, width, figure, owner, from)
    == inside_rows(image, width, figure, owner, to)

  if from < to {
    prove inside_row(image, figure, owner, to - 1, width) == 0
    empty_rows(image, width, figure, owner, from, to - 1)
  }
}
