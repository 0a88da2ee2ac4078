// How the counts of two sets of pixels compare.
part of grid

pub proof fn counts_agree(
  width: Pixels,
  height: Pixels,
  one: fn(Int, Int) -> Bool,
  other: fn(Int, Int) -> Bool,
) {
  require every y in 0..height {
    every x in 0..width { one(x, y) == other(x, y) }
  }

  claim count_pixels(width, height, one) == count_pixels(width, height, other)
}

pub proof fn count_is_positive(width: Pixels, height: Pixels, passes: fn(Int, Int) -> Bool) {
  claim count_pixels(width, height, passes) >= 0
  claim (count_pixels(width, height, passes) > 0) == any y in 0..height {
    any x in 0..width { passes(x, y) }
  }

  if height > 0 {
    count_is_positive(width, height - 1, passes)
    row_count_is_positive(width, height - 1, passes)
  }
}

proof fn row_count_is_positive(width: Pixels, y: Pixels, passes: fn(Int, Int) -> Bool) {
  claim (range_list(0, width).count(x => passes(x, y)) > 0) == any x in 0..width { passes(x, y) }

  if width > 0 { row_count_is_positive(width - 1, y, passes) }
}

// Some of a set's pixels are as many as all of them only if none is left out.
pub proof fn count_of_part(
  width: Pixels,
  height: Pixels,
  part: fn(Int, Int) -> Bool,
  whole: fn(Int, Int) -> Bool,
) {
  require every y in 0..height {
    every x in 0..width {
      if part(x, y) { whole(x, y) }
    }
  }

  claim count_pixels(width, height, part) <= count_pixels(width, height, whole)
  claim (count_pixels(width, height, part) == count_pixels(width, height, whole))
    == every y in 0..height {
      every x in 0..width { part(x, y) == whole(x, y) }
    }

  if height > 0 {
    count_of_part(width, height - 1, part, whole)
    row_count_of_part(width, height - 1, part, whole)
  }
}

proof fn row_count_of_part(
  width: Pixels,
  y: Pixels,
  part: fn(Int, Int) -> Bool,
  whole: fn(Int, Int) -> Bool,
) {
  spec in_part = range_list(0, width).count(x => part(x, y))
  spec in_whole = range_list(0, width).count(x => whole(x, y))

  require every x in 0..width {
    if part(x, y) { whole(x, y) }
  }

  claim in_part <= in_whole
  claim (in_part == in_whole) == every x in 0..width { part(x, y) == whole(x, y) }

  if width > 0 { row_count_of_part(width - 1, y, part, whole) }
}

// Two sets with no pixel in common add up to their union.
pub proof fn counts_add_up(
  width: Pixels,
  height: Pixels,
  one: fn(Int, Int) -> Bool,
  other: fn(Int, Int) -> Bool,
  both: fn(Int, Int) -> Bool,
) {
  require every y in 0..height {
    every x in 0..width {
      both(x, y) == (one(x, y) or other(x, y)) and not (one(x, y) and other(x, y))
    }
  }

  claim count_pixels(width, height, both)
    == count_pixels(width, height, one) + count_pixels(width, height, other)

  if height > 0 {
    counts_add_up(width, height - 1, one, other, both)
    row_counts_add_up(width, height - 1, one, other, both)
  }
}

proof fn row_counts_add_up(
  width: Pixels,
  y: Pixels,
  one: fn(Int, Int) -> Bool,
  other: fn(Int, Int) -> Bool,
  both: fn(Int, Int) -> Bool,
) {
  require every x in 0..width {
    both(x, y) == (one(x, y) or other(x, y)) and not (one(x, y) and other(x, y))
  }

  claim range_list(0, width).count(x => both(x, y))
    == range_list(0, width).count(x => one(x, y)) + range_list(0, width).count(x => other(x, y))

  if width > 0 { row_counts_add_up(width - 1, y, one, other, both) }
}

pub proof fn count_is_bounded(width: Pixels, height: Pixels, passes: fn(Int, Int) -> Bool) {
  claim 0 <= count_pixels(width, height, passes) <= height * max_coordinate

  if height > 0 { count_is_bounded(width, height - 1, passes) }
}
