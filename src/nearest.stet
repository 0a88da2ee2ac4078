// Searches outward from a tap, a row above and a row below at a time. Each find shrinks the circle
// that's left to search, so a long reach costs nothing where something is close.
import ./grid { Pixels, max_coordinate }
import ./rows { Owner, Row }

// A tap that's any further out can't reach a buffer.
pub type TapCoordinate = Int where -max_coordinate <= it <= 2 * max_coordinate

// The least of these wins, so the order of the fields is how ties are broken.
pub data Candidate { distance_squared: Size, owner: Owner, y: Int, x: Int }

Candidate is Ordered

pub spec fn squared_distance(x0: Int, y0: Int, x1: Int, y1: Int) -> Int {
  opaque

  claim result >= 0 and (result == 0) == (x0 == x1 and y0 == y1)

  (x0 - x1) * (x0 - x1) + (y0 - y1) * (y0 - y1)
}

type Search { x: TapCoordinate, y: TapCoordinate, reach: Pixels, best: Candidate? = none }

pub fn find(
  image: [Row],
  x: TapCoordinate,
  y: TapCoordinate,
  reach: Pixels,
  is_wanted: fn(Owner) -> Bool,
) -> Candidate? {
  require image.size <= max_coordinate
  claim Search { x, y, reach, best: result }.is_sound(image, is_wanted)
  claim every row_y, row in image {
    Search { x, y, reach, best: result }.has_settled(row, row_y, is_wanted)
  }

  var search = Search { x, y, reach }
  last_row = image.size - 1
  for rise in max(0, max(-y, y - last_row))..min(reach, max(y, last_row - y)) + 1 {
    invariant every row_y, row in image {
      if y - rise < row_y < y + rise { search.has_settled(row, row_y, is_wanted) }
    }

    if rise * rise > search.radius_squared() {
      proof settles_beyond(search, image, rise, is_wanted)
      return search.best
    }

    search.try_row(image, y - rise, is_wanted)
    if rise > 0 { search.try_row(image, y + rise, is_wanted) }
  }

  search.best
}

fn Search.radius_squared(self) -> Int { @best?.distance_squared else (@reach * @reach) }

// How far the circle that's left to search extends to each side of the tap, in row y.
inline fn Search.half_width(self, y: Pixels) -> Size? {
  claim every x: Pixels {
    (squared_distance(x, y, @x, @y) <= @radius_squared())
      == (result is some(half) and @x - half <= x <= @x + half)
  }

  room = @radius_squared() - (y - @y) * (y - @y)
  if room < 0 { none } else { room.isqrt() }
}

// Only the closest wanted pixel on each side of the tap can be a row's best.
fn Search.try_row(edit self, image: [Row], y: Int, is_wanted: fn(Owner) -> Bool) {
  require image.size <= max_coordinate
  claim if (old self).is_sound(image, is_wanted) {
    @is_sound(image, is_wanted) and if 0 <= y < image.size { @has_settled(image[y], y, is_wanted) }
  }

  claim if old @best is some(before) { @best is some(best) and best <= before }

  row = image.get(y) else return
  half_width = @half_width(y) else return
  if row.last_where(@x - half_width, @x, is_wanted) is some(x) { @offer(row, x, y) }

  // That settles the left side, and the next line settles the right.
  prove every x in 0..row.width() {
    if @x - half_width <= x <= @x and is_wanted(row.owner_at(x)) { @has_as_good_as(row, x, y) }
  }

  if row.first_where(@x, @x + half_width, is_wanted) is some(x) { @offer(row, x, y) }
}

fn Search.offer(edit self, row: Row, x: Pixels, y: Pixels) {
  claim if old @best is some(before) { @best is some(best) and best <= before }
  claim @best == old @best
    or (@best is some(best)
      and best.x == x
      and best.y == y
      and best.owner == row.owner_at(x)
      and best.distance_squared == squared_distance(x, y, @x, @y))

  // The best is then as good as this pixel, and any that's beyond it, as seen from the tap.
  claim every other in 0..row.width() {
    if other <= x <= @x or @x <= x <= other { @has_as_good_as(row, other, y) }
  }

  distance_squared = (x - @x) * (x - @x) + (y - @y) * (y - @y)
  candidate = Candidate { distance_squared, owner: row.owner_at(x), y, x }
  if @best is some(best) and best <= candidate { return }
  @best = candidate
}

// The best candidate is a wanted pixel that's in reach.
spec fn Search.is_sound(self, image: [Row], is_wanted: fn(Owner) -> Bool) -> Bool {
  best = @best else return true
  0 <= best.y < image.size
    and best.owner == image[best.y].owner_at(best.x)
    and is_wanted(best.owner)
    and best.distance_squared == squared_distance(best.x, best.y, @x, @y)
    and best.distance_squared <= @reach * @reach
}

// No wanted pixel of this row that's in reach is better than the best candidate.
spec fn Search.has_settled(self, row: Row, y: Int, is_wanted: fn(Owner) -> Bool) -> Bool {
  every x in 0..row.width() {
    if is_wanted(row.owner_at(x)) and squared_distance(x, y, @x, @y) <= @reach * @reach {
      @has_as_good_as(row, x, y)
    }
  }
}

spec fn Search.has_as_good_as(self, row: Row, x: Int, y: Int) -> Bool {
  @best is some(best)
    and (best.distance_squared, best.owner, best.y, best.x)
      <= (squared_distance(x, y, @x, @y), row.owner_at(x), y, x)
}

// Rows that are outside the circle have nothing to offer.
proof fn settles_beyond(search: Search, image: [Row], rise: Size, is_wanted: fn(Owner) -> Bool) {
  require rise * rise > search.radius_squared()
  claim every y, row in image {
    search.y - rise < y < search.y + rise or search.has_settled(row, y, is_wanted)
  }
}
