// Searches outward from a tap, a row above and a row below at a time. Each find shrinks the circle
// that's left to search, so a long reach costs nothing where something is close.
import ./grid { Pixels, max_coordinate }
import ./rows { Owner, Row }

// A tap that's any further out can't reach a buffer.
pub type TapCoordinate = Int where -max_coordinate <= it <= 2 * max_coordinate

// The least of these wins, so the order of the fields is how ties are broken.
pub data Candidate { distance_squared: Int, owner: Owner, y: Int, x: Int }

Candidate is Ordered

type Search { x: TapCoordinate, y: TapCoordinate, reach: Pixels, best: Candidate? = none }

pub fn find(
  image: [Row],
  x: TapCoordinate,
  y: TapCoordinate,
  reach: Pixels,
  is_wanted: fn(Owner) -> Bool,
) -> Candidate? {
  var search = Search { x, y, reach }
  last_row = image.size - 1
  for rise in max(0, max(-y, y - last_row))..=min(reach, max(y, last_row - y)) {
    if rise * rise > search.radius_squared() { break }
    search.try_row(image, y - rise, is_wanted)
    if rise > 0 { search.try_row(image, y + rise, is_wanted) }
  }

  search.best
}

fn Search.radius_squared(self) -> Int { @best?.distance_squared else (@reach * @reach) }

// Only the closest wanted pixel on each side of the tap can be a row's best.
fn Search.try_row(edit self, image: [Row], y: Int, is_wanted: fn(Owner) -> Bool) {
  row = image.get(y) else return
  room = @radius_squared() - (y - @y) * (y - @y)
  if room < 0 { return }
  half_width = room.isqrt()
  if row.last_where(@x - half_width, @x, is_wanted) is some(x) { @offer(row, x, y) }
  if row.first_where(@x, @x + half_width, is_wanted) is some(x) { @offer(row, x, y) }
}

fn Search.offer(edit self, row: Row, x: Int, y: Int) {
  distance_squared = (x - @x) * (x - @x) + (y - @y) * (y - @y)
  candidate = Candidate { distance_squared, owner: row.owner_at(x), y, x }
  if @best is some(best) and best <= candidate { return }
  @best = candidate
}
