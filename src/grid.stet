// Positions on the pixel grid, where x grows to the right and y grows downward.

part proofs/grid

// Shapes are scanned in units of 2^-32 of a pixel. Within this limit, the product of two distances
// in those units fits in 128 bits.
pub const max_coordinate = 4_000_000

// A length in pixels, or a position that's counted from the buffer's top left corner.
pub type Pixels = Int where 0 <= it <= max_coordinate

// The pixels whose x is in left..right and whose y is in top..bottom.
pub data Bounds { left: Pixels, top: Pixels, right: Pixels, bottom: Pixels }

pub fn Bounds.of_size(width: Pixels, height: Pixels) -> Bounds {
  Bounds { left: 0, top: 0, right: width, bottom: height }
}

pub fn Bounds.is_empty(self) -> Bool { @left >= @right or @top >= @bottom }

pub spec fn Bounds.has(self, x: Int, y: Int) -> Bool { @left <= x < @right and @top <= y < @bottom }

pub spec fn Bounds.includes(self, other: Bounds) -> Bool {
  @left <= other.left and @top <= other.top and @right >= other.right and @bottom >= other.bottom
}

// These are inside out, so that including any other bounds gives just those.
pub fn Bounds.of_nothing() -> Bounds {
  Bounds { left: max_coordinate, top: max_coordinate, right: 0, bottom: 0 }
}

pub fn Bounds.include(edit self, other: Bounds) {
  (@left, @top) = (min(@left, other.left), min(@top, other.top))
  (@right, @bottom) = (max(@right, other.right), max(@bottom, other.bottom))
}

// How many pixels of a grid pass a test.
pub spec fn count_pixels(width: Pixels, height: Pixels, passes: fn(Int, Int) -> Bool) -> Int {
  range_list(0, height).sum(y => range_list(0, width).count(x => passes(x, y)))
}
