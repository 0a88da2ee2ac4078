// Flattens a stack of figures into rows of runs.
//
// It works from front to back, and keeps a bit for each pixel that's already covered. So a span
// costs a step for every 64 pixels, however many runs it passes behind, and nothing is sorted.
import ./grid { Pixels, max_coordinate }
import ./rows { Column, Owner, Row, Run, Stroke, background, start_of }
import ./shapes { Figure, Scratch, band_height }

part proofs/compositor

pub data Layer { figure: Figure, owner: Owner }

// The owner of the first layer that covers this pixel.
pub spec fn top_owner(layers: [Layer], x: Int, y: Int) -> Owner? {
  last = layers.last() else return none
  top_owner(layers[..layers.size - 1], x, y) else last.owner_at(x, y)
}

spec fn Layer.owner_at(self, x: Int, y: Int) -> Owner? {
  if @figure.covers(x, y) { @owner } else { none }
}

pub spec fn are_clipped(layers: [Layer], width: Int, height: Int) -> Bool {
  every layer in layers {
    layer.figure.bounds.right <= width and layer.figure.bounds.bottom <= height
  }
}

pub fn draw(width: Pixels, height: Pixels, front_to_back: [Layer]) -> List<Row> {
  proved require are_clipped(front_to_back, width, height)
  claim result.size == height and every row in result { row.width() == width }
  claim every y, row in result {
    every x in 0..width {
      row.owner_at(x) == (top_owner(front_to_back, x, y) else background)
    }
  }

  var drawn = List<Row>(), compositor = Compositor.new(width), scratch = Scratch.new()
  var lists = List.filled(band_height, List<Stroke>())
  bands = group_by_band(front_to_back, height)
  for band, indexes in bands {
    invariant lists.size == band_height and drawn.size == min(band * band_height, height)
    invariant compositor.is_clear() and compositor.owners.size == width
    invariant every y, row in drawn { shows_layers(row, width, front_to_back, y) }

    top = band * band_height
    scan_band(front_to_back, indexes, band, edit scratch, edit lists)
    for row in 0..min(band_height, height - top) {
      invariant compositor.is_clear() and compositor.owners.size == width
      invariant every y, each in drawn { shows_layers(each, width, front_to_back, y) }

      proof band_is_enough(lists[row], front_to_back, band, top + row, width, height)
      drawn.push(compositor.flatten(lists[row]))
    }
  }

  drawn
}

// Lists the indexes of the layers that reach into each band.
fn group_by_band(layers: [Layer], height: Pixels) -> List<List<Size>> {
  proved require every layer in layers { layer.figure.bounds.bottom <= height }
  claim result.size == height.ceil_div(band_height)
  claim every band, indexes in result { indexes == in_band(layers, layers.size, band) }

  var bands = List.filled(height.ceil_div(band_height), List<Size>())
  for index, layer in layers {
    for band in layer.figure.first_band()..layer.figure.end_band() { bands[band].push(index) }
  }

  bands
}

// Fills each list with the strokes that some of the layers have in one row of a band.
fn scan_band(
  layers: [Layer],
  indexes: [Size],
  band: Pixels,
  edit scratch: Scratch,
  edit lists: [List<Stroke>],
) {
  require lists.size == band_height
  proved require every index in indexes { index < layers.size }
  claim lists.size == band_height
  claim every row in 0..band_height {
    are_scanned(lists[row], layers, indexes, band * band_height + row)
  }

  for edit strokes in lists { strokes.clear() }
  for done, index in indexes {
    invariant every row in 0..band_height {
      are_scanned(lists[row], layers, indexes[..done], band * band_height + row)
    }

    spec before = lists
    layer = layers[index]
    layer.figure.scan(band, edit scratch, edit lists, layer.owner)
    prove every row in 0..band_height {
      are_scanned(lists[row], layers, indexes[..done + 1], band * band_height + row)
    } by {
      one_more_layer(
        before[row],
        lists[row],
        layers,
        indexes[..done],
        index,
        band * band_height + row,
      )
    }
  }
}

// The owner of the first stroke that has this pixel.
spec fn winner(strokes: [Stroke], x: Int) -> Owner? {
  last = strokes.last() else return none
  winner(strokes[..strokes.size - 1], x) else if last.has(x) { last.owner } else { none }
}

type Compositor {
  words: List<Word>,
  owners: List<Owner>,  // One for each pixel, which only means anything where a piece starts.
  runs: List<Run>,
} where owners.size <= max_coordinate and words.size == owners.size.ceil_div(64)

// The state of 64 pixels. A bit in `starts` marks the first pixel of a stroke's visible piece.
type Word { covered: u64 = 0, starts: u64 = 0 }

// This is its state between rows.
spec fn Compositor.is_clear(self) -> Bool {
  every word in @words { word.covered == 0 and word.starts == 0 }
}

const all_bits = u64.max_value()

fn Compositor.new(width: Pixels) -> Compositor {
  words = List.filled(width.ceil_div(64), Word {})
  Compositor { words, owners: List.filled(width, background), runs: [] }
}

// Gives each pixel to the first stroke that has it, or else to the background.
fn Compositor.flatten(edit self, front_to_back: [Stroke]) -> Row {
  proved require @is_clear(), every stroke in front_to_back { stroke.right <= @owners.size }
  claim @is_clear() and @owners.size == old @owners.size and result.width() == @owners.size
  claim every x in 0..@owners.size {
    result.owner_at(x) == (winner(front_to_back, x) else background)
  }

  spec width = @owners.size
  for done, stroke in front_to_back {
    // The pieces are what would be visible if there were no more strokes.
    invariant @owners.size == width and @holds(front_to_back[..done])

    @put_behind(stroke, proof_only(front_to_back[..done]))
  }

  rest = Stroke.new(0, @owners.size, background)
  @put_behind(rest, proof_only(front_to_back))
  prove every x in 0..width {
    winner(front_to_back + [rest], x) == (winner(front_to_back, x) else background)
  }

  @take_row()
}

inline fn Compositor.put_behind(edit self, stroke: Stroke, in_front: ProofOnly<List<Stroke>>) {
  proved require stroke.right <= @owners.size and @holds(in_front)
  claim @owners.size == old @owners.size and @holds(in_front + [stroke])

  if stroke.left < stroke.right { @mark(stroke) }
}

// Covers the stroke's pixels a word at a time, and notes where its visible pieces start.
inline fn Compositor.mark(edit self, stroke: Stroke) {
  proved require stroke.left < stroke.right <= @owners.size
  claim @has_marked(old self, stroke, @words.size * 64)

  (first, last) = (Int(stroke.left), Int(stroke.right) - 1)
  var mask = all_bits <<% (first % 64), carry: u64 = 0
  for index in first / 64..last / 64 + 1 {
    invariant @has_marked(old self, stroke, index * 64)
    invariant every bit in 0..64 { has_bit(mask, bit) == (first <= index * 64 + bit) }
    invariant carry == if shows_at(stroke, old @words, index * 64 - 1) { 1 } else { 0 }

    spec before = self
    if index == last / 64 { mask &= all_bits >> (63 - last % 64) }
    prove every bit in 0..64 { has_bit(mask, bit) == (first <= index * 64 + bit <= last) }
    prove every bit in 0..64 {
      has_bit(@words[index].covered, bit) == is_covered(old @words, index * 64 + bit)
    }

    starts = @words[index].cover(mask, edit carry)
    prove every bit in 0..64 {
      has_bit(starts, bit) == starts_at(stroke, old @words, index * 64 + bit)
    }

    set_each(edit @owners, index * 64, starts, stroke.owner)
    mask = all_bits
  }
}

// Covers the mask's pixels, and returns those that start a piece. The carry is 1 if the stroke was
// visible at the last pixel of the word before.
inline fn Word.cover(edit self, mask: u64, edit carry: u64) -> u64 {
  proved require carry <= 1
  spec hidden = old @covered
  claim every bit in 0..64 {
    has_bit(@covered, bit) == (has_bit(hidden, bit) or has_bit(mask, bit))
  }

  claim every bit in 0..64 {
    has_bit(@starts, bit) == (has_bit(old @starts, bit) or has_bit(result, bit))
  }

  claim every bit in 0..64 {
    has_bit(result, bit)
      == (has_bit(mask, bit)
        and not has_bit(hidden, bit)
        and if bit == 0 {
          old carry == 0
        } else {
          has_bit(hidden, bit - 1) or not has_bit(mask, bit - 1)
        })
  }

  claim carry == if has_bit(mask, 63) and not has_bit(hidden, 63) { 1 } else { 0 }

  visible = mask & ~@covered

  // A piece starts at each visible pixel whose left neighbor isn't visible.
  starts = visible & ~((visible <<% 1) | carry)
  @covered |= mask
  @starts |= starts
  carry = visible >> 63
  starts
}

// Gives the owner to the pixel at `base + bit`, for each bit that's set.
inline fn set_each(edit owners: [Owner], base: Size, bits: u64, owner: Owner) {
  proved require every bit in 0..64 {
    if has_bit(bits, bit) { base + bit < owners.size }
  }

  claim owners.size == old owners.size
  claim every x in 0..owners.size {
    owners[x] == if has_bit(bits, x - base) { owner } else { (old owners)[x] }
  }

  var rest = bits
  while rest != 0 {
    invariant every bit in 0..64 {
      if has_bit(rest, bit) { has_bit(bits, bit) }
    }

    invariant every x in 0..owners.size {
      owners[x]
        == if has_bit(bits, x - base) and not has_bit(rest, x - base) {
          owner
        } else {
          (old owners)[x]
        }
    }

    owners[base + take_lowest(edit rest)] = owner
  }
}

// Reads the pieces from left to right, joining those with the same owner, and clears the row.
fn Compositor.take_row(edit self) -> Row {
  proved require every x in @owners.size..@words.size * 64 { not is_start(@words, x) }
  claim @is_clear() and @owners.size == old @owners.size and result.width() == @owners.size
  claim every x in 0..@owners.size {
    result.owner_at(x) == piece_owner(old @words, old @owners, x)
  }

  var owner = @owners.first() else return Row.new([])
  @runs.clear()
  for index, word in @words {
    invariant @has_read(owner, index * 64)

    var rest = word.starts
    spec var done = 0
    while rest != 0 {
      invariant 0 <= done <= 64 and @has_read(owner, index * 64 + done)
      invariant every bit in 0..64 {
        has_bit(rest, bit) == (bit >= done and has_bit(word.starts, bit))
      }

      x = index * 64 + take_lowest(edit rest)
      prove is_start(@words, x)
      if @owners[x] != owner { @runs.push(Run { end: u32(x), owner }) }
      owner = @owners[x]
      spec done = x - index * 64 + 1
    }
  }

  @runs.push(Run { end: u32(@owners.size), owner })
  @words.fill(Word {})
  Row.new(@runs)
}

// Clears the lowest bit that's set, and returns its position.
inline fn take_lowest(edit bits: u64) -> Int {
  proved require bits != 0
  claim has_bit(old bits, result) and bits < old bits
  claim every bit in 0..64 {
    if has_bit(old bits, bit) { bit >= result }
  }

  claim every bit in 0..64 {
    has_bit(bits, bit) == (has_bit(old bits, bit) and bit != result)
  }

  lowest = bits.trailing_zeros()
  bits &= bits - 1
  lowest
}
