// Flattens a stack of figures into rows of runs.
//
// It works from front to back, and keeps a bit for each pixel that's already covered. So a span
// costs a step for every 64 pixels, however many runs it passes behind, and nothing is sorted.
import ./grid { Pixels }
import ./rows { Column, Owner, Row, Run, background }
import ./shapes { Figure, Scratch, band_height }

pub data Layer { figure: Figure, owner: Owner }

// The figures have to be clipped to this width and height.
pub fn draw(width: Pixels, height: Pixels, front_to_back: [Layer]) -> List<Row> {
  var bands = List.filled(height.ceil_div(band_height), List<Size>())
  for index, layer in front_to_back {
    for band in layer.figure.first_band()..layer.figure.end_band() { bands[band].push(index) }
  }

  var drawn = List<Row>(), compositor = Compositor.new(width), scratch = Scratch.new()
  var strokes = List.filled(band_height, List<Stroke>())
  for band, indexes in bands {
    top = band * band_height
    for index in indexes {
      layer = front_to_back[index]
      layer.figure.scan(band, edit scratch, (y, left, right) => {
        strokes[y - top].push(Stroke { left: u32(left), right: u32(right), owner: layer.owner })
      })
    }

    for edit row in strokes.first_items(height - top) {
      drawn.push(compositor.flatten(row))
      row.clear()
    }
  }

  drawn
}

// An owner's bid for the pixels left..right.
type Stroke { left: Column, right: Column, owner: Owner }

type Compositor {
  words: List<Word>,    // These are all zero between rows.
  owners: List<Owner>,  // One for each pixel, which only means anything where a piece starts.
  runs: List<Run>,
}

// The state of 64 pixels. A bit in `starts` marks the first pixel of a stroke's visible piece.
type Word { covered: u64 = 0, starts: u64 = 0 }

const all_bits = u64.max_value()

fn Compositor.new(width: Pixels) -> Compositor {
  words = List.filled(width.ceil_div(64), Word {})
  Compositor { words, owners: List.filled(width, background), runs: [] }
}

// Gives each pixel to the first stroke that has it, or else to the background.
fn Compositor.flatten(edit self, front_to_back: [Stroke]) -> Row {
  for stroke in front_to_back { @put_behind(stroke) }
  @put_behind(Stroke { left: 0, right: u32(@owners.size), owner: background })
  @take_row()
}

inline fn Compositor.put_behind(edit self, stroke: Stroke) {
  if stroke.left >= stroke.right { return }
  (first, last) = (Int(stroke.left), Int(stroke.right) - 1)
  var mask = all_bits <<% (first % 64), carry: u64 = 0
  for index in first / 64..=last / 64 {
    if index == last / 64 { mask &= all_bits >> (63 - last % 64) }
    edit word = @words[index]
    visible = mask & ~word.covered

    // A piece starts at each visible pixel whose left neighbor isn't visible.
    starts = visible & ~((visible <<% 1) | carry)
    word.covered |= mask
    word.starts |= starts
    each_bit(starts, bit => { @owners[index * 64 + bit] = stroke.owner })
    (mask, carry) = (all_bits, visible >> 63)
  }
}

// Reads the pieces from left to right, joining those with the same owner, and clears the row.
fn Compositor.take_row(edit self) -> Row {
  var owner = @owners.first() else return Row.new([])
  @runs.clear()
  for index, word in @words {
    each_bit(word.starts, bit => {
      x = index * 64 + bit
      if @owners[x] != owner { @runs.push(Run { end: u32(x), owner }) }
      owner = @owners[x]
    })
  }

  @runs.push(Run { end: u32(@owners.size), owner })
  @words.fill(Word {})
  Row.new(@runs)
}

// Visits the position of each bit that's set, from the lowest.
inline fn each_bit(bits: u64, visit: fn(Int)) {
  var rest = bits
  while rest != 0 {
    visit(rest.trailing_zeros())
    rest &= rest - 1
  }
}
