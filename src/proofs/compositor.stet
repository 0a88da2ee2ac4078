// What the compositor's bits and lists mean partway through its work.
part of compositor

spec fn is_covered(words: [Word], x: Int) -> Bool {
  0 <= x < words.size * 64 and has_bit(words[x / 64].covered, x % 64)
}

spec fn is_start(words: [Word], x: Int) -> Bool {
  0 <= x < words.size * 64 and has_bit(words[x / 64].starts, x % 64)
}

// Its pieces are what's visible of these strokes.
spec fn Compositor.holds(self, strokes: [Stroke]) -> Bool {
  every x in 0..@words.size * 64 {
    is_covered(@words, x) == (winner(strokes, x) is not none)
      and if is_start(@words, x) {
        x < @owners.size and winner(strokes, x) == @owners[x]
      } else {
        winner(strokes, x) is none or (x > 0 and winner(strokes, x) == winner(strokes, x - 1))
      }
  }
}

spec fn shows_at(stroke: Stroke, words: [Word], x: Int) -> Bool {
  stroke.has(x) and not is_covered(words, x)
}

spec fn starts_at(stroke: Stroke, words: [Word], x: Int) -> Bool {
  shows_at(stroke, words, x) and not shows_at(stroke, words, x - 1)
}

// The stroke has been put behind what was there before, but only to the left of `end`.
spec fn Compositor.has_marked(self, before: Compositor, stroke: Stroke, end: Int) -> Bool {
  @words.size == before.words.size
    and @owners.size == before.owners.size
    and (every x in 0..@words.size * 64 {
      is_covered(@words, x) == (is_covered(before.words, x) or (x < end and stroke.has(x)))
    })
    and (every x in 0..@words.size * 64 {
      is_start(@words, x)
        == (is_start(before.words, x) or (x < end and starts_at(stroke, before.words, x)))
    })
    and (every x, owner in @owners {
      owner
        == if x < end and starts_at(stroke, before.words, x) {
          stroke.owner
        } else {
          before.owners[x]
        }
    })
}

// The owner of the last piece that starts at or before x.
spec fn piece_owner(words: [Word], owners: [Owner], x: Int) -> Owner? {
  decreases max(x, 0)

  if x <= 0 or is_start(words, x) { owners.get(x) } else { piece_owner(words, owners, x - 1) }
}

// The runs, and then an unfinished one with this owner, have the pixels to the left of `end`.
spec fn Compositor.has_read(self, owner: Owner, end: Int) -> Bool {
  start_of(@runs, @runs.size) < min(max(end, 1), @owners.size)
    and (every index, run in @runs { start_of(@runs, index) < run.end })
    and (every index, run in @runs {
      every x in Int(start_of(@runs, index))..run.end {
        piece_owner(@words, @owners, x) == run.owner
      }
    })
    and (every x in Int(start_of(@runs, @runs.size))..max(end, 1) {
      piece_owner(@words, @owners, x) == owner
    })
}

spec fn shows_layers(row: Row, width: Int, layers: [Layer], y: Int) -> Bool {
  row.width() == width and every x in 0..Int(row.width()) {
    row.owner_at(x) == (top_owner(layers, x, y) else background)
  }
}

// The indexes below `count` of the layers that reach into a band.
spec fn in_band(layers: [Layer], count: Int, band: Int) -> [Int] {
  decreases max(count, 0)
  claim every index in result { 0 <= index < layers.size }

  if not 0 < count <= layers.size { return [] }
  figure = layers[count - 1].figure
  earlier = in_band(layers, count - 1, band)
  if figure.first_band() <= band < figure.end_band() { earlier + [count - 1] } else { earlier }
}

// This is top_owner, for just some of the layers.
spec fn top_among(layers: [Layer], indexes: [Int], x: Int, y: Int) -> Owner? {
  last = indexes.last() else return none
  top_among(layers, indexes[..indexes.size - 1], x, y)
    else if 0 <= last < layers.size { layers[last].owner_at(x, y) } else { none }
}

// The strokes are what these layers have in row y.
spec fn are_scanned(strokes: [Stroke], layers: [Layer], indexes: [Int], y: Int) -> Bool {
  opaque

  (every stroke in strokes {
    any layer in layers { stroke.right <= layer.figure.bounds.right }
  }) and (every x in 0..max_coordinate { winner(strokes, x) == top_among(layers, indexes, x, y) })
}

proof fn one_more_layer(
  before: [Stroke],
  after: [Stroke],
  layers: [Layer],
  indexes: [Int],
  index: Int,
  y: Int,
) {
  require 0 <= index < layers.size and are_scanned(before, layers, indexes, y)
  require layers[index].figure.is_traced(before, after, y, layers[index].owner)
  claim are_scanned(after, layers, indexes + [index], y)

  layer = layers[index]
  prove every x in 0..max_coordinate {
    winner(after, x) == (winner(before, x) else layer.owner_at(x, y))
  } by {
    winner_of_tail(after, before.size, layer.owner, x)
  }
}

proof fn winner_of_tail(strokes: [Stroke], from: Int, owner: Owner, x: Int) {
  require 0 <= from <= strokes.size, every i in from..strokes.size { strokes[i].owner == owner }
  claim winner(strokes, x)
    == (winner(strokes[..from], x)
      else if any i in from..strokes.size { strokes[i].has(x) } { owner } else { none })

  if from < strokes.size { winner_of_tail(strokes[..strokes.size - 1], from, owner, x) }
}

proof fn band_is_enough(
  strokes: [Stroke],
  layers: [Layer],
  band: Int,
  y: Int,
  width: Pixels,
  height: Pixels,
) {
  require band * band_height <= y < (band + 1) * band_height and are_clipped(layers, width, height)
  require are_scanned(strokes, layers, in_band(layers, layers.size, band), y)
  claim every stroke in strokes { stroke.right <= width }
  claim every x in 0..width { winner(strokes, x) == top_owner(layers, x, y) } by {
    others_miss_band(layers, layers.size, band, x, y)
  }
}

proof fn others_miss_band(layers: [Layer], count: Int, band: Int, x: Int, y: Int) {
  require 0 <= count <= layers.size and band * band_height <= y < (band + 1) * band_height
  claim top_among(layers, in_band(layers, count, band), x, y) == top_owner(layers[..count], x, y)

  if count > 0 { others_miss_band(layers, count - 1, band, x, y) }
}
