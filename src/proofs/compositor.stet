// What the compositor's bits mean partway through a row.
part of compositor

spec fn is_covered(words: [Word], x: Int) -> Bool {
  0 <= x < words.size * 64 and has_bit(words[x / 64].covered, x % 64)
}

spec fn is_start(words: [Word], x: Int) -> Bool {
  0 <= x < words.size * 64 and has_bit(words[x / 64].starts, x % 64)
}

// Its pieces are what's visible of these strokes.
spec fn Compositor.holds(self, strokes: [Stroke]) -> Bool {
  every x in 0..@words.size * 64 {
    is_covered(@words, x) == (winner(strokes, x) is not none)
      and if is_start(@words, x) {
        x < @owners.size and winner(strokes, x) == @owners[x]
      } else {
        winner(strokes, x) is none or (x > 0 and winner(strokes, x) == winner(strokes, x - 1))
      }
  }
}

spec fn shows_at(stroke: Stroke, words: [Word], x: Int) -> Bool {
  stroke.has(x) and not is_covered(words, x)
}

spec fn starts_at(stroke: Stroke, words: [Word], x: Int) -> Bool {
  shows_at(stroke, words, x) and not shows_at(stroke, words, x - 1)
}

// The stroke has been put behind what was there before, but only to the left of `end`.
spec fn Compositor.has_marked(self, before: Compositor, stroke: Stroke, end: Int) -> Bool {
  @words.size == before.words.size
    and @owners.size == before.owners.size
    and (every x in 0..@words.size * 64 {
      is_covered(@words, x) == (is_covered(before.words, x) or (x < end and stroke.has(x)))
    })
    and (every x in 0..@words.size * 64 {
      is_start(@words, x)
        == (is_start(before.words, x) or (x < end and starts_at(stroke, before.words, x)))
    })
    and (every x, owner in @owners {
      owner
        == if x < end and starts_at(stroke, before.words, x) {
          stroke.owner
        } else {
          before.owners[x]
        }
    })
}

// The owner of the last piece that starts at or before x.
spec fn piece_owner(words: [Word], owners: [Owner], x: Int) -> Owner? {
  decreases max(x, 0)

  if x <= 0 or is_start(words, x) { owners.get(x) } else { piece_owner(words, owners, x - 1) }
}

// The runs, and then an unfinished one with this owner, have the pixels to the left of `end`.
spec fn Compositor.has_read(self, owner: Owner, end: Int) -> Bool {
  start_of(@runs, @runs.size) < min(max(end, 1), @owners.size)
    and (every index, run in @runs { start_of(@runs, index) < run.end })
    and (every index, run in @runs {
      every x in Int(start_of(@runs, index))..run.end {
        piece_owner(@words, @owners, x) == run.owner
      }
    })
    and (every x in Int(start_of(@runs, @runs.size))..max(end, 1) {
      piece_owner(@words, @owners, x) == owner
    })
}

proof fn masks(first: Int, last: Int) {
  require 0 <= first < 64, 0 <= last < 64
  claim every bit in 0..64 { has_bit(all_bits, bit) }
  claim every bit in 0..64 { has_bit(all_bits <<% first, bit) == (bit >= first) }
  claim every bit in 0..64 { has_bit(all_bits >> (63 - last), bit) == (bit <= last) }
}

proof fn piece_goes_on(words: [Word], owners: [Owner], from: Int, to: Int) {
  require 0 <= from, every x in from..to { not is_start(words, x) }
  claim every x in from..to {
    piece_owner(words, owners, x) == piece_owner(words, owners, max(from - 1, 0))
  }
}
