fn stroke(left: Column, right: Column, owner: Owner) -> Stroke { Stroke { left, right, owner } }

fn runs_of(width: Pixels, strokes: [Stroke]) -> List<(Int, Int)> {
  var compositor = Compositor.new(width)
  compositor.flatten(strokes).runs.map(run => (Int(run.end), Int(run.owner)))
}

test "a stroke in front splits the one behind it" {
  expect runs_of(200, [stroke(60, 70, 1), stroke(10, 128, 2)])
    == [(10, 0), (60, 2), (70, 1), (128, 2), (200, 0)]
}

test "touching strokes with one owner make one run" {
  expect runs_of(64, [stroke(0, 9, 1), stroke(9, 64, 1)]) == [(64, 1)]
}

test "a row with no width has no runs" { expect runs_of(0, []).is_empty() }

type FewOwners = u8 where 1 <= it <= 3

test "each pixel goes to the first stroke that has it" (rows: List<List<(u8, u8, FewOwners)>>) {
  width = each(255, 256, 257)
  var compositor = Compositor.new(width)
  for strokes in rows {
    row = compositor.flatten(strokes.map(((left, right, owner)) => stroke(left, right, owner)))
    for x in -1..=width {
      expect row.owner_at(x) == (strokes.first_where(s => s.0 <= x < s.1).map(s => s.2) else 0)
    }

    for index in 1..row.runs.size { expect row.runs[index - 1].owner != row.runs[index].owner }
  }
}
