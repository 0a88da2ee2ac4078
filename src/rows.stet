// One row of the buffer, as runs of pixels that have the same owner.
import ./grid { Pixels, max_coordinate }

// An object's position in the buffer's list of objects. Unlike the caller's numbers these are
// dense, so anything that's kept for each object can be a list.
pub type Owner = u32

pub const background: Owner = 0

pub type Column = u32 where it <= max_coordinate

// A run starts where the one before it ends.
pub data Run { end: Column, owner: Owner }

// An owner's bid for the pixels left..right.
pub data Stroke { left: Column, right: Column, owner: Owner }

pub fn Stroke.new(left: Pixels, right: Pixels, owner: Owner) -> Stroke {
  Stroke { left: u32(left), right: u32(right), owner }
}

pub spec fn Stroke.has(self, x: Int) -> Bool { @left <= x < @right }

pub type Row { pub readonly runs: List<Run> } where has_no_empty_runs(runs)

fn has_no_empty_runs(runs: [Run]) -> Bool {
  runs.size.all_below(index => start_of(runs, index) < runs[index].end)
}

pub fn start_of(runs: [Run], index: Size) -> Column {
  require index <= runs.size

  if index == 0 { 0 } else { runs[index - 1].end }
}

pub fn Row.new(take runs: List<Run>) -> Row { Row { runs } }

pub fn Row.width(self) -> Column { start_of(@runs, @runs.size) }

// The index of the run that has x, or the number of runs if x is beyond them.
fn Row.index_at(self, x: Int) -> Size {
  claim result <= @runs.size
  claim every index, run in @runs { (index < result) == (run.end <= x) }

  @runs.partition_point(run => run.end <= x)
}

// Everything off either end of the row is background.
pub fn Row.owner_at(self, x: Int) -> Owner {
  claim every index, run in @runs {
    if start_of(@runs, index) <= x < run.end { result == run.owner }
  }

  claim 0 <= x < @width() or result == background

  index = @index_at(x)
  if x >= 0 and index < @runs.size { @runs[index].owner } else { background }
}

// The runs that have the pixels from this one on.
pub inline fn Row.runs_from(self, from: Pixels) -> [Run] {
  claim if result.last() is some(last) { last.end == @width() } else { from >= @width() }
  claim every index, run in result {
    start = if index == 0 { from } else { Int(result[index - 1].end) }
    start < run.end
      and @owner_at(start) == run.owner
      and every x in start..run.end { @owner_at(x) == run.owner }
  }

  @runs[@index_at(from)..]
}

// The leftmost pixel in from..=to whose owner is wanted.
pub inline fn Row.first_where(self, from: Int, to: Int, is_wanted: fn(Owner) -> Bool) -> Int? {
  claim if result is some(found) {
    max(from, 0) <= found <= to and found < @width() and is_wanted(@owner_at(found))
  }

  claim every other in max(from, 0)..@width() {
    if other <= to and is_wanted(@owner_at(other)) { result is some(found) and found <= other }
  }

  var x = max(from, 0)
  for index in @index_at(x)..@runs.size {
    if x > to { break }
    if is_wanted(@runs[index].owner) { return x }
    x = @runs[index].end
  }

  none
}

// The rightmost pixel in from..=to whose owner is wanted.
pub inline fn Row.last_where(self, from: Int, to: Int, is_wanted: fn(Owner) -> Bool) -> Int? {
  claim if result is some(found) {
    max(from, 0) <= found <= to and found < @width() and is_wanted(@owner_at(found))
  }

  claim every other in max(from, 0)..@width() {
    if other <= to and is_wanted(@owner_at(other)) { result is some(found) and found >= other }
  }

  for index in reverse 0..min(@index_at(to) + 1, @runs.size) {
    // The runs that it has passed have no wanted pixel in range.
    invariant every other in 0..@width() {
      if other <= to and is_wanted(@owner_at(other)) { @index_at(other) < index }
    }

    x = min(Int(@runs[index].end) - 1, to)
    if x < max(from, 0) { break }
    if is_wanted(@runs[index].owner) { return x }
  }

  none
}
