// A slow and obvious version of the package, which keeps every pixel and shares none of its code.
import deckpick { Enclosed, Group, GroupError, Hit, Item, ObjectId, Point, Shape, Span }

pub data Cell { id: ObjectId, is_selectable: Bool }

pub data Picture {
  width: Size,
  height: Size,
  cells: List<List<Cell?>>,
  stack: List<ObjectId>,
  groups: List<Group> = [],
}

// Paints each item over the last, by asking about every pixel.
pub fn Picture.new(width: Size, height: Size, items: [Item]) -> Picture {
  var cells = List.filled(height, List<Cell?>.filled(width, none))
  for item in items {
    if item.role == :see_through { continue }
    cell = Cell { id: item.id, is_selectable: item.role == :selectable }
    for y in 0..height {
      for x in 0..width {
        if covers(item.shape, x, y) { cells[y][x] = cell }
      }
    }
  }

  stack = items.filter(item => item.role != :see_through).map(item => item.id)
  Picture { width, height, cells, stack }
}

pub fn Picture.cell(self, x: Int, y: Int) -> Cell? { try (try @cells.get(y)).get(x) }

pub fn Picture.visible_pixels(self, id: ObjectId) -> Int {
  objects = @objects_of(id)
  @cells.sum(row => row.count(cell => cell is some(shown) and objects.has(shown.id)))
}

// The objects that an id stands for.
fn Picture.objects_of(self, id: ObjectId) -> List<ObjectId> {
  group = @groups.first_where(other => other.id == id) else return [id]
  group.members.flat_map(member => @objects_of(member))
}

// Measures to every selectable pixel. Of equally good ones, it takes the first in reading order.
pub fn Picture.pick(self, tap_x: Int, tap_y: Int, reach: Int, favorites: [ObjectId] = []) -> Hit? {
  var in_reach = List<(Int, Hit)>()
  for y, row in @cells {
    for x, cell in row {
      squared = (x - tap_x) * (x - tap_x) + (y - tap_y) * (y - tap_y)
      if cell is some(shown) and shown.is_selectable and squared <= reach * reach {
        in_reach.push((squared, Hit { id: shown.id, x, y }))
      }
    }
  }

  if in_reach.first_where(((squared, _)) => squared == 0) is some((_, direct)) { return direct }

  objects = favorites.flat_map(id => @objects_of(id))
  favored = in_reach.filter(((_, hit)) => objects.has(hit.id))
  choices = if favored.is_empty() { in_reach } else { favored }
  (try choices.min_by(((squared, hit)) => (squared, -@level_of(hit.id), hit.y, hit.x))).1
}

pub fn Picture.answer_for(self, id: ObjectId, kind: Int) -> ObjectId {
  groups_around(@groups, id).last_where(group => group.kind == kind)?.id else id
}

fn Picture.level_of(self, id: ObjectId) -> Int { @stack.find_last(id) else panic("it was painted") }

pub fn Picture.enclosed_by(self, lasso: Shape) -> List<Enclosed> {
  var inside = Map<ObjectId, Int>()
  for y, row in @cells {
    for x, cell in row {
      if cell is some(shown) and shown.is_selectable and covers(lasso, x, y) {
        inside.increment(shown.id)
      }
    }
  }

  inside.keys().sorted().map(id => {
    Enclosed { id, pixels_inside: inside[id], visible_pixels: @visible_pixels(id) }
  })
}

pub fn Picture.enclosed_by_kind(self, lasso: Shape, kind: Int) -> List<Enclosed> {
  var inside = List<ObjectId>()  // The object at each pixel in the loop.
  for y, row in @cells {
    for x, cell in row {
      if cell is some(shown) and covers(lasso, x, y) { inside.push(shown.id) }
    }
  }

  answers = Set.of(@enclosed_by(lasso).map(object => @answer_for(object.id, kind)))
  answers.keys().sorted().map(id => {
    objects = @objects_of(id)
    pixels_inside = inside.count(object => objects.has(object))
    Enclosed { id, pixels_inside, visible_pixels: @visible_pixels(id) }
  })
}

// Stamps a square on each selected pixel, and then reads off the marks on the other pixels.
pub fn Picture.outline(self, selection: [ObjectId], thickness: Int) -> List<Span> {
  objects = selection.flat_map(id => @objects_of(id))
  is_selected = @cells.map(row => row.map(cell => cell is some(shown) and objects.has(shown.id)))
  var is_near = List.filled(@height, List.filled(@width, false))
  for y in 0..@height {
    for x in 0..@width {
      if not is_selected[y][x] { continue }
      for near_y in max(y - thickness, 0)..min(y + thickness + 1, @height) {
        is_near[near_y][max(x - thickness, 0)..min(x + thickness + 1, @width)].fill(true)
      }
    }
  }

  var spans = List<Span>()
  for y in 0..@height {
    for x in 0..@width {
      if is_selected[y][x] or not is_near[y][x] { continue }
      if edit spans.last() is some(last) and last.y == y and last.right == x {
        last.right += 1
      } else {
        spans.push(Span { y, left: x, right: x + 1 })
      }
    }
  }

  spans
}

// The groups that an id is in, from the inside out. Around a cycle, this stops after a full lap.
pub fn groups_around(groups: [Group], id: ObjectId) -> List<Group> {
  var around = List<Group>(), inner = id
  for _ in groups {
    outer = groups.first_where(group => group.members.has(inner)) else break
    around.push(outer)
    inner = outer.id
  }

  around
}

// Every reason to refuse these groups.
pub fn Picture.faults_of(self, groups: [Group]) -> List<GroupError> {
  var faults = List<GroupError>()
  for group in groups {
    id = group.id
    if @stack.has(id) or groups.count(other => other.id == id) > 1 { faults.push(:id_taken(id)) }
    if groups_around(groups, id).any(outer => outer.id == id) { faults.push(:inside_itself(id)) }
    for member in group.members {
      if groups.count(other => other.members.has(member)) > 1 {
        faults.push(:in_two_groups(member))
      }
    }
  }

  faults
}

// These floats give exact answers, since the tests' coordinates are small multiples of 1/256.
fn covers(shape: Shape, column: Int, row: Int) -> Bool {
  probe = Point { x: F64(column) + 0.5 + F64(2).powi(-16), y: F64(row) + 0.5 + F64(2).powi(-28) }
  match shape {
    :rect(x, y, width, height) =>
      is_between(probe.x, x, x + width) and is_between(probe.y, y, y + height)
    :circle(x, y, radius) => (probe.x - x).powi(2) + (probe.y - y).powi(2) < radius.powi(2)
    :polygon(corners) => turns_around(probe, corners) != 0
    :path(rings) => rings.sum(corners => turns_around(probe, corners)) != 0
  }
}

fn is_between(value: F64, a: F64, b: F64) -> Bool { a <= value < b or b <= value < a }

// Adds up the directions of the edges that pass to the right of the point.
fn turns_around(point: Point, corners: [Point]) -> Int {
  var turns = 0
  for index, a in corners {
    b = corners[(index + 1) % corners.size]
    side = (b.x - a.x) * (point.y - a.y) - (point.x - a.x) * (b.y - a.y)
    if a.y <= point.y < b.y and side > 0.0 { turns += 1 }
    if b.y <= point.y < a.y and side < 0.0 { turns -= 1 }
  }

  turns
}
