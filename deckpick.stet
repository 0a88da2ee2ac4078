// Draws a deck plan's object numbers into a hidden run-length buffer, and answers questions about
// what's visible from that buffer alone.
//
// Positions are in pixels from the top left corner, and pixel (x, y) has its center at
// (x + 0.5, y + 0.5).

pub module

import ./src/compositor { Layer, are_clipped, top_owner }
import ./src/grid {
  Bounds, count_is_bounded, count_is_positive, count_pixels, counts_add_up, counts_agree,
}
import ./src/nearest { squared_distance }
import ./src/nesting { Nesting, Position, are_valid, has_fault, kind_in, lister_in }
import ./src/regions { Region, are_in_order, has_pixel }
import ./src/rows { Owner, Row, background }
import ./src/shapes { Figure }
import ./src/tally { Tally, is_owner }

part src/stack, src/terms, src/proofs/deckpick, src/proofs/groups, src/proofs/loops

pub type Group = nesting.Group
pub type GroupError = nesting.GroupError
pub type Kind = nesting.Kind
pub type Pixels = grid.Pixels
pub type Point = shapes.Point
pub type Shape = shapes.Shape
pub type ShapeError = shapes.ShapeError
pub type Span = regions.Span

// The caller's own number for an object, such as a cabin number. Any Int will do, even 0.
pub type ObjectId = Int

pub type Role =
  | selectable
  | solid        // It hides what's under it but can't be picked, like a wall.
  | see_through  // It has no pixels in the buffer, like a label or a watermark.

// One shape of the plan. Items with the same id are parts of one object.
pub data Item { id: ObjectId, shape: Shape, role: Role = :selectable }

pub type PlanError =
  | bad_shape(id: ObjectId, reason: ShapeError)
  // This usually means that two objects were given one number, and would be counted as one.
  | both_selectable_and_solid(id: ObjectId)

PlanError is Shown {
  fn text(self) -> Text {
    match self {
      :bad_shape(id, reason) => "object {id} can't be drawn: {reason}"
      :both_selectable_and_solid(id) => "object {id} has both selectable and solid parts"
    }
  }
}

// A buffer never changes. When the plan or the view does, draw a new one.
pub type PickBuffer {
  pub readonly width: Pixels,
  pub readonly height: Pixels,
  rows: List<Row>,
  objects: List<Object>,  // By Owner: the background, and then the objects from the top down.
  owners: Map<ObjectId, Owner>,
  counts: List<Int>,  // How many pixels each Owner has.
  nesting: Nesting = Nesting.empty(),
  group_counts: List<Int> = [],  // How many pixels each group has, by its position.
}
  where rows.size == height
    and rows.all(row => row.width() == width)
    and objects.size > 0
    and not objects[background].is_selectable
  claim are_indexed(@objects, @owners) and are_within(@objects, @width, @height)
  claim every y, row in @rows {
    every x in 0..@width { may_own(@objects, row.owner_at(x), x, y) }
  }
  claim @counts.size == @objects.size
  claim every owner, count in @counts {
    count == count_pixels(@width, @height, (x, y) => is_owner(@rows, owner, x, y))
  }
  claim every group in @nesting.groups { not @owners.has(group.id) }
  claim @group_counts.size == @nesting.groups.size and every at, count in @group_counts {
    count == pixels_in(@rows, @width, @height, @objects, @nesting, @nesting.groups[at].id)
  }

type Object {
  id: ObjectId,
  is_selectable: Bool,
  bounds: Bounds = Bounds.of_nothing(),  // All of its runs are in here.
}

// Draws the items in the order of the visible plan, so that each covers those before it.
pub fn PickBuffer.new(width: Pixels, height: Pixels, items: [Item]) -> PickBuffer fails PlanError {
  require items.size <= u32.max_value(), "a buffer numbers its objects in 32 bits"
  claim never panics
  claim terminates

  // Every valid plan is drawn, and no other.
  claim succeeds == is_valid_plan(items)
  claim if fails error { is_fault_of(error, items) }
  claim if succeeds { result.width == width and result.height == height }

  // What I see is what I hit.
  claim if succeeds { result.shows(items) }

  // The objects are ranked as they're stacked.
  claim if succeeds { result.is_ranked_as(items) }

  // It has just the plan's objects, showing or not, and no groups.
  claim if succeeds {
    every id: ObjectId {
      result.has_object(id) == (any item in items { item.is_drawn() and item.id == id })
        and result.kind_of(id) is none
        and result.group_of(id) is none
    }
  }

  Stack { objects, owners, layers } = Stack.new(items, width, height)
  drawn = compositor.draw(width, height, layers)
  totals = Tally.of_image(drawn, width, objects.size)
  PickBuffer { width, height, rows: drawn, objects, owners, counts: totals.counts }
}

// The same plan with these groups, in place of any that it had. They may come in any order.
pub fn PickBuffer.with_groups(take self, groups: [Group]) -> PickBuffer fails GroupError {
  claim never panics
  claim terminates

  // All valid groups are taken, and no others.
  claim succeeds == are_valid(groups, (old self).owners)
  claim if fails error { has_fault(groups, (old self).owners, error) }
  claim if succeeds {
    every id: ObjectId {
      result.kind_of(id) == kind_in(groups, id) and result.group_of(id) == lister_in(groups, id)
    }
  }

  // Nothing that was drawn changes.
  claim if succeeds { result.is_drawn_as(old self) }

  nested = Nesting.new(groups, @owners)
  group_counts = @count_groups(nested)
  PickBuffer { ..self, nesting: nested, group_counts }
}

// Adds up each group's members, starting with the innermost groups.
fn PickBuffer.count_groups(self, nested: Nesting) -> List<Int> {
  proved require every group in nested.groups { not @owners.has(group.id) }
  claim result.size == nested.groups.size
    and every at, count in result { count == @pixels_of(nested, nested.groups[at].id) }

  var totals = List.filled(nested.groups.size, 0)
  for done, at in reverse nested.order {
    invariant totals.size == nested.groups.size and every i in done..nested.order.size {
      totals[nested.order[i]] == @pixels_of(nested, nested.groups[nested.order[i]].id)
    }

    members = nested.groups[at].members
    var total = 0
    for added, member in members {
      invariant total == @pixels_of_first(nested, members, added)

      proof one_more_member(self, nested, at, added)
      total += if nested.position_of(member) is some(inner) {
        totals[inner]
      } else {
        proof counts_object(self, nested, member)
        @count_object(member)
      }
    }

    proof all_members(self, nested, at)
    totals[at] = total
  }

  totals
}

// This is none unless the id is a group's.
pub fn PickBuffer.kind_of(self, id: ObjectId) -> Kind? {
  claim never panics
  claim terminates

  @nesting.kind_of(id)
}

// The group that lists this id as a member, whether or not the plan has anything with that id.
pub fn PickBuffer.group_of(self, id: ObjectId) -> ObjectId? {
  claim never panics
  claim terminates

  @nesting.group_of(id)
}

// The object that's visible at a pixel, whether or not it's selectable.
pub fn PickBuffer.object_at(self, x: Int, y: Int) -> ObjectId? {
  claim never panics
  claim terminates

  // Nothing is visible off the buffer.
  claim result is none or (0 <= x < @width and 0 <= y < @height)

  owner = @owner_at(x, y)
  if owner == background { none } else { @objects[owner].id }
}

internal fn PickBuffer.owner_at(self, x: Int, y: Int) -> Owner {
  if 0 <= y < @height { @rows[y].owner_at(x) } else { background }
}

// A group has the pixels of all the objects in it, solid ones too. This is 0 for an object that's
// covered, off the buffer, see-through or not in the plan.
pub fn PickBuffer.visible_pixels(self, id: ObjectId) -> Int {
  claim never panics
  claim terminates

  // The count is exact.
  claim result == count_pixels(@width, @height, (x, y) => @is_shown_at(id, x, y))
  claim if @kind_of(id) is none {
    result == count_pixels(@width, @height, (x, y) => @object_at(x, y) == id)
  }

  proof counts_shown(self, id)
  proof counts_object(self, @nesting, id)
  if @nesting.position_of(id) is some(at) { @group_counts[at] } else { @count_object(id) }
}

fn PickBuffer.count_object(self, id: ObjectId) -> Int {
  claim result == count_pixels(@width, @height, (x, y) => @object_at(x, y) == id)

  spec counted = @owners.get(id).map(owner => Int(owner)) else -1
  proof counts_agree(
    @width,
    @height,
    (x, y) => @object_at(x, y) == id,
    (x, y) => is_owner(@rows, counted, x, y),
  )
  owner = @owners.get(id) else return 0
  @counts[owner]
}

// An object, and the visible pixel of it that's nearest to the tap.
pub data Hit { id: ObjectId, x: Int, y: Int }

// Finds the selectable object that's visible at a pixel, or else the one with the nearest visible
// pixel, at most `reach` away in a straight line. A tie goes to the object that's higher in the
// stack. The tap may be off the buffer. Unless it's a direct hit, any favorites in reach come
// before the other objects, and a group among them stands for all of its objects.
pub fn PickBuffer.pick(self, x: Int, y: Int, reach: Pixels, favorites: [ObjectId] = []) -> Hit? {
  claim never panics
  claim terminates

  // A direct hit beats anything nearby.
  claim if @is_selectable_at(x, y) { result is some(hit) and hit.x == x and hit.y == y }

  // Nothing is picked unless it's showing, selectable and in reach.
  claim if result is some(hit) {
    @object_at(hit.x, hit.y) == hit.id
      and @is_selectable_at(hit.x, hit.y)
      and squared_distance(hit.x, hit.y, x, y) <= reach * reach
  }

  // Any other tap picks a favorite if there's one in reach, and no favored pixel is a better one.
  claim every other_y in 0..@height {
    every other_x in 0..@width {
      if not @is_selectable_at(x, y)
          and @is_favored_at(favorites, other_x, other_y)
          and squared_distance(other_x, other_y, x, y) <= reach * reach {
        result is some(hit)
          and @is_favored_at(favorites, hit.x, hit.y)
          and @is_as_good_as(hit, other_x, other_y, x, y)
      }
    }
  }

  // No selectable pixel in reach is missed, or passed over for a worse one that isn't favored.
  claim every other_y in 0..@height {
    every other_x in 0..@width {
      if @is_selectable_at(other_x, other_y)
          and squared_distance(other_x, other_y, x, y) <= reach * reach {
        result is some(hit)
          and (@is_favored_at(favorites, hit.x, hit.y)
            or @is_as_good_as(hit, other_x, other_y, x, y))
      }
    }
  }

  if not (-reach <= x < @width + reach and -reach <= y < @height + reach) { return none }

  under_tap = @objects[@owner_at(x, y)]
  if under_tap.is_selectable { return Hit { id: under_tap.id, x, y } }

  var found = try nearest.find(@rows, x, y, reach, owner => @is_selectable(owner))
  if not favorites.is_empty() {
    is_favored = @mark_favored(favorites)
    found = nearest.find(@rows, x, y, reach, owner => is_favored.get(owner) == true) else found
  }

  Hit { id: @objects[found.owner].id, x: found.x, y: found.y }
}

// Whether each Owner is selectable, and is one of the favorites or inside one.
fn PickBuffer.mark_favored(self, favorites: [ObjectId]) -> List<Bool> {
  claim result.size == @objects.size and every owner, object in @objects {
    result[owner] == (object.is_selectable and @nesting.is_in_any(object.id, favorites))
  }

  ids = @nesting.expand(favorites)
  var is_favored = List.filled(@objects.size, false)
  for done, id in ids {
    invariant every owner, object in @objects {
      is_favored[owner] == (object.is_selectable and ids[..done].has(object.id))
    }

    owner = @owners.get(id) else continue
    is_favored[owner] = @objects[owner].is_selectable
  }

  is_favored
}

// Finds the same pixel as `pick`, and gives the outermost group of this kind that its object is in,
// or the object itself if there's none.
pub fn PickBuffer.pick_by_kind(
  self,
  x: Int,
  y: Int,
  reach: Pixels,
  kind: Kind,
  favorites: [ObjectId] = [],
) -> Hit? {
  claim never panics
  claim terminates

  // Only the id differs from the plain tap's.
  claim match @pick(x, y, reach, favorites) {
    some(plain) => result is some(hit)
      and hit.x == plain.x
      and hit.y == plain.y
      and hit.id == @nesting.answers_as(plain.id, kind)
    none => result is none
  }

  // A group is only given for a selectable object of its own that's showing.
  claim if result is some(hit) {
    @is_shown_at(hit.id, hit.x, hit.y) and @is_selectable_at(hit.x, hit.y)
  }

  hit = try @pick(x, y, reach, favorites)
  Hit { ..hit, id: @nesting.answer_for(hit.id, kind) }
}

fn PickBuffer.is_selectable(self, owner: Owner) -> Bool {
  @objects.get(owner) is some(object) and object.is_selectable
}

internal fn PickBuffer.is_selectable_at(self, x: Int, y: Int) -> Bool {
  @is_selectable(@owner_at(x, y))
}

// How many of an object's or a group's visible pixels are inside a loop.
pub data Enclosed { id: ObjectId, pixels_inside: Int, visible_pixels: Int }

// Whether the loop has all that can be seen of it.
pub fn Enclosed.is_whole(self) -> Bool { @pixels_inside == @visible_pixels }

// Lists the selectable objects that have a visible pixel inside a loop, in order of id. For a
// freehand drag, pass the pointer's positions as a polygon. The loop is filled like any other
// shape.
pub fn PickBuffer.enclosed_by(self, lasso: Shape) -> List<Enclosed> fails ShapeError {
  claim never panics
  claim terminates

  claim succeeds == lasso.is_valid()
  claim if fails reason { lasso.has_fault(reason) }
  claim if succeeds {
    every i in 1..result.size { result[i - 1].id < result[i].id }
  }

  // Whatever is listed is selectable and shows inside the loop, and both of its counts are exact.
  claim if succeeds {
    every found in result { @is_enclosed(found, lasso) }
  }

  // Nothing that's selectable and shows inside the loop is left out.
  claim if succeeds {
    every y in 0..@height {
      every x in 0..@width {
        if lasso.covers(x, y) and @is_selectable_at(x, y) {
          any found in result { @object_at(x, y) == found.id }
        }
      }
    }
  }

  figure = Figure.new(lasso, Bounds.of_size(@width, @height))
  inside = Tally.of_figure(@rows, @width, @objects.size, figure)
  prove every owner in 1..@objects.size {
    @is_count_inside(inside.counts[owner], owner, lasso)
  } by {
    counts_by_id(self, inside.counts[owner], owner, figure, lasso)
  }

  var touched = inside.touched.filter(owner => @is_selectable(owner))
  touched.sort_by_int(owner => @objects[owner].id)
  prove every j in 0..touched.size {
    every i in 0..j { touched[i] != touched[j] }
  }

  prove every owner in touched { @is_selectable(owner) and inside.counts[owner] > 0 }
  prove every y in 0..@height {
    every x in 0..@width {
      if lasso.covers(x, y) and @is_selectable_at(x, y) { touched.has(@owner_at(x, y)) }
    }
  } by {
    if lasso.covers(x, y) and @is_selectable_at(x, y) { prove inside.counts[@owner_at(x, y)] > 0 }
  }

  touched.map(owner => {
    Enclosed {
      id: @objects[owner].id,
      pixels_inside: inside.counts[owner],
      visible_pixels: @counts[owner],
    }
  })
}

// Like `enclosed_by`, but each object answers as the outermost group of this kind that it's in, or
// as itself if there's none. A group is only listed for a selectable object, but both of its counts
// take in its solid ones too.
pub fn PickBuffer.enclosed_by_kind(self, lasso: Shape, kind: Kind) -> List<Enclosed>
    fails ShapeError {
  claim never panics
  claim terminates

  claim succeeds == lasso.is_valid()
  claim if fails reason { lasso.has_fault(reason) }
  claim if succeeds {
    every i in 1..result.size { result[i - 1].id < result[i].id }
  }

  // Each id has a selectable object that answers as it and shows inside, and has exact counts.
  claim if succeeds {
    every found in result { @is_enclosed_by_kind(found, lasso, kind) }
  }

  // Nothing that's selectable and shows inside the loop is left out.
  claim if succeeds {
    every y in 0..@height {
      every x in 0..@width {
        if lasso.covers(x, y) and @is_selectable_at(x, y) {
          any found in result { @answers_at(found.id, kind, x, y) }
        }
      }
    }
  }

  figure = Figure.new(lasso, Bounds.of_size(@width, @height))
  inside = Tally.of_figure(@rows, @width, @objects.size, figure)
  prove every owner in 0..@objects.size { inside.counts[owner] == @owner_inside(lasso, owner) } by {
    counts_owner(self, inside.counts[owner], owner, figure, lasso)
  }

  touched = inside.touched.filter(owner => owner != background)
  prove @are_touched(touched, lasso)
  outers = @nesting.outermost_of_each(touched.map(owner => @objects[owner].id), kind)
  prove @are_outers(outers, touched, kind)

  var sums = List.filled(@group_counts.size, 0)
  proof sums_start(self, sums, touched, lasso, kind)
  for done, owner in touched {
    invariant @are_sums(sums, touched, done, lasso, kind)

    proof one_more_owner(self, sums, outers, touched, done, lasso, kind)
    if outers[done] is some(at) { sums[at] += inside.counts[owner] }
  }

  var found = List<Enclosed>(), is_listed = List.filled(@group_counts.size, false)
  for done, owner in touched {
    invariant every each in found { @is_enclosed_by_kind(each, lasso, kind) }
    invariant @has_answers(found, is_listed, touched, done, kind)

    Object { id, is_selectable, .. } = @objects[owner]
    if not is_selectable { continue }
    if outers[done] is some(at) {
      if is_listed[at] { continue }
      is_listed[at] = true
      proof group_is_enclosed(self, sums, touched, done, at, lasso, kind)
      group = @nesting.groups[at]
      found.push(Enclosed {
        id: group.id,
        pixels_inside: sums[at],
        visible_pixels: @group_counts[at],
      })
    } else {
      proof object_is_enclosed(self, touched, done, inside.counts[owner], lasso, kind)
      found.push(Enclosed {
        id,
        pixels_inside: inside.counts[owner],
        visible_pixels: @counts[owner],
      })
    }
  }

  proof all_are_answered(self, found, is_listed, touched, lasso, kind)
  found.sort_by_int(each => each.id)
  found
}

// Traces around the visible pixels of the selected objects, taken together. The outline has each
// unselected pixel that's within `thickness` of a selected one, both across and down. Its spans are
// in reading order, and don't overlap. A group stands for all of its objects, and an id with no
// visible pixels adds nothing.
pub fn PickBuffer.outline(self, selection: [ObjectId], thickness: Pixels = 1) -> List<Span> {
  claim never panics
  claim terminates

  claim are_in_order(result) and every span in result { span.y < @height and span.right <= @width }

  // It goes all the way around what's visible of the selection, and never over it.
  claim every y in 0..@height {
    every x in 0..@width {
      has_pixel(result, x, y) == @is_on_outline(selection, thickness, x, y)
    }
  }

  around = @region_of(selection).surround(thickness, @width, @height)
  proof regions.spans_are_within(around, @width, @height)
  around.into_spans()
}

// Paints the outline onto an image of the buffer's size, whose rows follow each other with no gaps.
pub fn PickBuffer.paint_outline<Color: Plain>(
  self,
  edit image: [Color],
  selection: [ObjectId],
  color: Color,
  thickness: Pixels = 1,
) {
  require image.size == @width * @height, "the image has to be the same size as the buffer"
  claim never panics
  claim terminates

  // The outline gets the color, and every other pixel is left alone.
  claim image.size == old image.size and every y in 0..@height {
    every x in 0..@width {
      at = y * @width + x
      identical(
        image[at],
        if @is_on_outline(selection, thickness, x, y) { color } else { (old image)[at] },
      )
    }
  }

  regions.paint(edit image, @width, @height, @outline(selection, thickness), color)
}

fn PickBuffer.region_of(self, selection: [ObjectId]) -> Region {
  claim result.is_within(@width, @height)
  claim every y: Pixels {
    every x: Pixels { result.has(x, y) == @is_selected_at(selection, x, y) }
  }

  ids = @nesting.expand(selection)
  var is_selected = List.filled(@objects.size, false), bounds = Bounds.of_nothing()
  for done, id in ids {
    invariant every owner, object in @objects {
      is_selected[owner] == (owner != background and ids[..done].has(object.id))
        and if is_selected[owner] { bounds.includes(object.bounds) }
    }

    owner = @owners.get(id) else continue
    is_selected[owner] = true
    bounds.include(@objects[owner].bounds)
  }

  Region.of_owners(@rows, bounds, is_selected)
}
