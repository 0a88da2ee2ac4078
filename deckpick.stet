// Draws a deck plan's object numbers into a hidden run-length buffer, and answers questions about
// what's visible from that buffer alone.
//
// Positions are in pixels from the top left corner, and pixel (x, y) has its center at
// (x + 0.5, y + 0.5).

pub module

import ./src/compositor { Layer, are_clipped, top_owner }
import ./src/grid {
  Bounds, count_is_bounded, count_is_positive, count_pixels, counts_add_up, counts_agree,
}
import ./src/nearest { squared_distance }
import ./src/nesting { Nesting, Position, are_valid, has_fault, kind_in, lister_in }
import ./src/regions { Region, are_in_order, has_pixel }
import ./src/rows { Owner, Row, background }
import ./src/shapes { Figure }
import ./src/tally { Tally, is_owner }

part src/calls/taps, src/calls/loops, src/calls/outlines
part src/stack, src/terms, src/proofs/deckpick, src/proofs/groups, src/proofs/loops

pub type Group = nesting.Group
pub type GroupError = nesting.GroupError
pub type Kind = nesting.Kind
pub type Pixels = grid.Pixels
pub type Point = shapes.Point
pub type Shape = shapes.Shape
pub type ShapeError = shapes.ShapeError
pub type Span = regions.Span

// The caller's own number for an object, such as a cabin number. Any Int will do, even 0.
pub type ObjectId = Int

pub type Role =
  | selectable
  | solid        // It hides what's under it but can't be picked, like a wall.
  | see_through  // It has no pixels in the buffer, like a label or a watermark.

// One shape of the plan. Items with the same id are parts of one object.
pub data Item { id: ObjectId, shape: Shape, role: Role = :selectable }

pub type PlanError =
  | bad_shape(id: ObjectId, reason: ShapeError)
  // This usually means that two objects were given one number, and would be counted as one.
  | both_selectable_and_solid(id: ObjectId)

PlanError is Shown {
  fn text(self) -> Text {
    match self {
      :bad_shape(id, reason) => "object {id} can't be drawn: {reason}"
      :both_selectable_and_solid(id) => "object {id} has both selectable and solid parts"
    }
  }
}

// A buffer never changes. When the plan or the view does, draw a new one.
pub type PickBuffer {
  pub readonly width: Pixels,
  pub readonly height: Pixels,
  rows: List<Row>,
  objects: List<Object>,  // By Owner: the background, and then the objects from the top down.
  owners: Map<ObjectId, Owner>,
  counts: List<Int>,  // How many pixels each Owner has.
  nesting: Nesting = Nesting.empty(),
  group_counts: List<Int> = [],  // How many pixels each group has, by its position.
}
  where rows.size == height
    and rows.all(row => row.width() == width)
    and objects.size > 0
    and not objects[background].is_selectable
  claim are_indexed(@objects, @owners) and are_within(@objects, @width, @height)
  claim every y, row in @rows {
    every x in 0..@width { may_own(@objects, row.owner_at(x), x, y) }
  }
  claim @counts.size == @objects.size
  claim every owner, count in @counts {
    count == count_pixels(@width, @height, (x, y) => is_owner(@rows, owner, x, y))
  }
  claim every group in @nesting.groups { not @owners.has(group.id) }
  claim @group_counts.size == @nesting.groups.size and every at, count in @group_counts {
    count == pixels_in(@rows, @width, @height, @objects, @nesting, @nesting.groups[at].id)
  }

type Object {
  id: ObjectId,
  is_selectable: Bool,
  bounds: Bounds = Bounds.of_nothing(),  // All of its runs are in here.
}

// Draws the items in the order of the visible plan, so that each covers those before it.
pub fn PickBuffer.new(width: Pixels, height: Pixels, items: [Item]) -> PickBuffer fails PlanError {
  require items.size <= u32.max_value(), "a buffer numbers its objects in 32 bits"
  claim never panics
  claim terminates

  // Every valid plan is drawn, and no other.
  claim succeeds == is_valid_plan(items)
  claim if fails error { is_fault_of(error, items) }
  claim if succeeds { result.width == width and result.height == height }

  // What I see is what I hit.
  claim if succeeds { result.shows(items) }

  // The objects are ranked as they're stacked.
  claim if succeeds { result.is_ranked_as(items) }

  // It has just the plan's objects, showing or not, and no groups.
  claim if succeeds {
    every id: ObjectId {
      result.has_object(id) == (any item in items { item.is_drawn() and item.id == id })
        and result.kind_of(id) is none
        and result.group_of(id) is none
    }
  }

  Stack { objects, owners, layers } = Stack.new(items, width, height)
  drawn = compositor.draw(width, height, layers)
  totals = Tally.of_image(drawn, width, objects.size)
  PickBuffer { width, height, rows: drawn, objects, owners, counts: totals.counts }
}

// The same plan with these groups, in place of any that it had. They may come in any order.
pub fn PickBuffer.with_groups(take self, groups: [Group]) -> PickBuffer fails GroupError {
  claim never panics
  claim terminates

  // All valid groups are taken, and no others.
  claim succeeds == are_valid(groups, (old self).owners)
  claim if fails error { has_fault(groups, (old self).owners, error) }
  claim if succeeds {
    every id: ObjectId {
      result.kind_of(id) == kind_in(groups, id) and result.group_of(id) == lister_in(groups, id)
    }
  }

  // Nothing that was drawn changes.
  claim if succeeds { result.is_drawn_as(old self) }

  nested = Nesting.new(groups, @owners)
  group_counts = @count_groups(nested)
  PickBuffer { ..self, nesting: nested, group_counts }
}

// Adds up each group's members, starting with the innermost groups.
fn PickBuffer.count_groups(self, nested: Nesting) -> List<Int> {
  proved require every group in nested.groups { not @owners.has(group.id) }
  claim result.size == nested.groups.size
    and every at, count in result { count == @pixels_of(nested, nested.groups[at].id) }

  var totals = List.filled(nested.groups.size, 0)
  for done, at in reverse nested.order {
    invariant totals.size == nested.groups.size and every i in done..nested.order.size {
      totals[nested.order[i]] == @pixels_of(nested, nested.groups[nested.order[i]].id)
    }

    members = nested.groups[at].members
    var total = 0
    for added, member in members {
      invariant total == @pixels_of_first(nested, members, added)

      proof one_more_member(self, nested, at, added)
      total += if nested.position_of(member) is some(inner) {
        totals[inner]
      } else {
        proof counts_object(self, nested, member)
        @count_object(member)
      }
    }

    proof all_members(self, nested, at)
    totals[at] = total
  }

  totals
}

// This is none unless the id is a group's.
pub fn PickBuffer.kind_of(self, id: ObjectId) -> Kind? {
  claim never panics
  claim terminates

  @nesting.kind_of(id)
}

// The group that lists this id as a member, whether or not the plan has anything with that id.
pub fn PickBuffer.group_of(self, id: ObjectId) -> ObjectId? {
  claim never panics
  claim terminates

  @nesting.group_of(id)
}

// The object that's visible at a pixel, whether or not it's selectable.
pub fn PickBuffer.object_at(self, x: Int, y: Int) -> ObjectId? {
  claim never panics
  claim terminates

  // Nothing is visible off the buffer.
  claim result is none or (0 <= x < @width and 0 <= y < @height)

  owner = @owner_at(x, y)
  if owner == background { none } else { @objects[owner].id }
}

internal fn PickBuffer.owner_at(self, x: Int, y: Int) -> Owner {
  if 0 <= y < @height { @rows[y].owner_at(x) } else { background }
}

// A group has the pixels of all the objects in it, solid ones too. This is 0 for an object that's
// covered, off the buffer, see-through or not in the plan.
pub fn PickBuffer.visible_pixels(self, id: ObjectId) -> Int {
  claim never panics
  claim terminates

  // The count is exact.
  claim result == count_pixels(@width, @height, (x, y) => @is_shown_at(id, x, y))
  claim if @kind_of(id) is none {
    result == count_pixels(@width, @height, (x, y) => @object_at(x, y) == id)
  }

  proof counts_shown(self, id)
  proof counts_object(self, @nesting, id)
  if @nesting.position_of(id) is some(at) { @group_counts[at] } else { @count_object(id) }
}

fn PickBuffer.count_object(self, id: ObjectId) -> Int {
  claim result == count_pixels(@width, @height, (x, y) => @object_at(x, y) == id)

  spec counted = @owners.get(id).map(owner => Int(owner)) else -1
  proof counts_agree(
    @width,
    @height,
    (x, y) => @object_at(x, y) == id,
    (x, y) => is_owner(@rows, counted, x, y),
  )
  owner = @owners.get(id) else return 0
  @counts[owner]
}

fn PickBuffer.is_selectable(self, owner: Owner) -> Bool {
  @objects.get(owner) is some(object) and object.is_selectable
}

internal fn PickBuffer.is_selectable_at(self, x: Int, y: Int) -> Bool {
  @is_selectable(@owner_at(x, y))
}
