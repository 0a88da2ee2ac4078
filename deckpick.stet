// Draws a deck plan's object numbers into a hidden run-length buffer, and answers questions about
// what's visible from that buffer alone. This file has the plan and the buffer, and src/calls/ has
// the buffer's calls, by subject.
//
// Positions are in pixels from the top left corner, and pixel (x, y) has its center at
// (x + 0.5, y + 0.5).

pub module

import ./src/compositor { Layer, are_clipped, top_owner }
import ./src/grid {
  Bounds, count_is_bounded, count_is_positive, count_pixels, counts_add_up, counts_agree,
}
import ./src/ids { CodeId }
import ./src/nearest { Candidate, TapCoordinate, squared_distance }
import ./src/nesting { Nesting, GroupIndex, are_valid, has_fault, kind_in, lister_in }
import ./src/regions { Region, are_in_order, has_pixel }
import ./src/rows { Owner, Row, background }
import ./src/shapes { Figure }
import ./src/tally { Tally, is_owner }

part src/calls/drawing, src/calls/pixels, src/calls/groups
part src/calls/taps, src/calls/loops, src/calls/outlines
part src/terms, src/proofs/drawing, src/proofs/groups, src/proofs/loops

pub type Group = nesting.Group
pub type GroupError = nesting.GroupError
pub type Kind = nesting.Kind
pub type Pixels = grid.Pixels
pub type Point = shapes.Point
pub type Shape = shapes.Shape
pub type ShapeError = shapes.ShapeError
pub type Span = regions.Span

// The caller's own number for an object, such as a cabin number. Any Int will do, even 0.
pub type ObjectId = ids.ObjectId

pub type Role =
  | selectable
  | solid        // It hides what's under it but can't be picked, like a wall.
  | see_through  // It has no pixels in the buffer, like a label or a watermark.

// One shape of the plan. Items with the same id are parts of one object.
pub data Item { id: ObjectId, shape: Shape, role: Role = :selectable }

pub type PlanError =
  | bad_shape(id: ObjectId, reason: ShapeError)
  // This usually means that two objects were given one number, and would be counted as one.
  | both_selectable_and_solid(id: ObjectId)

PlanError is Shown {
  fn text(self) -> Text {
    match self {
      :bad_shape(id, reason) => "object {id} can't be drawn: {reason}"
      :both_selectable_and_solid(id) => "object {id} has both selectable and solid parts"
    }
  }
}

// A buffer never changes. When the plan or the view does, draw a new one.
pub type PickBuffer {
  pub readonly width: Pixels,
  pub readonly height: Pixels,
  rows: List<Row>,
  objects: List<Object>,  // By Owner: the background, and then the objects from the top down.
  owners: Map<ObjectId, Owner>,
  counts: List<Int>,  // How many pixels each Owner has.
  nesting: Nesting = Nesting.empty(),
  group_counts: List<Int> = [],  // How many pixels each group has, by GroupIndex.
}
  where rows.size == height
    and rows.all(row => row.width() == width)
    and objects.size > 0
    and not objects[background].is_selectable
  claim are_indexed(@objects, @owners) and are_within(@objects, @width, @height)
  claim every y, row in @rows {
    every x in 0..@width { may_own(@objects, row.owner_at(x), x, y) }
  }
  claim @counts.size == @objects.size
  claim every owner, count in @counts {
    count == count_pixels(@width, @height, (x, y) => is_owner(@rows, owner, x, y))
  }
  claim every group in @nesting.groups { not @owners.has(group.id) }
  claim @group_counts.size == @nesting.groups.size and every at, count in @group_counts {
    count == pixels_in(@rows, @width, @height, @objects, @nesting, @nesting.groups[at].id)
  }

type Object {
  id: ObjectId,
  is_selectable: Bool,
  bounds: Bounds = Bounds.of_nothing(),  // All of its runs are in here.
}
