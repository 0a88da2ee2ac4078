// The words in which the package's claims are stated.
part of deckpick

spec fn Item.is_drawn(self) -> Bool { @role != :see_through }

// Apart from what's see-through, the shapes are valid, and each id has one role.
spec fn is_valid_plan(items: [Item]) -> Bool {
  every item in items {
    if item.is_drawn() {
      item.shape.is_valid() and every other in items {
        if other.is_drawn() and other.id == item.id { other.role == item.role }
      }
    }
  }
}

// The object that a refusal names does have that fault.
spec fn is_fault_of(error: PlanError, items: [Item]) -> Bool {
  match error {
    :bad_shape(id, reason) => any item in items {
      item.id == id and item.is_drawn() and item.shape.has_fault(reason)
    }
    :both_selectable_and_solid(id) => (any item in items {
      item.id == id and item.role == :selectable
    }) and (any item in items { item.id == id and item.role == :solid })
  }
}

// The position of the topmost item that covers a pixel and isn't see-through.
spec fn top_item(items: [Item], x: Int, y: Int) -> Int? {
  items.find_last_where(item => item.is_drawn() and item.shape.covers(x, y))
}

// Each pixel has the id and role of its top item, and is empty if there's none.
spec fn PickBuffer.shows(self, items: [Item]) -> Bool {
  every y in 0..@height {
    every x in 0..@width {
      if top_item(items, x, y) is some(top) {
        @object_at(x, y) == items[top].id
          and @is_selectable_at(x, y) == (items[top].role == :selectable)
      } else {
        @object_at(x, y) is none and not @is_selectable_at(x, y)
      }
    }
  }
}

// The position of an object's topmost part that isn't see-through.
internal spec fn level_of(items: [Item], id: Int) -> Int {
  items.find_last_where(item => item.is_drawn() and item.id == id) else -1
}

// The higher an object is in the stack, the earlier its owner is, which is what breaks a tie.
spec fn PickBuffer.is_ranked_as(self, items: [Item]) -> Bool {
  every id, rank in @owners {
    every other_id, other_rank in @owners {
      (rank < other_rank) == (level_of(items, id) > level_of(items, other_id))
    }
  }
}

// The plan has an item with this id that isn't see-through.
spec fn PickBuffer.has_object(self, id: ObjectId) -> Bool { @owners.has(id) }

// The two differ at most in their groups.
spec fn PickBuffer.is_drawn_as(self, other: PickBuffer) -> Bool {
  @width == other.width
    and @height == other.height
    and identical(@rows, other.rows)
    and identical(@objects, other.objects)
    and identical(@owners, other.owners)
    and identical(@counts, other.counts)
}

// The id is `outer` itself, or `group_of` leads from it to `outer`.
internal spec fn PickBuffer.is_in(self, id: ObjectId, outer: ObjectId) -> Bool {
  @nesting.is_in(id, outer)
}

// The pixel shows the object with this id, or any object in the group with this id.
internal spec fn PickBuffer.is_shown_at(self, id: ObjectId, x: Int, y: Int) -> Bool {
  @object_at(x, y) is some(object) and @is_in(object, id)
}

spec fn PickBuffer.is_enclosed(self, found: Enclosed, lasso: Shape) -> Bool {
  found.visible_pixels == count_pixels(@width, @height, (x, y) => @object_at(x, y) == found.id)
    and found.pixels_inside == count_pixels(
      @width,
      @height,
      (x, y) => lasso.covers(x, y) and @object_at(x, y) == found.id,
    )
    and any y in 0..@height {
      any x in 0..@width {
        lasso.covers(x, y) and @object_at(x, y) == found.id and @is_selectable_at(x, y)
      }
    }
}

// The pixel shows an object that answers as this id.
internal spec fn PickBuffer.answers_at(self, id: ObjectId, kind: Kind, x: Int, y: Int) -> Bool {
  @object_at(x, y) is some(object) and @nesting.answers_as(object, kind) == id
}

spec fn PickBuffer.is_enclosed_by_kind(self, found: Enclosed, lasso: Shape, kind: Kind) -> Bool {
  opaque

  found.visible_pixels == count_pixels(@width, @height, (x, y) => @is_shown_at(found.id, x, y))
    and found.pixels_inside == count_pixels(
      @width,
      @height,
      (x, y) => lasso.covers(x, y) and @is_shown_at(found.id, x, y),
    )
    and @is_offered_in(lasso, found.id, kind)
}

// A selectable object that answers as this id shows inside the loop.
spec fn PickBuffer.is_offered_in(self, lasso: Shape, id: ObjectId, kind: Kind) -> Bool {
  opaque

  any y in 0..@height {
    any x in 0..@width {
      lasso.covers(x, y) and @answers_at(id, kind, x, y) and @is_selectable_at(x, y)
    }
  }
}

spec fn PickBuffer.is_selected_at(self, selection: [ObjectId], x: Int, y: Int) -> Bool {
  0 <= x < @width and 0 <= y < @height and any id in selection { @is_shown_at(id, x, y) }
}

// The pixel shows a selectable object that's one of the favorites, or inside one.
internal spec fn PickBuffer.is_favored_at(self, favorites: [ObjectId], x: Int, y: Int) -> Bool {
  @is_selectable_at(x, y) and any id in favorites { @is_shown_at(id, x, y) }
}

// The hit is at least as near as the other pixel to a tap at (x, y). A tie goes to the first owner,
// and then to its first pixel in reading order.
spec fn PickBuffer.is_as_good_as(
  self,
  hit: Hit,
  other_x: Int,
  other_y: Int,
  x: Int,
  y: Int,
) -> Bool {
  (squared_distance(hit.x, hit.y, x, y), @owner_at(hit.x, hit.y), hit.y, hit.x)
    <= (squared_distance(other_x, other_y, x, y), @owner_at(other_x, other_y), other_y, other_x)
}

// The pixel isn't selected, but one within `thickness` of it is, both across and down.
spec fn PickBuffer.is_on_outline(
  self,
  selection: [ObjectId],
  thickness: Int,
  x: Int,
  y: Int,
) -> Bool {
  opaque

  not @is_selected_at(selection, x, y) and any row in y - thickness..=y + thickness {
    any column in x - thickness..=x + thickness { @is_selected_at(selection, column, row) }
  }
}
