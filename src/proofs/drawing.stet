// How a buffer's objects, owners and layers fit together.
part of deckpick

// The map leads from each object's id to its position, and has nothing else.
spec fn are_indexed(objects: [Object], owners: Map<ObjectId, Owner>) -> Bool {
  (every id, owner in owners { 0 < owner < objects.size and objects[owner].id == id })
    and (every owner in 1..objects.size {
      owners.get(objects[owner].id) is some(found) and found == owner
    })
}

spec fn are_within(objects: [Object], width: Int, height: Int) -> Bool {
  every object in objects {
    object.bounds.right <= width and object.bounds.bottom <= height
  }
}

spec fn may_own(objects: [Object], owner: Owner, x: Int, y: Int) -> Bool {
  owner < objects.size and (owner == background or objects[owner].bounds.has(x, y))
}

spec fn stands_for(objects: [Object], owner: Owner, item: Item) -> Bool {
  0 < owner < objects.size
    and objects[owner].id == item.id
    and objects[owner].is_selectable == (item.role == :selectable)
}

// The objects are those of items[from..], from the top down.
spec fn are_numbered(
  objects: [Object],
  owners: Map<ObjectId, Owner>,
  items: [Item],
  from: Size,
) -> Bool {
  objects.size > 0
    and not objects[background].is_selectable
    and are_indexed(objects, owners)
    and objects.size <= 1 + items.size - from
    and (every i in from..items.size {
      if items[i].is_drawn() {
        owners.get(items[i].id) is some(owner) and stands_for(objects, owner, items[i])
      }
    })
    and (every lower in 1..objects.size { level_of(items, objects[lower].id) >= from })
    and (every lower in 1..objects.size {
      every upper in 1..lower {
        level_of(items, objects[upper].id) > level_of(items, objects[lower].id)
      }
    })
}

// The layers show what items[from..] do.
spec fn are_layered(
  layers: [Layer],
  objects: [Object],
  items: [Item],
  from: Int,
  width: Int,
  height: Int,
) -> Bool {
  are_clipped(layers, width, height)
    and are_within(objects, width, height)
    and every y in 0..height {
      every x in 0..width {
        if top_item(items, x, y) is some(top) and top >= from {
          top_owner(layers, x, y) is some(owner)
            and stands_for(objects, owner, items[top])
            and objects[owner].bounds.has(x, y)
        } else {
          top_owner(layers, x, y) is none
        }
      }
    }
}

spec fn PickBuffer.is_count_inside(self, count: Int, owner: Int, lasso: Shape) -> Bool {
  require 0 <= owner < @objects.size

  found = Enclosed { id: @objects[owner].id, pixels_inside: count, visible_pixels: @counts[owner] }
  (if count > 0 and @objects[owner].is_selectable { @is_enclosed(found, lasso) })
    and every y in 0..@height {
      every x in 0..@width {
        if lasso.covers(x, y) and @owner_at(x, y) == owner { count > 0 }
      }
    }
}

proof fn counts_by_id(buffer: PickBuffer, count: Int, owner: Int, figure: Figure, lasso: Shape) {
  spec (width, height) = (buffer.width, buffer.height)

  require 0 < owner < buffer.objects.size and figure.is_of(lasso, Bounds.of_size(width, height))
  require count == count_pixels(
    width,
    height,
    (x, y) => figure.covers(x, y) and is_owner(buffer.rows, owner, x, y),
  )

  claim buffer.is_count_inside(count, owner, lasso)

  id = buffer.objects[owner].id

  counts_agree(
    width,
    height,
    (x, y) => buffer.object_at(x, y) == id,
    (x, y) => is_owner(buffer.rows, owner, x, y),
  )
  counts_agree(
    width,
    height,
    (x, y) => lasso.covers(x, y) and buffer.object_at(x, y) == id,
    (x, y) => figure.covers(x, y) and is_owner(buffer.rows, owner, x, y),
  )
  count_is_positive(width, height, (x, y) => lasso.covers(x, y) and buffer.object_at(x, y) == id)
}
