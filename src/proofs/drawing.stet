// How a buffer's objects, owners and layers fit together.
part of deckpick

// The map leads from each object's id to its position, and has nothing else.
spec fn are_indexed(objects: [Object], owners: Map<ObjectId, Owner>) -> Bool {
  (every id, owner in owners { 0 < owner < objects.size and objects[owner].id == id })
    and (every owner in 1..objects.size {
      owners.get(objects[owner].id) is some(found) and found == owner
    })
}

spec fn are_within(objects: [Object], width: Int, height: Int) -> Bool {
  every object in objects {
    object.bounds.right <= width and object.bounds.bottom <= height
  }
}

spec fn may_own(objects: [Object], owner: Owner, x: Int, y: Int) -> Bool {
  owner < objects.size and (owner == background or objects[owner].bounds.has(x, y))
}

spec fn stands_for(objects: [Object], owner: Owner, item: Item) -> Bool {
  0 < owner < objects.size
    and objects[owner].id == item.id
    and objects[owner].is_selectable == (item.role == :selectable)
}

// The objects are those of items[from..], from the top down.
spec fn are_numbered(
  objects: [Object],
  owners: Map<ObjectId, Owner>,
  items: [Item],
  from: Size,
) -> Bool {
  objects.size > 0
    and not objects[background].is_selectable
    and are_indexed(objects, owners)
    and objects.size <= 1 + items.size - from
    and (every i in from..items.size {
      if items[i].is_drawn() {
        owners.get(items[i].id) is some(owner) and stands_for(objects, owner, items[i])
      }
    })
    and (every lower in 1..objects.size { level_of(items, objects[lower].id) >= from })
    and (every lower in 1..objects.size {
      every upper in 1..lower {
        level_of(items, objects[upper].id) > level_of(items, objects[lower].id)
      }
    })
}

// The layers show what items[from..] do.
spec fn are_layered(
  layers: [Layer],
  objects: [Object],
  items: [Item],
  from: Int,
  width: Int,
  height: Int,
) -> Bool {
  are_clipped(layers, width, height)
    and are_within(objects, width, height)
    and every y in 0..height {
      every x in 0..width {
        if top_item(items, x, y) is some(top) and top >= from {
          top_owner(layers, x, y) is some(owner)
            and stands_for(objects, owner, items[top])
            and objects[owner].bounds.has(x, y)
        } else {
          top_owner(layers, x, y) is none
        }
      }
    }
}
