// Checks a plan, and draws it into a buffer.
part of deckpick

// Draws the items in the order of the visible plan, so that each covers those before it.
pub fn PickBuffer.new(width: Pixels, height: Pixels, items: [Item]) -> PickBuffer fails PlanError {
  require items.size <= u32.max_value(), "a buffer numbers its objects in 32 bits"
  claim never panics
  claim terminates

  // Every valid plan is drawn, and no other.
  claim succeeds == is_valid_plan(items)
  claim if fails error { is_fault_of(error, items) }
  claim if succeeds { result.width == width and result.height == height }

  // What I see is what I hit.
  claim if succeeds { result.shows(items) }

  // The objects are ranked as they're stacked.
  claim if succeeds { result.is_ranked_as(items) }

  // It has just the plan's objects, showing or not, and no groups.
  claim if succeeds {
    every id: ObjectId {
      result.has_object(id) == (any item in items { item.is_drawn() and item.id == id })
        and result.kind_of(id) is none
        and result.group_of(id) is none
    }
  }

  Stack { objects, owners, layers } = Stack.new(items, width, height)
  drawn = compositor.draw(width, height, layers)
  totals = Tally.of_image(drawn, width, objects.size)
  PickBuffer { width, height, rows: drawn, objects, owners, counts: totals.counts }
}

// A plan's objects, numbered from the top down, and its items as layers.
type Stack {
  objects: List<Object> = [Object { id: 0, is_selectable: false }],
  owners: Map<ObjectId, Owner> = Map(),
  layers: List<Layer> = [],
}

fn Stack.new(items: [Item], width: Pixels, height: Pixels) -> Stack fails PlanError {
  proved require items.size <= u32.max_value()
  claim succeeds == is_valid_plan(items)
  claim if fails error { is_fault_of(error, items) }
  claim if succeeds { are_numbered(result.objects, result.owners, items, 0) }
  claim if succeeds {
    are_layered(result.layers, result.objects, items, 0, width, height)
  }

  var stack = Stack {}
  for at, item in reverse items {
    invariant are_numbered(stack.objects, stack.owners, items, at)
    invariant are_layered(stack.layers, stack.objects, items, at, width, height)

    // A bad shape would have got the plan refused by now.
    invariant every i in at..items.size {
      if items[i].is_drawn() { items[i].shape.is_valid() }
    }

    if item.role == :see_through { continue }
    figure = Figure.new(item.shape, Bounds.of_size(width, height)) catch reason {
      fail :bad_shape(item.id, reason)
    }

    owner = stack.number(items, at)
    if figure.bounds.is_empty() { continue }
    stack.objects[owner].bounds.include(figure.bounds)
    stack.layers.push(Layer { figure, owner })
  }

  stack
}

// Finds the owner for the item at this position, and adds one if its id is new.
inline fn Stack.number(edit self, items: [Item], at: Size) -> Owner fails PlanError {
  proved require at < items.size
    and items[at].is_drawn()
    and are_numbered(@objects, @owners, items, at + 1)
  claim if fails error { not is_valid_plan(items) and is_fault_of(error, items) }
  claim if succeeds {
    are_numbered(@objects, @owners, items, at) and stands_for(@objects, result, items[at])
  }

  claim (old @objects).is_prefix_of(@objects)
  claim every i in old @objects.size..@objects.size { @objects[i].bounds == Bounds.of_nothing() }

  (id, is_selectable) = (items[at].id, items[at].role == :selectable)
  prove @owners.has(id) or level_of(items, id) == at
  owner = @owners.get_or_insert(id, u32(@objects.size))
  if owner == @objects.size { @objects.push(Object { id, is_selectable }) }
  if @objects[owner].is_selectable != is_selectable {
    // The object's topmost part is the one with the other role.
    prove items[level_of(items, id)].role != items[at].role
    fail :both_selectable_and_solid(id)
  }

  owner
}
