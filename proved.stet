// The promises in SPEC.md and NOTES.md, from the plan that goes in to the answer that comes out.
// Their claims don't mention how the buffer works, or use its own definition of what's on top.
import ./deckpick {
  Group, Hit, Item, Kind, ObjectId, PickBuffer, Pixels, Shape, is_outermost, level_of,
  listed_has_its_objects, listed_is_showing,
}
import ./src/grid { count_is_positive, count_of_part, count_pixels, counts_agree }
import ./src/nearest { squared_distance }

pub data Plan { width: Pixels, height: Pixels, items: List<Item> }
  where items.size <= u32.max_value()

fn Plan.draw(self) -> PickBuffer { PickBuffer.new(@width, @height, @items) }

fn Plan.draw_with(self, groups: [Group]) -> PickBuffer { @draw().with_groups(groups) }

// The item at this position covers the pixel, and anything over it there is see-through.
spec fn Plan.shows(self, at: Int, x: Int, y: Int) -> Bool {
  0 <= x < @width
    and 0 <= y < @height
    and @items.get(at) is some(item)
    and item.role != :see_through
    and item.shape.covers(x, y)
    and every above in at + 1..@items.size {
      @items[above].role == :see_through or not @items[above].shape.covers(x, y)
    }
}

spec fn Plan.shows_object(self, id: ObjectId, x: Int, y: Int) -> Bool {
  any at, item in @items { item.id == id and @shows(at, x, y) }
}

spec fn Plan.offers(self, at: Int, x: Int, y: Int) -> Bool {
  @shows(at, x, y) and @items[at].role == :selectable
}

// ---- Drawing ----

// The buffer's pixel has the id and role of the item that shows there, and is empty if none does.
spec fn Plan.agrees_with(self, buffer: PickBuffer, x: Int, y: Int) -> Bool {
  (every at, item in @items {
    if @shows(at, x, y) {
      buffer.object_at(x, y) == item.id
        and buffer.is_selectable_at(x, y) == (item.role == :selectable)
    }
  }) and if buffer.object_at(x, y) is some(id) { @shows_object(id, x, y) }
}

proof fn buffer_shows_plan(plan: Plan, x: Int, y: Int) {
  claim if plan.draw() returns buffer { plan.agrees_with(buffer, x, y) }
}

proof fn grouped_shows_plan(plan: Plan, groups: [Group], x: Int, y: Int) {
  claim if plan.draw_with(groups) returns buffer { plan.agrees_with(buffer, x, y) }

  buffer_shows_plan(plan, x, y)
}

pub proof fn groups_change_no_pixel(buffer: PickBuffer, groups: [Group], x: Int, y: Int) {
  claim if buffer.with_groups(groups) returns grouped {
    grouped.object_at(x, y) == buffer.object_at(x, y)
      and grouped.is_selectable_at(x, y) == buffer.is_selectable_at(x, y)
  }
}

// ---- Counts ----

pub proof fn counts_are_exact(plan: Plan, id: ObjectId) {
  claim if plan.draw() returns buffer {
    buffer.visible_pixels(id)
      == count_pixels(plan.width, plan.height, (x, y) => plan.shows_object(id, x, y))
  }

  if plan.draw() returns buffer {
    counts_agree(
      plan.width,
      plan.height,
      (x, y) => plan.shows_object(id, x, y),
      (x, y) => buffer.object_at(x, y) == id,
    )
  }
}

spec fn Plan.shows_member(self, buffer: PickBuffer, id: ObjectId, x: Int, y: Int) -> Bool {
  any at, item in @items { buffer.is_in(item.id, id) and @shows(at, x, y) }
}

pub proof fn a_group_has_its_objects_pixels(plan: Plan, groups: [Group], id: ObjectId) {
  claim if plan.draw_with(groups) returns buffer {
    buffer.visible_pixels(id)
      == count_pixels(plan.width, plan.height, (x, y) => plan.shows_member(buffer, id, x, y))
  }

  if plan.draw_with(groups) returns buffer {
    prove every y in 0..plan.height {
      every x in 0..plan.width {
        plan.shows_member(buffer, id, x, y) == buffer.is_shown_at(id, x, y)
      }
    } by {
      grouped_shows_plan(plan, groups, x, y)
    }

    counts_agree(
      plan.width,
      plan.height,
      (x, y) => plan.shows_member(buffer, id, x, y),
      (x, y) => buffer.is_shown_at(id, x, y),
    )
  }
}

// ---- Taps ----

// However many cabins are favored, one that isn't can still be picked, with groups or without.
pub proof fn a_direct_hit_wins(
  plan: Plan,
  groups: [Group],
  at: Size,
  x: Pixels,
  y: Pixels,
  reach: Pixels,
  favorites: [ObjectId],
) {
  require plan.offers(at, x, y)

  spec hit = Hit { id: plan.items[at].id, x, y }

  claim if plan.draw() returns buffer { buffer.pick(x, y, reach, favorites) == hit }
  claim if plan.draw_with(groups) returns buffer { buffer.pick(x, y, reach, favorites) == hit }

  buffer_shows_plan(plan, x, y)
}

// Whatever see-through items lie over a selectable pixel in reach, or over the tap, the tap picks
// something that's at least as near.
pub proof fn decorations_never_block_a_tap(
  plan: Plan,
  x: Int,
  y: Int,
  reach: Pixels,
  at: Size,
  column: Pixels,
  row: Pixels,
) {
  require plan.offers(at, column, row) and squared_distance(column, row, x, y) <= reach * reach
  claim if plan.draw() returns buffer {
    buffer.pick(x, y, reach) is some(hit)
      and squared_distance(hit.x, hit.y, x, y) <= squared_distance(column, row, x, y)
  }

  buffer_shows_plan(plan, column, row)
}

pub proof fn what_is_picked_shows(
  plan: Plan,
  x: Int,
  y: Int,
  reach: Pixels,
  favorites: [ObjectId],
) {
  claim if plan.draw() returns buffer and buffer.pick(x, y, reach, favorites) is some(hit) {
    any at, item in plan.items { item.id == hit.id and plan.offers(at, hit.x, hit.y) }
  }
}

// If another object was just as near, none of its parts is above all of the picked one's.
pub proof fn a_tie_goes_to_the_higher(
  plan: Plan,
  x: Int,
  y: Int,
  reach: Pixels,
  at: Size,
  column: Pixels,
  row: Pixels,
  part: Size,
) {
  require plan.offers(at, column, row)
  require plan.items.get(part) is some(item)
    and item.id == plan.items[at].id
    and item.role != :see_through
  claim if plan.draw() returns buffer
      and buffer.pick(x, y, reach) is some(hit)
      and squared_distance(hit.x, hit.y, x, y) == squared_distance(column, row, x, y) {
    any higher in part..plan.items.size {
      plan.items[higher].id == hit.id and plan.items[higher].role != :see_through
    }
  }

  buffer_shows_plan(plan, column, row)
  if plan.draw() returns buffer
      and buffer.pick(x, y, reach) is some(hit)
      and squared_distance(hit.x, hit.y, x, y) == squared_distance(column, row, x, y) {
    prove buffer.is_selectable_at(column, row)
      and buffer.object_at(column, row) == plan.items[at].id
    prove buffer.owner_at(hit.x, hit.y) <= buffer.owner_at(column, row)
    prove level_of(plan.items, hit.id) >= level_of(plan.items, plan.items[at].id) >= part
  }
}

pub proof fn groups_move_no_tap(
  buffer: PickBuffer,
  groups: [Group],
  x: Int,
  y: Int,
  reach: Pixels,
  kind: Kind,
) {
  claim if buffer.with_groups(groups) returns grouped {
    grouped.pick(x, y, reach) == buffer.pick(x, y, reach)
  }

  claim if buffer.with_groups(groups) returns grouped {
    grouped.pick_by_kind(x, y, reach, kind).map(hit => (hit.x, hit.y))
      == buffer.pick(x, y, reach).map(hit => (hit.x, hit.y))
  }
}

// A tap gives its object or a group of the kind around it, and no such group is further out.
pub proof fn a_tap_gives_the_outermost(
  buffer: PickBuffer,
  x: Int,
  y: Int,
  reach: Pixels,
  kind: Kind,
  favorites: [ObjectId],
  group: ObjectId,
) {
  claim if buffer.pick(x, y, reach, favorites) is some(plain) {
    buffer.pick_by_kind(x, y, reach, kind, favorites) is some(hit)
      and buffer.is_in(plain.id, hit.id)
      and (hit.id == plain.id or buffer.kind_of(hit.id) == kind)
      and if buffer.is_in(plain.id, group) and buffer.kind_of(group) == kind {
        buffer.kind_of(hit.id) == kind and buffer.is_in(group, hit.id)
      }
  }

  if buffer.pick(x, y, reach, favorites) is some(plain) {
    is_outermost(buffer, plain.id, group, kind)
  }
}

// ---- Taps with favorites ----

// Unless a tap is a direct hit, a favorite in reach gets it a favorite that's at least as near.
pub proof fn a_favorite_in_reach_wins(
  plan: Plan,
  groups: [Group],
  x: Int,
  y: Int,
  reach: Pixels,
  favorites: [ObjectId],
  at: Size,
  column: Pixels,
  row: Pixels,
) {
  require every other in 0..plan.items.size { not plan.offers(other, x, y) }
  require plan.offers(at, column, row) and squared_distance(column, row, x, y) <= reach * reach
  claim if plan.draw_with(groups) returns buffer
      and any id in favorites { buffer.is_in(plan.items[at].id, id) } {
    buffer.pick(x, y, reach, favorites) is some(hit)
      and squared_distance(hit.x, hit.y, x, y) <= squared_distance(column, row, x, y)
      and any id in favorites { buffer.is_in(hit.id, id) }
  }

  grouped_shows_plan(plan, groups, x, y)
  grouped_shows_plan(plan, groups, column, row)
}

pub proof fn favorites_never_change_whether_a_tap_finds(
  buffer: PickBuffer,
  x: Int,
  y: Int,
  reach: Pixels,
  kind: Kind,
  favorites: [ObjectId],
) {
  claim (buffer.pick(x, y, reach, favorites) is none) == (buffer.pick(x, y, reach) is none)
  claim (buffer.pick_by_kind(x, y, reach, kind, favorites) is none)
    == (buffer.pick_by_kind(x, y, reach, kind) is none)
}

pub proof fn favorites_out_of_reach_change_nothing(
  buffer: PickBuffer,
  x: Int,
  y: Int,
  reach: Pixels,
  kind: Kind,
  favorites: [ObjectId],
) {
  require every row in 0..buffer.height {
    every column in 0..buffer.width {
      if buffer.is_favored_at(favorites, column, row) {
        squared_distance(column, row, x, y) > reach * reach
      }
    }
  }

  claim buffer.pick(x, y, reach, favorites) == buffer.pick(x, y, reach)
  claim buffer.pick_by_kind(x, y, reach, kind, favorites) == buffer.pick_by_kind(x, y, reach, kind)
}

// Two lists that stand for the same objects give the same tap, whatever their order, repeats or
// groups, and even if one of them is given to the plan as it was before it had these groups.
pub proof fn only_the_favored_objects_matter(
  buffer: PickBuffer,
  groups: [Group],
  x: Int,
  y: Int,
  reach: Pixels,
  favorites: [ObjectId],
  others: [ObjectId],
) {
  claim if buffer.with_groups(groups) returns grouped
      and (every row in 0..buffer.height {
        every column in 0..buffer.width {
          grouped.is_favored_at(favorites, column, row) == buffer.is_favored_at(others, column, row)
        }
      }) {
    grouped.pick(x, y, reach, favorites) == buffer.pick(x, y, reach, others)
  }
}

// ---- Loops ----

// An object is called whole just when the loop has every pixel that shows it.
pub proof fn whole_means_all_inside(buffer: PickBuffer, lasso: Shape, at: Size) {
  claim if buffer.enclosed_by(lasso) returns found and found.get(at) is some(object) {
    object.is_whole() == every y in 0..buffer.height {
      every x in 0..buffer.width {
        if buffer.object_at(x, y) == object.id { lasso.covers(x, y) }
      }
    }
  }

  if buffer.enclosed_by(lasso) returns found and found.get(at) is some(object) {
    count_of_part(
      buffer.width,
      buffer.height,
      (x, y) => lasso.covers(x, y) and buffer.object_at(x, y) == object.id,
      (x, y) => buffer.object_at(x, y) == object.id,
    )
  }
}

// A group is called whole just when the loop has every pixel that shows any of its objects.
pub proof fn a_whole_group_is_all_inside(buffer: PickBuffer, lasso: Shape, kind: Kind, at: Size) {
  claim if buffer.enclosed_by_kind(lasso, kind) returns found and found.get(at) is some(group) {
    group.is_whole() == every y in 0..buffer.height {
      every x in 0..buffer.width {
        if buffer.is_shown_at(group.id, x, y) { lasso.covers(x, y) }
      }
    }
  }

  if buffer.enclosed_by_kind(lasso, kind) returns found and found.get(at) is some(group) {
    count_of_part(
      buffer.width,
      buffer.height,
      (x, y) => lasso.covers(x, y) and buffer.is_shown_at(group.id, x, y),
      (x, y) => buffer.is_shown_at(group.id, x, y),
    )
  }
}

// No object, and so no pixel, is in two of the ids that a loop lists.
pub proof fn no_pixel_is_counted_twice(
  buffer: PickBuffer,
  lasso: Shape,
  kind: Kind,
  object: ObjectId,
  first: Size,
  second: Size,
) {
  claim if buffer.enclosed_by_kind(lasso, kind) returns found and first < second < found.size {
    not (buffer.is_in(object, found[first].id) and buffer.is_in(object, found[second].id))
  }

  if buffer.enclosed_by_kind(lasso, kind) returns found and first < second < found.size {
    // An object in both would answer as both, and their ids differ.
    listed_has_its_objects(buffer, found[first], lasso, kind, object)
    listed_has_its_objects(buffer, found[second], lasso, kind, object)
  }
}

// ---- Outlines ----

// A generic function is proved for the types that it's called with, so this covers 32-bit colors.
pub fn painting_spares_the_selection(
  buffer: PickBuffer,
  edit image: [u32],
  selection: [ObjectId],
  color: u32,
  thickness: Pixels,
) {
  require image.size == buffer.width * buffer.height
  claim every y in 0..buffer.height {
    every x in 0..buffer.width {
      if buffer.object_at(x, y) is some(id) and selection.has(id) {
        image[y * buffer.width + x] == (old image)[y * buffer.width + x]
      }
    }
  }

  // Nor does it touch any object in a selected group.
  claim every y in 0..buffer.height {
    every x in 0..buffer.width {
      if any id in selection { buffer.is_shown_at(id, x, y) } {
        image[y * buffer.width + x] == (old image)[y * buffer.width + x]
      }
    }
  }

  buffer.paint_outline(edit image, selection, color, thickness)
}

// ---- Covered objects and groups ----

// Wherever a part of the object has a pixel, another object that isn't see-through is over it.
spec fn Plan.hides(self, id: ObjectId) -> Bool {
  every at, item in @items {
    every y in 0..@height {
      every x in 0..@width {
        if item.id == id and item.role != :see_through and item.shape.covers(x, y) {
          any above in at + 1..@items.size {
            @items[above].id != id
              and @items[above].role != :see_through
              and @items[above].shape.covers(x, y)
          }
        }
      }
    }
  }
}

pub proof fn a_covered_object_is_never_picked(
  plan: Plan,
  id: ObjectId,
  x: Int,
  y: Int,
  reach: Pixels,
  favorites: [ObjectId],
  lasso: Shape,
) {
  require plan.hides(id)
  claim if plan.draw() returns buffer { buffer.pick(x, y, reach, favorites)?.id != id }
  claim if plan.draw() returns buffer and buffer.enclosed_by(lasso) returns found {
    every each in found { each.id != id }
  }

  if plan.draw() returns buffer {
    prove every row in 0..plan.height {
      every column in 0..plan.width { buffer.object_at(column, row) != id }
    } by {
      buffer_shows_plan(plan, column, row)
    }
  }
}

// By the caller's own numbers, and with no word of pixels: each point of the object that's on the
// screen is under some other object that isn't see-through. A pixel is 2^1074 grains wide.
spec fn Plan.buries(self, id: ObjectId) -> Bool {
  every at, item in @items {
    every y in 0..@height * (1 << 1074) {
      every x in 0..@width * (1 << 1074) {
        if item.id == id and item.role != :see_through and item.shape.contains(x, y) {
          any above in at + 1..@items.size {
            @items[above].id != id
              and @items[above].role != :see_through
              and @items[above].shape.contains(x, y)
          }
        }
      }
    }
  }
}

// So the proof above holds of such an object, whatever the slope or position of its sides.
pub proof fn a_covered_object_has_no_pixel(plan: Plan, id: ObjectId) {
  require plan.buries(id)
  claim plan.hides(id)
  claim if plan.draw() returns buffer { buffer.visible_pixels(id) == 0 }

  prove plan.hides(id)

  counts_are_exact(plan, id)
  count_is_positive(plan.width, plan.height, (x, y) => plan.shows_object(id, x, y))
}

// None of the group's selectable items shows anywhere, though its walls may.
spec fn Plan.hides_group(self, buffer: PickBuffer, id: ObjectId) -> Bool {
  every y in 0..@height {
    every x in 0..@width {
      every at, item in @items {
        if buffer.is_in(item.id, id) { not @offers(at, x, y) }
      }
    }
  }
}

pub proof fn a_hidden_group_is_never_picked(
  plan: Plan,
  groups: [Group],
  id: ObjectId,
  x: Int,
  y: Int,
  reach: Pixels,
  favorites: [ObjectId],
  lasso: Shape,
  kind: Kind,
) {
  claim if plan.draw_with(groups) returns buffer and plan.hides_group(buffer, id) {
    buffer.pick_by_kind(x, y, reach, kind, favorites)?.id != id
  }

  claim if plan.draw_with(groups) returns buffer
      and plan.hides_group(buffer, id)
      and buffer.enclosed_by_kind(lasso, kind) returns found {
    every each in found { each.id != id }
  }

  if plan.draw_with(groups) returns buffer and plan.hides_group(buffer, id) {
    prove every row in 0..plan.height {
      every column in 0..plan.width {
        not (buffer.is_shown_at(id, column, row) and buffer.is_selectable_at(column, row))
      }
    } by {
      grouped_shows_plan(plan, groups, column, row)
    }

    if buffer.enclosed_by_kind(lasso, kind) returns found {
      prove every each in found { each.id != id } by {
        listed_is_showing(buffer, each, lasso, kind)
      }
    }
  }
}
