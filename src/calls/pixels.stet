// Says what's visible at a pixel, and counts the pixels that show an object or a group.
part of deckpick

// The object that's visible at a pixel, whether or not it's selectable.
pub fn PickBuffer.object_at(self, x: Int, y: Int) -> ObjectId? {
  claim never panics
  claim terminates

  // Nothing is visible off the buffer.
  claim result is none or (0 <= x < @width and 0 <= y < @height)

  owner = @owner_at(x, y)
  if owner == background { none } else { @objects[owner].id }
}

// A group has the pixels of all the objects in it, solid ones too. This is 0 for an object that's
// covered, off the buffer, see-through or not in the plan.
pub fn PickBuffer.visible_pixels(self, id: ObjectId) -> Int {
  claim never panics
  claim terminates

  // The count is exact.
  claim result == count_pixels(@width, @height, (x, y) => @is_shown_at(id, x, y))
  claim if @kind_of(id) is none {
    result == count_pixels(@width, @height, (x, y) => @object_at(x, y) == id)
  }

  proof counts_shown(self, id)
  proof counts_object(self, @nesting, id)
  if @nesting.index_of(id) is some(at) { @group_counts[at] } else { @count_object(id) }
}

internal fn PickBuffer.owner_at(self, x: Int, y: Int) -> Owner {
  if 0 <= y < @height { @rows[y].owner_at(x) } else { background }
}

fn PickBuffer.is_selectable(self, owner: Owner) -> Bool {
  @objects.get(owner) is some(object) and object.is_selectable
}

internal fn PickBuffer.is_selectable_at(self, x: Int, y: Int) -> Bool {
  @is_selectable(@owner_at(x, y))
}

fn PickBuffer.count_object(self, id: ObjectId) -> Int {
  claim result == count_pixels(@width, @height, (x, y) => @object_at(x, y) == id)

  spec counted = @owners.get(id).map(owner => Int(owner)) else -1
  proof counts_agree(
    @width,
    @height,
    (x, y) => @object_at(x, y) == id,
    (x, y) => is_owner(@rows, counted, x, y),
  )
  owner = @owners.get(id) else return 0
  @counts[owner]
}
