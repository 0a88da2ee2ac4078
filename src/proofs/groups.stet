// How a group's counts are built from those of its objects.
part of deckpick

// This is `is_shown_at` for a buffer's fields, since the buffer's own claims can't call its
// methods.
spec fn shows_in(
  image: [Row],
  objects: [Object],
  nested: Nesting,
  id: ObjectId,
  x: Int,
  y: Int,
) -> Bool {
  0 <= x < grid.max_coordinate
    and image.get(y) is some(row)
    and row.owner_at(x) != background
    and objects.get(row.owner_at(x)) is some(object)
    and nested.is_in(object.id, id)
}

spec fn pixels_in(
  image: [Row],
  width: Pixels,
  height: Pixels,
  objects: [Object],
  nested: Nesting,
  id: ObjectId,
) -> Int {
  opaque

  count_pixels(width, height, (x, y) => shows_in(image, objects, nested, id, x, y))
}

spec fn PickBuffer.pixels_of(self, nested: Nesting, id: ObjectId) -> Int {
  pixels_in(@rows, @width, @height, @objects, nested, id)
}

spec fn PickBuffer.shows_first(
  self,
  nested: Nesting,
  ids: [ObjectId],
  end: Int,
  x: Int,
  y: Int,
) -> Bool {
  @object_at(x, y) is some(object) and any i, id in ids { i < end and nested.is_in(object, id) }
}

// The pixels of ids[..end], taken together.
spec fn PickBuffer.pixels_of_first(self, nested: Nesting, ids: [ObjectId], end: Int) -> Int {
  opaque

  count_pixels(@width, @height, (x, y) => @shows_first(nested, ids, end, x, y))
}

proof fn counts_shown(buffer: PickBuffer, id: ObjectId) {
  claim buffer.pixels_of(buffer.nesting, id)
    == count_pixels(buffer.width, buffer.height, (x, y) => buffer.is_shown_at(id, x, y))

  counts_agree(
    buffer.width,
    buffer.height,
    (x, y) => shows_in(buffer.rows, buffer.objects, buffer.nesting, id, x, y),
    (x, y) => buffer.is_shown_at(id, x, y),
  )
}

proof fn counts_object(buffer: PickBuffer, nested: Nesting, id: CodeId) {
  claim if nested.kind_of(id) is none {
    buffer.pixels_of(nested, id)
      == count_pixels(buffer.width, buffer.height, (x, y) => buffer.object_at(x, y) == id)
  }

  if nested.kind_of(id) is none {
    prove every object: ObjectId { nested.is_in(object, id) == (object == id) } by {
      nesting.is_in_group(nested, object, id)
    }

    counts_agree(
      buffer.width,
      buffer.height,
      (x, y) => shows_in(buffer.rows, buffer.objects, nested, id, x, y),
      (x, y) => buffer.object_at(x, y) == id,
    )
  }
}

proof fn one_more_member(buffer: PickBuffer, nested: Nesting, at: GroupIndex, added: Size) {
  require at < nested.groups.size and added < nested.groups[at].members.size

  spec all = nested.groups[at].members

  claim buffer.pixels_of_first(nested, all, added + 1)
    == buffer.pixels_of_first(nested, all, added) + buffer.pixels_of(nested, all[added])
  claim 0 <= buffer.pixels_of_first(nested, all, added + 1) <= Int.max_value()

  (width, height, members, member) = (buffer.width, buffer.height, all, all[added])
  prove every object: ObjectId {
    every i in 0..added {
      not (nested.is_in(object, members[i]) and nested.is_in(object, member))
    }
  } by {
    nesting.members_are_apart(nested, object, at, i, added)
  }

  counts_add_up(
    width,
    height,
    (x, y) => buffer.shows_first(nested, members, added, x, y),
    (x, y) => shows_in(buffer.rows, buffer.objects, nested, member, x, y),
    (x, y) => buffer.shows_first(nested, members, added + 1, x, y),
  )

  // The sum fits in an Int, since it's a count of pixels.
  count_is_bounded(width, height, (x, y) => buffer.shows_first(nested, members, added + 1, x, y))
}

proof fn all_members(buffer: PickBuffer, nested: Nesting, at: GroupIndex) {
  require at < nested.groups.size and not buffer.owners.has(nested.groups[at].id)

  spec group = nested.groups[at]

  claim buffer.pixels_of(nested, group.id)
    == buffer.pixels_of_first(nested, group.members, group.members.size)

  prove every object: ObjectId {
    object == group.id or nested.is_in(object, group.id) == nested.is_in_any(object, group.members)
  } by {
    nesting.is_in_a_member(nested, object, at)
  }

  (id, members) = (group.id, group.members)
  counts_agree(
    buffer.width,
    buffer.height,
    (x, y) => shows_in(buffer.rows, buffer.objects, nested, id, x, y),
    (x, y) => buffer.shows_first(nested, members, members.size, x, y),
  )
}

// An id answers as the outermost group of the kind that it's in, or as itself if there's none.
internal proof fn is_outermost(buffer: PickBuffer, id: ObjectId, outer: ObjectId, kind: Kind) {
  spec answer = buffer.nesting.answers_as(id, kind)

  claim buffer.is_in(id, answer) and (answer == id or buffer.kind_of(answer) == kind)
  claim if buffer.is_in(id, outer) and buffer.kind_of(outer) == kind {
    buffer.kind_of(answer) == kind and buffer.is_in(outer, answer)
  }

  // The id answers as `outer` does, which is `outer` itself or a group around it.
  nesting.answers_as_group(buffer.nesting, id, outer, kind)
}
