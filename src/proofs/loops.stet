// How a loop counts each owner's pixels, and how a loop by kind gathers those counts.
part of deckpick

spec fn PickBuffer.is_inside_at(self, lasso: Shape, owner: Int, x: Int, y: Int) -> Bool {
  lasso.covers(x, y) and @owner_at(x, y) == owner
}

spec fn PickBuffer.owner_inside(self, lasso: Shape, owner: Int) -> Int {
  opaque

  count_pixels(@width, @height, (x, y) => @is_inside_at(lasso, owner, x, y))
}

spec fn PickBuffer.is_tally_of(self, inside: Tally, lasso: Shape) -> Bool {
  inside.counts.size == @objects.size
    and every owner in 0..@objects.size { inside.counts[owner] == @owner_inside(lasso, owner) }
}

proof fn counts_owner(buffer: PickBuffer, count: Int, owner: Int, figure: Figure, lasso: Shape) {
  spec (width, height) = (buffer.width, buffer.height)

  require figure.is_of(lasso, Bounds.of_size(width, height))
  require count == count_pixels(
    width,
    height,
    (x, y) => figure.covers(x, y) and is_owner(buffer.rows, owner, x, y),
  )

  claim count == buffer.owner_inside(lasso, owner)

  counts_agree(
    width,
    height,
    (x, y) => buffer.is_inside_at(lasso, owner, x, y),
    (x, y) => figure.covers(x, y) and is_owner(buffer.rows, owner, x, y),
  )
}

proof fn pixel_is_counted(buffer: PickBuffer, lasso: Shape, column: Pixels, row: Pixels) {
  require column < buffer.width and row < buffer.height
  claim if lasso.covers(column, row) {
    buffer.owner_inside(lasso, buffer.owner_at(column, row)) > 0
  }

  owner = buffer.owner_at(column, row)
  count_is_positive(buffer.width, buffer.height, (x, y) => buffer.is_inside_at(lasso, owner, x, y))
}

// An owner's count is that of its object's id.
proof fn counts_visible(buffer: PickBuffer, owner: Owner, id: ObjectId) {
  require 0 < owner < buffer.objects.size and id == buffer.objects[owner].id
  claim buffer.counts[owner]
    == count_pixels(buffer.width, buffer.height, (x, y) => buffer.object_at(x, y) == id)

  counts_agree(
    buffer.width,
    buffer.height,
    (x, y) => buffer.object_at(x, y) == id,
    (x, y) => is_owner(buffer.rows, owner, x, y),
  )
}

proof fn owner_is_enclosed(buffer: PickBuffer, owner: Owner, count: Int, lasso: Shape) {
  require buffer.is_selectable(owner)
  require count == buffer.owner_inside(lasso, owner) and 0 < count <= Int.max_value()
  claim buffer.is_enclosed(buffer.enclosed_object(owner, count), lasso)

  (width, height, id) = (buffer.width, buffer.height, buffer.objects[owner].id)
  counts_visible(buffer, owner, id)
  counts_agree(
    width,
    height,
    (x, y) => lasso.covers(x, y) and buffer.object_at(x, y) == id,
    (x, y) => buffer.is_inside_at(lasso, owner, x, y),
  )
  unfold buffer.owner_inside(lasso, owner)
  count_is_positive(width, height, (x, y) => lasso.covers(x, y) and buffer.object_at(x, y) == id)
}

// Each object that shows inside the loop is here, once.
spec fn PickBuffer.are_touched(self, touched: [Owner], lasso: Shape) -> Bool {
  (every owner in touched {
    0 < owner < @objects.size and @owner_inside(lasso, owner) > 0
  })
    and (every owner in 1..@objects.size {
      if @owner_inside(lasso, owner) > 0 {
        any each in touched { each == owner }
      }
    })
    and every j in 0..touched.size {
      every i in 0..j { touched[i] != touched[j] }
    }
}

proof fn is_touched(
  buffer: PickBuffer,
  touched: [Owner],
  lasso: Shape,
  column: Pixels,
  row: Pixels,
) {
  require buffer.are_touched(touched, lasso) and column < buffer.width and row < buffer.height
  claim if lasso.covers(column, row) and buffer.owner_at(column, row) != background {
    touched.has(buffer.owner_at(column, row))
  }

  pixel_is_counted(buffer, lasso, column, row)
}

spec fn PickBuffer.are_outers(self, outers: [GroupIndex?], touched: [Owner], kind: Kind) -> Bool {
  outers.size == touched.size and every i, owner in touched {
    owner < @objects.size and @nesting.is_outer_of(outers[i], @objects[owner].id, kind)
  }
}

spec fn PickBuffer.owner_answers(self, owner: Owner, id: ObjectId, kind: Kind) -> Bool {
  @objects.get(owner) is some(object) and @nesting.answers_as(object.id, kind) == id
}

// The pixel is in the loop, and belongs to one of touched[..done] that answers as this id.
spec fn PickBuffer.is_gathered(
  self,
  touched: [Owner],
  done: Int,
  lasso: Shape,
  id: ObjectId,
  kind: Kind,
  x: Int,
  y: Int,
) -> Bool {
  lasso.covers(x, y)
    and @answers_at(id, kind, x, y)
    and any i, owner in touched { i < done and owner == @owner_at(x, y) }
}

spec fn PickBuffer.gathered(
  self,
  touched: [Owner],
  done: Int,
  lasso: Shape,
  id: ObjectId,
  kind: Kind,
) -> Int {
  opaque

  count_pixels(@width, @height, (x, y) => @is_gathered(touched, done, lasso, id, kind, x, y))
}

spec fn PickBuffer.are_sums(
  self,
  sums: [Int],
  touched: [Owner],
  done: Int,
  lasso: Shape,
  kind: Kind,
) -> Bool {
  sums.size == @nesting.groups.size and every at, sum in sums {
    sum == @gathered(touched, done, lasso, @nesting.groups[at].id, kind)
  }
}

proof fn sums_start(buffer: PickBuffer, sums: [Int], touched: [Owner], lasso: Shape, kind: Kind) {
  require sums.size == buffer.nesting.groups.size and every sum in sums { sum == 0 }
  claim buffer.are_sums(sums, touched, 0, lasso, kind)

  prove every id: ObjectId { buffer.gathered(touched, 0, lasso, id, kind) == 0 }
}

proof fn gathers_one(
  buffer: PickBuffer,
  touched: [Owner],
  done: Size,
  lasso: Shape,
  id: ObjectId,
  kind: Kind,
) {
  require buffer.are_touched(touched, lasso) and done < touched.size

  spec after = buffer.gathered(touched, done + 1, lasso, id, kind)

  claim after
    == buffer.gathered(touched, done, lasso, id, kind)
      + if buffer.owner_answers(touched[done], id, kind) {
        buffer.owner_inside(lasso, touched[done])
      } else {
        0
      }

  claim 0 <= after <= Int.max_value()

  (width, height, owner) = (buffer.width, buffer.height, touched[done])

  // The sum fits in an Int, since it's a count of pixels.
  count_is_bounded(
    width,
    height,
    (x, y) => buffer.is_gathered(touched, done + 1, lasso, id, kind, x, y),
  )
  if buffer.owner_answers(touched[done], id, kind) {
    counts_add_up(
      width,
      height,
      (x, y) => buffer.is_gathered(touched, done, lasso, id, kind, x, y),
      (x, y) => buffer.is_inside_at(lasso, owner, x, y),
      (x, y) => buffer.is_gathered(touched, done + 1, lasso, id, kind, x, y),
    )
  } else {
    counts_agree(
      width,
      height,
      (x, y) => buffer.is_gathered(touched, done, lasso, id, kind, x, y),
      (x, y) => buffer.is_gathered(touched, done + 1, lasso, id, kind, x, y),
    )
  }
}

proof fn one_more_owner(
  buffer: PickBuffer,
  sums: [Int],
  outers: [GroupIndex?],
  touched: [Owner],
  done: Size,
  lasso: Shape,
  kind: Kind,
) {
  require buffer.are_touched(touched, lasso) and done < touched.size
  require buffer.are_outers(outers, touched, kind)
  require buffer.are_sums(sums, touched, done, lasso, kind)
  claim every at, sum in sums {
    after = buffer.gathered(touched, done + 1, lasso, buffer.nesting.groups[at].id, kind)
    0 <= after <= Int.max_value()
      and after
        == sum + if outers[done] == at { buffer.owner_inside(lasso, touched[done]) } else { 0 }
  } by {
    gathers_one(buffer, touched, done, lasso, buffer.nesting.groups[at].id, kind)
  }
}

// An id that a selectable owner answers as is enclosed, with the counts of all that answer as it.
proof fn answer_is_enclosed(
  buffer: PickBuffer,
  touched: [Owner],
  done: Size,
  found: Enclosed,
  lasso: Shape,
  kind: Kind,
) {
  require buffer.are_touched(touched, lasso) and done < touched.size
  require buffer.is_selectable(touched[done])
    and buffer.owner_answers(touched[done], found.id, kind)
  require found.visible_pixels == buffer.pixels_of(buffer.nesting, found.id)
  require found.pixels_inside == buffer.gathered(touched, touched.size, lasso, found.id, kind)
  claim buffer.is_enclosed_by_kind(found, lasso, kind)

  (width, height, owner, id) = (buffer.width, buffer.height, touched[done], found.id)
  prove every other: ObjectId {
    buffer.nesting.is_in(other, id) == (buffer.nesting.answers_as(other, kind) == id)
  } by {
    nesting.answer_together(buffer.nesting, buffer.objects[owner].id, other, id, kind)
  }

  prove every y in 0..height {
    every x in 0..width {
      buffer.is_gathered(touched, touched.size, lasso, id, kind, x, y)
        == (lasso.covers(x, y) and buffer.is_shown_at(id, x, y))
    }
  } by {
    is_touched(buffer, touched, lasso, x, y)
  }

  counts_agree(
    width,
    height,
    (x, y) => buffer.is_gathered(touched, touched.size, lasso, id, kind, x, y),
    (x, y) => lasso.covers(x, y) and buffer.is_shown_at(id, x, y),
  )
  counts_shown(buffer, id)
  shows_inside(buffer, owner, id, lasso, kind)
}

proof fn shows_inside(buffer: PickBuffer, owner: Owner, id: ObjectId, lasso: Shape, kind: Kind) {
  require buffer.is_selectable(owner) and buffer.owner_answers(owner, id, kind)
  require buffer.owner_inside(lasso, owner) > 0
  claim buffer.is_offered_in(lasso, id, kind)

  count_is_positive(buffer.width, buffer.height, (x, y) => buffer.is_inside_at(lasso, owner, x, y))
}

proof fn group_is_enclosed(
  buffer: PickBuffer,
  sums: [Int],
  touched: [Owner],
  done: Size,
  at: GroupIndex,
  lasso: Shape,
  kind: Kind,
) {
  require buffer.are_touched(touched, lasso) and done < touched.size
  require buffer.are_sums(sums, touched, touched.size, lasso, kind) and at < sums.size
  require buffer.is_selectable(touched[done])
  require buffer.owner_answers(touched[done], buffer.nesting.groups[at].id, kind)

  spec found = buffer.enclosed_group(at, sums[at])

  claim buffer.is_enclosed_by_kind(found, lasso, kind)

  answer_is_enclosed(buffer, touched, done, found, lasso, kind)
}

proof fn object_is_enclosed(
  buffer: PickBuffer,
  touched: [Owner],
  done: Size,
  count: Int,
  lasso: Shape,
  kind: Kind,
) {
  require buffer.are_touched(touched, lasso) and done < touched.size
  require count == buffer.owner_inside(lasso, touched[done]) and count <= Int.max_value()

  spec found = buffer.enclosed_object(touched[done], count)

  require buffer.is_selectable(touched[done])
    and buffer.owner_answers(touched[done], found.id, kind)

  claim buffer.is_enclosed_by_kind(found, lasso, kind)

  (width, height, owner, id) = (buffer.width, buffer.height, touched[done], found.id)
  prove buffer.nesting.kind_of(id) is none
  counts_object(buffer, buffer.nesting, id)
  counts_visible(buffer, owner, id)
  counts_agree(
    width,
    height,
    (x, y) => buffer.is_gathered(touched, touched.size, lasso, id, kind, x, y),
    (x, y) => buffer.is_inside_at(lasso, owner, x, y),
  )
  unfold buffer.gathered(touched, touched.size, lasso, id, kind)
  answer_is_enclosed(buffer, touched, done, found, lasso, kind)
}

// What's found is what the selectable owners in touched[..done] answer as, once each.
spec fn PickBuffer.has_answers(
  self,
  found: [Enclosed],
  is_listed: [Bool],
  touched: [Owner],
  done: Int,
  kind: Kind,
) -> Bool {
  is_listed.size == @nesting.groups.size
    and (every at, group in @nesting.groups {
      is_listed[at] == any each in found { each.id == group.id }
    })
    and (every each in found {
      any i, owner in touched { i < done and @owner_answers(owner, each.id, kind) }
    })
    and (every i, owner in touched {
      if i < done and @is_selectable(owner) {
        any each in found { @owner_answers(owner, each.id, kind) }
      }
    })
    and have_different_ids(found)
}

spec fn have_different_ids(found: [Enclosed]) -> Bool {
  every j in 0..found.size {
    every i in 0..j { found[i].id != found[j].id }
  }
}

// Each selectable pixel inside the loop answers as something that's found.
spec fn PickBuffer.leaves_none_out(self, found: [Enclosed], lasso: Shape, kind: Kind) -> Bool {
  every y in 0..@height {
    every x in 0..@width {
      if lasso.covers(x, y) and @is_selectable_at(x, y) {
        any each in found { @answers_at(each.id, kind, x, y) }
      }
    }
  }
}

proof fn all_are_answered(
  buffer: PickBuffer,
  found: [Enclosed],
  is_listed: [Bool],
  touched: [Owner],
  lasso: Shape,
  kind: Kind,
) {
  require buffer.are_touched(touched, lasso)
  require buffer.has_answers(found, is_listed, touched, touched.size, kind)
  claim buffer.leaves_none_out(found, lasso, kind)

  prove every y in 0..buffer.height {
    every x in 0..buffer.width {
      if lasso.covers(x, y) and buffer.is_selectable_at(x, y) {
        any each in found { buffer.answers_at(each.id, kind, x, y) }
      }
    }
  } by {
    is_touched(buffer, touched, lasso, x, y)
  }
}

// Just the objects that are in a listed id answer as it.
internal proof fn listed_has_its_objects(
  buffer: PickBuffer,
  found: Enclosed,
  lasso: Shape,
  kind: Kind,
  object: ObjectId,
) {
  require buffer.is_enclosed_by_kind(found, lasso, kind)
  claim buffer.is_in(object, found.id) == (buffer.nesting.answers_as(object, kind) == found.id)

  prove every y in 0..buffer.height {
    every x in 0..buffer.width {
      if buffer.answers_at(found.id, kind, x, y) {
        buffer.is_in(object, found.id) == (buffer.nesting.answers_as(object, kind) == found.id)
      }
    }
  } by {
    if buffer.object_at(x, y) is some(one) {
      nesting.answer_together(buffer.nesting, one, object, found.id, kind)
    }
  }
}

internal proof fn listed_is_showing(buffer: PickBuffer, found: Enclosed, lasso: Shape, kind: Kind) {
  require buffer.is_enclosed_by_kind(found, lasso, kind)
  claim any y in 0..buffer.height {
    any x in 0..buffer.width {
      buffer.is_shown_at(found.id, x, y) and buffer.is_selectable_at(x, y)
    }
  }

  prove every y in 0..buffer.height {
    every x in 0..buffer.width {
      if buffer.answers_at(found.id, kind, x, y) { buffer.is_shown_at(found.id, x, y) }
    }
  }
}
