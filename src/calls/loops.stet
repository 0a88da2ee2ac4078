// Lists the objects or the groups that a dragged loop encloses.
part of deckpick

// How many of an object's or a group's visible pixels are inside a loop.
pub data Enclosed { id: ObjectId, pixels_inside: Int, visible_pixels: Int }

// Whether the loop has all that can be seen of it.
pub fn Enclosed.is_whole(self) -> Bool { @pixels_inside == @visible_pixels }

// Lists the selectable objects that have a visible pixel inside a loop, in order of id. For a
// freehand drag, pass the pointer's positions as a polygon. The loop is filled like any other
// shape.
pub fn PickBuffer.enclosed_by(self, lasso: Shape) -> List<Enclosed> fails ShapeError {
  claim never panics
  claim terminates

  claim succeeds == lasso.is_valid()
  claim if fails reason { lasso.has_fault(reason) }
  claim if succeeds {
    every i in 1..result.size { result[i - 1].id < result[i].id }
  }

  // Whatever is listed is selectable and shows inside the loop, and both of its counts are exact.
  claim if succeeds {
    every found in result { @is_enclosed(found, lasso) }
  }

  // Nothing that's selectable and shows inside the loop is left out.
  claim if succeeds {
    every y in 0..@height {
      every x in 0..@width {
        if lasso.covers(x, y) and @is_selectable_at(x, y) {
          any found in result { @object_at(x, y) == found.id }
        }
      }
    }
  }

  inside = @tally_inside(lasso)
  var touched = inside.touched.filter(owner => @is_selectable(owner))
  touched.sort_by_int(owner => @objects[owner].id)
  prove every j in 0..touched.size {
    every i in 0..j { touched[i] != touched[j] }
  }

  prove every owner in touched { @is_selectable(owner) and inside.counts[owner] > 0 }
  prove every owner in touched {
    @is_enclosed(@enclosed_object(owner, inside.counts[owner]), lasso)
  } by {
    owner_is_enclosed(self, owner, inside.counts[owner], lasso)
  }

  prove every y in 0..@height {
    every x in 0..@width {
      if lasso.covers(x, y) and @is_selectable_at(x, y) { touched.has(@owner_at(x, y)) }
    }
  } by {
    pixel_is_counted(self, lasso, x, y)
  }

  touched.map(owner => @enclosed_object(owner, inside.counts[owner]))
}

// Like `enclosed_by`, but each object answers as the outermost group of this kind that it's in, or
// as itself if there's none. A group is only listed for a selectable object, but both of its counts
// take in its solid ones too.
pub fn PickBuffer.enclosed_by_kind(self, lasso: Shape, kind: Kind) -> List<Enclosed>
    fails ShapeError {
  claim never panics
  claim terminates

  claim succeeds == lasso.is_valid()
  claim if fails reason { lasso.has_fault(reason) }
  claim if succeeds {
    every i in 1..result.size { result[i - 1].id < result[i].id }
  }

  // Each id has a selectable object that answers as it and shows inside, and has exact counts.
  claim if succeeds {
    every found in result { @is_enclosed_by_kind(found, lasso, kind) }
  }

  // Nothing that's selectable and shows inside the loop is left out.
  claim if succeeds {
    every y in 0..@height {
      every x in 0..@width {
        if lasso.covers(x, y) and @is_selectable_at(x, y) {
          any found in result { @answers_at(found.id, kind, x, y) }
        }
      }
    }
  }

  inside = @tally_inside(lasso)
  touched = inside.touched.filter(owner => owner != background)
  outers = @nesting.outermost_of_each(touched.map(owner => @objects[owner].id), kind)
  sums = @sum_by_group(inside, touched, outers, proof_only(lasso), proof_only(kind))
  var found = @list_answers(inside, touched, outers, sums, proof_only(lasso), proof_only(kind))
  found.sort_by_int(each => each.id)
  found
}

// Counts each owner's pixels inside a loop.
fn PickBuffer.tally_inside(self, lasso: Shape) -> Tally fails ShapeError {
  claim succeeds == lasso.is_valid()
  claim if fails reason { lasso.has_fault(reason) }
  claim if succeeds { @is_tally_of(result, lasso) }

  figure = Figure.new(lasso, Bounds.of_size(@width, @height))
  inside = Tally.of_figure(@rows, @width, @objects.size, figure)
  prove every owner in 0..@objects.size { inside.counts[owner] == @owner_inside(lasso, owner) } by {
    counts_owner(self, inside.counts[owner], owner, figure, lasso)
  }

  inside
}

// Adds each touched object's count to that of the group that it answers as, which is in `outers`.
inline fn PickBuffer.sum_by_group(
  self,
  inside: Tally,
  touched: [Owner],
  outers: [GroupIndex?],
  lasso: ProofOnly<Shape>,
  kind: ProofOnly<Kind>,
) -> List<Int> {
  proved require @is_tally_of(inside, lasso) and @are_touched(touched, lasso)
  proved require @are_outers(outers, touched, kind)
  claim @are_sums(result, touched, touched.size, lasso, kind)

  var sums = List.filled(@group_counts.size, 0)
  proof sums_start(self, sums, touched, lasso, kind)
  for done, owner in touched {
    // Each group has the pixels inside the loop of the objects so far that answer as it.
    invariant @are_sums(sums, touched, done, lasso, kind)

    proof one_more_owner(self, sums, outers, touched, done, lasso, kind)
    if outers[done] is some(at) { sums[at] += inside.counts[owner] }
  }

  sums
}

// Lists what the selectable ones of the touched objects answer as, once each.
inline fn PickBuffer.list_answers(
  self,
  inside: Tally,
  touched: [Owner],
  outers: [GroupIndex?],
  sums: [Int],
  lasso: ProofOnly<Shape>,
  kind: ProofOnly<Kind>,
) -> List<Enclosed> {
  proved require @is_tally_of(inside, lasso) and @are_touched(touched, lasso)
  proved require @are_outers(outers, touched, kind)
  proved require @are_sums(sums, touched, touched.size, lasso, kind)
  claim every each in result { @is_enclosed_by_kind(each, lasso, kind) }
  claim have_different_ids(result) and @leaves_none_out(result, lasso, kind)

  var found = List<Enclosed>(), is_listed = List.filled(@group_counts.size, false)
  for done, owner in touched {
    invariant every each in found { @is_enclosed_by_kind(each, lasso, kind) }
    invariant @has_answers(found, is_listed, touched, done, kind)

    if not @objects[owner].is_selectable { continue }
    if outers[done] is some(at) {
      if is_listed[at] { continue }
      is_listed[at] = true
      proof group_is_enclosed(self, sums, touched, done, at, lasso, kind)
      found.push(@enclosed_group(at, sums[at]))
    } else {
      proof object_is_enclosed(self, touched, done, inside.counts[owner], lasso, kind)
      found.push(@enclosed_object(owner, inside.counts[owner]))
    }
  }

  proof all_are_answered(self, found, is_listed, touched, lasso, kind)
  found
}

inline fn PickBuffer.enclosed_object(self, owner: Owner, pixels_inside: Int) -> Enclosed {
  proved require owner < @objects.size and owner < @counts.size

  Enclosed { id: @objects[owner].id, pixels_inside, visible_pixels: @counts[owner] }
}

inline fn PickBuffer.enclosed_group(self, at: GroupIndex, pixels_inside: Int) -> Enclosed {
  proved require at < @nesting.groups.size and at < @group_counts.size

  Enclosed { id: @nesting.groups[at].id, pixels_inside, visible_pixels: @group_counts[at] }
}
