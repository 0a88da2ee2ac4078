// Lists the objects or the groups that a dragged loop encloses.
part of deckpick

// How many of an object's or a group's visible pixels are inside a loop.
pub data Enclosed { id: ObjectId, pixels_inside: Int, visible_pixels: Int }

// Whether the loop has all that can be seen of it.
pub fn Enclosed.is_whole(self) -> Bool { @pixels_inside == @visible_pixels }

// Lists the selectable objects that have a visible pixel inside a loop, in order of id. For a
// freehand drag, pass the pointer's positions as a polygon. The loop is filled like any other
// shape.
pub fn PickBuffer.enclosed_by(self, lasso: Shape) -> List<Enclosed> fails ShapeError {
  claim never panics
  claim terminates

  claim succeeds == lasso.is_valid()
  claim if fails reason { lasso.has_fault(reason) }
  claim if succeeds {
    every i in 1..result.size { result[i - 1].id < result[i].id }
  }

  // Whatever is listed is selectable and shows inside the loop, and both of its counts are exact.
  claim if succeeds {
    every found in result { @is_enclosed(found, lasso) }
  }

  // Nothing that's selectable and shows inside the loop is left out.
  claim if succeeds {
    every y in 0..@height {
      every x in 0..@width {
        if lasso.covers(x, y) and @is_selectable_at(x, y) {
          any found in result { @object_at(x, y) == found.id }
        }
      }
    }
  }

  figure = Figure.new(lasso, Bounds.of_size(@width, @height))
  inside = Tally.of_figure(@rows, @width, @objects.size, figure)
  prove every owner in 1..@objects.size {
    @is_count_inside(inside.counts[owner], owner, lasso)
  } by {
    counts_by_id(self, inside.counts[owner], owner, figure, lasso)
  }

  var touched = inside.touched.filter(owner => @is_selectable(owner))
  touched.sort_by_int(owner => @objects[owner].id)
  prove every j in 0..touched.size {
    every i in 0..j { touched[i] != touched[j] }
  }

  prove every owner in touched { @is_selectable(owner) and inside.counts[owner] > 0 }
  prove every y in 0..@height {
    every x in 0..@width {
      if lasso.covers(x, y) and @is_selectable_at(x, y) { touched.has(@owner_at(x, y)) }
    }
  } by {
    if lasso.covers(x, y) and @is_selectable_at(x, y) { prove inside.counts[@owner_at(x, y)] > 0 }
  }

  touched.map(owner => {
    Enclosed {
      id: @objects[owner].id,
      pixels_inside: inside.counts[owner],
      visible_pixels: @counts[owner],
    }
  })
}

// Like `enclosed_by`, but each object answers as the outermost group of this kind that it's in, or
// as itself if there's none. A group is only listed for a selectable object, but both of its counts
// take in its solid ones too.
pub fn PickBuffer.enclosed_by_kind(self, lasso: Shape, kind: Kind) -> List<Enclosed>
    fails ShapeError {
  claim never panics
  claim terminates

  claim succeeds == lasso.is_valid()
  claim if fails reason { lasso.has_fault(reason) }
  claim if succeeds {
    every i in 1..result.size { result[i - 1].id < result[i].id }
  }

  // Each id has a selectable object that answers as it and shows inside, and has exact counts.
  claim if succeeds {
    every found in result { @is_enclosed_by_kind(found, lasso, kind) }
  }

  // Nothing that's selectable and shows inside the loop is left out.
  claim if succeeds {
    every y in 0..@height {
      every x in 0..@width {
        if lasso.covers(x, y) and @is_selectable_at(x, y) {
          any found in result { @answers_at(found.id, kind, x, y) }
        }
      }
    }
  }

  figure = Figure.new(lasso, Bounds.of_size(@width, @height))
  inside = Tally.of_figure(@rows, @width, @objects.size, figure)
  prove every owner in 0..@objects.size { inside.counts[owner] == @owner_inside(lasso, owner) } by {
    counts_owner(self, inside.counts[owner], owner, figure, lasso)
  }

  touched = inside.touched.filter(owner => owner != background)
  prove @are_touched(touched, lasso)
  outers = @nesting.outermost_of_each(touched.map(owner => @objects[owner].id), kind)
  prove @are_outers(outers, touched, kind)

  var sums = List.filled(@group_counts.size, 0)
  proof sums_start(self, sums, touched, lasso, kind)
  for done, owner in touched {
    invariant @are_sums(sums, touched, done, lasso, kind)

    proof one_more_owner(self, sums, outers, touched, done, lasso, kind)
    if outers[done] is some(at) { sums[at] += inside.counts[owner] }
  }

  var found = List<Enclosed>(), is_listed = List.filled(@group_counts.size, false)
  for done, owner in touched {
    invariant every each in found { @is_enclosed_by_kind(each, lasso, kind) }
    invariant @has_answers(found, is_listed, touched, done, kind)

    Object { id, is_selectable, .. } = @objects[owner]
    if not is_selectable { continue }
    if outers[done] is some(at) {
      if is_listed[at] { continue }
      is_listed[at] = true
      proof group_is_enclosed(self, sums, touched, done, at, lasso, kind)
      group = @nesting.groups[at]
      found.push(Enclosed {
        id: group.id,
        pixels_inside: sums[at],
        visible_pixels: @group_counts[at],
      })
    } else {
      proof object_is_enclosed(self, touched, done, inside.counts[owner], lasso, kind)
      found.push(Enclosed {
        id,
        pixels_inside: inside.counts[owner],
        visible_pixels: @counts[owner],
      })
    }
  }

  proof all_are_answered(self, found, is_listed, touched, lasso, kind)
  found.sort_by_int(each => each.id)
  found
}
