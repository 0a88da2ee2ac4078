// Gives a buffer its groups, and looks them up.
part of deckpick

// The same plan with these groups, in place of any that it had. They may come in any order.
pub fn PickBuffer.with_groups(take self, groups: [Group]) -> PickBuffer fails GroupError {
  claim never panics
  claim terminates

  // All valid groups are taken, and no others.
  claim succeeds == are_valid(groups, (old self).owners)
  claim if fails error { has_fault(groups, (old self).owners, error) }
  claim if succeeds {
    every id: ObjectId {
      result.kind_of(id) == kind_in(groups, id) and result.group_of(id) == lister_in(groups, id)
    }
  }

  // Nothing that was drawn changes.
  claim if succeeds { result.is_drawn_as(old self) }

  nested = Nesting.new(groups, @owners)
  group_counts = @count_groups(nested)
  PickBuffer { ..self, nesting: nested, group_counts }
}

// This is none unless the id is a group's.
pub fn PickBuffer.kind_of(self, id: ObjectId) -> Kind? {
  claim never panics
  claim terminates

  @nesting.kind_of(id)
}

// The group that lists this id as a member, whether or not the plan has anything with that id.
pub fn PickBuffer.group_of(self, id: ObjectId) -> ObjectId? {
  claim never panics
  claim terminates

  @nesting.group_of(id)
}

// Adds up each group's members, starting with the innermost groups.
fn PickBuffer.count_groups(self, nested: Nesting) -> List<Int> {
  proved require every group in nested.groups { not @owners.has(group.id) }
  claim result.size == nested.groups.size
    and every at, count in result { count == @pixels_of(nested, nested.groups[at].id) }

  var totals = List.filled(nested.groups.size, 0)
  for done, at in reverse nested.order {
    invariant totals.size == nested.groups.size and every i in done..nested.order.size {
      totals[nested.order[i]] == @pixels_of(nested, nested.groups[nested.order[i]].id)
    }

    members = nested.groups[at].members
    var total = 0
    for added, member in members {
      invariant total == @pixels_of_first(nested, members, added)

      proof one_more_member(self, nested, at, added)
      total += if nested.index_of(member) is some(inner) {
        totals[inner]
      } else {
        proof counts_object(self, nested, member)
        @count_object(member)
      }
    }

    proof all_members(self, nested, at)
    totals[at] = total
  }

  totals
}

// Some of a buffer's objects.
type Marks {
  is_marked: List<Bool>,  // By Owner.
  bounds: Bounds,         // All of their runs are in here.
}

// Marks the objects that have these ids, or are in groups that do. This is inline so that a tap,
// which has no use for the bounds, doesn't work them out.
inline fn PickBuffer.mark_objects(self, ids: [ObjectId]) -> Marks {
  claim result.is_marked.size == @objects.size and every owner, object in @objects {
    result.is_marked[owner] == (owner != background and @nesting.is_in_any(object.id, ids))
      and if result.is_marked[owner] { result.bounds.includes(object.bounds) }
  }

  claim result.bounds.right <= @width and result.bounds.bottom <= @height

  expanded = @nesting.expand(ids)
  var is_marked = List.filled(@objects.size, false), bounds = Bounds.of_nothing()
  for done, id in expanded {
    invariant every owner, object in @objects {
      is_marked[owner] == (owner != background and expanded[..done].has(object.id))
        and if is_marked[owner] { bounds.includes(object.bounds) }
    }

    owner = @owners.get(id) else continue
    is_marked[owner] = true
    bounds.include(@objects[owner].bounds)
  }

  Marks { is_marked, bounds }
}
