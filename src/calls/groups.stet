// Gives a buffer its groups, and looks them up.
part of deckpick

// The same plan with these groups, in place of any that it had. They may come in any order.
pub fn PickBuffer.with_groups(take self, groups: [Group]) -> PickBuffer fails GroupError {
  claim never panics
  claim terminates

  // All valid groups are taken, and no others.
  claim succeeds == are_valid(groups, (old self).owners)
  claim if fails error { has_fault(groups, (old self).owners, error) }
  claim if succeeds {
    every id: ObjectId {
      result.kind_of(id) == kind_in(groups, id) and result.group_of(id) == lister_in(groups, id)
    }
  }

  // Nothing that was drawn changes.
  claim if succeeds { result.is_drawn_as(old self) }

  nested = Nesting.new(groups, @owners)
  group_counts = @count_groups(nested)
  PickBuffer { ..self, nesting: nested, group_counts }
}

// This is none unless the id is a group's.
pub fn PickBuffer.kind_of(self, id: ObjectId) -> Kind? {
  claim never panics
  claim terminates

  @nesting.kind_of(id)
}

// The group that lists this id as a member, whether or not the plan has anything with that id.
pub fn PickBuffer.group_of(self, id: ObjectId) -> ObjectId? {
  claim never panics
  claim terminates

  @nesting.group_of(id)
}

// Adds up each group's members, starting with the innermost groups.
fn PickBuffer.count_groups(self, nested: Nesting) -> List<Int> {
  proved require every group in nested.groups { not @owners.has(group.id) }
  claim result.size == nested.groups.size
    and every at, count in result { count == @pixels_of(nested, nested.groups[at].id) }

  var totals = List.filled(nested.groups.size, 0)
  for done, at in reverse nested.order {
    invariant totals.size == nested.groups.size and every i in done..nested.order.size {
      totals[nested.order[i]] == @pixels_of(nested, nested.groups[nested.order[i]].id)
    }

    members = nested.groups[at].members
    var total = 0
    for added, member in members {
      invariant total == @pixels_of_first(nested, members, added)

      proof one_more_member(self, nested, at, added)
      total += if nested.position_of(member) is some(inner) {
        totals[inner]
      } else {
        proof counts_object(self, nested, member)
        @count_object(member)
      }
    }

    proof all_members(self, nested, at)
    totals[at] = total
  }

  totals
}
