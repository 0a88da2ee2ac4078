// The words in which the claims about groups are stated.
part of nesting

pub spec fn kind_in(groups: [Group], id: ObjectId) -> Kind? {
  if groups.find_where(group => group.id == id) is some(at) { groups[at].kind } else { none }
}

pub spec fn lister_in(groups: [Group], id: ObjectId) -> ObjectId? {
  if groups.find_where(group => group.members.has(id)) is some(at) { groups[at].id } else { none }
}

// The group that's this many steps out from an id.
spec fn steps_out(groups: [Group], id: ObjectId, steps: Int) -> ObjectId? {
  if steps <= 0 { id } else { lister_in(groups, try steps_out(groups, id, steps - 1)) }
}

// A group has this id, and so does an object or another group.
spec fn is_taken(groups: [Group], owners: Map<ObjectId, Owner>, id: ObjectId) -> Bool {
  any at, group in groups {
    group.id == id and (owners.has(id) or any other in 0..at { groups[other].id == id })
  }
}

spec fn is_in_two(groups: [Group], id: ObjectId) -> Bool {
  any at, group in groups {
    group.members.has(id)
      and any other in 0..groups.size { other != at and groups[other].members.has(id) }
  }
}

spec fn is_inside_itself(groups: [Group], id: ObjectId) -> Bool {
  any steps: Size { steps > 0 and steps_out(groups, id, steps) == id }
}

pub spec fn has_fault(groups: [Group], owners: Map<ObjectId, Owner>, error: GroupError) -> Bool {
  match error {
    :id_taken(id) => is_taken(groups, owners, id)
    :in_two_groups(id) => is_in_two(groups, id)
    :inside_itself(id) => is_inside_itself(groups, id)
  }
}

pub spec fn are_valid(groups: [Group], owners: Map<ObjectId, Owner>) -> Bool {
  every id: ObjectId {
    not is_taken(groups, owners, id)
      and not is_in_two(groups, id)
      and not is_inside_itself(groups, id)
  }
}

// The id is `outer` itself, or a member of it at any depth.
pub spec fn Nesting.is_in(self, id: CodeId, outer: ObjectId) -> Bool {
  decreases @rank_of(id)

  id == outer or (@group_of(id) is some(group) and @is_in(group, outer))
}

pub spec fn Nesting.is_in_any(self, id: CodeId, selection: [ObjectId]) -> Bool {
  any outer in selection { @is_in(id, outer) }
}

// The outermost group of this kind around an id.
pub spec fn Nesting.outer_of_kind(self, id: CodeId, kind: Kind) -> CodeId? {
  decreases @rank_of(id)
  claim if result is some(outer) { @kind_of(outer) == kind and @is_in(id, outer) }

  group = try @group_of(id)
  @outer_of_kind(group, kind) else if @kind_of(group) == kind { group } else { none }
}

pub spec fn Nesting.answers_as(self, id: CodeId, kind: Kind) -> ObjectId {
  @outer_of_kind(id, kind) else id
}
