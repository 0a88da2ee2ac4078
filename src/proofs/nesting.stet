// How a nesting's lists and maps fit together, and what follows from its having no cycles.
part of nesting

spec fn id_at(groups: [Group], index: GroupIndex?) -> ObjectId? {
  if index is some(at) and at < groups.size { groups[at].id } else { none }
}

spec fn are_groups_indexed(groups: [Group], indexes: Map<ObjectId, GroupIndex>) -> Bool {
  (every id, at in indexes { at < groups.size and groups[at].id == id })
    and every at, group in groups { indexes.get(group.id) == at }
}

// The map has only true listings, and has all those of the groups before `end`.
spec fn are_listed(groups: [Group], listers: Map<ObjectId, GroupIndex>, end: Int) -> Bool {
  (every id, at in listers { at < groups.size and groups[at].members.has(id) })
    and every at, group in groups {
      if at < end {
        every member in group.members { listers.get(member) == at }
      }
    }
}

pub spec fn has_no_repeats(ids: [ObjectId]) -> Bool {
  every j in 0..ids.size {
    every i in 0..j { ids[i] != ids[j] }
  }
}

// Each group's parent is in the order too, and only ever before it.
spec fn is_outer_first(order: [GroupIndex], parents: [GroupIndex?]) -> Bool {
  (every at in order {
    at < parents.size and if parents[at] is some(outer) { order.has(outer) }
  })
    and every j in 0..order.size {
      every i in 0..order.size {
        if parents[order[j]] == order[i] { i < j }
      }
    }
}

spec fn are_marked(
  is_placed: [Bool],
  is_seen: [Bool],
  order: [GroupIndex],
  path: [GroupIndex],
  parents: [GroupIndex?],
) -> Bool {
  is_placed.size == parents.size
    and is_seen.size == parents.size
    and (every at in path { at < parents.size and not is_placed[at] })
    and (every j in 0..path.size {
      every i in 0..j { path[i] != path[j] }
    })
    and every at in 0..parents.size {
      is_placed[at] == order.has(at) and is_seen[at] == (is_placed[at] or path.has(at))
    }
}

// Each group on the path is the parent of the one before.
spec fn is_climb(path: [GroupIndex], parents: [GroupIndex?]) -> Bool {
  (every at in path { at < parents.size })
    and every i in 1..path.size { parents[path[i - 1]] == path[i] }
}

// Where a climb from `start` goes next.
spec fn after(path: [GroupIndex], parents: [GroupIndex?], start: GroupIndex) -> GroupIndex? {
  if path.last() is some(at) { try parents.get(at) } else { start }
}

spec fn are_parents(groups: [Group], parents: [GroupIndex?]) -> Bool {
  parents.size == groups.size and every at, parent in parents {
    (if parent is some(outer) { outer < groups.size })
      and lister_in(groups, groups[at].id) == id_at(groups, parent)
  }
}

proof fn follows_path(
  groups: [Group],
  parents: [GroupIndex?],
  path: [GroupIndex],
  from: Size,
  to: Size,
) {
  require are_parents(groups, parents) and is_climb(path, parents) and from <= to < path.size
  decreases to
  claim steps_out(groups, groups[path[from]].id, to - from) == groups[path[to]].id

  if from < to { follows_path(groups, parents, path, from, to - 1) }
}

proof fn closes_cycle(groups: [Group], parents: [GroupIndex?], path: [GroupIndex], at: GroupIndex) {
  require are_parents(groups, parents) and is_climb(path, parents) and path.has(at)
  require path.size <= Size.largest() and parents[path[path.size - 1]] == at
  claim is_inside_itself(groups, groups[at].id)

  if path.find(at) is some(from) {
    follows_path(groups, parents, path, from, path.size - 1)
    prove steps_out(groups, groups[at].id, path.size - from) == groups[at].id
  }
}

// This falls with each step outward.
spec fn rank_in(listers: Map<ObjectId, GroupIndex>, order: [GroupIndex], id: ObjectId) -> Int {
  if listers.get(id) is some(at) and order.find(at) is some(place) { place + 1 } else { 0 }
}

spec fn Nesting.rank_of(self, id: CodeId) -> Int {
  opaque

  claim result >= 0
  claim if @group_of(id) is some(group) { rank_in(@listers, @order, group) < result }
  claim result == rank_in(@listers, @order, id)

  rank_in(@listers, @order, id)
}

proof fn has_no_cycle(
  groups: [Group],
  listers: Map<ObjectId, GroupIndex>,
  order: [GroupIndex],
  id: ObjectId,
  steps: Size,
) {
  require every inner: ObjectId {
    if lister_in(groups, inner) is some(outer) {
      rank_in(listers, order, outer) < rank_in(listers, order, inner)
    }
  }

  decreases steps
  claim if steps_out(groups, id, steps) is some(outer) {
    rank_in(listers, order, outer) <= rank_in(listers, order, id) - steps
  }

  if steps > 0 { has_no_cycle(groups, listers, order, id, steps - 1) }
}

// A list that has the members of each group in it has them to any depth.
proof fn has_all_within(nesting: Nesting, ids: [ObjectId], id: CodeId, outer: ObjectId) {
  require every member: ObjectId {
    if nesting.group_of(member) is some(group) and ids.has(group) { ids.has(member) }
  }

  decreases nesting.rank_of(id)
  claim if ids.has(outer) and nesting.is_in(id, outer) { ids.has(id) }

  if nesting.group_of(id) is some(group) { has_all_within(nesting, ids, group, outer) }
}

// Each entry that's known is right.
spec fn Nesting.are_tops(self, tops: [Top], kind: Kind) -> Bool {
  tops.size == @groups.size and every at, group in @groups {
    match tops[at] {
      :unknown => true
      :no_group => group.kind != kind and @outer_of_kind(group.id, kind) is none
      :group(top) => top < @groups.size
        and @groups[top].kind == kind
        and @groups[top].id == @answers_as(group.id, kind)
    }
  }
}

pub spec fn Nesting.is_outer_of(self, found: GroupIndex?, id: ObjectId, kind: Kind) -> Bool {
  if found is some(at) {
    at < @groups.size and @outer_of_kind(id, kind) == @groups[at].id
  } else {
    @outer_of_kind(id, kind) is none
  }
}

spec fn Nesting.is_climb_from(self, path: [GroupIndex], id: ObjectId) -> Bool {
  is_climb(path, @parents) and (path.is_empty() or @listers.get(id) == path[0])
}

// The last id that a climb has reached.
spec fn Nesting.end_of(self, path: [GroupIndex], id: ObjectId) -> ObjectId {
  id_at(@groups, path.last()) else id
}

pub proof fn is_in_group(nesting: Nesting, id: CodeId, outer: CodeId) {
  decreases nesting.rank_of(id)
  claim if nesting.is_in(id, outer) and id != outer {
    nesting.kind_of(outer) is not none and nesting.rank_of(outer) < nesting.rank_of(id)
  }

  if nesting.group_of(id) is some(group) { is_in_group(nesting, group, outer) }
}

pub proof fn is_in_a_member(nesting: Nesting, id: CodeId, at: GroupIndex) {
  require at < nesting.groups.size
  decreases nesting.rank_of(id)
  claim nesting.is_in(id, nesting.groups[at].id)
    == (id == nesting.groups[at].id or nesting.is_in_any(id, nesting.groups[at].members))

  if nesting.group_of(id) is some(group) { is_in_a_member(nesting, group, at) }
}

// Of two groups around one id, one is in the other.
pub proof fn are_nested(nesting: Nesting, id: CodeId, one: CodeId, other: CodeId) {
  decreases nesting.rank_of(id)
  claim if nesting.is_in(id, one) and nesting.is_in(id, other) {
    nesting.is_in(one, other) or nesting.is_in(other, one)
  }

  if nesting.group_of(id) is some(group) { are_nested(nesting, group, one, other) }
}

pub proof fn members_are_apart(nesting: Nesting, id: CodeId, at: GroupIndex, i: Size, j: Size) {
  require at < nesting.groups.size and i < j < nesting.groups[at].members.size
  claim not (nesting.is_in(id, nesting.groups[at].members[i])
    and nesting.is_in(id, nesting.groups[at].members[j]))

  group = nesting.groups[at]
  (one, other) = (group.members[i], group.members[j])

  // One member would be in the other, which would put their group inside itself.
  are_nested(nesting, id, one, other)
  is_in_group(nesting, group.id, one)
  is_in_group(nesting, group.id, other)
}

// All that's in a group of this kind answers as the group does.
pub proof fn answers_as_group(nesting: Nesting, id: CodeId, outer: CodeId, kind: Kind) {
  decreases nesting.rank_of(id)
  claim if nesting.is_in(id, outer) and nesting.kind_of(outer) == kind {
    nesting.answers_as(id, kind) == nesting.answers_as(outer, kind)
  }

  if nesting.group_of(id) is some(group) { answers_as_group(nesting, group, outer, kind) }
}

// Whatever one object answers as, just the objects in that answer as it too.
pub proof fn answer_together(
  nesting: Nesting,
  one: CodeId,
  other: CodeId,
  answer: CodeId,
  kind: Kind,
) {
  require nesting.kind_of(one) is none and nesting.answers_as(one, kind) == answer
  claim nesting.is_in(other, answer) == (nesting.answers_as(other, kind) == answer)

  answers_as_group(nesting, one, answer, kind)
}
