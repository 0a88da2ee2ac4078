// Which ids are in which groups. Nothing here recurses, since groups may be nested to any depth.
import ./ids { CodeId, ObjectId }
import ./rows { Owner }

part group_terms, proofs/nesting

// The caller's own number for a sort of group, such as 1 for cabins and 2 for suites.
pub type Kind = Int

// A member is the id of an object or of another group.
pub data Group { id: ObjectId, kind: Kind, members: List<ObjectId> }

// These aren't cases of PlanError, so that a program with no groups needn't handle them.
pub type GroupError =
  | id_taken(id: ObjectId)  // Another group has it, or an item that isn't see-through.
  | in_two_groups(id: ObjectId)
  | inside_itself(id: ObjectId)

pub GroupError is Shown {
  fn text(self) -> Text {
    match self {
      :id_taken(id) => "group {id} has the id of an object or of another group"
      :in_two_groups(id) => "{id} is in two groups"
      :inside_itself(id) => "group {id} is inside itself"
    }
  }
}

// A group's place in the list of groups.
pub type GroupIndex = Size

pub type Nesting {
  pub readonly groups: List<Group>,  // With no member repeated.
  indexes: Map<ObjectId, GroupIndex>,
  listers: Map<ObjectId, GroupIndex>,    // The group that lists each member.
  parents: List<GroupIndex?>,            // The same for each group, to climb without hashing.
  pub readonly order: List<GroupIndex>,  // Each group comes before those that are in it.
}
  claim are_groups_indexed(@groups, @indexes) and are_listed(@groups, @listers, @groups.size)
  claim @parents.size == @groups.size and every at, group in @groups {
    @parents[at] == @listers.get(group.id) and has_no_repeats(group.members)
  }
  claim is_outer_first(@order, @parents) and every at in 0..@groups.size { @order.has(at) }

pub fn Nesting.empty() -> Nesting {
  Nesting { groups: [], indexes: Map(), listers: Map(), parents: [], order: [] }
}

pub fn Nesting.new(groups: [Group], owners: Map<ObjectId, Owner>) -> Nesting fails GroupError {
  claim if fails error { has_fault(groups, owners, error) }
  claim if succeeds { are_valid(groups, owners) }
  claim if succeeds {
    every id: ObjectId {
      result.kind_of(id) == kind_in(groups, id) and result.group_of(id) == lister_in(groups, id)
    }
  }

  indexes = find_indexes(groups, owners)
  listers = find_listers(groups)
  parents = groups.map(group => listers.get(group.id))
  prove every id: ObjectId { lister_in(groups, id) == id_at(groups, listers.get(id)) }
  order = outer_first(groups, parents)
  prove every id: ObjectId {
    every steps: Size { steps == 0 or steps_out(groups, id, steps) != id }
  } by {
    has_no_cycle(groups, listers, order, id, steps)
  }

  Nesting { groups: groups.map(without_repeats), indexes, listers, parents, order }
}

fn without_repeats(group: Group) -> Group {
  claim result.id == group.id and result.kind == group.kind and has_no_repeats(result.members)
  claim every id: ObjectId { result.members.has(id) == group.members.has(id) }

  var members = group.members.sorted()
  members.dedup()
  Group { id: group.id, kind: group.kind, members }
}

fn find_indexes(groups: [Group], owners: Map<ObjectId, Owner>) -> Map<ObjectId, GroupIndex>
    fails GroupError {
  claim if fails error { error is :id_taken(id) and is_taken(groups, owners, id) }
  claim if succeeds { are_groups_indexed(groups, result) }
  claim if succeeds {
    every group in groups { not owners.has(group.id) }
  }

  var indexes = Map<ObjectId, GroupIndex>()
  for at, group in groups {
    invariant are_groups_indexed(groups[..at], indexes)
    invariant every i in 0..at { not owners.has(groups[i].id) }

    if owners.has(group.id) or indexes.has(group.id) { fail :id_taken(group.id) }
    indexes[group.id] = at
  }

  indexes
}

fn find_listers(groups: [Group]) -> Map<ObjectId, GroupIndex> fails GroupError {
  claim if fails error { error is :in_two_groups(id) and is_in_two(groups, id) }
  claim if succeeds { are_listed(groups, result, groups.size) }

  var listers = Map<ObjectId, GroupIndex>()
  for at, group in groups {
    invariant are_listed(groups, listers, at)

    for done, member in group.members {
      invariant are_listed(groups, listers, at)
      invariant every i in 0..done { listers.get(group.members[i]) == at }

      if listers.get_or_insert(member, at) != at { fail :in_two_groups(member) }
    }
  }

  listers
}

// Climbs from each group to one that's placed already, and then places those that it passed. A
// climb that meets its own path has gone around a cycle, and the group where it does is on it.
fn outer_first(groups: [Group], parents: [GroupIndex?]) -> List<GroupIndex> fails GroupError {
  proved require are_parents(groups, parents)
  claim if fails error { error is :inside_itself(id) and is_inside_itself(groups, id) }
  claim if succeeds {
    is_outer_first(result, parents) and every at in 0..groups.size { result.has(at) }
  }

  var order = List<GroupIndex>(), path = List<GroupIndex>()
  var is_placed = List.filled(groups.size, false), is_seen = List.filled(groups.size, false)
  for start in 0..groups.size {
    invariant path.is_empty() and are_marked(is_placed, is_seen, order, path, parents)
    invariant is_outer_first(order, parents) and every at in 0..start { is_placed[at] }

    var next: GroupIndex? = start
    while next is some(at) and not is_placed[at] {
      decreases is_seen.count(seen => not seen)
      invariant are_marked(is_placed, is_seen, order, path, parents)
      invariant is_climb(path, parents) and next == after(path, parents, start)
      invariant path.is_empty() or path[0] == start

      if is_seen[at] {
        proof closes_cycle(groups, parents, path, at)
        fail :inside_itself(groups[at].id)
      }

      is_seen[at] = true
      path.push(at)
      next = parents[at]
    }

    while path.pop() is some(at) {
      invariant are_marked(is_placed, is_seen, order, path, parents)
      invariant is_outer_first(order, parents) and every i in 0..start { is_placed[i] }
      invariant is_climb(path, parents) and (path.is_empty() or path[0] == start)
      invariant if after(path, parents, start) is some(outer) { is_placed[outer] }

      is_placed[at] = true
      order.push(at)
    }
  }

  order
}

pub fn Nesting.index_of(self, id: ObjectId) -> GroupIndex? { @indexes.get(id) }

pub fn Nesting.kind_of(self, id: ObjectId) -> Kind? { @groups[try @indexes.get(id)].kind }

pub fn Nesting.group_of(self, id: ObjectId) -> ObjectId? { @groups[try @listers.get(id)].id }

// The selected ids, followed by all that's in them at any depth. Each group is opened just once,
// however many of the groups around it are selected.
pub fn Nesting.expand(self, selection: [ObjectId]) -> List<ObjectId> {
  claim every id: ObjectId { result.has(id) == @is_in_any(id, selection) }

  var ids = copy selection, is_open = List.filled(@groups.size, false), next = 0
  while next < ids.size {
    decreases (is_open.count(open => not open), ids.size - next)
    invariant selection.is_prefix_of(ids) and every id in ids { @is_in_any(id, selection) }
    invariant every i in 0..next {
      if @indexes.get(ids[i]) is some(at) { is_open[at] }
    }

    invariant every at, group in @groups {
      if is_open[at] {
        every member in group.members { ids.has(member) }
      }
    }

    if @indexes.get(ids[next]) is some(at) and not is_open[at] {
      is_open[at] = true
      ids.extend(@groups[at].members)
    }

    next += 1
  }

  prove every id: ObjectId {
    every outer in selection {
      if @is_in(id, outer) { ids.has(id) }
    }
  } by {
    has_all_within(self, ids, id, outer)
  }

  ids
}

// The outermost group of this kind that an id is in, or else the id itself.
pub fn Nesting.answer_for(self, id: ObjectId, kind: Kind) -> ObjectId {
  claim result == @answers_as(id, kind)

  var answer = id, next = @listers.get(id)
  spec var inner = id
  while next is some(at) {
    decreases @rank_of(inner)
    invariant next == @listers.get(inner)
    invariant @answers_as(id, kind) == (@outer_of_kind(inner, kind) else answer)

    if @groups[at].kind == kind { answer = @groups[at].id }
    next = @parents[at]
    spec inner = @groups[at].id
  }

  answer
}

// The outermost group of this kind that each id is in. This remembers the groups that it climbs
// through, since climbing afresh would take the number of ids times their depth.
pub fn Nesting.outermost_of_each(self, ids: [ObjectId], kind: Kind) -> List<GroupIndex?> {
  claim result.size == ids.size and every i, id in ids { @is_outer_of(result[i], id, kind) }

  var tops = List.filled(@groups.size, Top.unknown)
  var outers = List<GroupIndex?>(), path = List<GroupIndex>()
  for done, id in ids {
    invariant path.is_empty() and @are_tops(tops, kind)
    invariant outers.size == done and every i in 0..done { @is_outer_of(outers[i], ids[i], kind) }

    var next = @listers.get(id)
    while next is some(at) and tops[at] is :unknown {
      decreases @rank_of(@end_of(path, id))
      invariant @is_climb_from(path, id) and next == @listers.get(@end_of(path, id))

      path.push(at)
      next = @parents[at]
    }

    var found: GroupIndex? = none
    if next is some(at) and tops[at] is :group(top) { found = top }
    while path.pop() is some(at) {
      invariant @is_climb_from(path, id) and @are_tops(tops, kind)
      invariant @is_outer_of(found, @end_of(path, id), kind)

      if found is none and @groups[at].kind == kind { found = at }
      tops[at] = if found is some(top) { :group(top) } else { :no_group }
    }

    outers.push(found)
  }

  outers
}

// Among a group and those around it, the outermost one of the kind that's asked for.
type Top = unknown | no_group | group(GroupIndex)
