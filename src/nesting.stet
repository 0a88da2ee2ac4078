// Which ids are in which groups. Nothing here recurses, since groups may be nested to any depth.
import ../deckpick { ObjectId }
import ./rows { Owner }

// The caller's own number for a sort of group, such as 1 for cabins and 2 for suites.
pub type Kind = Int

// A member is the id of an object or of another group.
pub data Group { id: ObjectId, kind: Kind, members: List<ObjectId> }

// These aren't cases of PlanError, so that a program with no groups needn't handle them.
pub type GroupError =
  | id_taken(id: ObjectId)  // Another group has it, or an item that isn't see-through.
  | in_two_groups(id: ObjectId)
  | inside_itself(id: ObjectId)

pub GroupError is Shown {
  fn text(self) -> Text {
    match self {
      :id_taken(id) => "group {id} has the id of an object or of another group"
      :in_two_groups(id) => "{id} is in two groups"
      :inside_itself(id) => "group {id} is inside itself"
    }
  }
}

// A group's place in the list of groups.
pub type Position = Size

pub type Nesting {
  pub readonly groups: List<Group>,  // With no member repeated.
  positions: Map<ObjectId, Position>,
  listers: Map<ObjectId, Position>,    // The group that lists each member.
  parents: List<Position?>,            // The same for each group, to climb without hashing.
  pub readonly order: List<Position>,  // Each group comes before those that are in it.
}

pub fn Nesting.empty() -> Nesting {
  Nesting { groups: [], positions: Map(), listers: Map(), parents: [], order: [] }
}

pub fn Nesting.new(groups: [Group], owners: Map<ObjectId, Owner>) -> Nesting fails GroupError {
  positions = find_positions(groups, owners)
  listers = find_listers(groups)
  parents = groups.map(group => listers.get(group.id))
  order = outer_first(groups, parents)
  Nesting { groups: groups.map(without_repeats), positions, listers, parents, order }
}

fn without_repeats(group: Group) -> Group {
  var members = group.members.sorted()
  members.dedup()
  Group { id: group.id, kind: group.kind, members }
}

fn find_positions(groups: [Group], owners: Map<ObjectId, Owner>) -> Map<ObjectId, Position>
    fails GroupError {
  var positions = Map<ObjectId, Position>()
  for at, group in groups {
    if owners.has(group.id) or positions.has(group.id) { fail :id_taken(group.id) }
    positions[group.id] = at
  }

  positions
}

fn find_listers(groups: [Group]) -> Map<ObjectId, Position> fails GroupError {
  var listers = Map<ObjectId, Position>()
  for at, group in groups {
    for member in group.members {
      if listers.get_or_insert(member, at) != at { fail :in_two_groups(member) }
    }
  }

  listers
}

// Climbs from each group to one that's placed already, and then places those that it passed. A
// climb that meets its own path has gone around a cycle, and the group where it does is on it.
fn outer_first(groups: [Group], parents: [Position?]) -> List<Position> fails GroupError {
  var order = List<Position>(), path = List<Position>()
  var is_placed = List.filled(groups.size, false), is_seen = List.filled(groups.size, false)
  for start in 0..groups.size {
    var next: Position? = start
    while next is some(at) and not is_placed[at] {
      if is_seen[at] { fail :inside_itself(groups[at].id) }
      is_seen[at] = true
      path.push(at)
      next = parents[at]
    }

    while path.pop() is some(at) {
      is_placed[at] = true
      order.push(at)
    }
  }

  order
}

pub fn Nesting.position_of(self, id: ObjectId) -> Position? { @positions.get(id) }

pub fn Nesting.kind_of(self, id: ObjectId) -> Kind? { @groups[try @positions.get(id)].kind }

pub fn Nesting.group_of(self, id: ObjectId) -> ObjectId? { @groups[try @listers.get(id)].id }

// The selected ids, followed by all that's in them at any depth. Each group is opened just once,
// however many of the groups around it are selected.
pub fn Nesting.expand(self, selection: [ObjectId]) -> List<ObjectId> {
  var ids = copy selection, is_open = List.filled(@groups.size, false), next = 0
  while next < ids.size {
    if @positions.get(ids[next]) is some(at) and not is_open[at] {
      is_open[at] = true
      ids.extend(@groups[at].members)
    }

    next += 1
  }

  ids
}

// The outermost group of this kind that an id is in, or else the id itself.
pub fn Nesting.answer_for(self, id: ObjectId, kind: Kind) -> ObjectId {
  var answer = id, next = @listers.get(id)
  while next is some(at) {
    if @groups[at].kind == kind { answer = @groups[at].id }
    next = @parents[at]
  }

  answer
}

// Finds the outermost groups of one kind for many ids. It remembers each group that it climbs
// through, since climbing afresh would take the number of ids times their depth.
pub type Climber {
  kind: Kind,
  tops: List<Int>,  // By position: the position that the group answers as, or `unknown`.
  path: List<Position> = [],
}

const unknown = -1

pub fn Climber.new(nesting: Nesting, kind: Kind) -> Climber {
  Climber { kind, tops: List.filled(nesting.groups.size, unknown) }
}

pub fn Climber.outermost(edit self, nesting: Nesting, id: ObjectId) -> Position? {
  var next = nesting.listers.get(id)
  while next is some(at) and @tops[at] == unknown {
    @path.push(at)
    next = nesting.parents[at]
  }

  var found: Position? = none
  if next is some(at) and nesting.groups[@tops[at]].kind == @kind { found = @tops[at] }
  while @path.pop() is some(at) {
    if found is none and nesting.groups[at].kind == @kind { found = at }
    @tops[at] = found else at
  }

  found
}

// The id is `outer` itself, or a member of it at any depth.
pub spec fn Nesting.is_in(self, id: ObjectId, outer: ObjectId) -> Bool {
  decreases @rank_of(id)

  id == outer or (@group_of(id) is some(group) and @is_in(group, outer))
}

// This falls with each step outward.
spec fn Nesting.rank_of(self, id: ObjectId) -> Int {
  if @listers.get(id) is some(at) { (@order.find(at) else 0) + 1 } else { 0 }
}
