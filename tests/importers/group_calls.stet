// A user's program that makes each call that's about groups, and rests its own claims on the
// package's.

must terminate

import deckpick { Enclosed, Group, Hit, Item, Kind, ObjectId, PickBuffer, Shape }

fn regroup(buffer: PickBuffer, groups: [Group]) -> PickBuffer {
  claim never panics
  claim terminates
  claim if succeeds { result.object_at(0, 0) == buffer.object_at(0, 0) }
  claim if succeeds and groups.is_empty() {
    result.kind_of(1) is none and result.group_of(1) is none
  }

  buffer.with_groups(groups)
}

fn kind_around(buffer: PickBuffer, id: ObjectId) -> Kind? {
  claim never panics
  claim terminates

  buffer.kind_of(try buffer.group_of(id))
}

fn tap(buffer: PickBuffer, x: Int, y: Int, kind: Kind, favorites: [ObjectId]) -> Hit? {
  claim never panics
  claim terminates
  claim (result is none) == (buffer.pick(x, y, 8, favorites) is none)

  buffer.pick_by_kind(x, y, 8, kind, favorites)
}

fn drag(buffer: PickBuffer, lasso: Shape, kind: Kind) -> List<Enclosed> {
  claim never panics
  claim terminates
  claim if succeeds {
    every i in 1..result.size { result[i - 1].id < result[i].id }
  }

  buffer.enclosed_by_kind(lasso, kind)
}

fn main() {
  drawn = PickBuffer(10, 10, [
    Item { id: 1, shape: :rect(1, 1, 3, 2) },
    Item { id: 2, shape: :rect(7, 1, 2, 2) },
  ])

  buffer = regroup(drawn, [Group { id: 50, kind: 7, members: [1] }])
  if kind_around(buffer, 1) is some(kind) { Console.print("1 is in a group of kind {kind}") }
  if tap(buffer, 6, 2, 7, [50]) is some(hit) { Console.print("{hit.id} at {hit.x},{hit.y}") }
  for found in drag(buffer, :rect(0, 0, 3, 10), 7) {
    Console.print("{found.id} has {found.pixels_inside} of {found.visible_pixels}")
  }
}
