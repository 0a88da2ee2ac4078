// Plans for the other tests to draw.
import deckpick { Group, Item, ObjectId, PickBuffer, Pixels, Point, Role, Shape }
import random { Rng }

import ./plain { Picture }

pub fn rect(
  id: ObjectId,
  x: F64,
  y: F64,
  width: F64,
  height: F64,
  role: Role = :selectable,
) -> Item {
  Item { id, shape: :rect(x, y, width, height), role }
}

// Two cabins, 11 and 21, and a lift, 30. The first cabin has a wall, an icon and a label, and the
// second has a door. Another label is between it and the lift.
pub fn deck_items() -> List<Item> {
  [
    rect(11, 2, 2, 8, 6),
    rect(21, 11, 2, 8, 6),
    rect(13, 10, 2, 1, 6, :solid),
    rect(12, 5, 4, 2, 2),
    rect(22, 14, 7, 2, 2),
    rect(30, 22, 3, 3, 3),
    rect(101, 2, 2, 8, 6, :see_through),
    rect(50, 19, 2, 3, 6, :see_through),
  ]
}

// The cabins make a suite. The first has its label's id, and the second lists its door twice, and
// an id that's absent.
pub fn deck_groups() -> List<Group> {
  [
    Group { id: 500, kind: 2, members: [101, 102] },
    Group { id: 101, kind: 1, members: [11, 12, 13] },
    Group { id: 102, kind: 1, members: [21, 22, 22, 99] },
  ]
}

// Those items with any more in front, and those groups with any more.
pub fn deck(items: [Item] = [], groups: [Group] = []) -> PickBuffer {
  PickBuffer(30, 10, deck_items() + items).with_groups(deck_groups() + groups)
}

pub data Plan { width: Pixels, height: Pixels, items: List<Item> }

pub fn Plan.buffer(self) -> PickBuffer { PickBuffer.new(@width, @height, @items) }
pub fn Plan.picture(self) -> Picture { Picture.new(@width, @height, @items) }

// A random plan's ids are below this. There are few, so that objects often have several parts.
pub const id_count = 9

// The larger plans cross the compositor's words of 64 pixels, and its bands of 32 rows.
pub fn random_plan(edit rng: Rng) -> Plan {
  (width, height) = if rng.chance(0.5) {
    (rng.below(12), rng.below(12))
  } else {
    (rng.between(60, 140), rng.between(30, 70))
  }

  items = List.filled_by(rng.below(14), _ => {
    id = rng.below(id_count)
    role: Role = if rng.chance(0.2) {
      :see_through
    } else if id % 3 == 2 {
      :solid
    } else {
      :selectable
    }

    Item { id, shape: random_shape(edit rng, width, height), role }
  })

  Plan { width, height, items }
}

// A random plan's groups have ids below this.
pub const group_id_count = 18

// Valid groups of kinds 0 to 2, in any order. They take ids that no object has, such as those of
// see-through items, and some of their members are repeated or absent.
pub fn random_groups(edit rng: Rng, plan: Plan) -> List<Group> {
  var ids = List.filled_by(group_id_count, id => id), groups = List<Group>()
  rng.shuffle(edit ids)
  (objects, unused) = (ids.filter(id => plan.draws(id)), ids.filter(id => not plan.draws(id)))
  group_count = rng.below(9)
  for at, id in unused + objects {
    if groups.size > 0 and rng.chance(0.8) {
      lister = if rng.chance(0.4) { groups.size - 1 } else { rng.below(groups.size) }
      groups[lister].members.grow_by(rng.between(1, 2), id)
    }

    if at < group_count { groups.push(Group { id, kind: rng.below(3), members: [] }) }
  }

  for edit group in groups { rng.shuffle(edit group.members) }
  rng.shuffle(edit groups)
  groups
}

// A random plan with groups, as the package and the plain version each draw it.
pub fn random_grouped(edit rng: Rng) -> (PickBuffer, Picture) {
  plan = random_plan(edit rng)
  groups = random_groups(edit rng, plan)
  (plan.buffer().with_groups(groups), Picture { ..plan.picture(), groups })
}

fn Plan.draws(self, id: ObjectId) -> Bool {
  @items.any(item => item.id == id and item.role != :see_through)
}

// Half of these are on a grid of half pixels, so that edges often pass right through centers.
pub fn random_shape(edit rng: Rng, width: Pixels, height: Pixels) -> Shape {
  area = Area {
    x: rng.between(0, width),
    y: rng.between(0, height),
    spread: rng.between(1, if rng.chance(0.5) { 6 } else { width + 1 }),
    steps: if rng.chance(0.5) { 2 } else { 256 },
  }

  point = area.point(edit rng)
  match rng.below(4) {
    0 => :rect(point.x, point.y, area.offset(edit rng), area.offset(edit rng))
    1 => :circle(point.x, point.y, area.offset(edit rng).abs())
    2 => :polygon(area.ring(edit rng))
    else => :path(List.filled_by(rng.below(4), _ => area.ring(edit rng)))
  }
}

type Area { x: Int, y: Int, spread: Int, steps: Int }

fn Area.offset(self, edit rng: Rng) -> F64 {
  F64(rng.between(-@spread * @steps, @spread * @steps)) / F64(@steps)
}

fn Area.point(self, edit rng: Rng) -> Point {
  Point { x: F64(@x) + @offset(edit rng), y: F64(@y) + @offset(edit rng) }
}

fn Area.ring(self, edit rng: Rng) -> List<Point> {
  List.filled_by(rng.below(9), _ => @point(edit rng))
}
