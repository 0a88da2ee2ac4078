// A ship with more cabins than any afloat, and all of its decks on one 4K screen.
import deckpick { Group, Item, ObjectId }

import ../tests/polygons { polygon }

pub const width = 3840
pub const height = 2160
pub const cabin_count = deck_count * cabins_per_deck

const deck_count = 20
const deck_height = 108
const cabins_per_deck = 400
const cabins_per_row = 100

// A cabin's id is its number, and each other kind of object has its own range.
pub fn door_id(cabin: Int) -> ObjectId { 100_000 + cabin }
pub fn icon_id(cabin: Int) -> ObjectId { 200_000 + cabin }
pub fn group_id(cabin: Int) -> ObjectId { 300_000 + cabin }
pub fn suite_id(cabin: Int) -> ObjectId { 400_000 + cabin / 2 }

pub const cabin_kind = 1
pub const suite_kind = 2

const walls_id = -1
const hull_id = -2

// The top left pixel of a cabin, which is 34 by 22.
pub fn corner_of(cabin: Int) -> (Int, Int) {
  row = cabin % cabins_per_deck / cabins_per_row
  (60 + cabin % cabins_per_row * 34, cabin / cabins_per_deck * deck_height + [4, 32, 54, 82][row])
}

// Whether a cabin is in the left half of its row.
pub fn is_aft(cabin: Int) -> Bool { cabin % cabins_per_row < cabins_per_row / 2 }

pub fn items() -> List<Item> {
  var plan = List.filled_by(deck_count, deck => hull(F64(deck * deck_height)))
  for cabin in 0..cabin_count {
    (left, top) = corner_of(cabin)
    (x, y) = (F64(left), F64(top))
    door = polygon([(x + 4, y + 14), (x + 12, y + 22), (x + 4, y + 22)])
    plan.extend([
      Item { id: cabin, shape: :rect(x, y, 34, 22) },
      Item { id: walls_id, shape: :rect(x, y, 1, 22), role: :solid },
      Item { id: door_id(cabin), shape: door },
      Item { id: icon_id(cabin), shape: :circle(x + 27, y + 6, 4) },
      Item { id: cabin, shape: :rect(x + 8, y + 6, 20, 10), role: :see_through },
    ])
  }

  plan
}

// Each cabin is grouped with its door and its icon, and each pair of cabins is a suite.
pub fn groups() -> List<Group> {
  var all = List.filled_by(cabin_count, cabin => {
    Group {
      id: group_id(cabin),
      kind: cabin_kind,
      members: [cabin, door_id(cabin), icon_id(cabin)],
    }
  })

  for cabin in 0..cabin_count by 2 {
    members: List<ObjectId> = [group_id(cabin), group_id(cabin + 1)]
    all.push(Group { id: suite_id(cabin), kind: suite_kind, members })
  }

  all
}

fn hull(y: F64) -> Item {
  shape = polygon([(20, y + 2), (3500, y + 2), (3830, y + 54), (3500, y + 106), (20, y + 106)])
  Item { id: hull_id, shape, role: :solid }
}
