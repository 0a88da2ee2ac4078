import deckpick { Enclosed, Group, GroupError, Hit, ObjectId, PickBuffer, Shape }
import random

import ./plain { groups_around }
import ./plans {
  deck, deck_groups, deck_items, group_id_count, random_grouped, random_groups, random_plan,
  random_shape, rect,
}

fn group(id: ObjectId, kind: Int, take members: List<ObjectId>) -> Group {
  Group { id, kind, members }
}

// The deck, with a solid cover over the first cabin's floor, at this place in the stack.
fn covered_deck(level: Size) -> PickBuffer {
  var covered = deck_items()
  covered.insert(level, rect(40, 2, 2, 8, 6, :solid))
  PickBuffer(30, 10, covered).with_groups(deck_groups())
}

const in_front = 8
const under_icon = 3

test "any id can be asked for its kind and its group" {
  buffer = deck()
  expect [101, 500, 12, 99].map(id => buffer.kind_of(id)) == [1, 2, none, none]
  expect [12, 101, 99, 500, 30].map(id => buffer.group_of(id)) == [101, 500, 102, none, none]
  expect buffer.object_at(5, 4) == 12
}

test "new groups take the place of the old" {
  buffer = deck().with_groups([group(101, 3, [30])])
  expect buffer.kind_of(101) == 3 and buffer.kind_of(500) is none
  expect buffer.group_of(30) == 101 and buffer.group_of(12) is none
  expect buffer.visible_pixels(101) == 9 and buffer.visible_pixels(500) == 0
}

test "a group can't have the id of an object or of another group" {
  id = each(30, 13, 102)
  expect deck(groups: [group(id, 1, [])]) fails GroupError.id_taken(id)
}

test "an object's id is taken even if it's off the buffer, but the background has none" {
  buffer = PickBuffer(5, 5, [rect(1, 9, 9, 1, 1)])
  expect buffer.with_groups([group(1, 1, [])]) fails :id_taken(1)
  expect buffer.with_groups([group(0, 1, [1])]).kind_of(0) == 1
}

test "two groups can't list the same id, even an absent one" {
  id = each(22, 99, 101)
  expect deck(groups: [group(103, 1, [id])]) fails GroupError.in_two_groups(id)
}

test "a group can't be inside itself, and one that hangs from the cycle isn't blamed" {
  expect deck(groups: [group(7, 1, [7])]) fails :inside_itself(7)
  expect deck(groups: [group(7, 1, [8]), group(8, 1, [7, 500])]) fails :inside_itself(7 | 8)
}

test "a refusal gives its reason and the id" {
  expect "{GroupError.id_taken(30)}" == "group 30 has the id of an object or of another group"
  expect "{GroupError.in_two_groups(22)}" == "22 is in two groups"
  expect "{GroupError.inside_itself(7)}" == "group 7 is inside itself"
}

// This wouldn't compile if drawing had another way to fail.
test "a program with no groups has just two refusals to handle" {
  _ = PickBuffer(1, 1, [rect(7, 0, 0, 1, 1), rect(7, 0, 0, 1, 1, :solid)]) catch error {
    expect match error {
      :bad_shape(_, _) => false
      :both_selectable_and_solid(id) => id == 7
    }

    return
  }

  panic("the plan should be refused")
}

test "groups are refused just when a plain search finds the fault" (seed: u32) {
  var rng = random.new(seed)
  plan = random_plan(edit rng)
  var changed = random_groups(edit rng, plan)
  for _ in 0..rng.below(3) {
    id = rng.below(group_id_count)
    if changed.is_empty() or rng.chance(0.3) {
      changed.push(group(id, 0, []))
    } else {
      changed[rng.below(changed.size)].members.push(id)
    }
  }

  (drawn, faults) = (plan.buffer(), plan.picture().faults_of(changed))
  buffer = drawn.with_groups(changed) catch error {
    expect faults.has(error)
    return
  }

  expect faults.is_empty()
  for id in 0..group_id_count {
    expect buffer.kind_of(id) == changed.first_where(other => other.id == id)?.kind
    expect buffer.group_of(id) == groups_around(changed, id).first()?.id
  }
}

test "a group has the visible pixels of all its objects, solid ones too" {
  buffer = deck(groups: [group(700, 1, [])])
  expect [11, 12, 101, 102, 500, 99, 700].map(id => buffer.visible_pixels(id))
    == [44, 4, 54, 50, 104, 0, 0]
  expect covered_deck(in_front).visible_pixels(101) == 6
  expect covered_deck(under_icon).visible_pixels(101) == 10
}

test "groups' counts agree with asking about every pixel" (seed: u32) {
  var rng = random.new(seed)
  (buffer, picture) = random_grouped(edit rng)
  for id in 0..group_id_count {
    expect buffer.visible_pixels(id) == picture.visible_pixels(id)
  }
}

// The pixels that painting an outline changes, in reading order.
fn outline_pixels(selection: [ObjectId]) -> List<(Int, Int)> {
  var image = List.filled(30 * 10, false)
  deck().paint_outline(edit image, selection, true)
  List.filled_by(image.size, at => (at % 30, at / 30)).filter(((x, y)) => image[y * 30 + x])
}

test "a group is outlined as one, and not over its own icon" {
  cabin = outline_pixels([101])
  expect cabin.size == 34
  expect cabin.all(((x, y)) => 1 <= x <= 11 and 1 <= y <= 8 and (x is 1 | 11 or y is 1 | 8))
  expect outline_pixels([101, 12]) == cabin
  expect outline_pixels([500]).size == 52
}

test "a member is still outlined alone" {
  floor = outline_pixels([11])
  expect floor.size == 36 and floor.count(((x, y)) => x is 5 | 6 and y is 4 | 5) == 4
}

test "outlines of groups and objects agree with stamping around every pixel" (seed: u32) {
  var rng = random.new(seed)
  (buffer, picture) = random_grouped(edit rng)
  for thickness in [1, rng.below(6)] {
    selection = List.filled_by(rng.below(5), _ => rng.below(group_id_count))
    expect buffer.outline(selection, thickness) == picture.outline(selection, thickness)
  }
}

test "a tap gives the group of the kind that's asked for, or else the object" {
  buffer = deck()
  expect buffer.pick(5, 4, 0) == Hit { id: 12, x: 5, y: 4 }
  for (kind, id) in [(1, 101), (2, 500), (7, 12)] {
    expect buffer.pick_by_kind(5, 4, 0, kind) == Hit { id, x: 5, y: 4 }
  }

  expect buffer.pick_by_kind(22, 4, 8, kind: 1) == Hit { id: 30, x: 22, y: 4 }
}

test "a group's wall can't be tapped, and a tie is still between objects" {
  expect deck().pick_by_kind(10, 4, 0, kind: 1) is none
  expect deck().pick_by_kind(10, 4, 2, kind: 1) == Hit { id: 102, x: 11, y: 4 }
}

test "a group can only be tapped where a selectable object of it shows" {
  expect covered_deck(in_front).pick_by_kind(5, 4, 8, kind: 1) == Hit { id: 102, x: 11, y: 4 }
  expect covered_deck(under_icon).pick_by_kind(5, 4, 8, kind: 1) == Hit { id: 101, x: 5, y: 4 }
}

test "a tap gives the outermost group of its kind" {
  buffer = deck(groups: [group(600, 1, [500])])
  expect [1, 2].map(kind => buffer.pick_by_kind(5, 4, 0, kind)?.id) == [600, 500]
}

test "taps with groups agree with measuring to every pixel" (seed: u32) {
  var rng = random.new(seed)
  (buffer, picture) = random_grouped(edit rng)
  for _ in 0..10 {
    (x, y) = (rng.between(-3, buffer.width + 3), rng.between(-3, buffer.height + 3))
    (reach, kind) = (rng.below(40), rng.below(4))
    plain = picture.pick(x, y, reach)
    expect buffer.pick(x, y, reach) == plain
    expect buffer.pick_by_kind(x, y, reach, kind)
      == plain.map(hit => Hit { ..hit, id: picture.answer_for(hit.id, kind) })
  }
}

const everything: Shape = :rect(0, 0, 30, 10)

fn counts(found: [Enclosed]) -> Text {
  found.map(one => "{one.id} {one.pixels_inside}/{one.visible_pixels}").join(", ")
}

test "a loop by kind lists groups, and the objects that are in none" {
  found = deck().enclosed_by_kind(everything, 1)
  expect counts(found) == "30 9/9, 101 54/54, 102 50/50" and found.all(one => one.is_whole())
}

test "a wall in the loop counts for its group, but doesn't get it listed" {
  (buffer, wall, strip) = (deck(), Shape.rect(10, 0, 1, 10), Shape.rect(10, 0, 3, 10))
  expect counts(buffer.enclosed_by(strip)) == "21 12/46"
  expect counts(buffer.enclosed_by_kind(strip, 1)) == "102 12/50"
  expect counts(buffer.enclosed_by_kind(strip, 2)) == "500 18/104"
  expect buffer.enclosed_by_kind(wall, each(1, 2)).is_empty()
}

test "a loop only lists a group if a selectable object of it shows" {
  expect counts(covered_deck(in_front).enclosed_by_kind(everything, 1)) == "30 9/9, 102 50/50"
  expect counts(covered_deck(under_icon).enclosed_by_kind(everything, 1))
    == "30 9/9, 101 10/10, 102 50/50"
}

test "a loop lists just the outermost group of its kind" {
  buffer = deck(groups: [group(600, 1, [500])])
  expect counts(buffer.enclosed_by_kind(everything, 1)) == "30 9/9, 600 104/104"
}

test "an object numbered 0 brings none of the background into its group" {
  buffer = PickBuffer(30, 10, [rect(0, 1, 1, 2, 2)]).with_groups([group(1, 1, [0])])
  expect counts(buffer.enclosed_by_kind(everything, 1)) == "1 4/4"
}

test "a bad loop is refused by kind too" {
  expect deck().enclosed_by_kind(:rect(F64.nan(), 0, 1, 1), 1) fails :out_of_range
}

test "loops with groups agree with asking about every pixel" (seed: u32) {
  var rng = random.new(seed)
  (buffer, picture) = random_grouped(edit rng)
  whole = Shape.rect(0, 0, F64(buffer.width), F64(buffer.height))
  for kind in 0..4 {
    for lasso in [whole, random_shape(edit rng, buffer.width, buffer.height)] {
      expect buffer.enclosed_by(lasso) == picture.enclosed_by(lasso)
      expect buffer.enclosed_by_kind(lasso, kind) == picture.enclosed_by_kind(lasso, kind)
    }
  }
}
