# deckpick

deckpick is a Stet package for picking the right cabin on a crowded deck plan. You give it the shapes that you draw on the screen, each with a number, and it draws those numbers into a hidden buffer. From that buffer, it tells you which object an imprecise tap means, counts what a dragged loop encloses, and outlines what's visible of a selection.

## Draw a plan and resolve a tap

Add this folder to your program with `stet add DIR ship/deckpick`. This example then runs as shown.

```stet
import ship/deckpick { Item, PickBuffer }

fn main() {
  // List the shapes from back to front.
  buffer = PickBuffer(200, 100, [
    Item { id: 8101, shape: :rect(10, 10, 40, 30) },
    Item { id: 8102, shape: :rect(50, 10, 40, 30) },
    Item { id: 1, shape: :rect(48, 10, 4, 30), role: :solid },
    Item { id: 2, shape: :circle(30, 25, 12), role: :see_through },
  ])

  // This tap is just below the first cabin. It prints "8101 has 1140 visible pixels".
  if buffer.pick(30, 44, reach: 8) is some(hit) {
    Console.print("{hit.id} has {buffer.visible_pixels(hit.id)} visible pixels")
  }

  // This drag cuts through the first cabin, and has all of the second. It prints "[8102]".
  found = buffer.enclosed_by(:rect(40, 0, 60, 50))
  selection = found.filter(cabin => cabin.is_whole()).map(cabin => cabin.id)
  Console.print("{selection}")

  var image = List.filled(200 * 100, u32(0))
  buffer.paint_outline(edit image, selection, u32(0xff8800ff), thickness: 2)
}
```

A buffer never changes, so draw a new one after an edit, a pan or a zoom.

demo/main.stet is a longer example, with polygons, a freehand loop and groups, which prints its plan and outline as text. Build it with `stet build demo/main.stet -o tmp/demo`, and run `tmp/demo`.

## Plans

A plan is a list of items from back to front, and each item has an id, a shape and a role. Items with the same id are parts of one object, which can't be both selectable and solid.

**Roles.** An item is `:selectable` unless you say otherwise. A `:solid` one, such as a wall, hides what's under it but can't be picked. A `:see_through` one, such as a label, is ignored, so it never blocks a tap, and its pixels count for whatever shows through it.

**Shapes** are `:rect(x, y, width, height)`, `:circle(x, y, radius)`, `:polygon(points)` and `:path(rings)`. The last two are filled by the nonzero winding rule, as in SVG, so a ring has to run the other way to cut a hole. Pass curves and thick lines as polygons.

**Coordinates** are floats, in pixels from the top left. Apply your own pan and zoom first, in F64. A shape covers a pixel if the pixel's center is inside it, and a center on its left or top edge counts as inside, even for a circle. [Edges and slivers](#edges-and-slivers) has the exact rule.

## Calls

| Call | What it does |
|-|-|
| `PickBuffer(width, height, items)` | It draws the plan. Each pixel goes to the topmost item that covers it and isn't see-through. |
| `pick(x, y, reach, favorites)` | It returns the selectable object at that pixel, or else the nearest within `reach` pixels, or else none. The hit also has the object's nearest pixel. [Favorites](#favorites) are optional. |
| `object_at(x, y)` | It returns the object at exactly that pixel, selectable or not. |
| `visible_pixels(id)` | It counts the pixels that show an object. |
| `enclosed_by(shape)` | It lists the selectable objects that show inside a loop, once each and in order of id. Each has a count of its pixels inside and of all its visible ones, and `is_whole()` says whether the loop has them all. |
| `outline(selection, thickness)` | It returns the unselected pixels that are within `thickness` of a visible, selected one, as spans that are on the buffer, are in reading order and don't touch. Corners are square, and selected objects that touch share an outline. |
| `paint_outline(edit image, selection, color, thickness)` | It fills those spans, and no other pixel, in an image of the buffer's size. The pixels may be of any plain type. |

If two objects are equally near a tap, it picks the one that's higher in the stack. If several of that object's pixels are equally near, the hit has the first in reading order. An object that's completely covered has no visible pixel, so no tap or loop picks it.

## Groups

A group lets you treat a cabin with its icon and its wall as one, or several cabins as a suite, and still pick each piece alone.

```stet
import ship/deckpick { Group, Item, PickBuffer }

const cabin = 1  // The kinds are your own numbers.
const suite = 2

fn main() {
  buffer = PickBuffer(30, 10, [
    Item { id: 11, shape: :rect(2, 2, 8, 6) },
    Item { id: 12, shape: :rect(5, 4, 2, 2) },
    Item { id: 13, shape: :rect(10, 2, 1, 6), role: :solid },
    Item { id: 21, shape: :rect(11, 2, 8, 6) },
  ]).with_groups([
    Group { id: 101, kind: cabin, members: [11, 12, 13] },
    Group { id: 102, kind: cabin, members: [21] },
    Group { id: 500, kind: suite, members: [101, 102] },
  ])

  // This tap is on the icon, which is 12. It prints "101 has 54 visible pixels".
  if buffer.pick_by_kind(5, 4, reach: 8, kind: cabin) is some(hit) {
    Console.print("{hit.id} has {buffer.visible_pixels(hit.id)} visible pixels")
  }

  // This drag has the wall, and some of the second cabin. It prints "500 has 18 of 102".
  for found in buffer.enclosed_by_kind(:rect(10, 0, 3, 10), suite) {
    Console.print("{found.id} has {found.pixels_inside} of {found.visible_pixels}")
  }
}
```

**Members** are objects, selectable or solid, or other groups, to any depth. One that's repeated counts once, and one that's absent or only see-through adds nothing. Groups may come in any order, and have no shape or place in the stack. In `visible_pixels` and in an outline, a group's id stands for all of its objects.

**By kind,** an object answers as the outermost group of that kind that it's in, or as itself if there's none. `pick`, `enclosed_by` and `object_at` always give objects.

| Call | What it does |
|-|-|
| `with_groups(groups)` | It returns the buffer with these groups, in place of any that it had. |
| `kind_of(id)`, `group_of(id)` | They return a group's kind, and the group that lists an id, or none. |
| `pick_by_kind(x, y, reach, kind, favorites)` | It finds the same pixel as `pick`, so a tie is between objects and not their groups. It gives the id that the pixel's object answers as. |
| `enclosed_by_kind(shape, kind)` | It lists what the selectable objects that show inside a loop answer as, once each and in order of id. A group's solid objects add to its counts, but don't get it listed. |

## Favorites

A tap between a booked cabin and a free one nearly always means the free one. Give a tap a list of favorites, and it picks the nearest of those in reach. The list may change with each tap, with no new drawing.

```stet
import ship/deckpick { Item, PickBuffer }

fn main() {
  (booked, free) = (8101, 8102)
  buffer = PickBuffer(200, 100, [
    Item { id: booked, shape: :rect(10, 10, 38, 30) },
    Item { id: free, shape: :rect(52, 10, 38, 30) },
  ])

  // This tap is between the cabins, and nearer to the booked one. It prints "8102 at 52,20".
  if buffer.pick(48, 20, reach: 8, favorites: [free]) is some(hit) {
    Console.print("{hit.id} at {hit.x},{hit.y}")
  }

  // This one is right on the booked cabin. It prints "8101 at 47,20".
  if buffer.pick(47, 20, reach: 8, favorites: [free]) is some(hit) {
    Console.print("{hit.id} at {hit.x},{hit.y}")
  }
}
```

**A direct hit still wins,** so a cabin that isn't favored can always be picked. With no favorite in reach, a tap answers as it would without the list. Reach and ties work as in any tap, whatever the list's order.

**A group** is short for each of its objects, at any depth. A repeated id counts once, and one that's absent, solid, see-through or has no visible pixel adds nothing. `pick_by_kind` takes favorites too, and finds the same pixel as `pick` does with them.

## Limits and refusals

**Drawing fails** with a `PlanError`, which names an object at fault, if any object has a bad shape or is both selectable and solid. A shape is bad if it has a NaN or a negative radius, or if a coordinate, a radius or a rectangle's far corner isn't within ±4,000,000, which keeps the arithmetic exact. That holds even for an item that's far off the buffer, but see-through items are never read. A loop with a bad shape fails too, with a `ShapeError`.

**`with_groups` fails** with a `GroupError` that names an id at fault, for one of three reasons.
- It's `:id_taken` if a group's id is also another group's, or that of an item that isn't see-through, even one that's covered or off the buffer.
- It's `:in_two_groups` if two groups list the same id, even an absent one.
- It's `:inside_itself` for a group that's on a cycle, and never for one that only hangs from it.

**A call panics** if a width, height, reach or thickness isn't from 0 to 4,000,000, if an image is larger or smaller than the buffer, or if a plan has 2^32 items or more. These are checked at run time.

## Edges and slivers

To decide whether a shape covers a pixel, the package tests one point, called the *probe*, which is 2⁻¹⁶ to the right of the pixel's center and 2⁻²⁸ below it. It's tested against just the numbers that you pass, with no rounding, even of a rectangle's `x + width`. So an object that's completely covered, by one shape or several, has no pixel, whatever the slope or position of its sides. An object that shows only between probes has no pixel either, so it can't be picked.

Your own pan, zoom or turn rounds, and may leave a sliver of an object sticking out of a cover that it was meant to fit. The same rule holds: **a sliver shows just where it has a probe in it.** Edges often pass right through centers, but they miss the probes by far more than F64 rounds, so such a sliver hardly ever shows. Two limits remain:
- Do your pan, zoom and turn in F64. The slivers that F32 leaves are wide enough to show.
- If a side drops exactly 1 pixel in 4,096 to the right, and passes through a center, it passes through that pixel's probe too, so even the thinnest sliver may show there. So may one that meets a probe by chance. To rule that out, make the cover a little larger than what it hides.

## Speed

bench/main.stet draws a ship of 8,000 cabins, with their walls, doors, icons and labels: 40,020 shapes on 3840 by 2160 pixels. With groups, each cabin is grouped with its door and its icon, each pair is a suite, and taps and loops are by kind. These times are for one x86-64 core, and the whole benchmark peaks at 46 MB.

| Job | Time | With groups |
|-|-:|-:|
| Draw the buffer | 10 ms | 11 ms |
| A tap, with a reach of 24 | 0.6 µs | 0.8 µs |
| A loop that's 340 pixels across, or most of the screen | 31 µs, or 0.9 ms | 33 µs, or 1 ms |
| An outline around one cabin, or all 8,000 | 1.5 µs, or 2.5 ms | 1.6 µs, or 1.7 ms |

With half of the cabins' groups favored, a tap with a reach of 24 takes 0.4 ms, nearly all of it to go through the list. It takes about 1 ms if they're all at the far end of the ship and the reach is the whole screen. A direct hit, or a tap with nothing in reach, never reads the list.

A tap by kind takes a step for each group around its object, which comes to 0.5 ms at 100,000 deep. Drawing that plan, grouping it and looping around all of it take 60 ms together.

Where an edge all but touches a probe, it takes big integers to tell which side it's on. That's rare, but a ship that's panned to put every corner on a probe takes 60 ms to draw.

It's meant for buffers about the size of a screen. Drawing takes time for the buffer's area even if it's empty, and a polygon or a path takes time for its corners times its height. An empty buffer of 400,000 by 400,000 takes 6 s, so the largest would take about ten minutes, and a path of 640,000 corners down 1,280,000 rows takes 27 s.

## Proving your own program

Your program proves and releases with the ordinary commands, and its own claims can rest on the package's. The first `stet prove` takes up to a minute or so, since it proves again those that you rely on. To rule out panics, put `claim never panics` on your functions that call the package, because `must not panic` doesn't use the package's claims, and is refused.

## What's proved, and what's only tested

These are **proved** for every plan, tap, loop and selection:
- **Drawing** gives each pixel the right id and role, or leaves it empty, for all four kinds of shape and the exact values of their coordinates.
- **A tap** gives just the hit that's described above, ties included, with or without favorites, and plain or by kind. Favorites never change whether it finds something.
- **A loop** lists just what's described above, plain or by kind. `is_whole` is right, and a loop by kind counts no pixel twice.
- **Every count** is exact, for an object or a group.
- **An outline** has just the pixels that are described above, and painting it changes no others.
- **What's hidden is never picked.** That covers an object whose every point on the buffer, or just its every pixel, is under other objects that aren't see-through. It also covers a group with no selectable object showing.
- **Groups** are just as you gave them, and adding them never changes what's at a pixel, or a plain tap with no favorites.
- **A refusal** of a plan, a loop or groups happens if, and only if, there's one of the faults above, and the fault that it names is real.
- **Every call in the two tables ends,** and doesn't panic if its arguments pass the run-time checks.

Painting is proved for pixels of type `u8` and `u32`. The proofs say nothing of time or memory, and rely on the claims of Stet's own library. They count a point that's right on an edge as part of a shape if the shape is just to its right, or for a level side, just below it.

These are **only tested**:
- That rule for a point on an edge opens no gap where two shapes share the edge.
- An object stays covered through your own pan, zoom or turn, and where it only touches its cover's edge.
- The claims read a float's value rightly from its bits.
- A refusal is worded rightly.
- A program that imports the package proves and releases, and its release prints what an ordinary build does. That's tried on the examples above, the demo, and programs that rest their own claims on every call.

As a check on the claims' own definitions, tests also compare random plans, groups and favorites with a plain version that paints every pixel. Others check the whole ship, 280,000 objects, groups that are 100,000 deep, long edges that all but touch their probes, and the widest and tallest buffers, against answers that were worked out by hand.

AGENTS.md says where the claims and the tests are, for anyone who changes the package.
