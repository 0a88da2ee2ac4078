# deckpick

A Stet package for picking the right cabin on a crowded deck plan. It draws each shape's number into a hidden run-length buffer, in the stacking order of your visible plan. From that buffer alone, it resolves imprecise taps, counts what a dragged loop encloses, and outlines what's visible of a selection.

## Using it

Add this folder to your program with `stet add DIR ship/deckpick`.

```stet
import ship/deckpick { Item, PickBuffer }

fn main() {
  // List the shapes from back to front.
  buffer = PickBuffer(200, 100, [
    Item { id: 8101, shape: :rect(10, 10, 40, 30) },
    Item { id: 8102, shape: :rect(50, 10, 40, 30) },
    Item { id: 1, shape: :rect(48, 10, 4, 30), role: :solid },
    Item { id: 2, shape: :circle(30, 25, 12), role: :see_through },
  ])

  // This tap is just below the first cabin. It prints "8101 has 1140 visible pixels".
  if buffer.pick(30, 44, reach: 8) is some(hit) {
    Console.print("{hit.id} has {buffer.visible_pixels(hit.id)} visible pixels")
  }

  // This drag cuts through the first cabin, and has all of the second. It prints "[8102]".
  found = buffer.enclosed_by(:rect(40, 0, 60, 50))
  selection = found.filter(cabin => cabin.is_whole()).map(cabin => cabin.id)
  Console.print("{selection}")

  var image = List.filled(200 * 100, u32(0))
  buffer.paint_outline(edit image, selection, u32(0xff8800ff), thickness: 2)
}
```

Your program proves and releases with the ordinary commands, and its own claims can rest on the package's. The first `stet prove` takes up to a minute or so, since it proves again those that you rely on. To rule out panics, put `claim never panics` on your functions that call the package, because `must not panic` doesn't use the package's claims, and is refused.

demo/main.stet is a longer example, with polygons, a freehand loop and groups, which prints its plan and outline as text. Build it with `stet build demo/main.stet -o tmp/demo`, and run `tmp/demo`.

| Call | What it does |
|-|-|
| `PickBuffer(width, height, items)` | Draws the plan. A buffer never changes, so draw a new one after an edit, a pan or a zoom. |
| `pick(x, y, reach, favorites)` | Returns the selectable object at that pixel, or else the nearest within `reach` pixels. A tie goes to the one that's higher in the stack. Favorites are optional, and come before other nearby objects. |
| `object_at(x, y)` | Returns the object at exactly that pixel, selectable or not. |
| `visible_pixels(id)` | Counts the pixels that show an object, or any object in a group. |
| `enclosed_by(shape)` | Lists the selectable objects with a pixel in a loop, in order of id, with how many of their pixels are in it. |
| `outline(selection, thickness)` | Returns the spans of pixels just outside what's visible of the selection. A group stands for all of its objects. Corners are square, and selected objects that touch share an outline. |
| `paint_outline(edit image, selection, color, thickness)` | Fills those spans in an image of the buffer's size, with pixels of any plain type. |
| `with_groups(groups)` | Returns the buffer with these groups, in place of any that it had. |
| `kind_of(id)`, `group_of(id)` | Return a group's kind, and the group that lists an id, or none. |
| `pick_by_kind(x, y, reach, kind, favorites)` | Finds the same pixel as `pick`, and gives the id that its object answers as. |
| `enclosed_by_kind(shape, kind)` | Lists what the selectable objects with a pixel in a loop answer as, once each and in order of id. A group's counts take in its solid objects too. |

**Roles.** An item is `:selectable` unless you say otherwise. A `:solid` one hides what's under it but can't be picked. A `:see_through` one has no pixels in the buffer. Items with the same id are parts of one object, which can't be both selectable and solid.

**Shapes** are `:rect(x, y, width, height)`, `:circle(x, y, radius)`, `:polygon(points)` and `:path(rings)`. The last two are filled by the nonzero winding rule, as in SVG, so a ring that runs the other way cuts a hole. Apply your own pan and zoom first, and pass curves and thick lines as polygons.

**Pixels.** Coordinates are floats, in pixels from the top left. A shape covers a pixel if the pixel's center is inside it, and a center on its left or top edge counts as inside, even for a circle. To be exact, the point that's tested, called the *probe*, is 2⁻¹⁶ to the right of the center and 2⁻²⁸ below it. It's tested against just the numbers that you pass, with no rounding, even of a rectangle's `x + width`. So an object that's completely covered, by one shape or several, has no pixel, whatever the slope or position of its sides.

**Slivers.** Your own pan, zoom or turn rounds, and may leave a sliver of an object sticking out of a cover that it was meant to fit. The same rule holds: **a sliver shows just where it has a probe in it.** Edges often pass right through centers, but they miss the probes by far more than F64 rounds, so such a sliver hardly ever shows. Two limits remain:
- Do your pan, zoom and turn in F64. The slivers that F32 leaves are wide enough to show.
- If a side drops exactly 1 pixel in 4,096 to the right, and passes through a center, it passes through that pixel's probe too, so even the thinnest sliver may show there. So may one that meets a probe by chance. To rule that out, make the cover a little larger than what it hides.

**Limits.** To keep the arithmetic exact, coordinates and radii have to be within ±4,000,000, and so does a rectangle's far corner. A plan or a loop fails if it has one that isn't, a NaN or a negative radius. A width, height, reach or thickness is from 0 to 4,000,000, and a plan has fewer than 2^32 items.

## Groups

A group lets you treat a cabin with its icon and its wall as one, or several cabins as a suite, and still pick each piece alone.

```stet
import ship/deckpick { Group, Item, PickBuffer }

const cabin = 1  // The kinds are your own numbers.
const suite = 2

fn main() {
  buffer = PickBuffer(30, 10, [
    Item { id: 11, shape: :rect(2, 2, 8, 6) },
    Item { id: 12, shape: :rect(5, 4, 2, 2) },
    Item { id: 13, shape: :rect(10, 2, 1, 6), role: :solid },
    Item { id: 21, shape: :rect(11, 2, 8, 6) },
  ]).with_groups([
    Group { id: 101, kind: cabin, members: [11, 12, 13] },
    Group { id: 102, kind: cabin, members: [21] },
    Group { id: 500, kind: suite, members: [101, 102] },
  ])

  // This tap is on the icon, which is 12. It prints "101 has 54 visible pixels".
  if buffer.pick_by_kind(5, 4, reach: 8, kind: cabin) is some(hit) {
    Console.print("{hit.id} has {buffer.visible_pixels(hit.id)} visible pixels")
  }

  // This drag has the wall, and some of the second cabin. It prints "500 has 18 of 102".
  for found in buffer.enclosed_by_kind(:rect(10, 0, 3, 10), suite) {
    Console.print("{found.id} has {found.pixels_inside} of {found.visible_pixels}")
  }
}
```

**Members** are objects, selectable or solid, or other groups, to any depth. One that's repeated counts once, and one that's absent or only see-through adds nothing. Groups may come in any order, and have no shape or place in the stack.

**By kind,** an object answers as the outermost group of that kind that it's in, or as itself if there's none. `pick`, `enclosed_by` and `object_at` always give objects.

**Refusals.** `with_groups` fails with a `GroupError` that names an id at fault. It's `:id_taken` if a group's id is also another group's or that of an item that isn't see-through, `:in_two_groups` if two groups list the same id, even an absent one, and `:inside_itself` for a group on a cycle.

## Favorites

A tap between a booked cabin and a free one nearly always means the free one. Give a tap a list of favorites, and it picks the nearest of those in reach. The list may change with each tap, with no new drawing.

```stet
import ship/deckpick { Item, PickBuffer }

fn main() {
  (booked, free) = (8101, 8102)
  buffer = PickBuffer(200, 100, [
    Item { id: booked, shape: :rect(10, 10, 38, 30) },
    Item { id: free, shape: :rect(52, 10, 38, 30) },
  ])

  // This tap is between the cabins, and nearer to the booked one. It prints "8102 at 52,20".
  if buffer.pick(48, 20, reach: 8, favorites: [free]) is some(hit) {
    Console.print("{hit.id} at {hit.x},{hit.y}")
  }

  // This one is right on the booked cabin. It prints "8101 at 47,20".
  if buffer.pick(47, 20, reach: 8, favorites: [free]) is some(hit) {
    Console.print("{hit.id} at {hit.x},{hit.y}")
  }
}
```

**A direct hit still wins,** so a cabin that isn't favored can always be picked. With no favorite in reach, a tap answers as it would without the list. Reach and ties work as in any tap, whatever the list's order.

**A group** is short for each of its objects, at any depth. A repeated id counts once, and one that's absent, solid, see-through or has no visible pixel adds nothing. `pick_by_kind` takes favorites too, and finds the same pixel as `pick` does with them.

## Speed

bench/main.stet draws a ship of 8,000 cabins, with their walls, doors, icons and labels: 40,020 shapes on 3840 by 2160 pixels. With groups, each cabin is grouped with its door and its icon, each pair is a suite, and taps and loops are by kind. These times are for one x86-64 core, and the whole benchmark peaks at 46 MB.

| Job | Time | With groups |
|-|-:|-:|
| Draw the buffer | 10 ms | 11 ms |
| A tap, with a reach of 24 | 0.6 µs | 0.8 µs |
| A loop that's 340 pixels across, or most of the screen | 31 µs, or 0.9 ms | 33 µs, or 1 ms |
| An outline around one cabin, or all 8,000 | 1.5 µs, or 2.5 ms | 1.6 µs, or 1.7 ms |

With half of the cabins' groups favored, a tap with a reach of 24 takes 0.4 ms, nearly all of it to go through the list. It takes about 1 ms if they're all at the far end of the ship and the reach is the whole screen. A direct hit, or a tap with nothing in reach, never reads the list.

A tap by kind takes a step for each group around its object, which comes to 0.5 ms at 100,000 deep. Drawing that plan, grouping it and looping around all of it take 60 ms together.

Where an edge all but touches a probe, it takes big integers to tell which side it's on. That's rare, but a ship that's panned to put every corner on a probe takes 60 ms to draw.

It's meant for buffers about the size of a screen. Drawing takes time for the buffer's area even if it's empty, and a polygon or a path takes time for its corners times its height. An empty buffer of 400,000 by 400,000 takes 6 s, so the largest would take about ten minutes, and a path of 640,000 corners down 1,280,000 rows takes 27 s.

## What's proved, and what's tested

These are **proved** for every plan, tap, loop and selection:
- **Drawing.** Each pixel has the id and role of the topmost item that covers it and isn't see-through, and is empty if there's none. That holds for all four kinds of shape, by the rule under Pixels, for the exact values of their coordinates.
- **Taps.** A tap on a selectable object picks it, whatever it favors. Any other tap picks the nearest pixel of a selectable favorite in reach, or else the nearest selectable pixel in reach, and picks nothing if there's none. A tie goes to the higher object, and then to its first pixel in reading order.
- **Favorites** never change whether a tap finds something, plain or by kind. With no favorite in reach, a tap answers as it would without the list. A favored group stands for its objects, at any depth.
- **Covered and see-through things.** If every point of an object that's on the buffer is under some other object that isn't see-through, it has no visible pixel, and no tap or loop picks it. The same goes if just its pixels are all covered. A see-through item never blocks a tap.
- **Counts.** `visible_pixels` is exactly the number of pixels that show the object, or any object in the group.
- **Loops.** A loop lists just the selectable objects that show inside it, once each and in order of id, and both counts are exact. `is_whole` is true just when the loop has every pixel that shows the object.
- **Outlines.** An outline has just the unselected pixels that are within its thickness of a visible, selected one. Its spans are on the buffer, in reading order, and don't touch. Painting it changes no other pixel.
- **Refusals.** A plan or a loop fails if, and only if, it has a bad coordinate or radius, or an id that's both selectable and solid. The object and the reason that it gives really are at fault. See-through items are ignored.
- **Groups.** `kind_of` and `group_of` give just what your groups say. Groups are refused if, and only if, they have one of the three faults, and the id that's named has the fault that's named. A group's count and its outline are those of its objects taken together.
- **Taps by kind.** Adding groups never changes what's at a pixel, or the answer to a plain tap with no favorites. A tap by kind finds the same pixel as the plain tap with the same favorites, and gives the outermost group of that kind around its object, or else the object.
- **Loops by kind.** For each selectable object that shows inside it, a loop lists the outermost group of that kind around the object, or else the object. It lists just those, once each and in order of id. Both counts are exact, no pixel is counted twice, and `is_whole` is true just when the loop has every pixel that shows the group.
- **Hidden groups.** No tap or loop by kind gives a group unless one of its selectable objects is showing.
- **No panics or hangs.** Each call in the table under Using it ends without a panic, if its arguments pass the run-time checks below.

proved.stet states the main promises in SPEC.md and NOTES.md. The other claims are on the calls in deckpick.stet, in words that src/terms.stet, src/group_terms.stet, src/geometry.stet and src/exact.stet define. src/proofs/ only helps the prover.

**Where the proofs stop.** They count a point that's right on an edge as part of a shape if the shape is just to its right, or for a level side, just below it. That this rule opens no gap along a shared edge is only tested. An object that shows only between probes has no pixel, so it can't be picked.

The proofs say nothing of time or memory, and rely on the claims of Stet's own library. Painting is proved for pixels of type `u8` and `u32`.

**Only tested:** that an object stays covered through your own pan, zoom or turn, or where it only touches its cover's edge (tests/covering.tests), that the claims read a float's value rightly from its bits (src/exact.tests), and a refusal's wording. The tests also compare random plans, groups and favorites with a plain version that paints every pixel (tests/plain.tests), which is a check on the claims' own definitions. test/full_size.stet checks the whole ship, with and without groups and favorites, 280,000 objects, groups that are 100,000 deep, long edges that all but touch their probes, and the widest and tallest buffers, against answers that were worked out by hand.

The scripts test/release_*.sh add the package to new projects, then prove and release them, and check what the release and an ordinary build print. They cover the examples above, the demo, and two programs in tests/importers/ that rest their own claims on every call. An importer's proofs follow stricter rules than the package's own, so after changing or pruning a proof, run `stet test --scripts` too.

**Checked at run time:** a size, reach or thickness that's out of range panics. So does an image that's larger or smaller than the buffer, and a plan with too many items.
