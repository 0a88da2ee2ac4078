# Reviews

Nothing below is still open. The bug has been fixed, and the owner settled each question as built.

## 2027-01-08, at 49f1f0e

I found one bug, which is rare.

### Bug: a completely covered cabin can be picked along a nearly level edge

**Input.** A cabin's top side lies along the top side of a solid cover, which drops 1 pixel in 4,000.

```stet
import ship/deckpick { Item, PickBuffer, Point, Shape }

fn polygon(corners: [(F64, F64)]) -> Shape { :polygon(corners.map(((x, y)) => Point { x, y })) }

fn main() {
  cabin = polygon([(1963.5, 10.49075), (2003.5, 10.50075), (2003.5, 25), (1963.5, 25)])
  cover = polygon([(0.5, 10), (4000.5, 11), (4000.5, 30), (0.5, 30)])
  buffer = PickBuffer(3840, 2160, [
    Item { id: 1, shape: cabin },
    Item { id: 9, shape: cover, role: :solid },
  ])

  Console.print("{buffer.visible_pixels(1)}")
  if buffer.pick(2000, 18, reach: 8) is some(hit) { Console.print("{hit}") }
}
```

**Right answer.** No visible pixels, and no hit. SPEC.md says that a completely covered object can never be picked. No part of the cabin is outside the cover, either as the decimals are written or as F64s, which I checked with exact fractions.

**What it did.** It printed `1` and `Hit { id: 1, x: 2000, y: 10 }`. A loop also lists the cabin as whole, a tap by kind gives its group, and its outline has four spans on the cover. With both shapes a quarter of a pixel to the right, the answers are right.

**How often.** I put cabins 40 wide all along such a side, and tried 404 views in F64: zooms of 50% to 150%, with pans of 0 or 0.5 each way. A covered cabin showed in 7 views at a slope of 1 in 4,000, and in 6 at 1 in 4,200. None showed at eleven other slopes, from 1 in 50 to 1 in 8,000.

### For the owner to decide

Each of these follows from README.md or NOTES.md, but could hurt a user.

1. **Should a pan or zoom in F32 keep a cabin covered?** With a slanted cabin under a cover that just fits, panned to (1500, 800), rounding the corners to F32 uncovered up to 10 pixels, at up to 45 of 101 zooms. In F64 it uncovered none.
2. **Should a tap on a solid decoration inside a booked cabin pick the free one next door?** Take cabins 1 (10, 10, 38, 30) and 2 (52, 10, 38, 30), and a solid (42, 18, 4, 4). With reach 8 and favoring 2, a tap at (45, 20) gives 2, while one at (47, 20), which is nearer to 2, gives 1. This goes with the open question in NOTES.md.
3. **Should a cabin that's mostly off the screen count as whole?** On a buffer of 200 by 100, the loop (190, 0, 10, 50) calls the cabin (199, 10, 40, 30) whole, with 1 of its 40 columns. README.md's example would select it.
4. **Should a selected cabin that fills the screen have a highlight?** On that buffer, the cabin (-10, -10, 300, 200) has an empty outline.

### What I tried, with nothing wrong

- README.md's three examples, from a program that imports the package.
- 91,500 answers on 1,500 random plans, against a separate model in exact integers: counts, taps and loops (plain and by kind), favorites, and outlines painted in `u16`. They had all four shapes on a quarter-pixel grid for many ties, nested groups, the least and greatest ids and tap positions, empty buffers, and the largest reach and thickness.
- A cabin under a cover that just fits, turned in steps of 0.1° through a full circle.
- Refused plans and groups, and a size, reach or thickness that's out of range.
- Times, on a noisy machine. On the ship with half of the groups favored, a tap takes 0.3 to 0.4 ms with a reach of 24, and 1.2 to 2.2 ms when it has to search the whole screen, where the ticket asks for about 1 ms. Patterned ids, zooms of 0.05 and 1,000, and thick outlines cost no more than plain ones. Favoring all of 100,000 nested groups takes 8 ms, a scribbled loop of 20,000 points 0.9 s, and drawing 8,000 screen-sized rectangles 4 s.

## 2027-01-08, at 8b8c5c0

I looked where the review above didn't, and found no new bug. Its bug isn't fixed, and its input still gives the same wrong answer.

### For the owner to decide

Each of these follows from README.md, but could hurt a user. The buffer is 200 by 100, and cabin 1 is the rectangle (40, 30, 40, 30). The outer ring goes around (0, 0, 120, 90), and the inner one around (20, 20, 80, 50).

1. **Should a path be able to use the even-odd rule?** Put a solid path of those two rings, both clockwise, in front of the cabin. A visible plan that's drawn with SVG's `fill-rule="evenodd"` shows the whole cabin through the hole. Here the cabin has 0 pixels, and a tap at (60, 45) with reach 8 gives nothing, with no warning. The caller has to reverse the inner ring, and then it has all 1,200.
2. **Should circling a cabin again, the other way, take it out of a loop?** A freehand loop that goes clockwise around the outer ring, and then counterclockwise around the inner one, lists nothing. With one lap, or both clockwise, it lists the cabin as whole.
3. **Should an item that's far off the screen get the whole plan refused?** Add a rectangle (99000, 0, 40, 30), and zoom it. At 40 times the plan is drawn. At 41 that item is past 4,000,000, so there's no buffer, and the cabin on the screen can't be picked either. The refusal does name the item.

### What I tried, with nothing wrong

- 68,000 answers on 2,000 random plans, against a separate model in exact fractions, from an importing program built natively, as JavaScript and as Wasm. They covered every pixel, counts, taps, favorites, loops and outlines, with nested groups. Corners were arbitrary floats, or within 2⁻³¹ of the point that's tested, or at ±4,000,000. Rims and sides millions of pixels long crossed the buffer, and ids were around 2^32, 2^53 and 2^63.
- Painting in eleven types that it isn't proved for, among them floats with -0 and NaN, three-byte colors, padded records and optionals. Each went into the middle of a larger list, at widths of 1 to 139.
- The wording of each refusal as an importing program sees it, and using a buffer after its new groups were refused or a copy was regrouped.
- The demo, `stet release`, and 16 tasks that share one buffer.
- The tests in tests/ and the benchmark from before favorites, on today's code. They pass unchanged, and plain taps take the same time within the noise.
- Plans shaped like a CAD export, on 3840 by 2160: all walls as one path of 16,000 rings, hatching over the whole screen, a hull of a million corners, 8,000 long thin routes, and a million icons. The slowest drawing took 0.55 s, and the slowest tap, loop or outline 82 ms.
