# Notes

## Open questions
- **Is a sliver enough to be picked?** Here one visible pixel is, from anywhere in reach. A caller that rounds its corners, even to F32, can push a covered cabin past a slanted edge of its cover, and then it can be picked. The alternative is a least number of visible pixels, which would also rule out tiny icons.
- **Can something thinner than a pixel be tapped?** Here it can't if it misses the pixels' centers, as a door may when the plan is zoomed out, though a smoothed picture still shows it faintly. The alternative is to give every shape at least one pixel.
- **Does a solid decoration swallow a tap?** Here it only hides what's under it. A tap on a pillar still goes to the nearest selectable pixel in reach, as a tap on the wall between two cabins should.
- **Has a see-through decoration any visible pixels?** Here it has none. Its pixels count for whatever shows through it.
- **Does a loop enclose an object that it cuts through?** The caller decides. Each selectable object with a pixel in the loop is reported, with how many are inside and how many it has.

## Rules that must always hold
1. What I see is what I hit: each pixel belongs to the topmost shape there that isn't see-through.
2. A tap right on a selectable object picks that object. Any other tap picks the nearest one in reach.
3. I can never pick an object that's completely covered, by a tap or by a loop.
4. A see-through decoration never blocks a tap, or changes any other answer.
5. Pixel counts are exact, for a whole object and for the part of it inside a loop.
6. An outline goes all the way around what I can see of my selection, and never paints over it.

## Other rules
- A tap's reach passes over walls and other solid objects. It's measured between the centers of pixels.
- For breaking a tie, an object with several parts is as high in the stack as its topmost part that isn't see-through, even if that part is covered or off the buffer.
- If several pixels of the picked object are equally near, the hit has the first in reading order.
- See-through items are skipped unread, so a bad coordinate in one doesn't get the plan refused.
- A solid object can be outlined and counted by its id, though no tap or loop returns it.
- An outline is cut off at the buffer's edge, and doesn't run along it.
- A polygon or a loop with fewer than three corners covers nothing, and is only refused if a coordinate is bad.
