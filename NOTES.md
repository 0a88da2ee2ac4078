# Notes

## Open questions
None.

## Rules that must always hold
1. What I see is what I hit: each pixel belongs to the topmost shape there that isn't see-through.
2. A tap right on a selectable object picks that object. Any other tap picks the nearest one in reach.
3. I can never pick an object that's completely covered, by a tap or by a loop.
4. A see-through decoration never blocks a tap, or changes any other answer.
5. Pixel counts are exact, for a whole object and for the part of it inside a loop.
6. An outline goes all the way around what I can see of my selection, and never paints over it.
7. A group is exactly its members: its count and its outline are those of its objects taken together, and a loop by kind counts no pixel twice.
8. Groups never change which pixel a tap finds, or whether it finds one.
9. No tap or loop gives me a group unless one of its selectable objects is showing.

## Other rules
- One visible pixel is enough to be picked, from anywhere in reach.
- A shape that misses every pixel's center can't be tapped.
- A solid decoration doesn't swallow a tap. It only hides what's under it.
- A see-through decoration has no pixels. They count for whatever shows through it.
- A loop reports the objects that it cuts, with counts.
- Buffers far larger than a screen needn't be fast.
- A tap's reach passes over walls and other solid objects. It's measured between the centers of pixels.
- For breaking a tie, an object with several parts is as high in the stack as its topmost part that isn't see-through, even if that part is covered or off the buffer.
- If several pixels of the picked object are equally near, the hit has the first in reading order.
- See-through items are skipped unread, so a bad coordinate in one doesn't get the plan refused.
- A solid object can be outlined and counted by its id, though no tap or loop returns it.
- An outline is cut off at the buffer's edge, and doesn't run along it.
- A polygon or a loop with fewer than three corners covers nothing, and is only refused if a coordinate is bad.
- A group may be empty. An id that's absent or only see-through is still listed by its group.
- An object's id can't be a group's too, even if the object is covered or off the buffer.
- If a see-through item has a group's id, that id means the group.
- If groups have several faults, any one may be named. A group that only hangs from a cycle is never named as inside itself.
- A tap by kind breaks a tie between objects, and not between their groups.
- A loop by kind that has only a group's solid objects doesn't list the group.
