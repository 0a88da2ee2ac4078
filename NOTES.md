# Notes

## Open questions
None.

## Rules that must always hold
1. What I see is what I hit: each pixel belongs to the topmost shape there that isn't see-through.
2. A tap right on a selectable object picks that object, whatever it favors. Any other tap picks the nearest favored one in reach, or else the nearest one in reach.
3. An object that's completely covered has no visible pixel, and I can never pick it by a tap or by a loop, whatever the slope or position of its sides. "Covered" goes by the numbers that I pass, under one shape or several.
4. A see-through decoration never blocks a tap, or changes any other answer.
5. An object that shows can be picked, even by one pixel. Pixel counts are exact, for a whole object and for the part of it inside a loop.
6. An outline goes all the way around what I can see of my selection, and never paints over it.
7. A group is exactly its members: its count and its outline are those of its objects taken together, and a loop by kind counts no pixel twice.
8. Groups never change which pixel a tap finds, or whether it finds one. A group among its favorites is only short for that group's objects.
9. No tap or loop gives me a group unless one of its selectable objects is showing.
10. Favorites never change whether a tap finds something.
11. With no favorite in reach, a tap gives just what it gives with no list.
12. A program that imports the package as README.md shows can be proved and released, whichever calls it uses.
13. The released program gives the same answers as an ordinary build of it.

## Other rules
- One visible pixel is enough to be picked, from anywhere in reach.
- A shape that misses every pixel's center can't be tapped.
- A solid decoration doesn't swallow a tap. It only hides what's under it. A tap on one isn't a direct hit, so a favorite nearby beats the cabin around it.
- A tap right on a door picks the door, even if only its floor is favored.
- A see-through decoration has no pixels. They count for whatever shows through it.
- A loop reports the objects that it cuts, with counts.
- A loop's "whole" and an outline go only by what's on the buffer. A cabin that's mostly off it can be whole, and one that fills it has no outline.
- Paths and loops are filled by the nonzero rule alone, so a loop that circles a cabin again the other way drops it.
- An item that's out of range gets the plan refused, even if it's far off the buffer.
- Buffers far larger than a screen needn't be fast.
- A tap's reach passes over walls and other solid objects. It's measured between the centers of pixels.
- For breaking a tie, an object with several parts is as high in the stack as its topmost part that isn't see-through, even if that part is covered or off the buffer.
- If several pixels of the picked object are equally near, the hit has the first in reading order.
- See-through items are skipped unread, so a bad coordinate in one doesn't get the plan refused.
- A solid object can be outlined and counted by its id, though no tap or loop returns it.
- An outline is cut off at the buffer's edge, and doesn't run along it.
- A polygon or a loop with fewer than three corners covers nothing, and is only refused if a coordinate is bad.
- A group may be empty. An id that's absent or only see-through is still listed by its group.
- An object's id can't be a group's too, even if the object is covered or off the buffer.
- If a see-through item has a group's id, that id means the group.
- If groups have several faults, any one may be named. A group that only hangs from a cycle is never named as inside itself.
- A tap by kind breaks a tie between objects, and not between their groups.
- A loop by kind that has only a group's solid objects doesn't list the group.
- Reach and ties are the same for favorites as for any object. Their order in the list doesn't matter, and a repeated id counts once.
- Favoring a group favors each of its objects, at any depth. Favoring an object doesn't favor the rest of its group, even in a tap by kind.
- A favorite that's absent, solid, see-through or has no visible pixel adds nothing, and isn't an error.
- A tap by kind finds the same pixel as the plain tap with the same favorites.
