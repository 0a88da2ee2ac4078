# Notes

## Open questions
None.

## Rules that must always hold
1. What I see is what I hit: each pixel belongs to the topmost shape there that isn't see-through.
2. A tap right on a selectable object picks that object, whatever it favors. Any other tap picks the nearest favored one in reach, or else just what it would pick with no favorites, which is the nearest one in reach. So favorites never change whether a tap finds something.
3. An object that's completely covered has no visible pixel, and I can never pick it by a tap or by a loop, whatever the slope or position of its sides. "Covered" goes by the numbers that I pass, under one shape or several. Nor do I ever get a group unless one of its selectable objects is showing.
4. A see-through decoration never blocks a tap, or changes any other answer.
5. A selectable object that shows can be picked, even by one pixel, from anywhere in reach.
6. Pixel counts are exact, for a whole object and for the part of it inside a loop.
7. An outline goes all the way around what I can see of my selection, and never paints over it.
8. A group is exactly its members. Its count and its outline are those of its objects taken together, a loop by kind counts no pixel twice, and among a tap's favorites it's only short for its objects. Groups never change which pixel a tap finds, or whether it finds one.
9. A program that imports the package as README.md shows can be proved and released, whichever calls it uses, and its release gives the same answers as an ordinary build of it.

## Other rules
- A tap's reach is measured between the centers of pixels, and passes over walls and other solid objects.
- A tap on a solid decoration isn't a direct hit, so a favorite nearby beats the cabin around it.
- For breaking a tie, an object with several parts is as high in the stack as its topmost part that isn't see-through, even if that part is covered or off the buffer.
- Favoring an object doesn't favor the rest of its group, even in a tap by kind.
- A loop's "whole" and an outline go only by what's on the buffer. A cabin that's mostly off it can be whole. An outline is cut off at the buffer's edge and doesn't run along it, so a cabin that fills the buffer has none.
- A loop is filled by the nonzero rule alone, like a path, so one that circles a cabin again the other way drops it.
- A polygon or a loop with fewer than three corners covers nothing, and is only refused if a coordinate is bad.
- A solid object can be outlined and counted by its id, though no tap or loop returns it.
- A group may be empty. An id that's absent or only see-through is still listed by its group.
- If a see-through item has a group's id, that id means the group.
- If groups have several faults, any one may be named.
