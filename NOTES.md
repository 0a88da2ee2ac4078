# Notes

## Open questions
- **Does a tap right on a booked cabin pick it, even with a favorite in reach?** Here it does. The ticket for favorites picks the nearest favored object "in place of the nearest object", but doesn't mention direct hits, and SPEC.md says that one always wins. Otherwise a booked cabin among free ones might not be pickable at all. This goes for any selectable object, so a tap right on a door picks the door, even if only its floor is favored.

## Rules that must always hold
1. What I see is what I hit: each pixel belongs to the topmost shape there that isn't see-through.
2. A tap right on a selectable object picks that object, whatever it favors. Any other tap picks the nearest favored one in reach, or else the nearest one in reach.
3. I can never pick an object that's completely covered, by a tap or by a loop.
4. A see-through decoration never blocks a tap, or changes any other answer.
5. Pixel counts are exact, for a whole object and for the part of it inside a loop.
6. An outline goes all the way around what I can see of my selection, and never paints over it.
7. A group is exactly its members: its count and its outline are those of its objects taken together, and a loop by kind counts no pixel twice.
8. Groups never change which pixel a tap finds, or whether it finds one. A group among its favorites is only short for that group's objects.
9. No tap or loop gives me a group unless one of its selectable objects is showing.
10. Favorites never change whether a tap finds something.
11. With no favorite in reach, a tap gives just what it gives with no list.

## Other rules
- One visible pixel is enough to be picked, from anywhere in reach.
- A shape that misses every pixel's center can't be tapped.
- A solid decoration doesn't swallow a tap. It only hides what's under it.
- A see-through decoration has no pixels. They count for whatever shows through it.
- A loop reports the objects that it cuts, with counts.
- Buffers far larger than a screen needn't be fast.
- A tap's reach passes over walls and other solid objects. It's measured between the centers of pixels.
- For breaking a tie, an object with several parts is as high in the stack as its topmost part that isn't see-through, even if that part is covered or off the buffer.
- If several pixels of the picked object are equally near, the hit has the first in reading order.
- See-through items are skipped unread, so a bad coordinate in one doesn't get the plan refused.
- A solid object can be outlined and counted by its id, though no tap or loop returns it.
- An outline is cut off at the buffer's edge, and doesn't run along it.
- A polygon or a loop with fewer than three corners covers nothing, and is only refused if a coordinate is bad.
- A group may be empty. An id that's absent or only see-through is still listed by its group.
- An object's id can't be a group's too, even if the object is covered or off the buffer.
- If a see-through item has a group's id, that id means the group.
- If groups have several faults, any one may be named. A group that only hangs from a cycle is never named as inside itself.
- A tap by kind breaks a tie between objects, and not between their groups.
- A loop by kind that has only a group's solid objects doesn't list the group.
- Reach and ties are the same for favorites as for any object. Their order in the list doesn't matter, and a repeated id counts once.
- Favoring a group favors each of its objects, at any depth. Favoring an object doesn't favor the rest of its group, even in a tap by kind.
- A favorite that's absent, solid, see-through or has no visible pixel adds nothing, and isn't an error.
- A tap by kind finds the same pixel as the plain tap with the same favorites.
