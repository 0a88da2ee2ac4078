// Finds the object or the group that a tap means.
part of deckpick

// An object, and the visible pixel of it that's nearest to the tap.
pub data Hit { id: ObjectId, x: Int, y: Int }

// Finds the selectable object that's visible at a pixel, or else the one with the nearest visible
// pixel, at most `reach` away in a straight line. A tie goes to the object that's higher in the
// stack. The tap may be off the buffer. Unless it's a direct hit, any favorites in reach come
// before the other objects, and a group among them stands for all of its objects.
pub fn PickBuffer.pick(self, x: Int, y: Int, reach: Pixels, favorites: [ObjectId] = []) -> Hit? {
  claim never panics
  claim terminates

  // A direct hit beats anything nearby.
  claim if @is_selectable_at(x, y) { result is some(hit) and hit.x == x and hit.y == y }

  // Nothing is picked unless it's showing, selectable and in reach.
  claim if result is some(hit) {
    @object_at(hit.x, hit.y) == hit.id
      and @is_selectable_at(hit.x, hit.y)
      and squared_distance(hit.x, hit.y, x, y) <= reach * reach
  }

  // Any other tap picks a favorite if there's one in reach, and no favored pixel is a better one.
  claim every other_y in 0..@height {
    every other_x in 0..@width {
      if not @is_selectable_at(x, y)
          and @is_favored_at(favorites, other_x, other_y)
          and squared_distance(other_x, other_y, x, y) <= reach * reach {
        result is some(hit)
          and @is_favored_at(favorites, hit.x, hit.y)
          and @is_as_good_as(hit, other_x, other_y, x, y)
      }
    }
  }

  // No selectable pixel in reach is missed, or passed over for a worse one that isn't favored.
  claim every other_y in 0..@height {
    every other_x in 0..@width {
      if @is_selectable_at(other_x, other_y)
          and squared_distance(other_x, other_y, x, y) <= reach * reach {
        result is some(hit)
          and (@is_favored_at(favorites, hit.x, hit.y)
            or @is_as_good_as(hit, other_x, other_y, x, y))
      }
    }
  }

  if not (-reach <= x < @width + reach and -reach <= y < @height + reach) { return none }

  under_tap = @objects[@owner_at(x, y)]
  if under_tap.is_selectable { return Hit { id: under_tap.id, x, y } }

  var found = try nearest.find(@rows, x, y, reach, owner => @is_selectable(owner))
  if not favorites.is_empty() { found = @nearest_favorite(x, y, reach, favorites) else found }

  Hit { id: @objects[found.owner].id, x: found.x, y: found.y }
}

// Finds the same pixel as `pick`, and gives the outermost group of this kind that its object is in,
// or the object itself if there's none.
pub fn PickBuffer.pick_by_kind(
  self,
  x: Int,
  y: Int,
  reach: Pixels,
  kind: Kind,
  favorites: [ObjectId] = [],
) -> Hit? {
  claim never panics
  claim terminates

  // Only the id differs from the plain tap's.
  claim match @pick(x, y, reach, favorites) {
    some(plain) => result is some(hit)
      and hit.x == plain.x
      and hit.y == plain.y
      and hit.id == @nesting.answers_as(plain.id, kind)
    none => result is none
  }

  // A group is only given for a selectable object of its own that's showing.
  claim if result is some(hit) {
    @is_shown_at(hit.id, hit.x, hit.y) and @is_selectable_at(hit.x, hit.y)
  }

  hit = try @pick(x, y, reach, favorites)
  Hit { ..hit, id: @nesting.answer_for(hit.id, kind) }
}

fn PickBuffer.nearest_favorite(
  self,
  x: TapCoordinate,
  y: TapCoordinate,
  reach: Pixels,
  favorites: [ObjectId],
) -> Candidate? {
  Marks { is_marked, .. } = @mark_objects(favorites)
  nearest.find(@rows, x, y, reach, owner => is_marked.get(owner) == true and @is_selectable(owner))
}
