// Which lookout a short link means. Its coordinates are rounded, so many places share them.
pub module

import ./lookout
import ./planet { Planet }
import ./sphere { Point }

// `named` is the point at the link's very coordinates, and `kept` is in the order kept.
pub fn locate(world: Planet, named: Point, kept: [Point]) -> Point {
  crossing = world.crossings.first_where(other => share_coordinates(other.shore, named))
  if crossing is some(found) { return found.shore }

  // The link may have been copied from another lookout, whose flocks it has to see.
  own = kept.first_where(
    place => share_coordinates(place, named) and see_alike(world, place, named)
  )
  own else named
}

// What a short link to this place has for `at`. It's none if that link would see other flocks.
pub fn short_text_for(world: Planet, place: Point) -> Text? {
  text = sphere.short_text(place)
  named = sphere.from_short_text(text) else panic("a card's coordinates can be read")
  if see_alike(world, place, locate(world, named, [])) { text } else { none }
}

fn share_coordinates(a: Point, b: Point) -> Bool { sphere.coordinates(a) == sphere.coordinates(b) }

// Whether two places see the same flocks at every setting of the dial.
fn see_alike(world: Planet, a: Point, b: Point) -> Bool {
  if a == b { return true }
  for cost in 1..=20 {
    flights = world.flights(cost)
    if flights.any(flight => lookout.is_seen(flight, a) != lookout.is_seen(flight, b)) {
      return false
    }
  }

  true
}
