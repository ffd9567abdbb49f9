// Which lookout a short link means. Its coordinates are rounded, so many places share them.
pub module

import ./lookout
import ./migration { Flight }
import ./planet { Planet }
import ./sphere { Point }

// `named` is the point at the link's very coordinates, and `kept` is in the order kept.
pub fn locate(world: Planet, named: Point, kept: [Point]) -> Point {
  crossing = world.crossings.first_where(other => share_coordinates(other.shore, named))
  if crossing is some(found) { return found.shore }
  if not kept.any(place => share_coordinates(place, named)) { return named }

  // The link may have been copied from another lookout, whose flocks it has to see.
  flights = at_every_setting(world)
  own = kept.first_where(
    place => share_coordinates(place, named) and see_alike(place, named, flights)
  )
  own else named
}

// What a short link to this place has for `at`. It's none if that link would see other flocks.
pub fn short_text_for(world: Planet, place: Point) -> Text? {
  text = sphere.short_text(place)
  named = sphere.from_short_text(text) else panic("a card's coordinates can be read")
  opened = locate(world, named, [])
  if opened == place or see_alike(place, opened, at_every_setting(world)) { text } else { none }
}

fn share_coordinates(a: Point, b: Point) -> Bool { sphere.coordinates(a) == sphere.coordinates(b) }

// Each flock's flight at each setting of the dial. This takes about half a second.
fn at_every_setting(world: Planet) -> List<Flight> {
  var flights = List<Flight>()
  for cost in 1..=20 { flights.append(world.flights(cost)) }
  flights
}

fn see_alike(a: Point, b: Point, flights: [Flight]) -> Bool {
  flights.all(flight => lookout.is_seen(flight, a) == lookout.is_seen(flight, b))
}
