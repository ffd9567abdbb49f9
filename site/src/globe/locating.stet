// Which lookout a short link means. Its coordinates are rounded, so many places share them.
pub module

import ./lookout
import ./migration { Flight }
import ./notation
import ./planet { Planet }
import ./routes { WaterCost }
import ./sphere { Point }

// `named` is the point at the link's very coordinates, and `kept` is in the order kept.
pub fn locate(world: Planet, named: Point, kept: [Point]) -> Point {
  // A crossing with those coordinates comes first. Next is the first crossing or kept lookout that
  // answers to them and sees the same flocks, and last is the point itself.
  spec known = world.crossings.map(crossing => crossing.shore) + kept
  claim if world.crossings.first_where(other => share_coordinates(other.shore, named)) is some(at) {
    identical(result, at.shore)
  } else if every place in known { not stands_for(world, place, named, kept) } {
    identical(result, named)
  } else {
    any i in 0..known.size {
      identical(result, known[i])
        and stands_for(world, known[i], named, kept)
        and every earlier in known[..i] { not stands_for(world, earlier, named, kept) }
    }
  }

  // Nothing that a visitor has kept changes which flocks a link sees.
  claim see_same_flocks(world, result, opened_by_a_stranger(world, named))

  crossing = world.crossings.first_where(other => share_coordinates(other.shore, named))
  if crossing is some(found) { return found.shore }
  places = world.crossings.map(other => other.shore) + kept
  if not places.any(place => answers_to(place, named, kept)) { return named }

  // The link may have been copied from another lookout, whose flocks it has to see.
  flights = at_every_setting(world)
  prove every place in places {
    stands_for(world, place, named, kept)
      == (answers_to(place, named, kept) and see_alike(place, named, flights))
  }

  own = places.first_where(
    place => answers_to(place, named, kept) and see_alike(place, named, flights)
  )
  own else named
}

// What a short link to this place has for `at`. It's none if that link would see other flocks.
pub fn short_text_for(world: Planet, place: Point) -> Text? {
  // It's given just if it shows a stranger this place's flocks. By `locate`'s claim, it then shows
  // them to everyone.
  claim notation.from_short_text(notation.short_text(place)) is some(point)
    and (result is not none) == see_same_flocks(world, place, opened_by_a_stranger(world, point))
  claim result is none or result == notation.short_text(place)

  text = notation.short_text(place)
  named = notation.from_short_text(text) else panic("a card's coordinates can be read")
  opened = locate(world, named, [])
  is_safe = is_same_point(place, opened) or see_alike(place, opened, at_every_setting(world))
  if is_safe { text } else { none }
}

// Where a short link leads in a browser that has nothing saved.
spec fn opened_by_a_stranger(world: Planet, named: Point) -> Point {
  world.crossings.first_where(other => share_coordinates(other.shore, named))?.shore else named
}

spec fn stands_for(world: Planet, place: Point, named: Point, kept: [Point]) -> Bool {
  is_same_form = notation.coordinates(place) == notation.coordinates(named)
  is_any_form = sphere.is_one_place(notation.rounded(place), named)
  (is_same_form or (is_any_form and not kept.has(named))) and see_same_flocks(world, place, named)
}

spec fn see_same_flocks(world: Planet, a: Point, b: Point) -> Bool {
  every cost: WaterCost {
    every flight in world.flights(cost) { lookout.passes(flight, a) == lookout.passes(flight, b) }
  }
}

fn share_coordinates(a: Point, b: Point) -> Bool {
  notation.coordinates(a) == notation.coordinates(b)
}

// A pole or a place on the date line has several coordinates, and answers to them all. But a saved
// list may have it twice, so once the link's very point is kept, other forms are passed over.
fn answers_to(place: Point, named: Point, kept: [Point]) -> Bool {
  share_coordinates(place, named)
    or (not kept.has(named) and sphere.is_one_place(notation.rounded(place), named))
}

// Unlike `==`, this tells 0 from -0.
fn is_same_point(a: Point, b: Point) -> Bool {
  claim if result { identical(a, b) }

  a.x.bits() == b.x.bits() and a.y.bits() == b.y.bits() and a.z.bits() == b.z.bits()
}

// Each flock's flight at each setting of the dial. This takes about half a second.
fn at_every_setting(world: Planet) -> List<Flight> {
  claim every a: Point {
    every b: Point { see_alike(a, b, result) == see_same_flocks(world, a, b) }
  }

  var flights = List<Flight>()
  for cost in 1..=20 {
    invariant every a: Point {
      every b: Point {
        see_alike(a, b, flights) == every done in 1..cost { see_alike(a, b, world.flights(done)) }
      }
    }

    flights.append(world.flights(cost))
  }

  flights
}

fn see_alike(a: Point, b: Point, flights: [Flight]) -> Bool {
  claim result == every flight in flights { lookout.passes(flight, a) == lookout.passes(flight, b) }

  flights.all(flight => lookout.is_seen(flight, a) == lookout.is_seen(flight, b))
}
