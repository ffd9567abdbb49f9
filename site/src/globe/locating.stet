// Which lookout a short link means. Its coordinates are rounded, so many places share them.
pub module

import ./lookout
import ./migration { Flight }
import ./notation
import ./planet { Planet }
import ./routes { WaterCost }
import ./sameness { share_coordinates }
import ./sphere { Point }

// `linked` is the point at the link's very coordinates, and `kept` is in the order kept.
pub fn locate(world: Planet, linked: Point, kept: [Point]) -> Point {
  // A crossing with those coordinates comes first. Next is the first crossing or kept lookout whose
  // card fits them and that sees the same flocks, and last is the point itself.
  spec known = world.crossings.map(crossing => crossing.shore) + kept
  claim if world.crossings.first_where(other => share_coordinates(other.shore, linked))
      is some(at) {
    identical(result, at.shore)
  } else if every place in known { not stands_for(world, place, linked, kept) } {
    identical(result, linked)
  } else {
    any i in 0..known.size {
      identical(result, known[i])
        and stands_for(world, known[i], linked, kept)
        and every earlier in known[..i] { not stands_for(world, earlier, linked, kept) }
    }
  }

  // Nothing that a visitor has kept changes which flocks a link sees.
  claim see_same_flocks(world, result, opened_by_a_stranger(world, linked))

  crossing = world.crossings.first_where(other => share_coordinates(other.shore, linked))
  if crossing is some(found) { return found.shore }
  places = world.crossings.map(other => other.shore) + kept
  if not places.any(place => card_fits(place, linked, kept)) { return linked }

  // The link may have been copied from another lookout, whose flocks it has to see.
  flights = at_every_setting(world)
  prove every place in places {
    stands_for(world, place, linked, kept)
      == (card_fits(place, linked, kept) and see_alike(place, linked, flights))
  }

  own = places.find_where(
    place => card_fits(place, linked, kept) and see_alike(place, linked, flights)
  )
  places[own else return linked]
}

// What a short link to this place has for `at`. It's none if that link would see other flocks.
pub fn short_text_for(world: Planet, place: Point) -> Text? {
  // It's given just if it shows a stranger this place's flocks. By `locate`'s claim, it then shows
  // them to everyone.
  claim notation.from_short_text(notation.short_text(place)) is some(point)
    and (result is not none) == see_same_flocks(world, place, opened_by_a_stranger(world, point))
  claim result is none or result == notation.short_text(place)

  text = notation.short_text(place)
  linked = notation.from_short_text(text) else panic("a card's coordinates can be read")
  opened = locate(world, linked, [])

  // A crossing's link opens that crossing, so it's spared the slow comparison.
  is_safe = sameness.bits_of(place) == sameness.bits_of(opened)
    or see_alike(place, opened, at_every_setting(world))
  if is_safe { text } else { none }
}

// Where a short link leads in a browser that has nothing saved.
spec fn opened_by_a_stranger(world: Planet, linked: Point) -> Point {
  world.crossings.first_where(other => share_coordinates(other.shore, linked))?.shore else linked
}

spec fn stands_for(world: Planet, place: Point, linked: Point, kept: [Point]) -> Bool {
  is_same_form = notation.coordinates(place) == notation.coordinates(linked)
  is_any_form = sameness.is_one_place(notation.rounded(place), linked)
  (is_same_form or (is_any_form and not kept.has(linked))) and see_same_flocks(world, place, linked)
}

spec fn see_same_flocks(world: Planet, a: Point, b: Point) -> Bool {
  every cost: WaterCost {
    every flight in world.flights(cost) { lookout.passes(flight, a) == lookout.passes(flight, b) }
  }
}

// Whether this place's card shows the link's coordinates, or another form of them that will do.
fn card_fits(place: Point, linked: Point, kept: [Point]) -> Bool {
  share_coordinates(place, linked) or sameness.stands_in_for(notation.rounded(place), linked, kept)
}

// Each flock's flight at each setting of the dial. This takes about half a second.
fn at_every_setting(world: Planet) -> List<Flight> {
  claim every a: Point {
    every b: Point { see_alike(a, b, result) == see_same_flocks(world, a, b) }
  }

  var flights = List<Flight>()
  for cost in 1..=20 {
    invariant every a: Point {
      every b: Point {
        see_alike(a, b, flights) == every done in 1..cost { see_alike(a, b, world.flights(done)) }
      }
    }

    flights.append(world.flights(cost))
  }

  flights
}

fn see_alike(a: Point, b: Point, flights: [Flight]) -> Bool {
  claim result == every flight in flights { lookout.passes(flight, a) == lookout.passes(flight, b) }

  flights.all(flight => lookout.is_seen(flight, a) == lookout.is_seen(flight, b))
}
