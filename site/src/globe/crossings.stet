// The straits where flocks gather, which are what the viewer searches for.
pub module

import ./lands
import ./lookout
import ./migration { Flight }
import ./sphere { Point }
import ./terrain { Terrain }

// Its lookout stands on the `shore` that the hawks set out from.
pub data Crossing { key name: Text, shore: Point, far_shore: Point }

// The crossing whose lookout stands at this very point.
pub fn standing_at(place: Point, all: [Crossing]) -> Crossing? {
  all.first_where(crossing => crossing.shore == place)
}

const least_flocks = 2
const least_apart_km = 1700.0
const sounding_km = 20.0

// The busiest crossings come first, and there's at most one for each name.
pub fn find(terrain: Terrain, flights: [Flight], names: [Text]) -> List<Crossing> {
  // The figures are README.md's, and are written out so that a change to a constant is refused.
  claim every later in 0..result.size {
    every earlier in 0..later {
      sphere.distance_km(result[earlier].shore, result[later].shore) >= 1700.0
    }
  }

  // Each has a different land on each shore.
  claim every crossing in result { terrain.height.parts(crossing.shore, crossing.far_shore) }

  claim every crossing in result { lookout.tally(crossing.shore, flights).flights.size >= 2 }
  claim every i in 1..result.size {
    hawks_at(result[i - 1], flights) >= hawks_at(result[i], flights)
  }

  // A find is saved by its name, so the names are given out in order, and none twice.
  claim result.size <= names.size
  claim every i in 0..result.size { result[i].name.starts_with(names[i]) }

  hops = flights.flat_map(flight => hops_between_coasts(terrain, flight))
  counted = hops.map(hop => (hop, lookout.tally(hop.shore, flights)))
  ranked = counted.sorted_by(((_, tally)) => -tally.hawks)
  var found = List<Crossing>()
  for rank, (hop, tally) in ranked {
    invariant if found.last() is some(latest) {
      every (_, later) in ranked[rank..] { hawks_at(latest, flights) >= later.hawks }
    }

    if tally.flights.size < least_flocks { continue }
    is_apart = found.all(other => sphere.distance_km(other.shore, hop.shore) >= least_apart_km)
    if not is_apart { continue }
    name = names.get(found.size) else break

    // This walks a whole land, so it comes after the cheaper tests.
    if terrain.height.joins(hop.shore, hop.far_shore) { continue }
    kind = kind_of(sphere.distance_km(hop.shore, hop.far_shore))
    found.push(Crossing { name: "{name} {kind}", shore: hop.shore, far_shore: hop.far_shore })
  }

  found
}

spec fn hawks_at(crossing: Crossing, flights: [Flight]) -> Int {
  lookout.tally(crossing.shore, flights).hawks
}

fn kind_of(km: F64) -> Str {
  if km < 200.0 { "Narrows" } else if km < 500.0 { "Strait" } else { "Passage" }
}

data Hop { shore: Point, far_shore: Point }

// These are the candidates. Going by the nearest coast leaves out most bays, and a very few straits
// beside islets. Letting those in would move crossings that people have found (planet.tests).
fn hops_between_coasts(terrain: Terrain, flight: Flight) -> List<Hop> {
  var hops = List<Hop>(), last_dry = flight.stops[0], is_at_sea = false
  for i in 1..flight.stops.size {
    for point in sphere.arc(flight.stops[i - 1], flight.stops[i], sounding_km) {
      is_dry = terrain.height.at(point) > 0.0
      if is_dry and is_at_sea { hops.push(Hop { shore: last_dry, far_shore: point }) }
      if is_dry { last_dry = point }
      is_at_sea = not is_dry
    }
  }

  hops.filter(hop => coast_at(terrain, hop.shore) != coast_at(terrain, hop.far_shore))
}

fn coast_at(terrain: Terrain, point: Point) -> Int { lands.nearest_shore(terrain.coasts, point).0 }
