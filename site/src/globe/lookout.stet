// What can be counted from one place on the globe.
pub module

import ./migration { Flight }
import ./sphere { Point }

// A flock is routed through a lookout if it passes this close. The map draws that circle.
pub const sight_km = 300.0

// `flights` has the positions of the flights that were seen, with the largest flock first.
pub data Tally { flights: List<Size>, hawks: Int }

pub fn tally(place: Point, flights: [Flight]) -> Tally {
  // The count is exactly the sum of the flocks that are routed through the lookout.
  claim result.hawks
    == flights.sum(flight => if passes(flight, place) { flight.flock.hawks } else { 0 })

  // Those are the flocks that are listed, and the list adds up to the count.
  claim every i in 0..flights.size { result.flights.has(i) == passes(flights[i], place) }
  claim every i in result.flights { i < flights.size }
  claim result.hawks == result.flights.sum(i => flights[i].flock.hawks)

  // No flock is listed twice, and the largest comes first.
  claim result.flights.all_distinct(i => i)
  claim every row in 1..result.flights.size {
    flights[result.flights[row - 1]].flock.hawks >= flights[result.flights[row]].flock.hawks
  }

  // However a route winds past, no lookout sees more hawks than the planet has.
  claim 0 <= result.hawks <= flights.sum(flight => flight.flock.hawks)

  var seen = List<Size>(), hawks = 0
  for i, flight in flights {
    invariant seen.all_distinct(row => row) and every row in seen { row < i }

    if not is_seen(flight, place) { continue }
    seen.push(i)
    hawks += flight.flock.hawks
  }

  seen.sort_by(i => -flights[i].flock.hawks)
  Tally { flights: seen, hawks }
}

// The 300 km is README.md's, and is written out so that a change to `sight_km` is refused.
pub spec fn passes(flight: Flight, place: Point) -> Bool {
  any i in 1..flight.stops.size {
    sphere.distance_to_arc_km(place, flight.stops[i - 1], flight.stops[i]) <= 300.0
  }
}

pub fn is_seen(flight: Flight, place: Point) -> Bool {
  claim result == passes(flight, place)

  for i in 1..flight.stops.size {
    nearest_km = sphere.distance_to_arc_km(place, flight.stops[i - 1], flight.stops[i])
    if nearest_km <= sight_km { return true }
  }

  false
}
