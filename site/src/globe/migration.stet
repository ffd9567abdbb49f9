// Sends each flock along its cheapest route.
pub module

import ./airways { Airways }
import ./field { Field }
import ./flocks { Flock }
import ./routes { Leg, WaterCost }
import ./sphere { Point }
import ./terrain { Terrain }

pub const usual_water_cost: WaterCost = 10

// One route in three forms: the `legs` that were chosen, the `stops` that a lookout counts by, and
// the `track` that's drawn. Only this file can make or change one, so they can't drift apart.
pub type Flight {
  pub readonly flock: Flock,
  pub readonly legs: List<Leg>,
  pub readonly stops: List<Point>,
  pub readonly track: List<Point>,
}
  claim @stops.size == @legs.size + 1
  claim @stops[0] == @flock.summer.place and @stops[@legs.size] == @flock.winter.place
  claim identical(@track, joined_by_arcs(@stops))

// The first stop, and then the shortest way on to each of the others.
spec fn joined_by_arcs(stops: [Point]) -> [Point] {
  if stops.size < 2 { return stops }
  last = stops.size - 1
  joined_by_arcs(stops[..last]) + sphere.arc(stops[last - 1], stops[last], 150.0)[1..]
}

// Each leg runs from one of the flight's stops to the next.
pub spec fn Flight.stops_at(self, waypoints: [Point]) -> Bool {
  every i, leg in @legs {
    leg.from < waypoints.size
      and leg.to < waypoints.size
      and identical(@stops[i], waypoints[leg.from])
      and identical(@stops[i + 1], waypoints[leg.to])
  }
}

// The flight is its flock's beeline if that costs less than every route over the network. Otherwise
// it's the cheapest of those routes.
pub spec fn Flight.is_cheapest(self, sky: Airways, height: Field, water_cost: WaterCost) -> Bool {
  start = sky.waypoints.find(@flock.summer.place) else return false
  goal = sky.waypoints.find(@flock.winter.place) else return false
  straight = beeline_effort(@flock, height, water_cost)
  if costs_at_least(sky, start, goal, water_cost, straight + 1) {
    (land_km, water_km) = airways.measure(height, @flock.summer.place, @flock.winter.place)
    return @legs == [Leg { from: start, to: goal, land_km, water_km }]
  }

  sky.network.is_route(@legs, start, goal)
    and costs_at_least(sky, start, goal, water_cost, routes.effort(@legs, water_cost))
}

// No route over the network between these waypoints costs less than `effort`.
spec fn costs_at_least(sky: Airways, start: Int, goal: Int, water_cost: Int, effort: Int) -> Bool {
  every route: List<Leg> {
    if sky.network.is_route(route, start, goal) { routes.effort(route, water_cost) >= effort }
  }
}

// What it costs a flock to fly straight from one home to the other.
pub spec fn beeline_effort(flock: Flock, height: Field, water_cost: WaterCost) -> Int {
  (land_km, water_km) = airways.measure(height, flock.summer.place, flock.winter.place)
  land_km + water_km * water_cost
}

pub const track_step_km = 150.0

pub fn Flight.km(self) -> Int { @legs.sum(leg => Int(leg.land_km) + leg.water_km) }
pub fn Flight.water_km(self) -> Int { @legs.sum(leg => Int(leg.water_km)) }

// The length of a straight line between the flock's homes, whichever way it flies.
pub fn Flight.beeline_km(self) -> Int {
  sphere.distance_km(@flock.summer.place, @flock.winter.place).round().to_int_clamped(0, 65_535)
}

// How much longer the route is than that. Rounding each leg could make the difference negative.
pub fn Flight.detour_km(self) -> Int { max(@km() - @beeline_km(), 0) }

pub fn chart_for(all: [Flock], terrain: Terrain) -> Airways {
  airways.chart(terrain, all.flat_map(flock => [flock.summer.place, flock.winter.place]))
}

pub fn fly(all: [Flock], sky: Airways, height: Field, water_cost: WaterCost) -> List<Flight> {
  claim result.size == all.size and every i, flight in result { identical(flight.flock, all[i]) }
  claim every flight in result { flight.is_cheapest(sky, height, water_cost) }
  claim every flight in result { flight.stops_at(sky.waypoints) }

  all.map(flock => flight_of(flock, sky, height, water_cost))
}

fn flight_of(flock: Flock, sky: Airways, height: Field, water_cost: WaterCost) -> Flight {
  claim identical(result.flock, flock)
  claim result.is_cheapest(sky, height, water_cost)
  claim result.stops_at(sky.waypoints)

  (start, goal) = (sky.waypoint_at(flock.summer.place), sky.waypoint_at(flock.winter.place))
  charted = sky.network.cheapest_route(start, goal, water_cost) else panic("the legs all join up")

  // The beeline stays out of the network, where other flocks could take it as a leg.
  (land_km, water_km) = airways.measure(height, flock.summer.place, flock.winter.place)
  beeline = Leg { from: start, to: goal, land_km, water_km }
  is_cheaper = beeline.cost(water_cost) < charted.sum(leg => leg.cost(water_cost))
  legs: List<Leg> = if is_cheaper { [beeline] } else { charted }
  stops = [sky.waypoints[start]] + legs.map(leg => sky.waypoints[leg.to])
  Flight { flock, legs, stops, track: track_through(stops) }
}

fn track_through(stops: [Point]) -> List<Point> {
  claim identical(result, joined_by_arcs(stops))

  var track: List<Point> = [stops[0]]
  for i in 1..stops.size {
    track.extend(sphere.arc(stops[i - 1], stops[i], track_step_km)[1..])
  }

  track
}

// A stretch of sky between two waypoints, and all the hawks that fly it either way.
pub data Stream { ends: (Size, Size), track: List<Point>, hawks: Int }

// Where flocks share a leg they make one stream. These are what the map and the poster draw.
pub fn streams(flights: [Flight]) -> List<Stream> {
  // Every leg that's flown has one stream.
  claim every flight in flights {
    every leg in flight.legs {
      any stream in result { stream.ends == ends_of(leg) }
    }
  }

  claim result.all_distinct(stream => stream.ends)

  // A stream has just the hawks that fly it, and there's none where nothing flies.
  claim every stream in result { 0 < stream.hawks == hawks_between(stream.ends, flights) }

  // A stream's track is the shortest way between its waypoints, which are those flights' stops.
  claim every waypoints: List<Point> {
    if every flight in flights { flight.stops_at(waypoints) } {
      every stream in result { stream.joins(waypoints) }
    }
  }

  var by_leg = Map<(Size, Size), Stream>()
  for done, flight in flights {
    invariant every ends, stream in by_leg { stream.ends == ends and stream.hawks > 0 }
    invariant every ends: (Size, Size) {
      (by_leg.get(ends)?.hawks else 0) == hawks_between(ends, flights[..done])
    }

    invariant every earlier in flights[..done] {
      every leg in earlier.legs { by_leg.has(ends_of(leg)) }
    }

    invariant every waypoints: List<Point> {
      if every other in flights { other.stops_at(waypoints) } {
        every _, stream in by_leg { stream.joins(waypoints) }
      }
    }

    add_flight(edit by_leg, flight)
  }

  by_leg.values()
}

fn add_flight(edit by_leg: Map<(Size, Size), Stream>, flight: Flight) {
  proved require every ends, stream in by_leg { stream.ends == ends and stream.hawks > 0 }

  claim every ends, stream in by_leg { stream.ends == ends and stream.hawks > 0 }
  claim every ends, _ in old by_leg { by_leg.has(ends) }
  claim every leg in flight.legs { by_leg.has(ends_of(leg)) }
  claim every ends: (Size, Size) {
    (by_leg.get(ends)?.hawks else 0)
      == ((old by_leg).get(ends)?.hawks else 0) + hawks_on(ends, flight.legs, flight.flock.hawks)
  }

  claim every waypoints: List<Point> {
    if flight.stops_at(waypoints) and every _, stream in old by_leg { stream.joins(waypoints) } {
      every _, stream in by_leg { stream.joins(waypoints) }
    }
  }

  for i, leg in flight.legs {
    track = sphere.arc(flight.stops[i], flight.stops[i + 1], track_step_km)
    ends = (min(leg.from, leg.to), max(leg.from, leg.to))
    by_leg.get_or_insert(ends, Stream { ends, track, hawks: 0 }).hawks += flight.flock.hawks
  }
}

spec fn ends_of(leg: Leg) -> (Size, Size) {
  if leg.from < leg.to { (leg.from, leg.to) } else { (leg.to, leg.from) }
}

spec fn Stream.joins(self, waypoints: [Point]) -> Bool {
  a = waypoints.get(@ends.0) else return false
  b = waypoints.get(@ends.1) else return false
  identical(@track, sphere.arc(a, b, 150.0)) or identical(@track, sphere.arc(b, a, 150.0))
}

spec fn hawks_between(ends: (Size, Size), flights: [Flight]) -> Int {
  flights.sum(flight => hawks_on(ends, flight.legs, flight.flock.hawks))
}

spec fn hawks_on(ends: (Size, Size), legs: [Leg], hawks: Int) -> Int {
  legs.sum(leg => if ends_of(leg) == ends { hawks } else { 0 })
}
