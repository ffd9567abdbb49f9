// Sends each flock along its cheapest route.
import ./airways { Airways }
import ./flocks { Flock }
import ./routes { Leg, WaterCost }
import ./sphere { Point }
import ./terrain { Terrain }

pub const usual_water_cost: WaterCost = 10

// `stops` are where the legs begin and end, and `track` is the same route in steps short enough to
// draw.
pub data Flight { flock: Flock, legs: List<Leg>, stops: List<Point>, track: List<Point> }

pub const track_step_km = 150.0

pub fn Flight.km(self) -> Int { @legs.sum(leg => Int(leg.land_km) + leg.water_km) }
pub fn Flight.water_km(self) -> Int { @legs.sum(leg => Int(leg.water_km)) }

// How much longer the route is than a straight line. Rounding each leg could make that negative.
pub fn Flight.detour_km(self) -> Int {
  straight_km = sphere.distance_km(@flock.summer.place, @flock.winter.place)
  max(@km() - straight_km.round().to_int_clamped(0, 65_535), 0)
}

pub fn chart_for(all: [Flock], terrain: Terrain) -> Airways {
  airways.chart(terrain, all.flat_map(flock => [flock.summer.place, flock.winter.place]))
}

pub fn fly(all: [Flock], sky: Airways, water_cost: WaterCost) -> List<Flight> {
  all.map(flock => {
    (start, goal) = (sky.waypoint_at(flock.summer.place), sky.waypoint_at(flock.winter.place))
    legs = sky.network.cheapest_route(start, goal, water_cost) else panic("the legs all join up")
    stops = [flock.summer.place] + legs.map(leg => sky.waypoints[leg.to])
    Flight { flock, legs, stops, track: track_through(stops) }
  })
}

fn track_through(stops: [Point]) -> List<Point> {
  var track: List<Point> = [stops[0]]
  for i in 1..stops.size {
    track.extend(sphere.arc(stops[i - 1], stops[i], track_step_km)[1..])
  }

  track
}

// A stretch of sky, and all the hawks that fly it.
pub data Stream { track: List<Point>, hawks: Int }

// Where flocks share a leg they make one stream.
pub fn streams(flights: [Flight]) -> List<Stream> {
  var by_leg = Map<(Size, Size), Stream>()
  for flight in flights {
    for i, leg in flight.legs {
      track = sphere.arc(flight.stops[i], flight.stops[i + 1], track_step_km)
      ends = (min(leg.from, leg.to), max(leg.from, leg.to))
      by_leg.get_or_insert(ends, Stream { track, hawks: 0 }).hawks += flight.flock.hawks
    }
  }

  by_leg.values()
}
