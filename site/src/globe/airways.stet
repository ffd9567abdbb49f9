// The flights that a hawk can choose from: straight legs between waypoints that are spread over the
// globe and along its shores.
pub module

import ./field { Field }
import ./routes { Leg, Network }
import ./sphere { Point }
import ./terrain { Terrain }

pub data Airways { waypoints: List<Point>, network: Network }

// The network has every leg that it should, and no others.
pub spec fn Airways.is_charted_on(self, height: Field) -> Bool {
  every leg: Leg { @network.has(leg) == is_airway(leg, @waypoints, height) }
}

// A leg joins two waypoints that are within 1,500 km, and has the land and the water that lie
// between them. Those are the same in both directions.
spec fn is_airway(leg: Leg, waypoints: [Point], height: Field) -> Bool {
  first = waypoints.get(min(leg.from, leg.to)) else return false
  second = waypoints.get(max(leg.from, leg.to)) else return false
  leg.from != leg.to
    and first.dot(second) >= (1500.0 / sphere.radius_km).cos()
    and measure(height, first, second) == (leg.land_km, leg.water_km)
}

// Spread points are about 550 km apart, so a leg reaches well past its neighbors. That gives hawks
// many headings to choose from, and their routes don't zigzag.
const spread_count = 1500
const longest_leg_km = 1500.0
const shore_spacing_km = 380.0
const sounding_km = 45.0

// Each of the `homes` is a waypoint too.
pub fn chart(terrain: Terrain, homes: [Point]) -> Airways {
  claim result.is_charted_on(terrain.height)

  var waypoints = sphere.spread(spread_count) + shore_points(terrain)
  for home in homes {
    if not waypoints.has(home) { waypoints.push(home) }
  }

  least_cosine = (longest_leg_km / sphere.radius_km).cos()
  var network = Network(waypoints.size)
  for to, end in waypoints {
    for from in 0..to {
      invariant every leg: Leg {
        network.has(leg) == (is_airway(leg, waypoints, terrain.height) and is_before(leg, from, to))
      }

      is_in_reach = waypoints[from].dot(end) >= least_cosine
      if not is_in_reach { continue }
      (land_km, water_km) = measure(terrain.height, waypoints[from], end)
      network.add(Leg { from, to, land_km, water_km })
      network.add(Leg { from: to, to: from, land_km, water_km })
    }
  }

  Airways { waypoints, network }
}

// Whether `chart` comes to this leg before the one between these waypoints.
spec fn is_before(leg: Leg, from: Int, to: Int) -> Bool {
  (low, high) = (min(leg.from, leg.to), max(leg.from, leg.to))
  high < to or (high == to and low < from)
}

pub fn Airways.waypoint_at(self, home: Point) -> Size {
  @waypoints.find(home) else panic("every home was charted")
}

fn shore_points(terrain: Terrain) -> List<Point> {
  least_cosine = (shore_spacing_km / sphere.radius_km).cos()
  var points = List<Point>()
  for coast in terrain.coasts {
    var last = coast[0]
    for point in coast {
      if point.dot(last) > least_cosine { continue }
      points.push(point)
      last = point
    }
  }

  points
}

// The kilometers of land and of water on the shortest way between two places.
pub fn measure(height: Field, from: Point, to: Point) -> (u16, u16) {
  claim result.0 + result.1 == sphere.distance_km(from, to).round().to_int_clamped(0, 65_535)

  km = sphere.distance_km(from, to)
  steps = (km / sounding_km).ceil().to_int_clamped(1, 1000)
  step = km / sphere.radius_km / F64(steps)
  twice_cosine = 2.0 * step.cos()

  // On a circle, each point follows from the two before it, which saves a sine at every step.
  var behind = sphere.travel(from, sphere.heading(from, to), -step), here = from
  var last_height = height.at(from), wet_steps = 0.0
  for _ in 0..steps {
    (behind, here) = (here, here * twice_cosine - behind)
    next_height = height.at(here)
    wet_steps += wet_share(last_height, next_height)
    last_height = next_height
  }

  water = whole_km(km * wet_steps / F64(steps))
  (whole_km(km) - water, water)
}

// How much of a step between two heights is below sea level.
fn wet_share(a: F64, b: F64) -> F64 {
  (low, high) = (min(a, b), max(a, b))
  if low > 0.0 { 0.0 } else if high <= 0.0 { 1.0 } else { low / (low - high) }
}

fn whole_km(km: F64) -> u16 { u16(km.round().to_int_clamped(0, 65_535)) }
