import ./field { Field }
import ./flocks { Home }
import ./samples { inside, terrain_of }
import ./planet
import ./sphere { at_degrees }
import ./lands
import ./lookout
import ./routes { Network }

// Two round continents that all but touch on the equator, with a strait of 283 km between them.
fn two_lands() -> Terrain {
  terrain_of(Field.of(80, point => {
    max(inside(at_degrees(30.0, 0.0), 3000.0, point), inside(at_degrees(-30.0, 0.0), 3000.0, point))
  }))
}

fn flock_along(longitude: F64, hawks: flocks.Hawks) -> Flock {
  summer = Home { land: "North", place: at_degrees(30.0, longitude) }
  winter = Home { land: "South", place: at_degrees(-30.0, longitude) }
  Flock { name: "Flock {longitude}", hawks, summer, winter }
}

test "the water on a leg is measured from shore to shore" {
  (land_km, water_km) =
    airways.measure(two_lands().height, at_degrees(30.0, 0.0), at_degrees(-30.0, 0.0))
  expect land_km + water_km == 6283 and 278 <= water_km <= 288
}

test "hawks that dread water gather at the strait, and those that don't fly straight" {
  both = [flock_along(-28.0, 100), flock_along(28.0, 20)]
  sky = chart_for(both, two_lands())
  for flight in fly(both, sky, two_lands().height, 1) {
    expect 6283 - 5 <= flight.km() <= 6283 and flight.water_km() > 3000
  }

  wary = fly(both, sky, two_lands().height, 20)
  for flight in wary {
    expect flight.km() > 7500 and 278 <= flight.water_km() <= 340
    expect flight.track.any(point => sphere.distance_km(point, at_degrees(0.0, 0.0)) < 400.0)
  }
}

test "flocks that share their legs make one stream, and the others don't add to it" {
  all = [flock_along(0.0, 100), flock_along(0.0, 20), flock_along(170.0, 3)]
  sizes = streams(fly(all, chart_for(all, two_lands()), two_lands().height, 1))
    .map(stream => stream.hawks)
  expect Set.of(sizes) == Set.of([120, 3])
}

test "on an invented planet, every flock flies south from its own land to its own land" {
  world = planet.invent(each(0, 1, 2, 7, 4_294_967_295))
  flights = world.flights(usual_water_cost)
  expect flights.size == 24
  for flight in flights {
    (summer, winter) = (flight.flock.summer.place, flight.flock.winter.place)
    expect flight.stops.first() == summer and flight.stops.last() == winter and summer.z > winter.z
    expect world.terrain.height.at(summer) > 0.0 and world.terrain.height.at(winter) > 0.0

    // What's drawn stays on the legs that a lookout counts by, and passes through every stop.
    for point in flight.track {
      expect any i in 1..flight.stops.size {
        sphere.distance_to_arc_km(point, flight.stops[i - 1], flight.stops[i]) < 0.001
      }
    }

    for stop in flight.stops {
      expect flight.track.any(point => sphere.distance_km(point, stop) < 0.001)
    }

    outlines = world.lands.map(land => land.outline)
    for home in [flight.flock.summer, flight.flock.winter] {
      expect world.lands[lands.nearest_shore(outlines, home.place).0].name == home.land
    }

    // However odd a detour looks, it's no dearer than flying straight.
    (land_km, water_km) = airways.measure(world.terrain.height, summer, winter)
    straight = Int(land_km) + Int(water_km) * 10
    expect flight.km() + flight.water_km() * 9 <= straight

    // The water that's reported is the water under the line that's drawn.
    var wet = 0
    for i in 1..flight.stops.size {
      steps = sphere.arc(flight.stops[i - 1], flight.stops[i], 5.0)
      wet += 5 * steps[1..].count(point => world.terrain.height.at(point) <= 0.0)
    }

    expect (wet - flight.water_km()).abs() < 100 + wet / 20
  }
}

// A flock's only charted route is two dry legs, and its beeline is 6,283 km of open sea.
test "a beeline that's cheaper by a kilometer is flown, and on a tie it isn't" {
  (second_km, expected) = each((6567, (6283, 6283)), (6566, (12_566, 0)), (6565, (12_565, 0)))
  flock = flock_along(0.0, 1)
  var network = Network(3)
  network.add(Leg { from: 0, to: 1, land_km: 6000, water_km: 0 })
  network.add(Leg { from: 1, to: 2, land_km: u16(second_km), water_km: 0 })
  waypoints: List<Point> = [flock.summer.place, at_degrees(0.0, 60.0), flock.winter.place]
  flight = fly([flock], Airways { waypoints, network }, Field.of(1, _ => -1.0), 2)[0]
  expect (flight.km(), flight.water_km()) == expected
}

test "planet 2's Tawny kites fly their beeline only while it's cheaper" {
  (water_cost, expected) = each((2, (8317, 226)), (3, (8317, 226)), (5, (8550, 139)))
  kites = planet.invent(2).flights(water_cost).filter(flight => flight.flock.name == "Tawny kites")
  expect kites.map(flight => (flight.km(), flight.water_km())) == [expected]
}

test "at a cost of 1, planet 2's crossings count the flocks whose beelines pass them" {
  world = planet.invent(2)
  flights = world.flights(1)
  (eskava, pelmere) = (world.crossings[0], world.crossings[6])
  seen = lookout.tally(eskava.shore, flights)
  expect seen.hawks == 19_332 and seen.flights.map(i => flights[i].flock.name) == ["Umber harriers"]
  expect lookout.tally(pelmere.shore, flights).hawks == 0
}

test "on planet 1324, only the Night buzzards leave the waypoints" {
  world = planet.invent(1324)
  strays = world.flights(10).filter(flight => {
    start = world.sky.waypoint_at(flight.flock.summer.place)
    goal = world.sky.waypoint_at(flight.flock.winter.place)
    world.sky.network.cheapest_route(start, goal, 10) != flight.legs
  })

  expect strays.map(flight => flight.flock.name) == ["Night buzzards"]
}
