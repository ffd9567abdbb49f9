import ./field { Field }
import ./flocks { Home }
import ./samples { inside, terrain_of }
import ./planet
import ./sphere { at_degrees }
import ./lands

// Two round continents that all but touch on the equator, with a strait of 283 km between them.
fn two_lands() -> Terrain {
  terrain_of(Field.of(80, point => {
    max(inside(at_degrees(30.0, 0.0), 3000.0, point), inside(at_degrees(-30.0, 0.0), 3000.0, point))
  }))
}

fn flock_along(longitude: F64, hawks: flocks.Hawks) -> Flock {
  summer = Home { land: "North", place: at_degrees(30.0, longitude) }
  winter = Home { land: "South", place: at_degrees(-30.0, longitude) }
  Flock { name: "Flock {longitude}", hawks, summer, winter }
}

test "the water on a leg is measured from shore to shore" {
  (land_km, water_km) =
    airways.measure(two_lands().height, at_degrees(30.0, 0.0), at_degrees(-30.0, 0.0))
  expect land_km + water_km == 6283 and 278 <= water_km <= 288
}

test "hawks that dread water gather at the strait, and those that don't fly straight" {
  both = [flock_along(-28.0, 100), flock_along(28.0, 20)]
  sky = chart_for(both, two_lands())
  for flight in fly(both, sky, 1) {
    expect 6283 - 5 <= flight.km() <= 6283 and flight.water_km() > 3000
  }

  wary = fly(both, sky, 20)
  for flight in wary {
    expect flight.km() > 7500 and 278 <= flight.water_km() <= 340
    expect flight.track.any(point => sphere.distance_km(point, at_degrees(0.0, 0.0)) < 400.0)
  }
}

test "flocks that share their legs make one stream, and the others don't add to it" {
  all = [flock_along(0.0, 100), flock_along(0.0, 20), flock_along(170.0, 3)]
  sizes = streams(fly(all, chart_for(all, two_lands()), 1)).map(stream => stream.hawks)
  expect Set.of(sizes) == Set.of([120, 3])
}

test "on an invented planet, every flock flies south from its own land to its own land" {
  world = planet.invent(each(0, 1, 2, 7, 4_294_967_295))
  flights = world.flights(usual_water_cost)
  expect flights.size == 24
  for flight in flights {
    (summer, winter) = (flight.flock.summer.place, flight.flock.winter.place)
    expect flight.stops.first() == summer and flight.stops.last() == winter and summer.z > winter.z
    expect world.terrain.height.at(summer) > 0.0 and world.terrain.height.at(winter) > 0.0

    // What's drawn stays on the legs that a lookout counts by, and passes through every stop.
    for point in flight.track {
      expect any i in 1..flight.stops.size {
        sphere.distance_to_arc_km(point, flight.stops[i - 1], flight.stops[i]) < 0.001
      }
    }

    for stop in flight.stops {
      expect flight.track.any(point => sphere.distance_km(point, stop) < 0.001)
    }

    outlines = world.lands.map(land => land.outline)
    for home in [flight.flock.summer, flight.flock.winter] {
      expect world.lands[lands.nearest_shore(outlines, home.place).0].name == home.land
    }

    // However odd a detour looks, it's no dearer than flying straight.
    (land_km, water_km) = airways.measure(world.terrain.height, summer, winter)
    straight = Int(land_km) + Int(water_km) * 10
    expect flight.km() + flight.water_km() * 9 <= straight

    // The water that's reported is the water under the line that's drawn.
    var wet = 0
    for i in 1..flight.stops.size {
      steps = sphere.arc(flight.stops[i - 1], flight.stops[i], 5.0)
      wet += 5 * steps[1..].count(point => world.terrain.height.at(point) <= 0.0)
    }

    expect (wet - flight.water_km()).abs() < 100 + wet / 20
  }
}
