import ./field { Field }
import ./helpers { flight_through, inside, terrain_of }
import ./planet
import ./sphere { at_degrees }
import ./flocks

// Two pairs of round lands face each other across the equator, 283 km and 683 km apart. The first
// has a lake at 20°N.
fn two_straits() -> Terrain {
  terrain_of(Field.of(80, point => {
    pair = [(0.0, 3000.0), (120.0, 2800.0)].map(((east, km)) => {
      max(inside(at_degrees(30.0, east), km, point), inside(at_degrees(-30.0, east), km, point))
    })

    min(max(pair[0], pair[1]), -inside(at_degrees(20.0, 0.0), 200.0, point))
  }))
}

fn south_along(east: F64, hawks: flocks.Hawks) -> Flight {
  flight_through([(30.0, east), (-30.0, east)], hawks)
}

test "each strait is found once, busiest first, and a lake isn't one" {
  flights = [
    south_along(0.0, 10), south_along(1.0, 20), south_along(120.0, 30), south_along(121.0, 5),
  ]
  found = find(two_straits(), flights, ["A", "B", "C"])
  expect found.map(crossing => crossing.name) == ["A Passage", "B Strait"]
  expect sphere.distance_km(found[1].shore, at_degrees(1.35, 0.0)) < 25.0

  expect near(found, at_degrees(-2.0, 123.0), 400.0)?.name == "A Passage"
  expect near(found, at_degrees(-2.0, 125.0), 400.0) is none
}

expect find(two_straits(), [south_along(0.0, 10)], ["A"]).is_empty()

test "a planet has some crossings to find" {
  set_time_limit(120s)
  expect planet.invent(u32(each(0..24)) * 4001).crossings.size >= 3
}
