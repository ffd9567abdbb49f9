import test_tabs { BrowserTab }
import ./helpers { click_and_settle, lens_on, open_map, strokes_of }
import ./migration { Flight }
import ./planet
import ./projection { Projection }

with test_tabs

// Reads the drawn streams back onto the globe, and compares them with the flights both ways.
fn expect_streams(tab: BrowserTab, through: Lens, flights: [Flight]) {
  drawn = strokes_of(tab, "stream").flat_map(stroke => stroke)
  track = flights.flat_map(flight => flight.track)
  for position in drawn {
    place = through.place_at(position) else continue
    expect track.any(point => point.dot(place) > (150.0 / sphere.radius_km).cos())
  }

  for stop in flights.flat_map(flight => flight.stops) {
    expected = through.position_of(stop) else continue
    expect drawn.any(position => (position - expected).length_squared() < 0.02)
  }
}

test "every projection draws the same routes on the globe, and nothing streaks across the map" {
  set_time_limit(120s)
  flights = planet.invent(2).flights(10)
  tab = open_map("/?planet=2")
  for projection in Projection.all {
    click_and_settle(tab, projection.title)
    expect_streams(tab, lens_on(projection, lens.front), flights)
    for stroke in strokes_of(tab, "stream") + strokes_of(tab, "coast") {
      for i in 1..stroke.size { expect (stroke[i] - stroke[i - 1]).length() < 30.0 }
    }
  }
}

test "the cost of water redraws the routes" {
  set_time_limit(120s)
  tab = open_map("/?planet=2")
  tab.type("Cost of water", "1")
  expect tab.is_visible("1 km")
  expect_streams(tab, lens_on(:mercator, lens.front), planet.invent(2).flights(1))
}
