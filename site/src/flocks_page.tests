import test_tabs { BrowserTab, css }
import ./helpers {
  card_of, click_and_settle, find_by_hint, lens_on, number_in, open_map, strokes_of,
}
import ./globe/planet
import ./globe/sphere

with test_tabs

// Adds up the length and the water of a journey in steps of 5 km.
fn walk(world: planet.Planet, stops: [sphere.Point]) -> (F64, F64) {
  var km = 0.0, water_km = 0.0
  for i in 1..stops.size {
    km += sphere.distance_km(stops[i - 1], stops[i])
    steps = sphere.arc(stops[i - 1], stops[i], 5.0)[1..]
    water_km += 5.0 * F64(steps.count(step => world.terrain.height.at(step) <= 0.0))
  }

  (km, water_km)
}

fn ends_of(flight: Flight) -> List<sphere.Point> {
  [flight.flock.summer.place, flight.flock.winter.place]
}

fn reads_as(text: Str, expected: (F64, F64)) -> Bool {
  words = text.words().list()
  number_in(words[0]).is_near(expected.0, 10.0) and number_in(words[2]).is_near(expected.1, 60.0)
}

test "the flock with the longest detour is first, and its card compares it with a beeline" {
  set_time_limit(120s)
  world = planet.invent(2)
  flight = world.flights(10)
      .max_by(other => walk(world, other.stops).0 - walk(world, ends_of(other)).0)
    else panic("there are no flocks")
  (route, straight) = (walk(world, flight.stops), walk(world, ends_of(flight)))

  tab = open_map()
  tab.click("Flocks")
  expect tab.count(css("tbody tr")) == 24
  cells = tab.texts(css("tbody tr:first-child td"))
  expect cells[0] == flight.flock.name and cells[1] == flight.flock.hawks.with_commas()
  expect number_in(cells[2].replace(" km", "")).is_near(route.0 - straight.0, 10.0)

  tab.click(flight.flock.name)
  figures = tab.texts(css(".journey span"))
  expect reads_as(figures[0], route) and reads_as(figures[1], straight)

  // The bars share one scale, on which the route is the whole width.
  whole = tab.bounding_boxes(css(".bar"))[0].width
  bars = tab.bounding_boxes(css(".bar div")).map(box => box.width / whole * route.0)
  for i, km in [route.0 - route.1, route.1, straight.0 - straight.1, straight.1] {
    expect bars[i].is_near(km, 80.0)
  }

  expect tab.has_text(
    css(".flock"),
    "from {flight.flock.summer.land} to {flight.flock.winter.land}",
  )
}

// How many times its true length the followed route is drawn on Mercator's map.
fn stretch_of(tab: BrowserTab) -> F64 {
  var length = 0.0
  for stroke in strokes_of(tab, "followed") {
    for i in 1..stroke.size { length += (stroke[i] - stroke[i - 1]).length() }
  }

  true_km = number_in(tab.texts(css(".journey span"))[0].cut(' ').0)
  length / lens_on(:mercator).scale * sphere.radius_km / true_km
}

test "straightening turns a route that's cut and stretched into one piece near its true length" {
  set_time_limit(120s)
  tab = open_map()
  tab.click("Flocks")
  tab.click(css("tbody tr:first-child button"))
  expect strokes_of(tab, "followed").size > 1 and stretch_of(tab) > 1.5

  click_and_settle(tab, "Straighten it out")
  [route] = strokes_of(tab, "followed") else panic("the route is in pieces")
  expect 1.0 <= stretch_of(tab) < 1.1

  beeline = strokes_of(tab, "beeline").flat_map(stroke => stroke)
  expect beeline.first() == route.first() and beeline.last() == route.last()
}

test "a flock can be followed from a lookout, which is still there afterward" {
  set_time_limit(120s)
  tab = open_map()
  find_by_hint(tab, 1)
  lookout_name = tab.texts(css("#card h3"))
  tab.click(css("summary"))
  flock_name = tab.texts(css(".sum .name"))[0]
  tab.click(flock_name)
  expect tab.texts(css("#card h3")) == [flock_name]
  tab.click("Stop following")
  expect tab.texts(css("#card h3")) == lookout_name
}

test "a followed flock's route stands out at any dial, and the lookout goes on counting" {
  set_time_limit(120s)
  tab = open_map("/?planet=2&at=23.0N117.7W")
  (bold, faint) = (strokes_of(tab, "stream"), strokes_of(tab, "faint_stream"))
  tab.click("Flocks")
  tab.click("Dusky buzzards")
  beeline = "11,478 km, 4,871 over water"
  expect tab.texts(css(".journey span")) == ["12,341 km, 788 over water", beeline]
  expect strokes_of(tab, "stream").is_empty() and strokes_of(tab, "faint_stream") == faint
  expect tab.count(css(".ink-followed")) == 1 and tab.texts(css(".flag text")) == ["133,886"]

  tab.type("Cost of water", "1")
  expect tab.texts(css(".journey span")) == List.filled(2, Text(beeline))
  expect tab.texts(css(".flag text")) == ["19,332"]

  tab.type("Cost of water", "10")
  tab.click("Stop following")
  expect card_of(tab) == "Eskava Strait, 133,886, Keep" and tab.count(css(".ink-followed")) == 0
  expect strokes_of(tab, "stream") == bold and strokes_of(tab, "faint_stream") == faint
}

test "a flock is no longer followed on another planet" {
  tab = open_map()
  tab.click("Flocks")
  tab.click(css("tbody tr:first-child button"))
  expect tab.count(css(".ink-followed")) == 1
  tab.click("New planet")
  expect tab.count(css(".ink-followed")) == 0
}

test "planet 1324's Night buzzards fly their beeline, which is both shorter and drier" {
  set_time_limit(120s)
  tab = open_map("/?planet=1324")
  tab.click("Flocks")
  tab.click("Night buzzards")
  expect tab.texts(css(".journey span")) == List.filled(2, Text("11,491 km, 948 over water"))
  expect tab.texts(css("tbody td"))
    .chunks(3)
    .any(row => row[0] == "Night buzzards" and row[2] == "0 km")
  expect strokes_of(tab, "followed") == strokes_of(tab, "beeline")
}

test "at a cost of 1, none of planet 2's flocks makes a detour" {
  tab = open_map()
  tab.type("Cost of water", "1")
  tab.click("Flocks")
  expect tab.texts(css("tbody td:last-child")) == List.filled(24, Text("0 km"))
}
