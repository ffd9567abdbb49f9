import test_tabs { BrowserTab, css, wait }
import vectors
import ./helpers {
  card_of, center_of, click_and_settle, click_at, count_of, keep_crossings, lens_on, number_in,
  open_map, opening_position, point_at, rename_to, rows_of,
}
import ./globe/migration { Flight }
import ./globe/notation
import ./globe/planet
import ./projection { Projection }
import ./globe/sphere { Point }

with test_tabs

// This walks the route in small steps, where the page uses geometry.
fn comes_into_sight(flight: Flight, place: Point) -> Bool {
  any i in 1..flight.stops.size {
    steps = sphere.arc(flight.stops[i - 1], flight.stops[i], 10.0)
    steps.any(step => sphere.distance_km(step, place) <= 300.0)
  }
}

fn expect_count(tab: BrowserTab, place: Point, flights: [Flight]) {
  passing = flights.filter(flight => comes_into_sight(flight, place))
  seen = passing.map(flight => flight.flock).sorted_by(flock => -flock.hawks)
  expect count_of(tab) == seen.sum(flock => flock.hawks).with_commas()
  expect tab.texts(css(".flag text")) == [count_of(tab)]
  if seen.is_empty() { return }

  if tab.texts(css(".sum li")).is_empty() { tab.click(css("summary")) }
  expect tab.texts(css("summary")) == ["In {seen.size.with_noun("flock", "flocks")}"]
  expect tab.texts(css(".sum .name")) == seen.map(flock => flock.name)
  expect tab.texts(css(".sum .number")) == seen.map(flock => flock.hawks.with_commas())
}

test "a click beside a strait finds it, and its count is its flocks in every projection" {
  set_time_limit(120s)
  world = planet.invent(2)
  crossing = world.crossings[2]
  position = lens_on(:mercator).position_of(crossing.shore) else panic("it's in view")
  tab = open_map()
  click_at(tab, position + vectors.vec2(4.0, 0.0))
  expect tab.is_visible("You found {crossing.name}.") and tab.is_visible("1 of 7")
  expect_count(tab, crossing.shore, world.flights(10))
  expect tab.texts(css(".found .number")) == [count_of(tab)] and number_in(count_of(tab)) > 0.0

  before = count_of(tab)
  click_and_settle(tab, "Azimuthal")
  click_and_settle(tab, "Center here")
  expect count_of(tab) == before and center_of(tab) == notation.coordinates(crossing.shore)

  tab.type("Cost of water", "1")
  expect_count(tab, crossing.shore, world.flights(1))
  expect tab.texts(css(".found .number")) == [count_of(tab)] and count_of(tab) != before
}

test "on planet 845, a click on the bay finds nothing, and one on the strait finds it" {
  set_time_limit(120s)
  tab = open_map("/?planet=845")
  click_at(tab, opening_position(31.8, 33.9))
  expect tab.texts(css(".lookout h3")) == ["Your lookout"] and tab.is_visible("0 of 7")
  wait(1s)
  click_at(tab, opening_position(17.2, 35.1))
  expect tab.texts(css(".found .rank")) == ["5"] and count_of(tab) == "87,195"
}

test "a click 8 pixels from a strait finds it and one 30 away doesn't, however far north it is" {
  set_time_limit(120s)
  tab = open_map()
  tab.resize(1440, 900)
  box = tab.bounding_box(css(".surface"))
  west = vectors.vec2(-1.0 / min(box.width / 1000.0, box.height / 720.0), 0.0)
  (name, shore, clear) = each(
    ("Rosica Strait", opening_position(70.8, -155.8), "70.8°N 168.1°W"),
    ("Eskava Strait", opening_position(23.0, -117.7), "23.0°N 130.0°W"),
  )
  click_at(tab, shore + west * 30.0)
  expect tab.texts(css("#card hgroup")) == ["Your lookout {clear}"] and tab.is_visible("0 of 7")
  wait(1s)
  click_at(tab, shore + west * 8.0)
  expect tab.is_visible("You found {name}.")
}

test "in every projection, a click reaches 12 units from any crossing's water, and no farther" {
  set_time_limit(120s)
  projection = each(Projection.all)
  through = lens_on(projection)
  tab = open_map()
  tab.click("Pause")
  click_and_settle(tab, projection.title)
  var clicks = 0
  for crossing in planet.invent(2).crossings {
    shore = through.position_of(crossing.shore) else continue
    far_shore = through.position_of(crossing.far_shore) else continue
    for (units, expected) in [(12.7, "Your lookout"), (11.5, crossing.name[..])] {
      position = shore + (shore - far_shore).normalize_or_zero() * units
      if through.place_at(position) is none { continue }
      click_at(tab, position)
      expect tab.texts(css("#card h3")) == [Text(expected)]
      clicks += 1
      wait(10s)
    }
  }

  expect clicks >= 6
}

test "a lookout on the open sea counts nothing, and one off the map isn't posted" {
  tab = open_map()
  click_at(tab, vectors.vec2(470.0, 0.0))
  expect tab.is_visible("Where do the hawks cross?")
  click_at(tab, vectors.vec2(0.0, 320.0))
  expect count_of(tab) == "0" and tab.is_visible("0 of 7")
  tab.click("Leave this lookout")
  expect tab.is_visible("Where do the hawks cross?") and tab.count(css(".flag")) == 0
}

test "zooming in lets a lookout be posted close to a crossing" {
  set_time_limit(120s)
  tab = open_map()
  click_and_settle(tab, "Hint for crossing 1")

  // At the closest zoom, this is 350 km to the north.
  for _ in 0..8 { tab.press("+") }
  for key in ["up", "up", "enter"] { tab.press(key) }
  expect tab.texts(css(".lookout h3")) == ["Your lookout"] and tab.is_visible("0 of 7")
  for key in ["0", "enter"] { tab.press(key) }
  expect tab.texts(css(".lookout h3")) == ["Eskava Strait"]
}

test "a crossing that's just below the window is out of reach, and one just inside it isn't" {
  set_time_limit(120s)
  tab = open_map()
  click_and_settle(tab, "Hint for crossing 1")
  for _ in 0..8 { tab.press("+") }

  // The frame ends at 360 and the window at 377.7, and the water runs south from the shore.
  (shore, expected) = each((381.0, "Your lookout"), (376.0, "Eskava Strait"))
  point_at(tab, vectors.vec2(0.0, 0.0))
  tab.pointer_down()
  point_at(tab, vectors.vec2(0.0, shore))
  tab.pointer_up()
  click_at(tab, vectors.vec2(0.0, shore - 6.0))
  expect tab.texts(css("#card h3")) == [Text(expected)]
}

test "a click 8 pixels from a pin posts that lookout, and one 30 away posts another" {
  set_time_limit(120s)
  tab = open_map()
  tab.resize(1440, 900)
  tab.press_in(css(".surface"), "enter")
  tab.click("Keep")
  expect rows_of(tab) == ["0.0°N 0.0°E 0 0"]
  tab.type("Cost of water", "1")
  tab.click(css("summary"))
  expect rows_of(tab) == ["0.0°N 0.0°E 7,164 7,164"]
  expect tab.texts(css(".sum .name")) == ["Ochre harriers"]
  tab.click("Leave this lookout")

  box = tab.bounding_box(css(".surface"))
  west = vectors.vec2(-1.0 / min(box.width / 1000.0, box.height / 720.0), 0.0)
  click_at(tab, west * 8.0)
  expect card_of(tab) == "0.0°N 0.0°E, 7,164, Remove"
  wait(1s)
  click_at(tab, west * 30.0)
  expect tab.texts(css("#card h3")) == ["Your lookout"] and tab.is_visible("Keep")
}

test "a click on a kept crossing's pin or its water opens it under her name" {
  set_time_limit(120s)
  crossing = planet.invent(2).crossings[0]
  tab = open_map()
  keep_crossings(tab, [1])
  rename_to(tab, "Home")
  for place in [crossing.shore, crossing.far_shore] {
    tab.reload()
    click_at(tab, lens_on(:mercator).position_of(place) else panic("it's in view"))
    expect card_of(tab) == "Home, 133,886, Remove"
  }
}
