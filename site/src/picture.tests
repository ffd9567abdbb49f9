import test_tabs { BrowserTab, css }
import vectors
import ./helpers {
  click_and_settle, find_by_hint, keep_crossings, kept_at, lens_on, number_in, open_map,
  position_in, rename_to, store_lookouts, strokes_of,
}
import ./globe/migration
import ./lens { Lens }
import ./globe/planet
import ./projection { Projection }
import ./readback { expect_inked, expect_land, expect_sight, expect_streams }
import ./globe/sphere { Point }

with test_tabs

fn position_of(tab: BrowserTab, selector: Str) -> Position {
  transform = tab.attribute(css(selector), "transform") else panic("that isn't placed")
  position_in(transform.replace("translate(", "").replace(")", ""))
}

// The markers of one kind are at just those of the places that the map shows.
fn expect_markers(tab: BrowserTab, kind: Str, places: [Point], through: Lens) {
  expected = places.filter_map(place => through.position_of(place))
  expect tab.count(css(".{kind}")) == expected.size
  for i, position in expected {
    expect (position_of(tab, ":nth-child({i + 1} of .{kind})") - position).length() < 0.1
  }
}

test "each pin is on its crossing, and the flag and a circle of 300 km are on the lookout" {
  set_time_limit(120s)
  crossings = planet.invent(2).crossings
  tab = open_map("/?planet=2")
  for number in [7, 2, 5, 3] { find_by_hint(tab, number) }

  // The lookout is at the third crossing, and the map is centered somewhere else.
  click_and_settle(tab, "Hint for crossing 1")
  expect tab.texts(css(".pin")) == ["2", "5", "7"]
  for projection in Projection.all {
    click_and_settle(tab, projection.title)
    through = lens_on(projection, turn: lens.facing(crossings[0].shore))
    expect_markers(tab, "pin", [1, 4, 6].map(i => crossings[i].shore), through)
    expect_markers(tab, "flag", [crossings[2].shore], through)
    if projection != :globe {
      (area, edge) = (strokes_of(tab, "sight"), strokes_of(tab, "sight_edge"))
      expect_sight(area, edge, through, crossings[2].shore)
    }
  }
}

test "each kept lookout has its own kind of pin, which is in the key and stays on its planet" {
  set_time_limit(120s)
  places = sphere.spread(12)
  tab = open_map()
  store_lookouts(tab, kept_at(places))
  expect tab.is_visible("Kept lookout") and tab.count(css(".pin")) == 0
  for projection in Projection.all {
    click_and_settle(tab, projection.title)
    expect_markers(tab, "kept", places, lens_on(projection))
  }

  tab.visit("/?planet=7")
  expect tab.count(css(".kept")) == 0
}

test "the flag takes the place of its own crossing's number, whatever she has named it" {
  set_time_limit(120s)
  tab = open_map()
  keep_crossings(tab, [2, 1])
  rename_to(tab, "Selene Strait")
  expect tab.texts(css(".pin")) == ["2"] and tab.count(css(".kept")) == 2
}

test "each land's name is written on that land, with how swollen it is" {
  set_time_limit(120s)
  world = planet.invent(2)
  tab = open_map("/?planet=2")
  names = tab.texts(css(".land-label text:first-child"))
  expect names == world.lands.map(land => land.name)
  notes = tab.texts(css(".land-label .note"))
  tab.click("Lands")
  cells = tab.texts(css("tbody td"))
  rows = cells.chunks(3).map(row => row[..].map(cell => Text(cell)))
  for i, land in world.lands {
    position = position_of(tab, ":nth-child({i + 1} of .land-label)")
    place = lens_on(:mercator).place_at(position) else panic("that's off the map")
    expect land.inland.any(point => sphere.distance_km(point, place) < 5.0)

    // Mercator's map never shrinks a land, and the notebook gives the same figure.
    expect number_in(notes[i].replace("×", "")) >= 1.0
    expect rows.any(row => row[0] == land.name and row[2] == notes[i])
  }
}

// Every flock's size and detour, and the count at the lookout.
fn figures_of(tab: BrowserTab) -> List<Text> {
  tab.texts(css("tbody td")) + tab.texts(css(".count strong"))
}

test "rolling, zooming and changing the projection leave every route where it was" {
  set_time_limit(120s)
  (seed, water_cost) = each((7, 3), (12, 20))
  world = planet.invent(u32(seed))
  flights = world.flights(water_cost)
  tab = open_map("/?planet={seed}")
  tab.type("Cost of water", "{water_cost}")
  find_by_hint(tab, 2)
  tab.click("Flocks")
  before = figures_of(tab)
  expect before.size == 24 * 3 + 1

  var turn = lens.facing(world.crossings[1].shore)
  for projection in Projection.all {
    click_and_settle(tab, projection.title)
    tab.focus(css(".surface"))
    for _ in 0..3 {
      for key in ["up", "left"] { tab.press(key) }
      turn = lens.nudged(turn, vectors.vec2(0.0, 10.0.to_radians()))
      turn = lens.nudged(turn, vectors.vec2(10.0.to_radians(), 0.0))
    }

    for (key, presses, zoom) in [("+", 8, 6.0), ("0", 1, 1.0)] {
      for _ in 0..presses { tab.press(key) }
      through = lens_on(projection, turn: turn, zoom: zoom)
      expect_streams(strokes_of(tab, "faint_stream"), through, flights)
      expect_land(strokes_of(tab, "land"), through, world.terrain)
      expect figures_of(tab) == before
    }
  }
}

test "the picture is centered in its frame, and each layer has its ink and its width" {
  world = planet.invent(2)
  through = lens_on(:mercator)
  layers = scene.ground(world.terrain, through)
    + scene.flyways(migration.streams(world.flights(10)), :stream, through)
    + scene.homes(world.flocks, through)
  tab = open_map("/?planet=2")
  for picture in ["svg:not(.sky, .labels)", "svg.sky", "svg.labels"] {
    expect tab.attribute(css(".surface {picture}"), "viewBox") == "-500 -360 1000 720"
  }

  expect tab.count(css(".surface [class^=ink-]")) == layers.size
  for i, layer in layers {
    path = css(".surface :nth-child({i + 1} of [class^=ink-])")
    expect_inked(layer, name => tab.attribute(path, name))
  }
}
