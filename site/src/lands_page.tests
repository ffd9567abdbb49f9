import test_tabs { BrowserTab, css }
import ./helpers { center_of, click_and_settle, number_in, open_map, path_of, place_at_center }
import ./globe/notation
import ./globe/planet
import ./globe/sphere

with test_tabs

fn swelling_of(tab: BrowserTab, name: Str) -> F64 {
  row = tab.texts(css("tbody td:nth-child(1)")).find(name) else panic("the land isn't listed")
  number_in(tab.texts(css("tbody td:nth-child(3)"))[row].replace("×", ""))
}

test "the polar land is huge on Mercator's map, and shrinks when it's put at the center" {
  lands = planet.invent(3).lands
  polar = lands.max_by(land => land.middle().z) else panic("there's no land")
  tab = open_map("/?planet=3")
  tab.click("Lands")
  expect tab.texts(css("tbody td:nth-child(2)"))
    == lands.map(land => (land.area_km2 / 1e6).to_fixed(1))
  expect swelling_of(tab, polar.name) > 5.0

  click_and_settle(tab, polar.name)
  expect center_of(tab) == notation.coordinates(polar.middle())
  expect 1.0 <= swelling_of(tab, polar.name) <= 1.2
}

test "Equal Earth draws every land at its true size, even one that's cut by the edge" {
  tab = open_map()
  click_and_settle(tab, "Equal Earth")
  tab.focus(css(".surface"))
  for key in ["up", "up", "up", "left", "left", "left", "left", "up"] {
    tab.press(key)
    notes = tab.texts(css(".land-label .note"))
    expect notes.size > 5 and notes.all(note => note == "×1.0")
  }
}

test "a long land is centered on its middle, and drawn near its true size" {
  set_time_limit(120s)
  (seed, name, north, east) = each((1269, "Dunvan", 63.3, 64.1), (1051, "Torica", -31.1, 114.0))
  tab = open_map("/?planet={seed}")
  tab.click("Lands")
  click_and_settle(tab, name)
  expect swelling_of(tab, name) <= 1.2
  expect sphere.distance_km(place_at_center(tab), sphere.at_degrees(north, east)) < 100.0
}

test "a land that's near its true size with north up is left that way" {
  tab = open_map("/?planet=2")
  tab.click("Lands")
  click_and_settle(tab, "Kelora")
  expect sphere.distance_km(place_at_center(tab), sphere.at_degrees(8.5, 59.1)) < 100.0
  expect swelling_of(tab, "Kelora") == 1.1
  chosen = path_of(tab, ".ink-land")
  click_and_settle(tab, "North up")
  expect path_of(tab, ".ink-land") == chosen
}

test "a land is laid across the map by its figure in Mercator, whichever projection is on show" {
  set_time_limit(120s)
  tab = open_map("/?planet=1269")
  tab.click("Lands")
  click_and_settle(tab, "Globe")
  for (label, figure) in [("Dunvan", 0.8), ("Mercator", 1.0), ("North up", 1.5)] {
    click_and_settle(tab, label)
    expect center_of(tab) == "63.3°N 64.1°E" and swelling_of(tab, "Dunvan") == figure
  }
}
