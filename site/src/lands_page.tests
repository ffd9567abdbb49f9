import test_tabs { BrowserTab, css, wait }
import ./helpers { center_of, click_and_settle, number_in, open_map }
import ./globe/planet
import ./globe/sphere

with test_tabs

fn swelling_of(tab: BrowserTab, name: Str) -> F64 {
  row = tab.texts(css("tbody td:nth-child(1)")).find(name) else panic("the land isn't listed")
  number_in(tab.texts(css("tbody td:nth-child(3)"))[row].replace("×", ""))
}

test "the polar land is huge on Mercator's map, and shrinks when it's put at the center" {
  lands = planet.invent(3).lands
  polar = lands.max_by(land => land.heart().z) else panic("there's no land")
  tab = open_map("/?planet=3")
  tab.click("Lands")
  expect tab.texts(css("tbody td:nth-child(2)"))
    == lands.map(land => (land.area_km2 / 1e6).to_fixed(1))
  expect swelling_of(tab, polar.name) > 5.0

  click_and_settle(tab, polar.name)
  expect center_of(tab) == sphere.coordinates(polar.heart())
  expect 1.0 <= swelling_of(tab, polar.name) <= 1.2
}

test "Equal Earth draws every land at its true size, even one that's cut by the edge" {
  tab = open_map()
  click_and_settle(tab, "Equal Earth")
  tab.focus(css(".surface"))
  for key in ["up", "up", "up", "left", "left", "left", "left", "up"] {
    tab.press(key)
    notes = tab.texts(css(".land-label .note"))
    expect notes.size > 5 and notes.all(note => note == "×1.0")
  }
}
