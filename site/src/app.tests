import test_tabs { becomes_true, css, wait }
import ./helpers { card_of, click_and_settle, find_by_hint, open_map, path_of, strokes_in }

with test_tabs

test "README.md's first poster can be made as it says" {
  set_time_limit(120s)
  tab = open_map()
  expect tab.is_visible("Planet no. 2") and tab.is_visible("Norava")
  find_by_hint(tab, 1)
  expect card_of(tab) == "Eskava Strait, 133,886, Keep" and tab.is_visible("In 6 flocks")
  tab.click("Make a poster")
  expect tab.texts(css(".preview text")).has("133,886 hawks")
  tab.click("Save as PNG")
  expect becomes_true(30s, () => tab.downloads().map(file => file.name) == ["Eskava Strait.png"])
}

test "each projection has its own outline and caption" {
  tab = open_map()
  click_and_settle(tab, "Plate carrée")
  corners = strokes_in(path_of(tab, ".ink-sea"))[0]
  expect corners.map(corner => corner.x).max() == 490.0
  expect corners.map(corner => corner.y).max() == 245.0

  click_and_settle(tab, "Globe")
  expect strokes_in(path_of(tab, ".ink-sea"))[0].all(point => point.length() < 353.0)
  expect tab.texts(css(".caption b")) == ["Globe."]
}

test "a projection that's chosen in the middle of a change still arrives" {
  tab = open_map()
  before = path_of(tab, ".ink-land")
  tab.click("Azimuthal")
  wait(750ms)
  expect path_of(tab, ".ink-land") != before
  click_and_settle(tab, "Mercator")
  expect path_of(tab, ".ink-land") == before
}

test "a new planet has its own address, and Back returns to the last one" {
  tab = open_map("/?planet=12")
  before = path_of(tab, ".ink-land")
  tab.click("New planet")
  expect path_of(tab, ".ink-land") != before and tab.address() != "/?planet=12"
  tab.back()
  expect path_of(tab, ".ink-land") == before and tab.is_visible("Planet no. 12")
}

test "an address with no usable number shows the first planet" {
  tab = open_map(each("/?planet=-1", "/?planet=mars", "/?planet=99999999999"))
  expect tab.is_visible("Planet no. 2")
}

test "clicking about at random never breaks the page" {
  set_time_limit(120s)
  open_map().run_random_steps(40)
}
