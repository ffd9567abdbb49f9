import test_tabs { BoundingBox, BrowserTab, css, wait }
import ./helpers {
  Pointer, card_of, center_of, click_and_settle, is_within, open_map, open_with, path_of,
  strokes_in, window_sizes,
}

with test_tabs

test "each projection has its own outline and caption" {
  tab = open_map()
  click_and_settle(tab, "Plate carrée")
  corners = strokes_in(path_of(tab, ".ink-sea"))[0]
  expect corners.map(corner => corner.x).max() == 490.0
  expect corners.map(corner => corner.y).max() == 245.0

  click_and_settle(tab, "Globe")
  expect strokes_in(path_of(tab, ".ink-sea"))[0].all(point => point.length() < 353.0)
  expect tab.texts(css(".caption b")) == ["Globe."]
}

test "a projection that's chosen in the middle of a change still arrives" {
  tab = open_map()
  before = path_of(tab, ".ink-land")
  tab.click("Azimuthal")
  wait(750ms)
  expect path_of(tab, ".ink-land") != before
  click_and_settle(tab, "Mercator")
  expect path_of(tab, ".ink-land") == before
}

test "a new planet has its own address, and Back returns to the last one" {
  tab = open_map("/?planet=12")
  before = path_of(tab, ".ink-land")
  tab.click("New planet")
  expect path_of(tab, ".ink-land") != before and tab.address() != "/?planet=12"
  tab.back()
  expect path_of(tab, ".ink-land") == before and tab.is_visible("Planet no. 12")
}

test "an address with no usable number shows the first planet" {
  tab = open_map(each("/?planet=-1", "/?planet=mars", "/?planet=99999999999"))
  expect tab.is_visible("Planet no. 2")
}

test "the page fits a phone, where a finger can roll the map and pinch it" {
  set_time_limit(120s)
  tab = open_map()
  tab.resize(390, 800)
  expect not tab.overflows_horizontally(css("html"))
  expect not tab.overflows_horizontally(css(".notebook"))
  expect tab.attribute(css("svg.sky"), "viewBox") == "-240 -215 480 430"

  tab.finger_down(css(".surface"), 150.0, 180.0)
  tab.finger_move(css(".surface"), 220.0, 180.0)
  expect center_of(tab).ends_with("W") and tab.is_disabled("Zoom out")
  tab.finger_down(css(".surface"), 180.0, 180.0, finger: 2)
  tab.finger_move(css(".surface"), 100.0, 180.0, finger: 2)
  tab.finger_up(finger: 2)
  tab.finger_up()
  expect not tab.is_disabled("Zoom out") and tab.count(css(".flag")) == 0
}

test "clicking about at random never breaks the page" {
  set_time_limit(120s)
  open_map().run_random_steps(40)
}

test "the globe can be chosen on a small phone that's held sideways" {
  set_time_limit(120s)
  tab = open_map()
  tab.resize(640, 360)
  expect not tab.bounding_box("Globe").overlaps(tab.bounding_box(css(".notebook")))
  click_and_settle(tab, "Globe")
  expect tab.attribute("Globe", "aria-pressed") == "true"
}

test "in a window of any size, each of the map's controls is in view and clear of the others" {
  set_time_limit(120s)
  tab = open_map()
  for (width, height) in window_sizes {
    tab.resize(width, height)
    expect not tab.overflows_horizontally(css("html"))
    expect not tab.overflows_horizontally(css(".notebook"))

    stage = tab.bounding_box(css("main"))
    controls = tab.bounding_boxes(css("main button"))
    expect controls.size == 10
    for i, control in controls {
      expect is_within(control, stage) and not controls[..i].any(other => other.overlaps(control))
    }
  }
}

fn height_of_a_name(tab: BrowserTab) -> F64 {
  tab.bounding_boxes(css(".land-label text"))[0].height
}

test "the lands' names can still be read when a phone is turned sideways" {
  set_time_limit(120s)
  tab = open_map()
  tab.resize(390, 844)
  upright = height_of_a_name(tab)
  tab.resize(844, 390)
  expect height_of_a_name(tab) > 0.7 * upright
}

test "in a window of any size, a name is 7 px high, or on a tiny map a 45th of its side" {
  set_time_limit(120s)
  tab = open_map()
  for (width, height) in window_sizes {
    tab.resize(width, height)
    map = tab.bounding_box(css(".surface"))
    expect height_of_a_name(tab) >= min(7.0, min(map.width, map.height) / 45.0)
  }
}

const small_windows = [(412, 380), (480, 270), (320, 256), (320, 320), (568, 320)]

test "in a small window, a hint shows the whole map, and she can find, keep and save a crossing" {
  set_time_limit(120s)
  (pointer, (width, height)) = (each(Pointer.all), each(small_windows))
  tab = open_with(pointer, width, height)
  click_and_settle(tab, "Hint for crossing 1")
  map = tab.bounding_box(css(".surface"))
  expect map.width >= 150.0 and map.height >= 150.0
  expect is_within(map, BoundingBox { x: 0.0, y: 0.0, width: F64(width), height: F64(height) })

  if pointer == :finger { tab.tap(css(".surface")) } else { tab.click(css(".surface")) }
  wait(10s)
  tab.click("Keep")
  expect card_of(tab) == "Eskava Strait, 133,886, Remove"
  tab.click("Make a poster")
  expect not tab.overflows_horizontally(css("html, dialog"))
  tab.click("Save as SVG")
  wait(1s)
  expect tab.downloads().map(file => file.name) == ["Eskava Strait.svg"]
}
