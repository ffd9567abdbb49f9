import test_tabs { css, open_blank_tab, wait }
import ./helpers { center_of, click_and_settle, load_map, open_map, path_of, point_at, strokes_in }

with test_tabs

test "dragging a quarter of the way along the equator rolls the globe by 90 degrees" {
  tab = open_map()
  click_and_settle(tab, "Plate carrée")
  point_at(tab, vectors.vec2(0.0, 0.0))
  tab.pointer_down()
  point_at(tab, vectors.vec2(245.0, 0.0))
  tab.pointer_up()
  expect center_of(tab) == "0.0°N 90.0°W"

  point_at(tab, vectors.vec2(100.0, 100.0))
  expect center_of(tab) == "0.0°N 90.0°W"
}

test "the keys roll and zoom the map, and North up straightens it where it is" {
  tab = open_map()
  tab.focus(css(".surface"))
  for key in ["right", "right", "up"] { tab.press(key) }
  expect center_of(tab) == "10.0°N 20.0°E"

  for _ in 0..9 { tab.press("right") }
  expect center_of(tab) == "0.0°N 110.0°E"
  click_and_settle(tab, "North up")
  expect center_of(tab) == "0.0°N 110.0°E"
  expect strokes_in(path_of(tab, ".ink-equator")).all(line => line.all(point => point.y == 0.0))

  before = path_of(tab, ".ink-sea")
  tab.press_in(css(".surface"), "+")
  expect path_of(tab, ".ink-sea") != before
  tab.press("0")
  expect path_of(tab, ".ink-sea") == before
}

test "taking hold of the map stops it gliding" {
  tab = open_map()
  tab.focus(css(".surface"))
  for key in ["up", "up", "right", "right"] { tab.press(key) }
  tab.click("North up")
  tab.press_in(css(".surface"), "left")
  held = center_of(tab)
  wait(2s)
  expect center_of(tab) == held
}

test "a drag also stops it gliding" {
  tab = open_map()
  tab.click("Hint for crossing 1")
  point_at(tab, vectors.vec2(0.0, 0.0))
  tab.pointer_down()
  point_at(tab, vectors.vec2(40.0, 0.0))
  held = center_of(tab)
  wait(2s)
  expect center_of(tab) == held
}

test "scrolling up zooms in, and scrolling down zooms out again" {
  tab = open_map()
  tab.scroll_by(css(".surface"), 0.0, -200.0)
  expect not tab.is_disabled("Zoom out")
  tab.scroll_by(css(".surface"), 0.0, 400.0)
  expect tab.is_disabled("Zoom out")
}

test "for someone who prefers less motion, the map jumps and the birds stay still" {
  tab = open_blank_tab()
  tab.set_reduced_motion(true)
  load_map(tab, "/?planet=2")
  tab.click("Hint for crossing 1")
  wait(500ms)
  expect center_of(tab) == "23.0°N 117.7°W" and tab.is_visible("Fly")
}
