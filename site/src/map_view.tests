import test_tabs { BrowserTab, css, open_blank_tab, wait }
import ./helpers {
  center_of, click_and_settle, click_at, count_of, kept_at, lens_on, load_map, open_map,
  opening_position, path_of, point_at, store_lookouts, strokes_in, touch_at,
}
import ./lens
import ./globe/notation

with test_tabs

test "dragging a quarter of the way along the equator rolls the globe by 90 degrees" {
  tab = open_map()
  click_and_settle(tab, "Plate carrée")
  point_at(tab, vectors.vec2(0.0, 0.0))
  tab.pointer_down()
  point_at(tab, vectors.vec2(245.0, 0.0))
  tab.pointer_up()
  expect center_of(tab) == "0.0°N 90.0°W"

  point_at(tab, vectors.vec2(100.0, 100.0))
  expect center_of(tab) == "0.0°N 90.0°W"
}

test "the keys roll and zoom the map, and North up straightens it where it is" {
  tab = open_map()
  tab.focus(css(".surface"))
  for key in ["right", "right", "up"] { tab.press(key) }
  expect center_of(tab) == "10.0°N 20.0°E"

  for _ in 0..9 { tab.press("right") }
  expect center_of(tab) == "0.0°N 110.0°E"
  click_and_settle(tab, "North up")
  expect center_of(tab) == "0.0°N 110.0°E"
  expect strokes_in(path_of(tab, ".ink-equator")).all(line => line.all(point => point.y == 0.0))

  before = path_of(tab, ".ink-sea")
  tab.press_in(css(".surface"), "+")
  expect path_of(tab, ".ink-sea") != before
  tab.press("0")
  expect path_of(tab, ".ink-sea") == before
}

test "taking hold of the map stops it gliding" {
  tab = open_map()
  tab.focus(css(".surface"))
  for key in ["up", "up", "right", "right"] { tab.press(key) }
  tab.click("North up")
  tab.press_in(css(".surface"), "left")
  held = center_of(tab)
  wait(2s)
  expect center_of(tab) == held
}

test "a drag also stops it gliding" {
  tab = open_map()
  tab.click("Hint for crossing 1")
  point_at(tab, vectors.vec2(0.0, 0.0))
  tab.pointer_down()
  point_at(tab, vectors.vec2(40.0, 0.0))
  held = center_of(tab)
  wait(2s)
  expect center_of(tab) == held
}

test "scrolling up zooms in, and scrolling down zooms out again" {
  tab = open_map()
  tab.scroll_by(css(".surface"), 0.0, -200.0)
  expect not tab.is_disabled("Zoom out")
  tab.scroll_by(css(".surface"), 0.0, 400.0)
  expect tab.is_disabled("Zoom out")
}

test "for someone who prefers less motion, the map jumps and the birds stay still" {
  tab = open_blank_tab()
  tab.set_reduced_motion(true)
  load_map(tab, "/?planet=2")
  tab.click("Hint for crossing 1")
  wait(500ms)
  expect center_of(tab) == "23.0°N 117.7°W" and tab.is_visible("Fly")
}

fn double_click_at(tab: BrowserTab, position: Position) {
  point_at(tab, position)
  tab.double_click(css(".surface"))
  wait(1500ms)
}

test "neither a drag nor a double click posts a lookout" {
  tab = open_map()
  point_at(tab, vectors.vec2(0.0, 0.0))
  tab.pointer_down()
  point_at(tab, vectors.vec2(60.0, 0.0))
  tab.pointer_up()
  expect tab.is_visible("Where do the hawks cross?")

  double_click_at(tab, vectors.vec2(100.0, 250.0))
  expect center_of(tab) == "72.7°S 17.3°E" and tab.is_visible("Where do the hawks cross?")
}

test "a double click on the sea centers it, and keeps the lookout and the followed flock" {
  set_time_limit(120s)
  tab = open_map()
  click_at(tab, opening_position(23.0, -117.7))
  tab.click("Flocks")
  click_and_settle(tab, "Long-tailed harriers")
  double_click_at(tab, opening_position(-21.6, -83.1))
  expect center_of(tab) == "21.6°S 83.1°W"
  expect tab.texts(css("#card h3")) == ["Long-tailed harriers"]
  tab.click("Stop following")
  expect tab.texts(css("#card h3")) == ["Eskava Strait"] and count_of(tab) == "133,886"
}

// The card, and the count at the lookout even while a flock's card is in its place.
fn fieldwork_of(tab: BrowserTab) -> List<Text> {
  tab.texts(css("#card hgroup")) + tab.texts(css(".flag text"))
}

test "whatever she was doing, a double click or tap anywhere only centers that place" {
  set_time_limit(120s)
  tab = open_map()
  tab.click("Pause")
  if each(false, true) { click_at(tab, opening_position(30.0, -125.0)) }
  tab.click("Flocks")
  if each(false, true) { tab.click("Tawny kites") }
  wait(1s)

  // These are the open sea, two places beside crossings, and dry land.
  before = fieldwork_of(tab)
  var center = lens.front
  for i, (north, east) in [(-21.6, -83.1), (23.0, -120.0), (-15.8, -113.0), (35.0, -110.0)] {
    place = sphere.at_degrees(north, east)
    position =
      lens_on(:mercator, turn: lens.facing(center)).position_of(place) else panic("it's in view")
    for _ in 0..2 {
      if i % 2 == 0 { click_at(tab, position) } else { touch_at(tab, position) }
    }

    wait(1500ms)
    expect center_of(tab) == notation.coordinates(place) and fieldwork_of(tab) == before
    center = place
  }

  // The pointer slips over the map's edge between the two clicks, one way and then the other.
  edge = opening_position(0.0, 180.0)
  for slip in [vectors.vec2(1.5, 0.0), vectors.vec2(-1.5, 0.0)] {
    click_at(tab, edge - slip)
    click_at(tab, edge + slip)
    wait(1500ms)
    expect fieldwork_of(tab) == before
  }
}

test "a double click still counts if its first click brings up a notice under the pointer" {
  set_time_limit(120s)
  tab = open_map()

  // The notice's words will be at one of these, and its button at the other.
  corner = vectors.vec2(each(-300.0, -124.0), 346.0)
  point_at(tab, opening_position(23.0, -117.7))
  tab.pointer_down()
  point_at(tab, corner)
  tab.pointer_up()

  for _ in 0..2 {
    wait(200ms)
    tab.pointer_down()
    tab.pointer_up()
  }

  wait(1500ms)
  expect center_of(tab) == "23.0°N 117.7°W" and tab.is_visible("Where do the hawks cross?")
  expect tab.is_visible("You found Eskava Strait.")
  click_and_settle(tab, "Dismiss")
  expect not tab.is_visible("You found Eskava Strait.")
}

test "a double click beside a pin only centers the place under the pointer" {
  set_time_limit(120s)
  tab = open_map()
  store_lookouts(tab, kept_at([sphere.at_degrees(-20.0, -83.0)]))
  double_click_at(tab, opening_position(-21.6, -83.1))
  expect center_of(tab) == "21.6°S 83.1°W" and tab.is_visible("Where do the hawks cross?")
  tab.press_in(css(".surface"), "enter")
  expect tab.texts(css("#card hgroup")) == ["Mine 20.0°S 83.0°W"]
}
