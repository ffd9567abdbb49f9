import random
import test_tabs { BoundingBox, BrowserTab, css, wait }
import vectors
import ./helpers {
  Pointer, card_of, center_of, click_and_settle, is_within, open_map, open_with, place_at_center,
  window_sizes,
}
import ./lens { Lens }
import ./globe/planet
import ./projection { Projection, Shape }
import ./globe/sphere

with test_tabs

test "the page fits a phone, where a finger can roll the map and pinch it" {
  set_time_limit(120s)
  tab = open_map()
  tab.resize(390, 800)
  expect not tab.overflows_horizontally(css("html"))
  expect not tab.overflows_horizontally(css(".notebook"))
  expect tab.attribute(css("svg.sky"), "viewBox") == "-240 -215 480 430"

  tab.finger_down(css(".surface"), 150.0, 180.0)
  tab.finger_move(css(".surface"), 220.0, 180.0)
  expect center_of(tab).ends_with("W") and tab.is_disabled("Zoom out")
  tab.finger_down(css(".surface"), 180.0, 180.0, finger: 2)
  tab.finger_move(css(".surface"), 100.0, 180.0, finger: 2)
  tab.finger_up(finger: 2)
  tab.finger_up()
  expect not tab.is_disabled("Zoom out") and tab.count(css(".flag")) == 0
}

test "the globe can be chosen on a small phone that's held sideways" {
  set_time_limit(120s)
  tab = open_map()
  tab.resize(640, 360)
  expect not tab.bounding_box("Globe").overlaps(tab.bounding_box(css(".notebook")))
  click_and_settle(tab, "Globe")
  expect tab.attribute("Globe", "aria-pressed") == "true"
}

test "in a window of any size, each of the map's controls is in view and clear of the others" {
  set_time_limit(120s)
  tab = open_map()
  for (width, height) in window_sizes {
    tab.resize(width, height)
    expect not tab.overflows_horizontally(css("html"))
    expect not tab.overflows_horizontally(css(".notebook"))

    stage = tab.bounding_box(css("main"))
    controls = tab.bounding_boxes(css("main button"))
    expect controls.size == 10
    for i, control in controls {
      expect is_within(control, stage) and not controls[..i].any(other => other.overlaps(control))
    }
  }
}

fn height_of_a_name(tab: BrowserTab) -> F64 {
  tab.bounding_boxes(css(".land-label text"))[0].height
}

test "the lands' names can still be read when a phone is turned sideways" {
  set_time_limit(120s)
  tab = open_map()
  tab.resize(390, 844)
  upright = height_of_a_name(tab)
  tab.resize(844, 390)
  expect height_of_a_name(tab) > 0.7 * upright
}

test "in a window of any size, a name is 7 px high, or on a tiny map a 45th of its side" {
  set_time_limit(120s)
  tab = open_map()
  for (width, height) in window_sizes {
    tab.resize(width, height)
    map = tab.bounding_box(css(".surface"))
    expect height_of_a_name(tab) >= min(7.0, min(map.width, map.height) / 45.0)
  }
}

fn expect_whole_map(tab: BrowserTab, width: Int, height: Int) {
  map = tab.bounding_box(css(".surface"))
  expect map.width >= 150.0 and map.height >= 150.0 and is_within(map, window_of(width, height))
}

// A page scrolls by whole pixels, and its layout has fractions.
fn window_of(width: Int, height: Int) -> BoundingBox {
  BoundingBox { x: 0.0, y: -0.5, width: F64(width), height: F64(height) + 1.0 }
}

const small_windows = [(412, 380), (480, 270), (320, 256), (320, 320), (568, 320), (640, 256)]

test "in a small window, a hint shows the whole map, and she can find, keep and save a crossing" {
  set_time_limit(120s)
  (pointer, (width, height)) = (each(Pointer.all), each(small_windows))
  tab = open_with(pointer, width, height)
  click_and_settle(tab, "Hint for crossing 1")
  expect_whole_map(tab, width, height)

  if pointer == :finger { tab.tap(css(".surface")) } else { tab.click(css(".surface")) }
  wait(10s)
  tab.click("Keep")
  expect card_of(tab) == "Eskava Strait, 133,886, Remove"
  tab.click("Make a poster")
  expect not tab.overflows_horizontally(css("html, dialog"))
  tab.click("Save as SVG")
  wait(1s)
  expect tab.downloads().map(file => file.name) == ["Eskava Strait.svg"]
}

fn expect_room_for_map(tab: BrowserTab, width: Int, height: Int) {
  tab.resize(width, height)
  tab.click("Hint for crossing 1")
  expect_whole_map(tab, width, height)
  drawn = tab.bounding_box(css(".ink-sea"))
  expect drawn.width >= 150.0 and drawn.height >= 150.0
  expect not tab.overflows_horizontally(css("html, main, .notebook, .leaves"))

  // This fails if something is on top of it, such as the hint's own notice.
  tab.hover(css(".surface"))
}

test "on both sides of each change of layout, there's room for the map" {
  set_time_limit(240s)
  tab = open_with(each(Pointer.all), 320, 256)
  tab.click("Pause")
  for width in [320, 541, 639, 640, 900, 901, 1920] {
    for height in [256, 360, 539, 540] { expect_room_for_map(tab, width, height) }
  }
}

test "any window of 320 by 256 or more has room for the map, and every control can be reached" {
  set_time_limit(240s)
  pointer = each(Pointer.all)
  tab = open_with(pointer, 320, 256)
  tab.click("Pause")

  // The first is the smallest, and the rest are drawn from ever larger ranges.
  var rng = random.new(u32(Int(pointer)))
  for i in 0..12 {
    expect_room_for_map(tab, 320 + rng.below(1 + 80 * i), 256 + rng.below(1 + 30 * i))
    wait(10s)
    for choice in Projection.all { tab.hover(choice.title) }
    for control in ["Zoom in", "North up", "New planet", "Cost of water"] { tab.hover(control) }
    for leaf in ["Flocks", "Lands", "Lookouts", "Crossings"] {
      tab.click(leaf)
      expect not tab.overflows_horizontally(css("html, .notebook, [role=tablist]"))
    }
  }
}

test "in a small window, the map stays put under a click, a double click and a drag" {
  set_time_limit(120s)
  (pointer, (width, height)) = (each(Pointer.all), each(small_windows))
  tab = open_with(pointer, width, height)
  click_and_settle(tab, "Hint for crossing 1")
  wait(10s)
  map = tab.bounding_box(css(".surface"))
  (x, y) = (map.width / 2.0, map.height / 2.0)
  for _ in 0..2 {
    stroke(tab, pointer, x - 30.0, y, 0.0)
    expect tab.bounding_box(css(".surface")) == map
  }

  wait(1500ms)
  expect tab.is_visible("Where do the hawks cross?")
  small = Frame { width: 480.0, height: 430.0 }
  through = Lens(Shape(:mercator), lens.facing(planet.invent(2).crossings[0].shore), small)
  units = 30.0 / min(map.width / small.width, map.height / small.height)
  clicked = through.place_at(vectors.vec2(-units, 0.0)) else panic("it's on the map")

  // A pixel is about 200 km.
  expect sphere.distance_km(place_at_center(tab), clicked) < 200.0

  stroke(tab, pointer, x, y, 40.0)
  expect sphere.distance_km(place_at_center(tab), clicked) > 2000.0
  expect tab.bounding_box(css(".surface")) == map
}

// Presses on the map, moves down by some pixels if there are any, and lets go.
fn stroke(tab: BrowserTab, pointer: Pointer, x: F64, y: F64, down: F64) {
  map = css(".surface")
  if pointer == :finger {
    tab.finger_down(map, x, y)
    if down != 0.0 { tab.finger_move(map, x, y + down) }
    tab.finger_up()
  } else {
    tab.point_at(map, x, y)
    tab.pointer_down()
    if down != 0.0 { tab.point_at(map, x, y + down) }
    tab.pointer_up()
  }
}

// The notebook may have scrolled it out of sight, even where it's inside the window.
fn shows_card_heading(tab: BrowserTab, width: Int, height: Int) -> Bool {
  heading = tab.bounding_box(css("#card h3"))
  is_within(heading, window_of(width, height))
    and is_within(heading, tab.bounding_box(css(".notebook")))
}

test "a click on the map shows the card unless the whole page would scroll, and a row always does" {
  set_time_limit(120s)
  (width, height, page_scrolls) =
    each((639, 400, true), (412, 539, true), (640, 400, false), (412, 540, false))
  tab = open_with(:mouse, width, height)
  if not page_scrolls {
    tab.hover("Cost of water")
    expect not shows_card_heading(tab, width, height)
  }

  map = tab.bounding_box(css(".surface"))
  stroke(tab, :mouse, map.width / 2.0, map.height / 2.0, 0.0)
  wait(1s)
  expect tab.is_visible("Your lookout") and tab.bounding_box(css(".surface")) == map
  expect shows_card_heading(tab, width, height) == not page_scrolls

  tab.click("Keep")
  tab.click("Lookouts")
  tab.hover("Cost of water")
  expect not shows_card_heading(tab, width, height)
  click_and_settle(tab, css("tbody button"))
  expect shows_card_heading(tab, width, height)
}
