// What the page's tests share.
import json
import test_tabs { BoundingBox, BrowserTab, css, open_blank_tab, role, wait }
import vectors
import ./lens { Frame, Lens, Turn }
import ./globe/notation
import ./projection { Position, Projection, Shape }
import ./roster { Kept }
import ./globe/sphere { Point }
import ./wording { Name }

pub fn open_map(address: Str = "/", browser: Str = "tab") -> BrowserTab {
  tab = open_blank_tab(browser: browser)
  load_map(tab, address)
  tab
}

// For a blank tab that a test has set up first.
pub fn load_map(tab: BrowserTab, address: Str) {
  tab.visit(address)

  // Every frame redraws the whole map, so the tests ask for few of them.
  tab.set_frame_rate(4)
}

pub type Pointer = mouse | finger

// Opens planet 2 in Chromium. A touch screen gets larger buttons.
pub fn open_with(pointer: Pointer, width: Int, height: Int) -> BrowserTab {
  tab = open_blank_tab()
  if pointer == :finger { tab.add_touch_screen() }
  tab.resize(width, height)
  load_map(tab, "/?planet=2")
  tab
}

// Phones either way up, tablets and desktops, with sizes on both sides of each change of layout.
pub const window_sizes = [
  (320, 568), (360, 640), (390, 800), (568, 320), (667, 375), (844, 390), (932, 430), (600, 900),
  (820, 1180), (900, 720), (901, 720), (1024, 600), (1024, 640), (1280, 719), (1280, 800),
  (1920, 1080),
]

pub fn is_within(inner: BoundingBox, outer: BoundingBox) -> Bool {
  outer.x <= inner.x
    and outer.y <= inner.y
    and inner.x + inner.width <= outer.x + outer.width
    and inner.y + inner.height <= outer.y + outer.height
}

// Clicks something that sets the map moving, and waits until it has stopped.
pub fn click_and_settle(tab: BrowserTab, label: Str) {
  tab.click(label)
  wait(1500ms)
}

pub fn path_of(tab: BrowserTab, selector: Str) -> Text {
  tab.attribute(css(selector), "d") else panic("that isn't a path")
}

// The strokes in a path's data, each as the positions that it joins.
pub fn strokes_in(path: Str) -> List<List<Position>> {
  strokes = path.replace("Z", "").split('M').list().filter(stroke => not stroke.is_empty())
  strokes.map(stroke => stroke.split('L').list().map(position_in))
}

pub fn position_in(text: Str) -> Position {
  (x, y) = text.cut(' ')
  vectors.vec2(number_in(x), number_in(y else ""))
}

pub fn number_in(text: Str) -> F64 {
  text.replace(",", "").to_float() else panic("that isn't a number")
}

pub fn center_of(tab: BrowserTab) -> Text { tab.texts(css(".center span")).join("") }

pub fn place_at_center(tab: BrowserTab) -> Point {
  notation.from_short_text(center_of(tab).replace("°", "").replace(" ", "")) else panic("no center")
}

// The map's pixel for a position in the usual frame.
fn pixel_at(tab: BrowserTab, position: Position) -> Position {
  box = tab.bounding_box(css(".surface"))
  vectors.vec2(box.width, box.height) / 2.0 + position * min(box.width / 1000.0, box.height / 720.0)
}

pub fn point_at(tab: BrowserTab, position: Position) {
  pixel = pixel_at(tab, position)
  tab.point_at(css(".surface"), pixel.x, pixel.y)
}

pub fn touch_at(tab: BrowserTab, position: Position) {
  pixel = pixel_at(tab, position)
  tab.finger_down(css(".surface"), pixel.x, pixel.y)
  tab.finger_up()
}

pub fn click_at(tab: BrowserTab, position: Position) {
  point_at(tab, position)
  tab.pointer_down()
  tab.pointer_up()
}

// The strokes of every path in one ink.
pub fn strokes_of(tab: BrowserTab, ink: Str) -> List<List<Position>> {
  paths = List.filled_by(tab.count(css(".ink-{ink}")), i => {
    path_of(tab, ":nth-child({i + 1} of .ink-{ink})")
  })

  paths.flat_map(path => strokes_in(path))
}

// The picture's frame in a window of the tests' usual size.
pub const usual_frame = Frame { width: 1000.0, height: 720.0 }

// The page's lens in that window. It starts with no turn and no zoom.
pub fn lens_on(projection: Projection, turn: Turn = Turn.identity(), zoom: F64 = 1.0) -> Lens {
  Lens(Shape(projection), turn, usual_frame, zoom: zoom)
}

// The lookout's name, its count, and whether its card offers Keep or Remove.
pub fn card_of(tab: BrowserTab) -> Text {
  tab.texts(css(".lookout :is(h3, .count strong, .keep)")).join(", ")
}

// Posts the lookout at a great crossing, and leaves the map centered there.
pub fn find_by_hint(tab: BrowserTab, number: Int) {
  click_and_settle(tab, "Hint for crossing {number}")
  tab.press("enter")
}

pub fn keep_crossings(tab: BrowserTab, numbers: [Int]) {
  for number in numbers {
    find_by_hint(tab, number)
    tab.click("Keep")
  }
}

// From the opening map, they're on the equator, every 30 degrees from 0°E.
pub fn keep_twelve(tab: BrowserTab) {
  for _ in 0..12 {
    tab.press_in(css(".surface"), "enter")
    for _ in 0..3 { tab.press("right") }
    tab.click("Keep")
  }
}

pub fn rename_to(tab: BrowserTab, name: Str) {
  tab.click("Rename")
  tab.type("Name", name)
  tab.press("enter")
}

// Turns to the Lookouts page. Each row is a name, a count and the hawks that are only there.
pub fn rows_of(tab: BrowserTab) -> List<Text> {
  tab.click(role(:tab, "Lookouts"))
  tab.texts(css("tbody tr"))
}

// Saves a list on planet 2, as another tab would. Each lookout is given as its saved text, and
// nothing stops the list from having one place twice.
pub fn store_lookouts(tab: BrowserTab, lookouts: [Text]) {
  tab.store(:local, "lookouts", "[[2,\{\"lookouts\":[{lookouts.join(",")}]}]]")
}

// The saved text of a lookout at each place.
pub fn kept_at(places: [Point], name: Name = "Mine") -> List<Text> {
  places.map(place => json.encode(Kept { name, place }))
}

// Titles the lookout's poster, and gives the title that it had.
pub fn retitle(tab: BrowserTab, title: Str) -> Text {
  tab.click("Make a poster")
  before = tab.value("Title")
  tab.type("Title", title)
  tab.click("Close")
  before
}

pub fn count_of(tab: BrowserTab) -> Text { tab.texts(css(".count strong")).join("") }

// Where a place is drawn on the opening map.
pub fn opening_position(north: F64, east: F64) -> Position {
  lens_on(:mercator).position_of(sphere.at_degrees(north, east)) else panic("it's in view")
}
