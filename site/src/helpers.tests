// What the tests share.
import test_tabs { BrowserTab, css, open_tab, wait }
import vectors
import ./airways { Airways }
import ./field { Field }
import ./flocks { Flock, Hawks, Home }
import ./lens { Frame, Lens }
import ./migration { Flight }
import ./projection { Position, Projection, Shape }
import ./routes { Leg, Network }
import ./sphere { Point }
import ./terrain { Terrain }

// Every frame redraws the whole map, so the tests ask for few of them.
pub fn open_map(address: Str = "/") -> BrowserTab {
  tab = open_tab(address)
  tab.set_frame_rate(4)
  tab
}

// Clicks something that sets the map moving, and waits until it has stopped.
pub fn click_and_settle(tab: BrowserTab, label: Str) {
  tab.click(label)
  wait(1500ms)
}

pub fn path_of(tab: BrowserTab, selector: Str) -> Text {
  tab.attribute(css(selector), "d") else panic("that isn't a path")
}

// The strokes in a path's data, each as the positions that it joins.
pub fn strokes_in(path: Str) -> List<List<Position>> {
  strokes = path.replace("Z", "").split('M').list().filter(stroke => not stroke.is_empty())
  strokes.map(stroke => stroke.split('L').list().map(position_in))
}

pub fn position_in(text: Str) -> Position {
  (x, y) = text.cut(' ')
  vectors.vec2(number_in(x), number_in(y else ""))
}

pub fn number_in(text: Str) -> F64 {
  text.replace(",", "").to_float() else panic("that isn't a number")
}

pub fn center_of(tab: BrowserTab) -> Text { tab.texts(css(".center span")).join("") }

// Moves the mouse to a position in the picture, whose frame is 1000 by 720.
pub fn point_at(tab: BrowserTab, position: Position) {
  box = tab.bounding_box(css(".surface"))
  offset = position * min(box.width / 1000.0, box.height / 720.0)
  tab.point_at(css(".surface"), box.width / 2.0 + offset.x, box.height / 2.0 + offset.y)
}

pub fn click_at(tab: BrowserTab, position: Position) {
  point_at(tab, position)
  tab.pointer_down()
  tab.pointer_up()
}

// A terrain with no scenery.
pub fn terrain_of(height: Field) -> Terrain {
  Terrain {
    height,
    coasts: height.contours(0.0),
    shallows: [],
    forests: [],
    hills: [],
    peaks: [],
    ice: [],
  }
}

// How far a point is inside a circle, as the height of a round land.
pub fn inside(center: Point, km: F64, point: Point) -> F64 {
  km - sphere.distance_km(center, point)
}

// A flight through these latitudes and longitudes.
pub fn flight_through(degrees: [(F64, F64)], hawks: Hawks) -> Flight {
  stops = degrees.map(((north, east)) => sphere.at_degrees(north, east))
  summer = Home { land: "North", place: stops[0] }
  winter = Home { land: "South", place: stops[stops.size - 1] }
  var network = Network(stops.size)
  for to in 1..stops.size {
    network.add(Leg { from: to - 1, to, land_km: 1, water_km: 0 })
  }

  flock = Flock { name: "Flock of {hawks}", hawks, summer, winter }
  migration.fly([flock], Airways { waypoints: stops, network }, 1)[0]
}

// The strokes of every path in one ink.
pub fn strokes_of(tab: BrowserTab, ink: Str) -> List<List<Position>> {
  paths = List.filled_by(tab.count(css(".ink-{ink}")), i => {
    path_of(tab, ":nth-child({i + 1} of .ink-{ink})")
  })

  paths.flat_map(path => strokes_in(path))
}

// The lens that the page starts with, or has once it has been centered on a place.
pub fn lens_on(projection: Projection, center: Point) -> Lens {
  Lens(Shape(projection), lens.facing(center), Frame { width: 1000.0, height: 720.0 })
}
