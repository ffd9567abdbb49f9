// Which way the globe is turned beneath the map, and where that puts each point in a picture.
import vectors
import extra/space { Mat3, Quat }
import ./projection { Position, Shape }
import ./seam { Line }
import ./sheet
import ./globe/sphere { Point, Ring }

// A turn of the globe. It takes the place at the map's center to `front`, and whatever is drawn
// straight above that toward the north pole.
pub type Turn = Quat<F64>

pub const front: Point = vectors.vec3(1.0, 0.0, 0.0)

pub fn about(axis: Point, angle: F64) -> Turn {
  Turn.from_axis_angle(axis, angle) else Turn.identity()
}

const east: Point = vectors.vec3(0.0, 1.0, 0.0)

// The turn that puts a place at the center, with north up.
pub fn facing(place: Point) -> Turn {
  about(east, sphere.latitude(place)).times(about(sphere.north_pole, -sphere.longitude(place)))
}

// The turn that lays a line across the middle of the map, where every projection bends it least. Of
// the two such turns, it's the one that has north nearer the top.
pub fn along(line: [Point]) -> Turn {
  var total = Point.zero()
  for point in line { total += point }

  middle = total.normalize() else return facing(line.first() else front)
  (early, late) = (line[line.size / 6], line[line.size - 1 - line.size / 6])
  ahead = sphere.heading(middle, late - early)
  right = if middle.cross(ahead).z >= 0.0 { ahead } else { ahead * -1.0 }
  Turn.from_mat3(Mat3 { x: middle, y: right, z: middle.cross(right) }.transpose())
    else facing(middle)
}

pub fn center_of(turn: Turn) -> Point { turn.inverse().rotate(front) }

// The size of a picture. Positions in it are measured from its middle.
pub data Frame { width: F64, height: F64 }

pub fn Frame.view_box(self) -> Text { "{-@width / 2.0} {-@height / 2.0} {@width} {@height}" }

// The picture is drawn as large as fits in its element, and in the middle of it.
fn Frame.pixels_a_unit(self, element: Frame) -> F64 {
  min(element.width / @width, element.height / @height)
}

pub fn Frame.position_under(self, x: F64, y: F64, element: Frame) -> Position {
  vectors.vec2(x - element.width / 2.0, y - element.height / 2.0) / @pixels_a_unit(element)
}

// A zoomed map spills out of its frame, as far as the element's edges.
pub fn Frame.shown_in(self, element: Frame) -> Frame {
  pixels = @pixels_a_unit(element)
  Frame { width: element.width / pixels, height: element.height / pixels }
}

pub fn Frame.has(self, position: Position) -> Bool {
  position.x.abs() <= @width / 2.0 and position.y.abs() <= @height / 2.0
}

// `scale` is the length of the globe's radius at the center of the picture.
pub type Lens { shape: Shape, onto_sheet: Mat3<F64>, pub readonly scale: F64 }

// At a zoom of 1, the whole map just fits in the frame.
pub fn Lens.new(take shape: Shape, turn: Turn, frame: Frame, zoom: F64 = 1.0) -> Lens {
  var extent = Position.zero()
  for spot in sheet.border() { extent = extent.max(shape.project(spot).abs()) }

  scale = 0.49 * zoom * min(frame.width / extent.x, frame.height / extent.y)
  onto_sheet = Mat3.from_quat(about(east, -shape.center_latitude()).times(turn))
  Lens { shape, onto_sheet, scale }
}

// Where a place is drawn, or none if this map doesn't show it.
pub fn Lens.position_of(self, place: Point) -> Position? {
  spot = sheet.spot_of(@onto_sheet.apply(place))
  if @shape.shows(spot) { @shape.project(spot) * @scale } else { none }
}

pub fn Lens.place_at(self, position: Position) -> Point? {
  @onto_sheet.transpose().apply(try @shape.unproject(position / @scale))
}

// The turn after a drag, which keeps the place that was grabbed under the pointer. Off the map
// there's nothing to grab, so the globe rolls as if it had been dragged at its center.
pub fn Lens.dragged(self, turn: Turn, from: Position, to: Position) -> Turn {
  if @place_at(from) is some(grabbed) and @place_at(to) is some(target) {
    roll = Turn.rotation_between(grabbed, target) else return turn
    return turn.times(roll).normalize() else turn
  }

  nudged(turn, (to - from) / @scale)
}

// The turn after the center has been moved right and down by these angles.
pub fn nudged(turn: Turn, by: Position) -> Turn {
  about(sphere.north_pole, by.x).times(about(east, by.y)).times(turn).normalize() else turn
}

// The area that a ring seems to enclose, going by the scale at the map's center.
pub fn Lens.apparent_km2(self, ring: Ring) -> F64 {
  var doubled = 0.0
  for area in sheet.lay_region([ring], @onto_sheet).areas {
    corners = area.map(spot => @shape.project(spot))
    for i, corner in corners { doubled += corners[(i + 1) % corners.size].cross(corner) }
  }

  max(doubled, 0.0) / 2.0 * sphere.radius_km * sphere.radius_km
}

// The straight steps that a line is drawn as, without those that this map doesn't show.
pub fn Lens.steps(self, line: [Point]) -> List<(Position, Position)> {
  var steps = List<(Position, Position)>()
  for piece in sheet.lay_line(line, @onto_sheet) {
    for i in 1..piece.size {
      if not (@shape.shows(piece[i - 1]) or @shape.shows(piece[i])) { continue }
      steps.push((@shape.project(piece[i - 1]) * @scale, @shape.project(piece[i]) * @scale))
    }
  }

  steps
}

// These return SVG path data.

pub fn Lens.outline(self) -> Text { @polygons([sheet.border()]) }

pub fn Lens.lines(self, lines: [List<Point>]) -> Text {
  @strokes(lines.flat_map(line => sheet.lay_line(line, @onto_sheet)))
}

// Each is a stroke with no length, which a round cap makes into a dot.
pub fn Lens.dots(self, places: [Point]) -> Text {
  positions = places.filter_map(place => @position_of(place))
  positions.map(position => "M{tenths(position.x)} {tenths(position.y)}Z").join("")
}

pub fn Lens.areas(self, rings: [Ring]) -> Text {
  @polygons(sheet.lay_region(rings, @onto_sheet).areas)
}

pub fn Lens.areas_and_shores(self, rings: [Ring]) -> (Text, Text) {
  region = sheet.lay_region(rings, @onto_sheet)
  (@polygons(region.areas), @strokes(region.shores))
}

fn Lens.polygons(self, areas: [Line]) -> Text {
  var path = ""
  for area in areas {
    for i, spot in area {
      @add_point(edit path, if i == 0 { "M" } else { "L" }, spot)
    }

    path.add("Z")
  }

  path
}

// The pen lifts where a line leaves what the map shows, just after it has reached the outline.
fn Lens.strokes(self, lines: [Line]) -> Text {
  var path = ""
  for line in lines {
    var is_down = false
    for i in 1..line.size {
      is_shown = @shape.shows(line[i - 1]) or @shape.shows(line[i])
      if is_shown and not is_down { @add_point(edit path, "M", line[i - 1]) }
      if is_shown { @add_point(edit path, "L", line[i]) }
      is_down = is_shown
    }
  }

  path
}

fn Lens.add_point(self, edit path: Text, command: Str, spot: seam.Spot) {
  position = @shape.project(spot) * @scale
  path.add("{command}{tenths(position.x)} {tenths(position.y)}")
}

// Writes 12.34 as "123e-1". A whole number is much quicker to print than a fraction, and a frame of
// the map has some thirty thousand.
pub fn tenths(x: F64) -> Text {
  "{(x * 10.0).round().to_int_clamped(-9_999_999, 9_999_999)}e-1"
}
