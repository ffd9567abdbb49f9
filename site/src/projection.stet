// The ways of flattening the globe. Each is described by where it puts the sheet's parallels and
// how far it curls them, so any two can be blended. Lengths are in globe radii, with y pointing
// down, and every projection shows areas at their true size at its center.
import math { pi }
import vectors
import ./seam { Spot, quarter_turn }
import ./sheet { units_a_radian }
import ./globe/sphere

pub type Position = vectors.Vec2<F64>

// A round projection is drawn about the sheet's top edge, which shrinks to the middle of the map.
// `south` and `north` are the sheet's latitudes, in degrees, beyond which nothing is shown.
pub table Projection | title: Str     | is_round: Bool | south: Int | north: Int {
  mercator           | "Mercator"     | false          | -82        | 82
  plate_carree       | "Plate carrée" | false          | -90        | 90
  equal_earth        | "Equal Earth"  | false          | -90        | 90
  azimuthal          | "Azimuthal"    | true           | -90        | 90
  globe              | "Globe"        | true           | 0          | 90
}

pub table Projection.description(self) -> Str {
  :mercator     => "Keeps small shapes true, and swells whatever nears the top or the bottom."
  :plate_carree => "Spaces the parallels evenly, and smears each pole along a whole edge."
  :equal_earth  => "Keeps every area true, and bends shapes to do it."
  :azimuthal    => "Keeps distance and direction from the center true. The rim is one far point."
  :globe        => "Shows the planet as it looks from space, half at a time."
}

// `width` is the length of a radian of longitude, and `drop` how far down the parallel's middle is.
data Parallel { width: F64, drop: F64 }

fn Parallel.mix(self, other: Parallel, share: F64) -> Parallel {
  Parallel { width: mix(@width, other.width, share), drop: mix(@drop, other.drop, share) }
}

pub fn mix(a: F64, b: F64, share: F64) -> F64 { a + (b - a) * share }

fn Projection.parallel(self, degrees: F64) -> Parallel {
  latitude = degrees.clamp(F64(@south), F64(@north)).to_radians()
  match self {
    :mercator => Parallel { width: 1.0, drop: -latitude.tan().asinh() }
    :plate_carree => Parallel { width: 1.0, drop: -latitude }
    :equal_earth => equal_earth_parallel(latitude)
    :azimuthal => Parallel { width: pi / 2.0 - latitude, drop: pi / 2.0 - latitude }
    :globe => Parallel { width: latitude.cos(), drop: latitude.cos() }
  }
}

// The polynomial is from Šavrič, Patterson and Jenny, "The Equal Earth map projection" (2018).
fn equal_earth_parallel(latitude: F64) -> Parallel {
  (a1, a2, a3, a4, m) = (1.340264, -0.081106, 0.000893, 0.003796, 0.75.sqrt())
  t = (m * latitude.sin()).asin()
  slope = a1 + 3.0 * a2 * t.powi(2) + 7.0 * a3 * t.powi(6) + 9.0 * a4 * t.powi(8)
  Parallel {
    width: t.cos() / (m * slope),
    drop: -(a1 * t + a2 * t.powi(3) + a3 * t.powi(7) + a4 * t.powi(9)),
  }
}

// Parallels are worked out a quarter of a degree apart, from the bottom of the sheet up.
const rows = 720
const units_a_row = F64(2 * quarter_turn / rows)

// A projection, or a stage on the way from one to another. `curl` runs from 0, where parallels are
// straight, to 1, where they close into circles.
pub type Shape {
  parallels: List<Parallel>,
  curl: F64,
  pub readonly south: Int,
  pub readonly north: Int,
}

pub fn Shape.new(projection: Projection) -> Shape {
  parallels = List.filled_by(rows + 1, i => projection.parallel(F64(i) * 180.0 / F64(rows) - 90.0))
  middle = parallels[if projection.is_round { rows } else { rows / 2 }].drop
  Shape {
    parallels: parallels.map(parallel => Parallel { ..parallel, drop: parallel.drop - middle }),
    curl: if projection.is_round { 1.0 } else { 0.0 },
    south: projection.south * quarter_turn / 90,
    north: projection.north * quarter_turn / 90,
  }
}

pub fn Shape.blend(self, other: Shape, share: F64) -> Shape {
  if share >= 1.0 { return other }

  var shape = Shape {
    parallels: List.filled_by(rows + 1, i => @parallels[i].mix(other.parallels[i], share)),
    curl: mix(@curl, other.curl, share),
    south: min(@south, other.south),
    north: max(@north, other.north),
  }

  middle = shape.parallel_at(shape.center_latitude() * units_a_radian).drop
  for edit parallel in shape.parallels { parallel.drop -= middle }
  shape
}

// The latitude on the sheet that's drawn at the middle of the map.
pub fn Shape.center_latitude(self) -> F64 { @curl * pi / 2.0 }

fn Shape.parallel_at(self, y: F64) -> Parallel {
  place = (y + F64(quarter_turn)) / units_a_row
  row = place.floor().to_int_clamped(0, rows - 1)
  @parallels[row].mix(@parallels[row + 1], place - F64(row))
}

pub fn Shape.shows(self, spot: Spot) -> Bool { @south <= spot.y <= @north }

// A spot that isn't shown lands on the map's outline.
pub fn Shape.project(self, spot: Spot) -> Position {
  parallel = @parallel_at(F64(spot.y))
  longitude = F64(spot.x) / units_a_radian
  if @curl < 1e-6 {
    return vectors.vec2(parallel.width * longitude, parallel.drop)
  }

  (radius, angle) = (parallel.width / @curl, longitude * @curl)
  vectors.vec2(radius * angle.sin(), parallel.drop - radius * (1.0 - angle.cos()))
}

// The point of the turned globe that's drawn at a position. It's none off the map, and on a map
// that's only partly curled.
pub fn Shape.unproject(self, position: Position) -> sphere.Point? {
  if 0.0 < @curl < 1.0 { return none }

  drop = if @curl == 0.0 { position.y } else { position.length() }
  row = @parallels.partition_point(parallel => parallel.drop > drop)
  if row == 0 or row > rows { return none }

  (below, above) = (@parallels[row - 1], @parallels[row])
  share = (below.drop - drop) / (below.drop - above.drop)
  longitude = if @curl == 0.0 {
    position.x / below.mix(above, share).width
  } else {
    position.x.atan2(position.y)
  }

  if longitude.abs() > pi { return none }
  sphere.at_degrees((F64(row - 1) + share) * 180.0 / F64(rows) - 90.0, longitude.to_degrees())
}
