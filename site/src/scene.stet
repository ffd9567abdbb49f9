// What a map is made of: paths, each in one of a few inks, and the lands' names.
import ./globe/flocks { Flock }
import ./globe/lands { Land }
import ./lens { Lens }
import ./globe/lookout
import ./globe/migration { Flight, Stream }
import ./projection { Position }
import ./globe/sphere { Point }
import ./globe/terrain { Terrain }
import ./true_size

pub table Ink  | fill: Literal | stroke: Literal | width: F64 | opacity: F64 {
  rim          | "none"        | "#2c4650"       | 3.0        | 1.0
  sea          | "#8fb8bf"     | "none"          | 0.0        | 1.0
  shallows     | "#a9cbcc"     | "none"          | 0.0        | 1.0
  land         | "#f0e2bd"     | "none"          | 0.0        | 1.0
  forests      | "#cfd5a3"     | "none"          | 0.0        | 1.0
  hills        | "#b99a6b"     | "none"          | 0.0        | 0.3
  peaks        | "#9c7b52"     | "none"          | 0.0        | 0.35
  ice          | "#fbfaf4"     | "none"          | 0.0        | 0.9
  grid         | "none"        | "#2c4650"       | 0.5        | 0.25
  equator      | "none"        | "#2c4650"       | 0.9        | 0.4
  coast        | "none"        | "#3f5a5e"       | 0.7        | 1.0
  stream       | "none"        | "#b5441d"       | 1.0        | 1.0
  home_ring    | "none"        | "#7a2a10"       | 6.0        | 1.0
  summer       | "none"        | "#fffaf0"       | 3.6        | 1.0
  faint_stream | "none"        | "#b5441d"       | 1.0        | 0.3
  sight        | "#f2c063"     | "none"          | 0.0        | 0.4
  sight_edge   | "none"        | "#12262d"       | 1.4        | 1.0
  casing       | "none"        | "#fffaf0"       | 5.5        | 0.85
  followed     | "none"        | "#12262d"       | 2.6        | 1.0
  beeline      | "none"        | "#12262d"       | 1.4        | 0.8
  night        | "#12262d"     | "none"          | 0.0        | 1.0
  gilt         | "none"        | "#f2c063"       | 1.0        | 0.6
}

// `weight` multiplies the ink's width.
pub data Layer { ink: Ink, path: Text, weight: F64 = 1.0 }

pub fn ground(terrain: Terrain, through: Lens) -> List<Layer> {
  (land, coast) = through.areas_and_shores(terrain.coasts)
  outline = through.outline()
  [
    Layer { ink: :rim, path: outline },
    Layer { ink: :sea, path: outline },
    Layer { ink: :shallows, path: through.areas(terrain.shallows) },
    Layer { ink: :land, path: land },
    Layer { ink: :forests, path: through.areas(terrain.forests) },
    Layer { ink: :hills, path: through.areas(terrain.hills) },
    Layer { ink: :peaks, path: through.areas(terrain.peaks) },
    Layer { ink: :ice, path: through.areas(terrain.ice) },
    Layer { ink: :grid, path: through.lines(grid()) },
    Layer { ink: :equator, path: through.lines([parallel(0.0)]) },
    Layer { ink: :coast, path: coast },
  ]
}

fn grid() -> List<List<Point>> {
  meridians = List.filled_by(12, i => meridian(F64(i) * 30.0))
  meridians + [-60.0, -30.0, 30.0, 60.0].map(parallel)
}

fn meridian(longitude: F64) -> List<Point> {
  List.filled_by(91, i => sphere.at_degrees(F64(i) * 2.0 - 90.0, longitude))
}

fn parallel(latitude: F64) -> List<Point> {
  List.filled_by(181, i => sphere.at_degrees(latitude, F64(i) * 2.0))
}

// A stream is drawn wider for more hawks, and those of one width share a path.
pub fn flyways(streams: [Stream], ink: Ink, through: Lens) -> List<Layer> {
  var by_width = Map<Int, List<List<Point>>>()
  for stream in streams {
    halves = (F64(stream.hawks).sqrt() / 32.0).to_int_clamped(2, 20)
    by_width.get_or_insert(halves, []).push(stream.track)
  }

  by_width.map((halves, tracks) => {
    Layer { ink, path: through.lines(tracks), weight: F64(halves) / 2.0 }
  })
}

// A flock's summer home is an open dot, and its winter home a solid one.
pub fn homes(flocks: [Flock], through: Lens) -> List<Layer> {
  summers = through.dots(flocks.map(flock => flock.summer.place))
  winters = through.dots(flocks.map(flock => flock.winter.place))
  [Layer { ink: :home_ring, path: summers + winters }, Layer { ink: :summer, path: summers }]
}

// One flock's route, beside the straight line that it might have taken.
pub fn detour(flight: Flight, through: Lens) -> List<Layer> {
  (summer, winter) = (flight.flock.summer.place, flight.flock.winter.place)
  route = through.lines([flight.track])
  [
    Layer {
      ink: :beeline,
      path: through.lines([sphere.arc(summer, winter, migration.track_step_km)]),
    },
    Layer { ink: :casing, path: route },
    Layer { ink: :followed, path: route },
  ]
}

// The circle that a lookout can see.
pub fn sight(place: Point, through: Lens) -> List<Layer> {
  (area, edge) = through.areas_and_shores([sphere.circle(place, lookout.sight_km, 32)])
  [Layer { ink: :sight, path: area }, Layer { ink: :sight_edge, path: edge }]
}

// `note` says how swollen the land is.
pub data Label { key name: Text, note: Text, position: Position }

pub fn land_labels(lands: [Land], through: Lens) -> List<Label> {
  lands.filter_map(land => {
    // A land that's only a sliver at the globe's rim has no room for its name.
    swelling = true_size.swelling_of(land, through)
    if swelling < 0.2 { return none }

    positions = land.inland.filter_map(point => through.position_of(point))
    position = positions.first_where(middle => has_room(middle, through)) else try positions.first()
    Label { name: land.name, note: "×{swelling.to_fixed(1)}", position }
  })
}

// Whether a name that's centered here stays clear of the map's left and right edges.
fn has_room(middle: Position, through: Lens) -> Bool {
  [-34.0, 34.0].all(reach => {
    through.place_at(Position { x: middle.x + reach, y: middle.y }) is not none
  })
}
