// Compares what a map or a poster has drawn with what's on the globe. Each drawing is given as its
// strokes, along with the lens that it should have been drawn through.
import ./helpers { number_in }
import ./scene { Layer }
import ./lens { Lens }
import ./globe/migration { Flight }
import ./projection { Position }
import ./globe/sphere { Point }
import ./globe/terrain { Terrain }

// Nothing is drawn that isn't flown, and every stop and leg that's in view is drawn.
pub fn expect_streams(strokes: [List<Position>], through: Lens, flights: [Flight]) {
  drawn = strokes.flat_map(stroke => stroke)
  track = flights.flat_map(flight => flight.track)
  for position in drawn {
    place = through.place_at(position) else continue
    expect track.any(point => point.dot(place) > (150.0 / sphere.radius_km).cos())
  }

  for stop in flights.flat_map(flight => flight.stops) {
    expected = through.position_of(stop) else continue
    expect drawn.any(position => (position - expected).length_squared() < 0.02)
  }

  for flight in flights {
    for i in 1..flight.stops.size {
      middle = (flight.stops[i - 1] + flight.stops[i]).normalize_or_zero()
      expected = through.position_of(middle) else continue
      expect distance_to(strokes, expected) < through.scale / 200.0
    }
  }
}

// How far a position is from the nearest of the strokes.
pub fn distance_to(strokes: [List<Position>], position: Position) -> F64 {
  var least = 1e9
  for stroke in strokes {
    for i, end in stroke {
      start = stroke[max(i - 1, 0)]
      share = (position - start).dot(end - start) / max((end - start).length_squared(), 1e-9)
      least = min(least, (start.mix(end, share.clamp(0.0, 1.0)) - position).length())
    }
  }

  least
}

// The coast is stroked where the ground is at sea level, and no coast is left out.
pub fn expect_coast(strokes: [List<Position>], through: Lens, terrain: Terrain) {
  for position in strokes.flat_map(stroke => stroke) {
    // Nearer its outline, a round map squeezes too many kilometers into a tenth of a pixel.
    if through.place_at(position * 1.05) is none { continue }
    place = through.place_at(position) else panic("that's on the map")
    expect terrain.height.at(place).abs() < 0.005
  }

  for coast in terrain.coasts {
    expected = through.position_of(coast[0]) else continue
    expect distance_to(strokes, expected) < 0.1
  }
}

// Just the ground above sea level is painted.
pub fn expect_land(areas: [List<Position>], through: Lens, terrain: Terrain) {
  var compared = 0
  for place in sphere.spread(200) {
    height = terrain.height.at(place)
    position = through.position_of(place) else continue

    // A map's outline is a polygon with rounded numbers, so its last fifth of a pixel is neither in
    // nor out.
    if through.place_at(position + position.normalize_or_zero() * 0.2) is none { continue }
    if height.abs() <= 0.01 { continue }
    expect is_painted(areas, position) == (height > 0.0)
    compared += 1
  }

  expect compared > 70
}

// Whether SVG's usual rule for filling would paint a position.
pub fn is_painted(areas: [List<Position>], position: Position) -> Bool {
  var winding = 0
  for area in areas {
    for i, a in area {
      b = area[(i + 1) % area.size]
      if (a.y <= position.y) == (b.y <= position.y) { continue }
      if a.x + (b.x - a.x) * (position.y - a.y) / (b.y - a.y) > position.x {
        winding += if a.y < b.y { 1 } else { -1 }
      }
    }
  }

  winding != 0
}

// A lookout's circle goes all the way round it, 300 km away. A path is rounded to a tenth of a
// pixel, which is up to 5 km.
pub fn expect_sight(area: [List<Position>], edge: [List<Position>], through: Lens, lookout: Point) {
  expect edge.size == 1 and edge[0].first() == edge[0].last()
  for position in edge[0] {
    expect km_from(lookout, position, through).is_near(300.0, 5.0)
  }

  // At the middle of a round map, the shape that's filled also runs in to the center and back.
  for position in area.flat_map(shape => shape) {
    expect km_from(lookout, position, through) < 305.0
  }

  for place in sphere.circle(lookout, 290.0, 12) {
    expect through.position_of(place) is some(position) and is_painted(area, position)
  }
}

fn km_from(place: Point, position: Position, through: Lens) -> F64 {
  sphere.distance_km(place, through.place_at(position) else panic("that's off the map"))
}

// `attribute` reads one of the attributes of the path that should be this layer.
pub fn expect_inked(layer: Layer, attribute: fn(Str) -> Text?) {
  ink = layer.ink
  expect attribute("fill") == Text(ink.fill) and attribute("stroke") == Text(ink.stroke)
  expect number_in(attribute("stroke-width") else "").is_near(ink.width * layer.weight, 0.001)
  expect number_in(attribute("opacity") else "").is_near(ink.opacity, 0.001)
}
