// Hand-made ground and flights, for tests.
import ./airways { Airways }
import ./field { Field }
import ./flocks { Flock, Hawks, Home }
import ./migration { Flight }
import ./routes { Leg, Network }
import ./sphere { Point }
import ./terrain { Terrain }

// A terrain with no scenery.
pub fn terrain_of(height: Field) -> Terrain {
  Terrain {
    height,
    coasts: height.contours(0.0),
    shallows: [],
    forests: [],
    hills: [],
    peaks: [],
    ice: [],
  }
}

// How far a point is inside a circle, as the height of a round land.
pub fn inside(center: Point, km: F64, point: Point) -> F64 {
  km - sphere.distance_km(center, point)
}

// A flight through these latitudes and longitudes. Its legs are too cheap for a beeline to beat.
pub fn flight_through(degrees: [(F64, F64)], hawks: Hawks) -> Flight {
  stops = degrees.map(((north, east)) => sphere.at_degrees(north, east))
  summer = Home { land: "North", place: stops[0] }
  winter = Home { land: "South", place: stops[stops.size - 1] }
  var network = Network(stops.size)
  for to in 1..stops.size {
    network.add(Leg { from: to - 1, to, land_km: 1, water_km: 0 })
  }

  flock = Flock { name: "Flock of {hawks}", hawks, summer, winter }
  migration.fly([flock], Airways { waypoints: stops, network }, Field.of(1, _ => 1.0), 1)[0]
}

// What the published page gave, which must never change. planet.tests says why.
pub const crossings_of_planet_2: List<Text> = [
  "Eskava Strait, 23.0°N 117.7°W, 133,886",
  "Selene Strait, 15.8°S 116.0°W, 133,886",
  "Galene Strait, 59.3°N 20.4°W, 133,606",
  "Rosica Strait, 70.8°N 155.8°W, 123,266",
  "Halosk Strait, 12.1°S 36.1°W, 79,442",
  "Calund Strait, 27.5°N 14.3°W, 62,390",
  "Pelmere Narrows, 37.5°N 80.6°E, 57,445",
]
