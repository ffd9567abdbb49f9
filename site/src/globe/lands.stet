// A planet's continents and large islands.
pub module

import math { tau }
import ./names
import ./sphere { Point, Ring }
import ./terrain { Terrain }

// `inland` has points well away from the water, the farthest first.
pub data Land { key name: Text, outline: Ring, area_km2: F64, inland: List<Point> }

const smallest_km2 = 2_500_000.0
const half_the_globe_km2 = tau * sphere.radius_km * sphere.radius_km
const inland_km = 200.0

// The largest comes first.
pub fn find(terrain: Terrain, seed: u32) -> List<Land> {
  shores = terrain.coasts.map(coast => coast.chunks(3).map(three => three[0]))
  var inland = List.filled(shores.size, List<(Point, F64)>())
  for point in sphere.spread(1500) {
    if terrain.height.at(point) <= 0.0 { continue }

    // The shore that's nearest to a point on land belongs to that same land, or to a lake in it.
    (shore, km) = nearest_shore(shores, point)
    if km > inland_km { inland[shore].push((point, km)) }
  }

  var lands = List<Land>()
  unused_names = names.lands(seed)
  for i, outline in shores {
    // A lake's shore has all the rest of the globe on its left.
    area_km2 = sphere.area_km2(outline)
    if not smallest_km2 < area_km2 < half_the_globe_km2 or inland[i].is_empty() { continue }
    name = unused_names.get(lands.size) else break
    points = inland[i].sorted_by(((_, km)) => -km).map(((point, _)) => point)
    lands.push(Land { name, outline, area_km2, inland: points })
  }

  lands.sorted_by(land => -land.area_km2)
}

// The middle of the whole land by area, which may be water. By Stokes's theorem, adding up all the
// points inside an outline comes to adding up its sides' cross products.
pub fn Land.middle(self) -> Point {
  var total = Point.zero()
  for i, corner in @outline { total += corner.cross(@outline[(i + 1) % @outline.size]) }

  total.normalize() else panic("a land has some area")
}

// Which of the shores is nearest to a point, and how many kilometers away it is.
pub fn nearest_shore(shores: [Ring], point: Point) -> (Int, F64) {
  var nearest = 0, cosine = -1.0
  for i, shore in shores {
    for corner in shore {
      if corner.dot(point) > cosine { (nearest, cosine) = (i, corner.dot(point)) }
    }
  }

  (nearest, min(cosine, 1.0).acos() * sphere.radius_km)
}
