import math { pi }

const km_a_degree = radius_km * pi / 180.0

test "distances go the short way, across the date line or over a pole" {
  across = distance_km(at_degrees(0.0, 175.0), at_degrees(0.0, -175.0))
  over = distance_km(at_degrees(80.0, 0.0), at_degrees(80.0, 180.0))
  expect across.is_near(10.0 * km_a_degree, 0.001)
  expect over.is_near(20.0 * km_a_degree, 0.001)
}

test "an arc has even steps and reaches its end, even at the same or the opposite point" {
  from = at_degrees(20.0, 30.0)
  to = each(at_degrees(-40.0, 170.0), from, from * -1.0)
  points = arc(from, to, 100.0)
  expect distance_km(points[0], from) < 0.001 and distance_km(points[points.size - 1], to) < 0.001
  for i in 1..points.size { expect distance_km(points[i - 1], points[i]) <= 100.001 }
}

test "the distance to an arc is that to the nearest of its points" (north: i8, east: i8) {
  point = at_degrees(F64(north) * 0.7, F64(east) * 1.4)
  (from, to) = (at_degrees(10.0, -20.0), at_degrees(40.0, 35.0))
  nearest = arc(from, to, 4.0).map(step => distance_km(point, step)).min() else 0.0
  expect distance_to_arc_km(point, from, to).is_near(nearest, 2.0)
}

test "an arc with no length is as far away as its one point" {
  (point, end) = (at_degrees(10.0, 0.0), at_degrees(0.0, 0.0))
  expect distance_to_arc_km(point, end, end).is_near(10.0 * km_a_degree, 0.001)
}

// A lookout's count rests on this, for legs anywhere and places about as far off as it can see.
test "the distance to any leg is right, from beside it or beyond its ends" (
  leg: (i8, i8, i8, i8),
  along: u8,
  aside: u8,
  bearing: u8,
) {
  from = at_degrees(F64(leg.0) * 0.703125, F64(leg.1) * 1.40625)
  toward = at_degrees(F64(leg.2) * 0.703125, F64(leg.3) * 1.40625)
  direction = heading(from, toward)

  // A charted leg is short, and a beeline can go almost halfway round the globe.
  (longest_km, stride_km) = each((1500.0, 10.0), (18_800.0, 78.0))
  to = travel(from, direction, min(distance_km(from, toward), longest_km) / radius_km)
  beside = travel(from, direction, (F64(along) * stride_km - 500.0) / radius_km)
  point = circle(beside, F64(aside) * 2.0, 256)[bearing]
  nearest = arc(from, to, 2.0).map(step => distance_km(point, step)).min() else 0.0
  expect distance_to_arc_km(point, from, to).is_near(nearest, 1.01)
}

test "a ring encloses what's on its left" {
  globe = 4.0 * pi * radius_km * radius_km
  octant = [at_degrees(0.0, 0.0), at_degrees(0.0, 90.0), north_pole]
  expect (area_km2(octant) / globe).is_near(1.0 / 8.0, 1e-9)
  expect (area_km2(octant.reversed()) / globe).is_near(7.0 / 8.0, 1e-9)
  expect (area_km2(circle(north_pole, 100.0, 360)) / (pi * 100.0 * 100.0)).is_near(1.0, 0.001)
}

test "no place is far from a spread of points" (north: i8, east: i8) {
  place = at_degrees(F64(north) * 0.7, F64(east) * 1.4)
  expect spread(500).any(point => distance_km(place, point) < 750.0)
}
