import math { pi }

const km_a_degree = radius_km * pi / 180.0

expect coordinates(at_degrees(36.14, -5.35001)) == "36.1°N 5.4°W"
expect coordinates(at_degrees(-0.01, -0.01)) == "0.0°N 0.0°E"
expect coordinates(at_degrees(-70.0, 179.0)) == "70.0°S 179.0°E"

test "distances go the short way, across the date line or over a pole" {
  across = distance_km(at_degrees(0.0, 175.0), at_degrees(0.0, -175.0))
  over = distance_km(at_degrees(80.0, 0.0), at_degrees(80.0, 180.0))
  expect across.is_near(10.0 * km_a_degree, 0.001)
  expect over.is_near(20.0 * km_a_degree, 0.001)
}

test "an arc has even steps and reaches its end, even at the same or the opposite point" {
  from = at_degrees(20.0, 30.0)
  to = each(at_degrees(-40.0, 170.0), from, from * -1.0)
  points = arc(from, to, 100.0)
  expect distance_km(points[0], from) < 0.001 and distance_km(points[points.size - 1], to) < 0.001
  for i in 1..points.size { expect distance_km(points[i - 1], points[i]) <= 100.001 }
}

test "the distance to an arc is that to the nearest of its points" (north: i8, east: i8) {
  point = at_degrees(F64(north) * 0.7, F64(east) * 1.4)
  (from, to) = (at_degrees(10.0, -20.0), at_degrees(40.0, 35.0))
  nearest = arc(from, to, 4.0).map(step => distance_km(point, step)).min() else 0.0
  expect distance_to_arc_km(point, from, to).is_near(nearest, 2.0)
}

test "an arc with no length is as far away as its one point" {
  (point, end) = (at_degrees(10.0, 0.0), at_degrees(0.0, 0.0))
  expect distance_to_arc_km(point, end, end).is_near(10.0 * km_a_degree, 0.001)
}

// A lookout's count rests on this, for legs anywhere and places about as far off as it can see.
test "the distance to any leg is right, from beside it or beyond its ends" (
  leg: (i8, i8, i8, i8),
  along: u8,
  aside: u8,
  bearing: u8,
) {
  from = at_degrees(F64(leg.0) * 0.703125, F64(leg.1) * 1.40625)
  toward = at_degrees(F64(leg.2) * 0.703125, F64(leg.3) * 1.40625)
  direction = heading(from, toward)

  // A charted leg is short, and a beeline can go almost halfway round the globe.
  (longest_km, stride_km) = each((1500.0, 10.0), (18_800.0, 78.0))
  to = travel(from, direction, min(distance_km(from, toward), longest_km) / radius_km)
  beside = travel(from, direction, (F64(along) * stride_km - 500.0) / radius_km)
  point = circle(beside, F64(aside) * 2.0, 256)[bearing]
  nearest = arc(from, to, 2.0).map(step => distance_km(point, step)).min() else 0.0
  expect distance_to_arc_km(point, from, to).is_near(nearest, 1.01)
}

test "a ring encloses what's on its left" {
  globe = 4.0 * pi * radius_km * radius_km
  octant = [at_degrees(0.0, 0.0), at_degrees(0.0, 90.0), north_pole]
  expect (area_km2(octant) / globe).is_near(1.0 / 8.0, 1e-9)
  expect (area_km2(octant.reversed()) / globe).is_near(7.0 / 8.0, 1e-9)
  expect (area_km2(circle(north_pole, 100.0, 360)) / (pi * 100.0 * 100.0)).is_near(1.0, 0.001)
}

test "no place is far from a spread of points" (north: i8, east: i8) {
  place = at_degrees(F64(north) * 0.7, F64(east) * 1.4)
  expect spread(500).any(point => distance_km(place, point) < 750.0)
}

test "a point's exact text reads back to its last bit" {
  odd: List<Point> = [vectors.vec3(-1.0, -0.0, 0.0), vectors.vec3(5e-324, 6e-17, 1.0)]
  for point in spread(2000) + odd {
    back = from_exact_text(exact_text(point)) else panic("it's on the globe")
    expect [back.x, back.y, back.z].map(n => n.bits())
      == [point.x, point.y, point.z].map(n => n.bits())
  }
}

test "a text that isn't a point of the globe isn't read" {
  for text in ["", "1_0", "1_0_0_0", "0_0_0", "1.001_0_0", "nan_0_0", "1e300_1e300_0", "1_0_"] {
    expect from_exact_text(text) is none
  }
}

expect short_text(at_degrees(36.14, -5.35001)) == "36.1N5.4W"
expect short_text(at_degrees(-0.01, -0.01)) == "0.0N0.0E"

test "any point's short text reads back as a place whose card shows the same" {
  // These take in every latitude and longitude that a card can show, and both poles.
  meridian = List.filled_by(1801, i => at_degrees(F64(i - 900) / 10.0, -179.97))
  parallels = [-90.0, 0.04, 89.96].flat_map(north => {
    List.filled_by(3601, i => at_degrees(north, F64(i - 1800) / 10.0))
  })

  for point in meridian + parallels + spread(2000) {
    back = from_short_text(short_text(point)) else panic("it's on the globe")
    expect coordinates(back) == coordinates(point) and distance_km(back, point) < 7.5
  }
}

test "a short text may have small letters and whole degrees" {
  expect from_short_text("9.2n45w") == at_degrees(9.2, -45.0)
  expect from_short_text("09s120.5e") == at_degrees(-9.0, 120.5)
  expect from_short_text("90S180W") == at_degrees(-90.0, -180.0)
  expect from_short_text("90.0N180.0E") == at_degrees(90.0, 180.0)
  expect from_short_text("0S0W") == at_degrees(0.0, 0.0)
}

test "a short text that's out of range or misspelled isn't read" {
  text = each(
    "90.1N0E",
    "91S0E",
    "0N180.1W",
    "0N181E",
    "99999999999999999999N0E",
    "-23N117W",
    "+23N117W",
    "23N-117W",
    "23N+117W",
    "",
    "N",
    "NE",
    "23N",
    "23NW",
    "23N117",
    "23117W",
    "117W23N",
    "23N117S",
    "23N117WW",
    "23NS117W",
    "23N117W.",
    "23.N117W",
    ".5N117W",
    "23.05N117W",
    "23.-N117W",
    "2.3.0N117W",
    "23,0N117W",
    "1e1N0E",
    "0N1e1E",
    "nanN0E",
    "23N 117W",
    "23°N117°W",
    "２N0E",
  )
  expect from_short_text(text) is none
}

test "whatever is typed, a place that's read is on the globe" (text: Text) {
  for typed in [text, "{text}N0E", "0N{text}E"] {
    expect (from_short_text(typed) else north_pole).length().is_near(1.0, 1e-9)
  }
}
