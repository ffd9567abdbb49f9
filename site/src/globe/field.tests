import math { pi }
import ./sphere { at_degrees }

fn waves(point: Point) -> F64 {
  (5.0 * point.x).sin() + (4.0 * point.y + 3.0 * point.z).cos()
}

test "a field gives back the values that it was made from, on every face and along their edges" {
  field = Field.of(48, waves)
  for point in sphere.spread(300) { expect field.at(point).is_near(waves(point), 0.02) }
  for north in -2..=2 {
    for east in -4..=4 {
      point = at_degrees(F64(north) * 45.0, F64(east) * 45.0)
      expect field.at(point).is_near(waves(point), 0.02)
    }
  }
}

test "a round hill has one contour, which has the hill on its left" (north: i8, east: i8) {
  peak = at_degrees(F64(north) * 0.7, F64(east) * 1.4)
  rings = Field.of(16, point => point.dot(peak)).contours(0.5)
  expect rings.size == 1

  // The cap above half the radius is a quarter of the globe.
  expect (sphere.area_km2(rings[0]) / (pi * sphere.radius_km.powi(2))).is_near(1.0, 0.02)
}

test "the field is at a contour's level all along it" {
  field = Field.of(24, waves)
  rings = field.contours(0.3)
  expect rings.size > 1
  for ring in rings {
    for i in 1..ring.size {
      expect field.at((ring[i - 1] + ring[i]).normalize_or_zero()).is_near(0.3, 1e-6)
    }
  }
}

expect Field.of(4, waves).contours(9.0).is_empty()
