// Geometry on the globe. A point is a vector of length 1, with z toward the north pole, and an
// angle is in radians unless its name says otherwise.
pub module

import math { tau }
import vectors

pub const radius_km = 6000.0

pub type Point = vectors.Vec3<F64>

pub const north_pole: Point = vectors.vec3(0.0, 0.0, 1.0)

pub fn at_degrees(latitude: F64, longitude: F64) -> Point {
  (north, east) = (latitude.to_radians(), longitude.to_radians())
  vectors.vec3(north.cos() * east.cos(), north.cos() * east.sin(), north.sin())
}

pub fn latitude(point: Point) -> F64 { point.z.clamp(-1.0, 1.0).asin() }
pub fn longitude(point: Point) -> F64 { point.y.atan2(point.x) }

pub fn angle_between(a: Point, b: Point) -> F64 { a.cross(b).length().atan2(a.dot(b)) }
pub fn distance_km(a: Point, b: Point) -> F64 { angle_between(a, b) * radius_km }

// The direction in which to set off from `from` to reach `to`. Every direction leads to the point
// itself and to its opposite, so for those it picks one.
pub fn heading(from: Point, to: Point) -> Point {
  from.cross(to).cross(from).normalize() else (from.unit_perpendicular() else north_pole)
}

// Where someone ends up who leaves `from` in a direction and keeps straight on for an angle.
pub fn travel(from: Point, direction: Point, angle: F64) -> Point {
  from * angle.cos() + direction * angle.sin()
}

// Points along the shortest way from one place to another, ends included, at most `step_km` apart.
pub fn arc(from: Point, to: Point, step_km: F64) -> List<Point> {
  (direction, angle) = (heading(from, to), angle_between(from, to))
  steps = (angle * radius_km / step_km).ceil().to_int_clamped(1, 10_000)
  List.filled_by(steps + 1, i => travel(from, direction, angle * F64(i) / F64(steps)))
}

// How close the shortest way between two places comes to `point`.
pub fn distance_to_arc_km(point: Point, from: Point, to: Point) -> F64 {
  axis = from.cross(to).normalize() else return distance_km(point, from)
  is_alongside = from.cross(point).dot(axis) > 0.0 and point.cross(to).dot(axis) > 0.0
  if not is_alongside { return min(distance_km(point, from), distance_km(point, to)) }

  min(point.dot(axis).abs(), 1.0).asin() * radius_km
}

// A ring's last point joins its first, and what it encloses is on its left.
pub type Ring = List<Point>

pub fn circle(center: Point, km: F64, corners: Int) -> Ring {
  first = heading(center, north_pole)
  second = center.cross(first)
  List.filled_by(corners, i => {
    travel(center, travel(first, second, tau * F64(i) / F64(corners)), km / radius_km)
  })
}

// The area on a ring's left, as a sum of the triangles that its sides make with one of its points.
pub fn area_km2(ring: [Point]) -> F64 {
  var angle = 0.0
  for i in 2..ring.size {
    (a, b, c) = (ring[0], ring[i - 1], ring[i])
    angle += 2.0 * a.dot(b.cross(c)).atan2(1.0 + a.dot(b) + b.dot(c) + c.dot(a))
  }

  angle.floor_mod(2.0 * tau) * radius_km * radius_km
}

// Points spread evenly over the globe, on a spiral that turns by the golden angle.
pub fn spread(count: Int) -> List<Point> {
  List.filled_by(count, i => {
    height = 1.0 - (2.0 * F64(i) + 1.0) / F64(count)
    at_degrees(height.asin().to_degrees(), (F64(i) * 137.507764).floor_mod(360.0))
  })
}
