fn at(east: Int, north: Int) -> Spot { Spot { x: east * 10_000, y: north * 10_000 } }

fn lands_at(projection: Projection, spot: Spot, x: F64, y: F64) -> Bool {
  (Shape(projection).project(spot) - vectors.vec2(x, y)).length() < 0.0001
}

// These figures are the published ones for a globe of radius 1.
expect lands_at(:mercator, at(90, 60), 1.5708, -1.31696)
expect lands_at(:plate_carree, at(-90, -45), -1.5708, 0.7854)
expect lands_at(:equal_earth, at(180, 0), 2.70663, 0.0)
expect lands_at(:equal_earth, at(0, 90), 0.0, -1.31736)
expect lands_at(:azimuthal, at(90, -30), 2.0944, 0.0)
expect lands_at(:globe, at(0, 60), 0.0, 0.5)

test "unprojecting undoes projecting" (north: i8, east: i8) {
  shape = Shape(each(Projection.all))
  spot = Spot { x: Int(east) * 14_000, y: Int(north) * 6_999 + 7 }
  if not shape.shows(spot) { return }
  found = shape.unproject(shape.project(spot)) else panic("the spot is on the map")
  expected = sphere.at_degrees(F64(spot.y) / 10_000.0, F64(spot.x) / 10_000.0)
  expect sphere.distance_km(found, expected) < 0.01
}

test "there's no place beyond the map's outline" {
  shape = Shape(each(Projection.all))
  (x, y) = each((3.2, 0.0), (0.0, 3.2), (0.0, -3.2), (-3.2, 1.0))
  expect shape.unproject(vectors.vec2(x, y)) is none
}

test "a blend starts at one projection, ends at the other, and keeps its center still" {
  (from, to) = (Shape(each(Projection.all)), Shape(each(Projection.all)))
  spot = at(100, 40)
  expect (from.blend(to, 0.0).project(spot) - from.project(spot)).length() < 0.0001
  expect (from.blend(to, 0.999999).project(spot) - to.project(spot)).length() < 0.0001

  halfway = from.blend(to, 0.5)
  center = at(0, halfway.center_latitude().to_degrees().round().to_int_clamped())
  expect halfway.project(center).length() < 0.0001
}
