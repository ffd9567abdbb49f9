import ./sphere { at_degrees }

test "a great crossing comes first, and then the earliest kept lookout with those coordinates" {
  world = planet.invent(2)
  (eskava, ridge) = (at_degrees(23.0, -117.7), at_degrees(30.0, -122.0))
  (first, second) = (at_degrees(30.04, -121.96), at_degrees(29.99, -122.01))
  next_door = at_degrees(30.0, -122.051)
  expect locate(world, eskava, [eskava]) == world.crossings[0].shore
  expect locate(world, ridge, [eskava, next_door, first, second, ridge]) == first
  expect locate(world, ridge, [second, first]) == second
  expect locate(world, ridge, [eskava, next_door]) == ridge
  expect locate(world, ridge, []) == ridge
}

test "a kept lookout is passed over if it sees other flocks, even at just one setting" {
  // These two part only when the dial is at 20.
  (linked, beyond) = (at_degrees(-22.9, -54.0), at_degrees(-22.9, -53.96))
  (world, alike) = (planet.invent(2), at_degrees(-22.9, -54.04))
  expect locate(world, linked, [beyond]) == linked
  expect locate(world, linked, [beyond, alike]) == alike
}

test "a lookout whose card shows the date line or a pole is opened by every form of that" {
  (world, beside) = (planet.invent(2), at_degrees(70.0, 179.94))
  (line, pole) = (at_degrees(70.02, 179.97), at_degrees(89.97, 37.0))
  for east in [180.0, -180.0] {
    expect locate(world, at_degrees(70.0, east), [beside, pole, line]) == line
    expect locate(world, at_degrees(90.0, east), [beside, line, pole]) == pole
    expect locate(world, at_degrees(-90.0, east), [line, pole]) == at_degrees(-90.0, east)
  }
}

test "a great crossing on the date line is opened from either side" {
  // Their cards say 180.0°E and 180.0°W.
  (seed, name, north) = each((97, "Kelmere Strait", -12.9), (472, "Yarria Strait", 22.0))
  world = planet.invent(u32(seed))
  crossing = world.crossings.first_where(other => other.name == name) else panic("it's there")
  for east in [180.0, -180.0] {
    expect locate(world, at_degrees(north, east), []) == crossing.shore
  }
}
