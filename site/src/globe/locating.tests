import ./sphere { at_degrees }

test "a great crossing comes first, and then the earliest kept lookout with those coordinates" {
  world = planet.invent(2)
  (eskava, ridge) = (at_degrees(23.0, -117.7), at_degrees(30.0, -122.0))
  (first, second) = (at_degrees(30.04, -121.96), at_degrees(29.99, -122.01))
  next_door = at_degrees(30.0, -122.051)
  expect locate(world, eskava, [eskava]) == world.crossings[0].shore
  expect locate(world, ridge, [eskava, next_door, first, second, ridge]) == first
  expect locate(world, ridge, [second, first]) == second
  expect locate(world, ridge, [eskava, next_door]) == ridge
  expect locate(world, ridge, []) == ridge
}

test "a kept lookout is passed over if it sees other flocks, even at just one setting" {
  // These two part only when the dial is at 20.
  (named, beyond) = (at_degrees(-22.9, -54.0), at_degrees(-22.9, -53.96))
  (world, alike) = (planet.invent(2), at_degrees(-22.9, -54.04))
  expect locate(world, named, [beyond]) == named
  expect locate(world, named, [beyond, alike]) == alike
}
