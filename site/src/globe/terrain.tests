test "a planet is mostly sea, and has land in the far north" {
  terrain = invent(each(1, 2, 3, 999_999))
  land = sphere.spread(1000).filter(point => terrain.height.at(point) > 0.0)
  expect 200 < land.size < 500
  expect land.count(point => sphere.latitude(point).to_degrees() > 70.0) > 5
}

test "a number always gives the same planet, and another number a different one" {
  expect invent(5).coasts == invent(5).coasts
  expect invent(5).coasts != invent(6).coasts
}
