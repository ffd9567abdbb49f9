fn at(east: Int, north: Int) -> Spot { Spot { x: east * 10_000, y: north * 10_000 } }

test "a line is cut where it meets the edge, going either way" {
  expect split([at(170, 0), at(-150, 40), at(150, 20)]) == [
    [at(170, 0), at(180, 10)],
    [at(-180, 10), at(-150, 40), at(-180, 30)],
    [at(180, 30), at(150, 20)],
  ]
}

test "a step from one edge to the other has no length, and still splits" {
  expect split([at(180, 5), at(-180, 5)]) == [[at(180, 5), at(180, 5)], [at(-180, 5), at(-180, 5)]]
}

expect split([at(-90, 0), at(90, 0)]).size == 1
