import ./sphere { at_degrees }

test "each of the four ways to ask takes in a pair that the one before it doesn't" {
  (zero, minus_zero) = (vectors.vec3(1.0, 0.0, 0.0), vectors.vec3(1.0, -0.0, 0.0))
  expect bits_of(zero) != bits_of(minus_zero) and zero == minus_zero

  (east, west) = (at_degrees(70.0, 180.0), at_degrees(70.0, -180.0))
  expect east != west and is_one_place(east, west) and not share_coordinates(east, west)

  beside = at_degrees(70.0, 179.99)
  expect not is_one_place(east, beside) and share_coordinates(east, beside)
}

test "a list's very point is found first, and then its earliest form of that place" {
  (first, second, third) = (at_degrees(90.0, 0.0), at_degrees(90.0, 50.0), at_degrees(90.0, -90.0))
  beside = at_degrees(89.99, 0.0)
  expect find(second, [beside, first, second]) == 2 and find(first, [second, first]) == 1
  expect find(third, [beside, first, second]) == 1
  expect find(first, [beside]) is none and find(first, []) is none
}
