import math { pi }
import ./field { Field }
import ./samples { inside, terrain_of }

test "lands are found largest first, and neither a lake nor an islet is one" {
  (large, small) = (sphere.at_degrees(0.0, 180.0), sphere.north_pole)
  (lake, islet) = (sphere.at_degrees(0.0, 165.0), sphere.at_degrees(0.0, 0.0))
  lands = find(
    terrain_of(Field.of(48, point => {
      ground = max(inside(large, 3000.0, point), inside(small, 1500.0, point))
      min(max(ground, inside(islet, 600.0, point)), -inside(lake, 1000.0, point))
    })),
    1,
  )

  expect lands.size == 2 and lands[0].name != lands[1].name
  expect (lands[1].area_km2 / (pi * 1500.0 * 1500.0)).is_near(1.0, 0.03)
  expect sphere.distance_km(lands[1].inland[0], small) < 400.0
  expect sphere.distance_km(lands[1].middle(), small) < 10.0
  expect lands[0].inland.all(point => sphere.distance_km(point, large) < 3000.0)
}
