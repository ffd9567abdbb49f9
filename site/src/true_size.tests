import ./helpers { lens_on, number_in, strokes_in }
import ./globe/planet
import ./readback { is_painted }
import ./globe/sphere { Point }

// As its row would say it.
fn figure_of(land: Land, turn: Turn) -> F64 {
  number_in(swelling_of(land, lens_on(:mercator, turn: turn)).to_fixed(1))
}

fn expect_shown_fairly(land: Land, middle: Point) {
  turn = turn_to_show(land)
  (center, through) = (lens.center_of(turn), lens_on(:mercator, turn: turn))
  expect sphere.distance_km(center, middle) < 100.0
  expect 1.0 <= figure_of(land, turn) <= 1.2
  expect land.outline.all(point => through.position_of(point) is not none)

  // North is up just if that will do, and it's never toward the bottom.
  north_of_center = sphere.travel(center, sphere.heading(center, sphere.north_pole), 1e-3)
  up = turn.rotate(north_of_center).z / 1e-3
  expect (up > 0.9999) == (figure_of(land, lens.facing(center)) <= 1.2) and up > -0.0001
}

test "a land of any length, place and bearing is shown from its middle, near its true size" (
  north: i8,
  east: i8,
  bearing: u8,
  length: u8,
) {
  middle = sphere.at_degrees(F64(north) * 0.7, F64(east) * 1.4)
  ahead = sphere.heading(middle, sphere.circle(middle, 100.0, 256)[bearing])
  reach = 0.2 + F64(length) / 200.0
  outline = List.filled_by(60, i => {
    angle = (F64(i) * 6.0).to_radians()
    on_spine = sphere.travel(middle, ahead, reach * angle.cos())
    sphere.travel(on_spine, middle.cross(ahead), 0.2 * angle.sin())
  })

  inland = [sphere.travel(middle, ahead, reach / 2.0)]
  land = Land { name: "Oval", outline, area_km2: sphere.area_km2(outline), inland }
  expect_shown_fairly(land, middle)
}

test "so is each of a planet's lands, whose middle is the mean of the points inside it" {
  set_time_limit(120s)
  (world, points) = (planet.invent(u32(each(2, 3, 1051, 1269))), sphere.spread(8000))
  for land in world.lands {
    through = lens_on(:azimuthal, turn: lens.facing(land.inland[0]))
    painted = strokes_in(through.areas([land.outline]))
    var total = Point.zero()
    for point in points {
      if through.position_of(point) is some(at) and is_painted(painted, at) { total += point }
    }

    expect_shown_fairly(land, total.normalize_or_zero())
  }
}

test "the most swollen land that has been found has README.md's figure" {
  land = planet.invent(57_638).lands[0]
  expect land.name == "Isdal" and figure_of(land, turn_to_show(land)) == 1.3
}
