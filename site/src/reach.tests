import vectors
import ./helpers { lens_on, usual_frame }
import ./projection { Projection }
import ./globe/sphere { Point, at_degrees }

fn strait(name: Str, from: (F64, F64), to: (F64, F64)) -> Crossing {
  Crossing { name, shore: at_degrees(from.0, from.1), far_shore: at_degrees(to.0, to.1) }
}

fn click_on(north: F64, east: F64, through: Lens) -> Click {
  position = through.position_of(at_degrees(north, east)) else panic("that isn't shown")
  Click { position, through, window: usual_frame }
}

fn Click.crossing_among(self, all: [Crossing]) -> Crossing? { all[try @nearest(marks(all, []))] }

test "anywhere on any map, at any zoom, the reach is 12 units from the middle of the water" (
  x: i8,
  y: i8,
  closeness: u8,
  bearing: u8,
) {
  through = lens_on(each(Projection.all), zoom: 1.0 + F64(closeness) / 51.0)
  middle = vectors.vec2(F64(x) * 3.7, F64(y) * 2.6)

  // Water that's cut by the map's outline has its own tests.
  if through.place_at(middle * 1.1) is none { return }
  place = through.place_at(middle) else panic("that's on the map")
  shores = sphere.circle(place, 30.0, 512)
  crossing = Crossing { name: "A", shore: shores[bearing], far_shore: shores[Int(bearing) + 256] }
  ahead = through.position_of(crossing.shore) else panic("that's on the map")
  aside = (ahead - middle).normalize_or_zero().perpendicular()
  for (units, is_found) in [(11.9, true), (-11.9, true), (12.1, false), (-12.1, false)] {
    click = Click { position: middle + aside * units, through, window: usual_frame }
    expect (click.crossing_among([crossing]) is not none) == is_found
  }
}

test "of two in reach, the nearer on the screen wins, though it's farther on the ground" {
  (north, east) =
    (strait("North", (73.0, 0.0), (74.0, 0.0)), strait("East", (70.0, 4.0), (70.0, 6.0)))
  click = click_on(70.0, 0.0, lens_on(:plate_carree))
  expect click.crossing_among([east]) == east
  expect click.crossing_among([east, north]) == north
    and click.crossing_among([north, east]) == north
}

test "water that's cropped off or behind the globe is out of reach, but a part that shows isn't" {
  top = click_on(81.9, 0.0, lens_on(:mercator))
  expect top.crossing_among([strait("A", (83.0, 0.0), (82.1, 0.0))]) is none
  expect top.crossing_among([strait("A", (83.0, 1.0), (81.8, 1.0))]) is not none

  rim = click_on(0.0, 88.0, lens_on(:globe))
  expect rim.crossing_among([strait("A", (0.0, 93.0), (0.0, 90.1))]) is none
  expect rim.crossing_among([strait("A", (0.0, 93.0), (0.0, 89.0))]) is not none
}

test "water that's zoomed out of the window is out of reach, until a wider window shows it" {
  // The frame ends at 30.6°E.
  click = click_on(0.0, 30.5, lens_on(:plate_carree, zoom: 6.0))
  beyond = strait("A", (0.0, 30.8), (0.0, 33.0))
  for (width, is_found) in [(500.0, false), (520.0, true)] {
    window = usual_frame.shown_in(Frame { width, height: 360.0 })
    expect (Click { ..click, window }.crossing_among([beyond]) is not none) == is_found
  }
}

test "a click doesn't reach round the map's edge, and water that's cut by it is on both sides" {
  through = lens_on(each(Projection.mercator, Projection.plate_carree, Projection.equal_earth))
  expect click_on(0.0, 179.5, through).crossing_among([strait("A", (0.0, -179.5), (0.0, -178.0))])
    is none

  cut = strait("A", (0.0, 179.0), (0.0, -179.0))
  for east in [178.0, -178.0] {
    expect click_on(0.0, east, through).crossing_among([cut]) == cut
  }

  expect click_on(0.0, 0.0, through).crossing_among([cut]) is none
}

test "water that's smeared along the azimuthal map's rim is in reach all along it" {
  smeared = strait("A", (0.02, 179.0), (0.02, -179.0))
  for degrees in 10..=170 by 5 {
    angle = F64(degrees).to_radians()
    upper = vectors.vec2(angle.cos(), -angle.sin()) * 343.0
    click = Click { position: upper, through: lens_on(:azimuthal), window: usual_frame }
    expect click.crossing_among([smeared]) == smeared
    expect Click { ..click, position: upper * -1.0 }.crossing_among([smeared]) is none
  }
}

fn Click.place_among(self, straits: [Crossing], pins: [Point]) -> Point? {
  all = marks(straits, pins)
  all[try @nearest(all)].place()
}

test "on any map, at any zoom, a pin is reached from 12 units away, and no farther" {
  click = click_on(5.0, 12.0, lens_on(each(Projection.all), zoom: each(1.0, 6.0)))
  for direction in [vectors.vec2(0.0, 1.0), vectors.vec2(-0.8, -0.6)] {
    for (units, is_found) in [(11.9, true), (12.1, false)] {
      beside = Click { ..click, position: click.position + direction * units }
      expect (beside.place_among([], [at_degrees(5.0, 12.0)]) is not none) == is_found
    }
  }
}

test "the nearest pin or crossing wins, and a tie goes to a crossing and then the earliest kept" {
  click = click_on(0.0, 0.0, lens_on(:plate_carree))
  (west, east, near) = (at_degrees(0.0, -2.0), at_degrees(0.0, 2.0), at_degrees(0.0, -1.9))
  water = strait("A", (0.0, 2.0), (0.0, 4.0))
  expect click.place_among([water], [west, near]) == near
  expect click.place_among([water], [west]) == water.shore
  expect click.place_among([], [west, east]) == west and click.place_among([], [east, west]) == east
}

test "a pin that's cropped off, behind the globe or outside the window is out of reach" {
  (click, hidden, shown) = each(
    (click_on(81.9, 0.0, lens_on(:mercator)), at_degrees(82.1, 0.0), at_degrees(81.5, 0.0)),
    (click_on(0.0, 88.0, lens_on(:globe)), at_degrees(0.0, 90.1), at_degrees(0.0, 80.0)),
    (
      click_on(0.0, 30.5, lens_on(:plate_carree, zoom: 6.0)),
      at_degrees(0.0, 30.8),
      at_degrees(0.0, 30.0),
    ),
  )
  expect click.place_among([], [hidden]) is none and click.place_among([], [hidden, shown]) == shown
}
