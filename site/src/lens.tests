import random
import ./globe/terrain
import ./helpers { strokes_in }
import ./readback { expect_coast, expect_land }
import ./projection { Projection }
import ./globe/sphere { at_degrees }

const frame = Frame { width: 1000.0, height: 700.0 }

test "any place can be put at the center, with north above it" (north: i8, east_degrees: i8) {
  place = at_degrees(F64(north) * 0.6, F64(east_degrees) * 1.41)
  through = Lens(Shape(each(Projection.all)), facing(place), frame)
  expect through.position_of(place) is some(middle) and middle.length() < 0.01

  above = through.position_of(sphere.travel(place, sphere.heading(place, sphere.north_pole), 0.1))
  expect above is some(position) and position.x.abs() < 0.01 and position.y < -10.0
}

test "east is to the right, and a position leads back to its place" {
  through = Lens(Shape(each(Projection.all)), facing(at_degrees(30.0, 170.0)), frame, zoom: 2.0)
  place = at_degrees(20.0, -150.0)
  position = through.position_of(place) else panic("every projection shows it")
  expect position.x > 50.0
  expect through.place_at(position) is some(found) and sphere.distance_km(found, place) < 0.1
}

test "the globe hides its far side" {
  through = Lens(Shape(:globe), facing(front), frame)
  expect through.position_of(at_degrees(0.0, 91.0)) is none
  expect through.lines([sphere.arc(at_degrees(0.0, 100.0), at_degrees(0.0, -100.0), 100.0)]) == ""
}

test "a line that crosses the edge is drawn as two" {
  through = Lens(Shape(:plate_carree), facing(front), frame)
  path = through.lines([[at_degrees(0.0, 179.1), at_degrees(0.0, -179.1)]])
  expect path.replace("e-1", "") == "M4876 0L4900 0M-4900 0L-4876 0"
}

test "a dragged place stays under the pointer" (x: i8, y: i8) {
  (shape, turn) = (Shape(each(Projection.all)), facing(at_degrees(50.0, -120.0)))
  (from, to) = (vectors.vec2(-150.0, 170.0), vectors.vec2(F64(x), F64(y)) * 1.5)
  through = Lens(shape, turn, frame)
  grabbed = through.place_at(from) else panic("that's on every map")
  after = Lens(shape, through.dragged(turn, from, to), frame)
  expect after.position_of(grabbed) is some(position) and (position - to).length() < 0.01
}

test "a drag beside the map rolls the center the same way" {
  (shape, turn) = (Shape(:globe), facing(front))
  dragged =
    Lens(shape, turn, frame).dragged(turn, vectors.vec2(450.0, 0.0), vectors.vec2(480.0, 20.0))
  position = Lens(shape, dragged, frame).position_of(front) else panic("it's still in view")
  expect (position - vectors.vec2(30.0, 20.0)).length() < 0.5
}

// The picture is drawn at half size, with 150 pixels spare on each side.
expect frame.position_under(150.0, 350.0, Frame { width: 800.0, height: 350.0 })
  == vectors.vec2(-500.0, 350.0)

test "a small circle seems as large as each projection's formula says" {
  (projection, latitude, expected) = each(
    (Projection.mercator, 60.0, 4.0),
    (Projection.plate_carree, 60.0, 2.0),
    (Projection.equal_earth, 60.0, 1.0),
    (Projection.azimuthal, 90.0, 1.5708),
    (Projection.globe, 60.0, 0.5),
  )
  ring = sphere.circle(at_degrees(latitude, 0.0), 100.0, 60)
  through = Lens(Shape(projection), facing(front), frame, zoom: 3.0)
  expect (through.apparent_km2(ring) / sphere.area_km2(ring)).is_near(expected, 0.01)
}

test "a straight route is laid level, with its middle at the center" (north: i8, east_degrees: i8) {
  (from, to) = (at_degrees(60.0, 10.0), at_degrees(F64(north) * 0.7, F64(east_degrees) * 1.4))
  through = Lens(Shape(each(Projection.all)), along(sphere.arc(from, to, 500.0)), frame)
  (a, b) =
    (through.position_of(from) else panic("hidden"), through.position_of(to) else panic("hidden"))
  expect a.y.abs() < 0.01 and (a + b).length() < 0.01
}

// Any place at the center, and any direction up. Right angles come up often, and those put the
// terrain's own seams and poles on the map's.
fn random_turn(edit rng: random.Rng) -> Turn {
  angles = List.filled_by(3, _ => if rng.below(3) == 0 {
    F64(rng.below(4)) * 90.0
  } else {
    rng.float() * 360.0
  })

  about(front, angles[0].to_radians()).times(facing(at_degrees(angles[1], angles[2])))
}

test "however a planet is turned, just its land is painted and no coast streaks" (seed: u32) {
  set_time_limit(120s)
  ground = terrain.invent(seed)
  var rng = random.new(seed)
  for projection in Projection.all {
    through = Lens(Shape(projection), random_turn(edit rng), frame)
    (land, coast) = through.areas_and_shores(ground.coasts)
    expect_land(strokes_in(land), through, ground)
    expect_coast(strokes_in(coast), through, ground)
    for stroke in strokes_in(coast) {
      for i in 1..stroke.size { expect (stroke[i] - stroke[i - 1]).length() < 30.0 }
    }
  }
}
