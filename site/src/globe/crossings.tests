import random
import ./field { Field }
import ./samples { flight_through, inside, terrain_of }
import ./planet
import ./sphere { at_degrees }
import ./flocks

// Two pairs of round lands face each other across the equator, 283 km and 683 km apart. The first
// has a lake at 20°N.
fn two_straits() -> Terrain {
  terrain_of(Field.of(80, point => {
    pair = [(0.0, 3000.0), (120.0, 2800.0)].map(((east, km)) => {
      max(inside(at_degrees(30.0, east), km, point), inside(at_degrees(-30.0, east), km, point))
    })

    min(max(pair[0], pair[1]), -inside(at_degrees(20.0, 0.0), 200.0, point))
  }))
}

fn south_along(east: F64, hawks: flocks.Hawks) -> Flight {
  flight_through([(30.0, east), (-30.0, east)], hawks)
}

test "each strait is found once, busiest first, and a lake isn't one" {
  flights = [
    south_along(0.0, 10), south_along(1.0, 20), south_along(120.0, 30), south_along(121.0, 5),
  ]
  found = find(two_straits(), flights, ["A", "B", "C"])
  expect found.map(crossing => crossing.name) == ["A Passage", "B Strait"]
  expect sphere.distance_km(found[1].shore, at_degrees(1.35, 0.0)) < 25.0
}

expect find(two_straits(), [south_along(0.0, 10)], ["A"]).is_empty()

// Two lands face each other all the way round the equator, where a degree is 104.7 km.
fn one_channel() -> Terrain {
  terrain_of(Field.of(80, point => sphere.latitude(point).abs().to_degrees() - 1.5))
}

test "crossings 1,730 km apart are both great, and at 1,670 km only the busier is" {
  (east, expected) = each((16.52, 2), (15.95, 1))
  flights = [
    south_along(0.0, 10),
    south_along(0.0, 20),
    south_along(east, 30),
    south_along(east, 5),
  ]
  found = find(one_channel(), flights, ["A", "B", "C"])
  expect found.size == expected
  expect sphere.distance_km(found[0].shore, at_degrees(1.5, east)) < 25.0
}

// Two places are on different lands just if some coast has one of them inside it and one outside.
// Then the line between them crosses that coast an odd number of times.
fn joins_two_lands(crossing: Crossing, terrain: Terrain) -> Bool {
  (a, b) = (ashore(crossing.shore, terrain), ashore(crossing.far_shore, terrain))
  terrain.coasts.any(coast => {
    var is_parted = false
    for i, corner in coast {
      if arcs_cross(a, b, corner, coast[(i + 1) % coast.size]) { is_parted = not is_parted }
    }

    is_parted
  })
}

// A shore can be exactly on the coast, so this goes a meter uphill.
fn ashore(shore: Point, terrain: Terrain) -> Point {
  expect terrain.height.at(shore) > 0.0
  sphere.circle(shore, 0.001, 16).max_by(point => terrain.height.at(point)) else shore
}

fn arcs_cross(a: Point, b: Point, c: Point, d: Point) -> Bool {
  sides = [a.cross(b).dot(c), -a.cross(b).dot(d), c.cross(d).dot(b), -c.cross(d).dot(a)]
  sides.all(side => side > 0.0) or sides.all(side => side < 0.0)
}

// The homes are dry, and between them each node has a height of its own.
fn rough_ground(seed: u32) -> Terrain {
  var rng = random.new(seed)
  terrain_of(Field.of(24, point => if point.z.abs() > 0.4 { 1.0 } else { rng.float() - 0.5 }))
}

test "two dry places are joined just if no coast parts them" (seed: u32) {
  set_time_limit(120s)
  terrain = rough_ground(seed)
  dry = List
    .filled_by(120, i => at_degrees(F64(i % 3) * 1.3 - 1.1, F64(i) * 3.0))
    .filter(point => terrain.height.at(point) > 0.0)
  for i in 1..dry.size {
    pair = Crossing { name: "", shore: dry[i - 1], far_shore: dry[i] }
    expect terrain.height.joins(pair.shore, pair.far_shore) != joins_two_lands(pair, terrain)
  }
}

test "an islet of one node is a land" {
  islet = at_degrees(0.0, 0.0)
  terrain = terrain_of(
    Field.of(
      80,
      point => max(inside(at_degrees(30.0, 0.0), 2800.0, point), inside(islet, 15.0, point)),
    )
  )
  flights = [10, 20].map(hawks => flight_through([(30.0, 0.0), (0.0, 0.0)], hawks))
  expect find(terrain, flights, ["A", "B"]).map(crossing => crossing.name) == ["A Strait"]
}

test "among any bays, lakes and islands, a crossing has a different land on each shore" (
  seed: u32,
) {
  set_time_limit(120s)
  terrain = rough_ground(seed)
  for i in 0..12 {
    east = F64(i) * 30.0
    found = find(terrain, [south_along(east, 10), south_along(east, 20)], ["A", "B", "C"])
    expect found.all(crossing => joins_two_lands(crossing, terrain))
  }
}

test "a planet has some crossings to find, each between two lands, far apart and with its own name" {
  set_time_limit(120s)
  world = planet.invent(u32(each(List.filled_by(24, i => i * 4001) + [845])))
  expect 3 <= world.crossings.size <= 7
  for i, crossing in world.crossings {
    way = sphere.arc(crossing.shore, crossing.far_shore, 5.0)
    expect joins_two_lands(crossing, world.terrain)
    expect way.any(point => world.terrain.height.at(point) <= 0.0)
    for other in world.crossings[..i] {
      expect sphere.distance_km(other.shore, crossing.shore) >= 1700.0
      expect other.name != crossing.name
    }
  }
}

test "planet 845's fifth crossing is the strait, and not the bay to its north" {
  world = planet.invent(845)
  shore = world.crossings[4].shore
  expect sphere.distance_km(shore, at_degrees(17.2, 35.1)) < 50.0
  seen = lookout.tally(shore, world.flights(10))
  expect seen.hawks == 87_195 and seen.flights.size == 7
}
