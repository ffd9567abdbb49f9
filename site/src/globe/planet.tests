// A shared link has only a planet's number, and a saved find only that and a crossing's name. So
// what a number gives must never change. These figures are what the published page gave: if one
// fails, mend the generator, and not the figure.
import ./lookout
import ./notation
import ./samples { crossings_of_planet_2 }

// Each crossing's name, place and count, in the checklist's order.
fn crossings_of(world: Planet) -> List<Text> {
  flights = world.flights(10)
  world.crossings.map(crossing => {
    hawks = lookout.tally(crossing.shore, flights).hawks
    "{crossing.name}, {notation.coordinates(crossing.shore)}, {hawks.with_commas()}"
  })
}

test "the first planet keeps its names, its flocks and its crossings" {
  world = invent(2)
  expect world.name == "Norava" and crossings_of(world) == crossings_of_planet_2
  expect world.lands.map(land => land.name).join(" ")
    == "Kelora Isund Falria Marora Yaressa Vesria Quilosk Lorvan Torith Jorund Alora"
  expect world.flocks[0].name == "Ashen hawks" and world.flocks.sum(flock => flock.hawks) == 361_939
}

test "so does the planet with the largest number" {
  world = invent(4_294_967_295)
  expect world.name == "Rosith" and world.flocks[0].name == "Ashen eagles"
  expect crossings_of(world) == [
    "Galdal Strait, 24.4°N 13.6°W, 109,479",
    "Kelessa Strait, 35.3°N 112.6°E, 108,000",
    "Selessa Strait, 14.5°N 64.5°E, 89,619",
    "Maressa Strait, 5.7°S 57.0°E, 89,619",
    "Vesosk Strait, 2.8°S 167.6°E, 88,399",
    "Falica Narrows, 24.3°S 5.5°W, 64,706",
    "Quilith Strait, 74.5°N 13.5°W, 38,475",
  ]
}

test "planet 845 keeps the crossings that were straits" {
  var others = crossings_of(invent(845))
  _ = others.remove(4)
  expect others == [
    "Wenria Strait, 28.4°N 173.9°E, 110,207",
    "Galosk Strait, 25.5°S 155.4°E, 107,902",
    "Brevan Strait, 20.6°S 15.8°E, 104,566",
    "Eskmere Narrows, 56.6°N 20.5°W, 101,868",
    "Vesava Narrows, 29.9°N 13.2°W, 82,562",
    "Isica Strait, 65.6°N 32.4°E, 66,895",
  ]
}

test "a crossing stays if it's very wide, if one flock crosses it, or if an islet lies beside it" {
  (seed, expected) = each(
    (1, "Halora Passage, 12.4°S 114.8°E, 44,586"),
    (55, "Oressa Narrows, 33.5°N 19.2°W, 54,470"),
    (660, "Halith Passage, 21.9°S 100.4°E, 71,553"),
    (1114, "Jorith Passage, 30.8°N 130.1°E, 35,807"),
  )
  expect crossings_of(invent(u32(seed))).has(expected)
}

// All that a viewer can read about a planet, boiled down to one number.
fn fingerprint(world: Planet) -> Int {
  land_lines = world.lands.map(land => "{land.name} {(land.area_km2 / 1e6).to_fixed(1)}")
  flock_lines = world.flights(10).map(flight => {
    flock = flight.flock
    homes = [flock.summer, flock.winter].map(home => notation.coordinates(home.place))
    "{flock.name} {flock.hawks} {homes.join(" ")} {flight.km()} {flight.water_km()}"
  })

  var sum = 0
  for byte in ([world.name] + land_lines + flock_lines + crossings_of(world)).join("\n").bytes {
    sum = (sum * 257 + byte) % 999_999_937
  }

  sum
}

test "so do other planets" {
  set_time_limit(120s)
  (seed, expected) = each(
    (0, 235_687_848),
    (1, 57_191_558),
    (2, 348_174_725),
    (3, 809_825_213),
    (7, 767_082_544),
    (12, 175_119_482),
    (404, 426_799_901),
    (31_415, 746_865_849),
    (65_536, 282_831_599),
    (99_999, 21_196_053),
  )
  expect fingerprint(invent(u32(seed))) == expected
}
