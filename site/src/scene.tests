import test_tabs { css }
import ./helpers { click_and_settle, find_by_hint, lens_on, open_map, strokes_in, strokes_of }
import ./globe/planet
import ./projection { Projection }
import ./readback { expect_coast, expect_land, expect_streams }

with test_tabs

test "every projection draws the same routes on the globe, and nothing streaks across the map" {
  set_time_limit(120s)
  flights = planet.invent(2).flights(10)
  tab = open_map("/?planet=2")
  for projection in Projection.all {
    click_and_settle(tab, projection.title)
    expect_streams(strokes_of(tab, "stream"), lens_on(projection), flights)
    for stroke in strokes_of(tab, "stream") + strokes_of(tab, "coast") {
      for i in 1..stroke.size { expect (stroke[i] - stroke[i - 1]).length() < 30.0 }
    }
  }
}

test "the cost of water redraws the routes" {
  set_time_limit(120s)
  tab = open_map("/?planet=2")
  tab.type("Cost of water", "1")
  expect tab.is_visible("1 km")
  expect_streams(strokes_of(tab, "stream"), lens_on(:mercator), planet.invent(2).flights(1))
}

test "with a land rolled onto the map's edge, just the ground above sea level is painted" {
  set_time_limit(120s)
  world = planet.invent(2)
  tab = open_map("/?planet=2")
  tab.click("Lands")
  click_and_settle(tab, world.lands[1].name)
  for projection in Projection.all {
    click_and_settle(tab, projection.title)
    through = lens_on(projection, turn: lens.facing(world.lands[1].middle()))
    expect_land(strokes_of(tab, "land"), through, world.terrain)
    expect_coast(strokes_of(tab, "coast"), through, world.terrain)
  }
}

test "open dots mark the summer homes, and solid ones the winter homes" {
  (through, flocks) = (lens_on(:mercator), planet.invent(2).flocks)
  summers = flocks.filter_map(flock => through.position_of(flock.summer.place))
  winters = flocks.filter_map(flock => through.position_of(flock.winter.place))
  tab = open_map("/?planet=2")
  for (ink, homes) in [("summer", summers), ("home_ring", summers + winters)] {
    dots = strokes_of(tab, ink)
    expect dots.size == homes.size >= 24
    for i, dot in dots { expect (dot[0] - homes[i]).length() < 0.1 }
  }
}

test "the edge of a cut land isn't stroked, and each kind of scenery has its own ink" {
  scenery = terrain.invent(2)
  through = lens_on(:plate_carree)
  layers = ground(scenery, through)
  for (ink, rings) in [
    (Ink.shallows, scenery.shallows), (Ink.forests, scenery.forests), (Ink.hills, scenery.hills),
    (Ink.peaks, scenery.peaks), (Ink.ice, scenery.ice),
  ] {
    expect layers.filter(layer => layer.ink == ink).map(layer => layer.path)
      == [through.areas(rings)]
  }

  coast = layers.filter(layer => layer.ink == :coast).flat_map(layer => strokes_in(layer.path))
  expect coast.any(stroke => stroke[0].x.abs() == 490.0)
  for stroke in coast {
    expect stroke[1..stroke.size - 1].count(point => point.x.abs() == 490.0) <= 2
  }
}

test "a flock that's followed has its whole route drawn" {
  flight = planet.invent(2).flights(10)[5]
  tab = open_map("/?planet=2")
  tab.click("Flocks")
  tab.click(flight.flock.name)
  expect_streams(strokes_of(tab, "followed"), lens_on(:mercator), [flight])
}

test "at a lookout, only its own flocks are drawn boldly" {
  set_time_limit(120s)
  world = planet.invent(2)
  tab = open_map("/?planet=2")
  find_by_hint(tab, 1)
  tab.click(css("summary"))
  listed = tab.texts(css(".sum .name"))
  seen = world.flights(10).filter(flight => listed.has(flight.flock.name))
  through = lens_on(:mercator, turn: lens.facing(world.crossings[0].shore))
  expect_streams(strokes_of(tab, "stream"), through, seen)
}

test "four times the hawks make a stream twice as wide" {
  track = [lens.front, sphere.at_degrees(1.0, 0.0)]
  streams: List<Stream> = [
    Stream { ends: (0, 1), track, hawks: 16_400 },
    Stream { ends: (0, 1), track, hawks: 65_600 },
  ]
  expect flyways(streams, :stream, lens_on(:globe)).map(layer => layer.weight) == [2.0, 4.0]
}

test "a land that's cut by the edge has its name where there's room" {
  lands = planet.invent(2).lands
  through = lens_on(:plate_carree, turn: lens.facing(lands[0].inland[0] * -1.0))
  expect land_labels(lands, through)[0].position.x.abs() <= 490.0 - 34.0
}
