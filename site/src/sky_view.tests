import test_tabs { css, wait }
import ./helpers { lens_on, open_map, path_of, strokes_in, strokes_of }
import ./globe/samples { flight_through }

with test_tabs

test "the hawks fly until they're paused" {
  tab = open_map()
  before = path_of(tab, ".birds")
  wait(1s)
  expect path_of(tab, ".birds") != before

  tab.click("Pause")
  paused = path_of(tab, ".birds")
  wait(1s)
  expect path_of(tab, ".birds") == paused
  tab.click("Fly")
  wait(1s)
  expect path_of(tab, ".birds") != paused
}

test "while a flock is followed, the only birds are on its route" {
  tab = open_map()
  tab.click("Flocks")
  tab.click(css("tbody tr:nth-child(4) button"))
  route = strokes_of(tab, "followed").flat_map(stroke => stroke)
  beaks = strokes_in(path_of(tab, ".birds")).map(bird => bird[0])
  expect not beaks.is_empty()
  for beak in beaks { expect route.any(point => (point - beak).length() < 15.0) }
}

test "a bird heads for its winter home" {
  flight = flight_through([(2.0, 0.0), (0.0, 0.0), (-2.0, 0.0)], 1)
  [bird] = strokes_in(birds.draw([flight], 0.0, lens_on(:mercator))) else panic("not one")
  (beak, tail) = (bird[0], bird[bird.size / 2])
  expect beak.x == 0.0 and tail.x == 0.0 and beak.y > tail.y
}

test "the birds are drawn over the ground and the routes, and beneath every land's name" {
  tab = open_map()
  expect tab.count(css("svg:has(.ink-land):has(.ink-stream) ~ .sky .birds")) == 1
  expect tab.count(css(".sky ~ svg .land-label")) == tab.count(css(".land-label")) > 0
}
