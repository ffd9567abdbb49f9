import test_tabs { css }
import ./helpers { open_map }

with test_tabs

test "a flock that Shift+Tab comes to isn't hidden behind the card" {
  set_time_limit(120s)
  tab = open_map()
  tab.click("Flocks")
  tab.focus("Cost of water")
  for _ in 0..16 { tab.press("shift+tab") }
  expect not tab.bounding_box(css("td :focus")).overlaps(tab.bounding_box(css("#card")))
}
