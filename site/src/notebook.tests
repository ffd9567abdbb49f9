import test_tabs { BrowserTab, css, wait }
import ./helpers { click_and_settle, open_map }

with test_tabs

test "a flock that Shift+Tab comes to isn't hidden behind the card" {
  set_time_limit(120s)
  tab = open_map()
  tab.click("Flocks")
  tab.focus("Cost of water")
  for _ in 0..16 { tab.press("shift+tab") }
  expect not tab.bounding_box(css("td :focus")).overlaps(tab.bounding_box(css("#card")))
}

// Pointing at an element fails if something else is on top of it, and scrolls if it's out of view.
fn expect_focus_in_sight(tab: BrowserTab) {
  box = tab.bounding_box(css(":focus"))

  // A whole leaf or table takes the focus too, and may be taller than the window.
  if box.height > 60.0 { return }
  tab.point_at(css(":focus"), box.width / 2.0, box.height / 2.0)
  expect tab.bounding_box(css(":focus")) == box
}

test "whatever Tab or Shift+Tab comes to in the notebook can be seen" {
  set_time_limit(240s)
  tab = open_map()
  tab.click("Pause")
  click_and_settle(tab, "Hint for crossing 1")
  tab.press("enter")
  tab.click(css("summary"))
  wait(10s)

  (width, height) = each((1280, 720), (1280, 600), (390, 800))
  tab.resize(width, height)
  for leaf in ["Crossings", "Flocks", "Lands"] {
    tab.click(leaf)
    tab.focus("New planet")
    for (key, end) in [("tab", "Cost of water"), ("shift+tab", "New planet")] {
      while not tab.is_focused(end) {
        tab.press(key)
        expect_focus_in_sight(tab)
      }
    }
  }
}
