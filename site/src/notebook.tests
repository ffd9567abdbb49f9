import test_tabs { BrowserTab, css, open_blank_tab, wait }
import ./helpers { card_of, find_by_hint, kept_at, load_map, open_map, store_lookouts }
import ./globe/sphere

with test_tabs

test "a flock that Shift+Tab comes to isn't hidden behind the card" {
  set_time_limit(120s)
  tab = open_map()
  tab.click("Flocks")
  tab.focus("Cost of water")
  for _ in 0..16 { tab.press("shift+tab") }
  expect not tab.bounding_box(css("td :focus")).overlaps(tab.bounding_box(css("#card")))
}

// Pointing at an element fails if something else is on top of it, and scrolls if it's out of view.
fn expect_focus_in_sight(tab: BrowserTab) {
  box = tab.bounding_box(css(":focus"))

  // A whole leaf or table takes the focus too, and may be taller than the window.
  if box.height > 60.0 { return }
  tab.point_at(css(":focus"), box.width / 2.0, box.height / 2.0)
  expect tab.bounding_box(css(":focus")) == box
}

test "whatever Tab or Shift+Tab comes to in the notebook can be seen" {
  set_time_limit(240s)
  tab = open_map()
  tab.click("Pause")
  find_by_hint(tab, 1)
  tab.click("Keep")
  tab.click(css("summary"))
  wait(10s)

  (width, height) = each((1280, 720), (1280, 600), (390, 800))
  tab.resize(width, height)
  for leaf in ["Crossings", "Flocks", "Lands", "Lookouts"] {
    tab.click(leaf)
    tab.focus("New planet")
    for (key, end) in [("tab", "Cost of water"), ("shift+tab", "New planet")] {
      while not tab.is_focused(end) {
        tab.press(key)
        expect_focus_in_sight(tab)
      }
    }
  }
}

test "twelve lookouts with the widest names fit a phone, where a tap on a row posts one" {
  set_time_limit(120s)
  name = "W".repeat(40)
  tab = open_blank_tab()
  tab.add_touch_screen()
  store_lookouts(tab, kept_at(sphere.spread(12), name: name))
  load_map(tab, "/")
  tab.tap("Lookouts")
  for (width, height) in [(320, 568), (390, 800), (568, 320)] {
    tab.resize(width, height)
    tab.tap(css("tbody tr:nth-child(12)"))
    expect tab.texts(css("#card h3")) == [name]
    expect not tab.overflows_horizontally(css("html, .notebook, .lookout, [role=tablist]"))

    // A table's box juts into the leaf's margins by design, so it's the table that's measured.
    expect tab.bounding_box(css("table")).width <= tab.bounding_box(css(".leaf")).width
    tab.tap("Leave this lookout")
  }
}

fn tab_to(tab: BrowserTab, label: Str, key: Str = "tab") {
  for _ in 0..20 {
    if not tab.is_focused(label) { tab.press(key) }
  }

  expect tab.is_focused(label)
}

test "the keyboard alone keeps, renames, chooses and removes a lookout" {
  set_time_limit(120s)
  tab = open_map()
  tab.press_in(css(".surface"), "enter")
  tab_to(tab, "Keep")
  tab.press("enter")
  tab_to(tab, "Rename", key: "shift+tab")
  for key in ["enter", "x", "enter", "tab", "enter"] { tab.press(key) }
  expect tab.is_visible("Where do the hawks cross?")

  tab_to(tab, "Crossings")
  tab.press("end")
  tab_to(tab, "x")
  tab.press("enter")
  expect card_of(tab) == "x, 0, Remove"
  tab_to(tab, "Remove", key: "shift+tab")
  tab.press("enter")
  expect card_of(tab) == "x, 0, Keep" and tab.count(css("tbody tr")) == 0
}
