import test_tabs { BrowserTab, css, role, wait }
import ./helpers {
  card_of, find_by_hint, keep_crossings, keep_twelve, open_map, rename_to, retitle, rows_of,
  store_lookouts,
}

with test_tabs

fn saved(tab: BrowserTab) -> Text? { tab.stored(:local, "lookouts") }

test "Keep becomes Remove, outlasts a reload, and removing leaves the lookout posted" {
  set_time_limit(120s)
  tab = open_map()
  keep_crossings(tab, [1])
  expect tab.is_focused("Remove") and tab.count("Keep") == 0
  tab.reload()
  tab.click("Eskava Strait")
  tab.click("Remove")
  expect card_of(tab) == "Eskava Strait, 133,886, Keep" and tab.is_visible("1 of 7")
  tab.reload()
  tab.click("Eskava Strait")
  expect card_of(tab) == "Eskava Strait, 133,886, Keep"
}

test "a lookout with no name is kept under its coordinates, on its own planet alone" {
  set_time_limit(120s)
  tab = open_map()
  tab.press_in(css(".surface"), "enter")
  expect card_of(tab) == "Your lookout, 0, Keep"
  tab.click("Keep")
  expect card_of(tab) == "0.0°N 0.0°E, 0, Remove"
  tab.visit("/?planet=7")
  tab.press_in(css(".surface"), "enter")
  expect tab.is_visible("Your lookout") and tab.is_visible("Keep")
}

const refusal = "You can keep only 12 lookouts on a planet. Remove one to make room."

test "a thirteenth is refused until she removes one, and another planet has its own room" {
  set_time_limit(120s)
  tab = open_map()
  keep_twelve(tab)
  twelve = saved(tab)
  keep_crossings(tab, [1])
  expect tab.is_visible(refusal) and card_of(tab) == "Eskava Strait, 133,886, Keep"
  expect saved(tab) == twelve

  other = open_map("/?planet=7")
  keep_crossings(other, [1])
  expect card_of(other) == "Orvan Passage, 123,528, Remove"

  tab.reload()
  tab.press_in(css(".surface"), "enter")
  tab.click("Remove")
  tab.click("Eskava Strait")
  tab.click("Keep")
  expect card_of(tab) == "Eskava Strait, 133,886, Remove" and not tab.is_visible(refusal)
}

test "two tabs add to the same lookouts, and each sees what the other removes" {
  set_time_limit(120s)
  (first, second) = (open_map(), open_map())
  keep_crossings(first, [1])
  keep_crossings(second, [2])
  second.click("Eskava Strait")
  second.click("Remove")
  wait(1s)
  expect card_of(first) == "Eskava Strait, 133,886, Keep"
  first.click("Selene Strait")
  expect card_of(first) == "Selene Strait, 133,886, Remove"
}

test "a tab that hasn't heard of another's twelve neither loses them nor adds a thirteenth" {
  set_time_limit(120s)
  (other, tab) = (open_map(browser: "other"), open_map())
  keep_twelve(other)
  find_by_hint(tab, 1)
  tab.store(:local, "lookouts", saved(other), is_heard: false)
  tab.click("Keep")
  expect tab.is_visible(refusal) and saved(tab) == saved(other)
}

test "her name heads the card and titles the poster, and the checklist keeps its own" {
  set_time_limit(120s)
  tab = open_map()
  keep_crossings(tab, [1])
  for typed in ["  Kettle   & Co. #1 ", "   "] {
    rename_to(tab, typed)
    expect card_of(tab) == "Kettle & Co. #1, 133,886, Remove" and tab.is_focused("Rename")
  }

  tab.click("Make a poster")
  expect tab.value("Title") == "Kettle & Co. #1"
  expect tab.texts(css(".preview text")).has("Kettle & Co. #1")
  tab.reload()
  expect tab.texts(css(".found button")) == ["Eskava Strait"]
  tab.click("Eskava Strait")
  expect card_of(tab) == "Kettle & Co. #1, 133,886, Remove"
}

test "a name stops at 40 letters, and typing replaces the old one" {
  set_time_limit(120s)
  tab = open_map()
  keep_crossings(tab, [1])
  rename_to(tab, "a".repeat(41))
  expect tab.texts(css("#card h3")) == ["a".repeat(40)]
  for key in ["enter", "b", "enter"] { tab.press(key) }
  expect tab.texts(css("#card h3")) == ["b"]
}

type Interruption = escape | cancel | post_elsewhere | remove_and_keep

test "a name that she doesn't save goes to no lookout" {
  set_time_limit(120s)
  tab = open_map()
  keep_crossings(tab, [1, 2])
  rename_to(tab, "Home")
  before = saved(tab)
  for interruption in Interruption.all {
    tab.click("Selene Strait")
    tab.click("Rename")
    tab.type("Name", "Half a na")
    match interruption {
      :escape => tab.press("escape")
      :cancel => tab.click("Cancel")
      :post_elsewhere => tab.click("Eskava Strait")
      :remove_and_keep => for label in ["Remove", "Keep"] { tab.click(label) }
    }

    expect tab.count("Name") == 0 and saved(tab) == before
  }
}

test "a place on the date line is kept once, from either side" {
  set_time_limit(120s)
  (first, second) = each(("70N180E", "70N180W"), ("70N180W", "70N180E"))
  tab = open_map("/?planet=2&at={first}")
  tab.click("Keep")
  rename_to(tab, "Line")
  tab.visit("/?planet=2&at={second}")
  expect card_of(tab) == "Line, 20,226, Remove" and rows_of(tab) == ["Line 20,226 20,226"]
  tab.visit("/?planet=2&at=70N179.9W")
  expect card_of(tab) == "Your lookout, 20,226, Keep"
}

test "each pole is kept once, at any longitude" {
  set_time_limit(120s)
  tab = open_map("/?planet=2&at=90N0E")
  tab.click("Keep")
  rename_to(tab, "Pole")
  for at in ["90N90E", "90N37.5W"] {
    tab.visit("/?planet=2&at={at}")
    expect card_of(tab) == "Pole, 0, Remove"
  }

  tab.visit("/?planet=2&at=90S180W")
  tab.click("Keep")
  tab.visit("/?planet=2&at=90S0E")
  expect tab.is_visible("Remove") and rows_of(tab).size == 2
}

// These are in the words that the page saved them in, when it could keep one place twice.
const saved_eskava = `{"name":"Eskava Strait","place":{"x":-0.4273959955534929,"y":-0.8154307693285048,"z":0.3903912440323956}}`
const saved_west = `{"name":"West","place":{"x":-0.3420201433256688,"y":-4.188538737676993e-17,"z":0.9396926207859083}}`
const saved_east = `{"name":"East","place":{"x":-0.3420201433256688,"y":4.188538737676993e-17,"z":0.9396926207859083}}`

test "a lookout on the date line is opened, renamed and removed by a link from either side" {
  set_time_limit(120s)
  tab = open_map()
  store_lookouts(tab, [saved_eskava, saved_west])
  long_east = "lookout=-0.3420201433256688_4.188538737676993e-17_0.9396926207859083"
  place = each("at=70N180W", "at=70N180E", long_east)
  tab.visit("/?planet=2&{place}&name=Theirs&dial=10&projection=mercator")
  expect card_of(tab) == "West, 20,226, Remove"
  expect rows_of(tab).map(row => Text(row.cut(' ').0)) == ["Eskava", "West"]
  rename_to(tab, "Line")
  expect rows_of(tab)[1].starts_with("Line 20,226")
  tab.click("Remove")
  expect card_of(tab) == "Line, 20,226, Keep" and rows_of(tab) == ["Eskava Strait 133,886 133,886"]
}

test "a saved list that has one place twice loses neither, and either can be removed alone" {
  set_time_limit(120s)
  tab = open_map()
  store_lookouts(tab, [saved_eskava, saved_west, saved_east])
  for (at, name) in [("70N180W", "West"), ("70N180E", "East")] {
    tab.visit("/?planet=2&at={at}")
    expect card_of(tab) == "{name}, 20,226, Remove"
  }

  expect rows_of(tab).size == 3 and rows_of(tab)[1..] == ["West 20,226 0", "East 20,226 0"]
  (removed, left) = each(("East", "West"), ("West", "East"))
  tab.click(role(:button, removed))
  tab.click("Remove")
  expect card_of(tab) == "{left}, 20,226, Remove"
  tab.reload()
  expect rows_of(tab).map(row => Text(row.cut(' ').0)) == ["Eskava", left]
}

test "two lookouts that a saved list has at one place keep their own names and titles" {
  set_time_limit(120s)
  tab = open_map()
  store_lookouts(tab, [saved_eskava, saved_west, saved_east])
  tab.click("Lookouts")
  for (name, title) in [("West", "Dusk"), ("East", "Dawn")] {
    tab.click(role(:button, name))
    expect retitle(tab, title) == name
  }

  rename_to(tab, "Far East")
  expect retitle(tab, "Dawn") == "Dawn"
  expect rows_of(tab)[1..] == ["West 20,226 0", "Far East 20,226 0"]
  tab.click("Remove")
  expect card_of(tab) == "West, 20,226, Remove" and rows_of(tab)[1..] == ["West 20,226 20,226"]
  tab.click(role(:button, "West"))
  expect retitle(tab, "Dusk") == "Dusk"
}

test "if another tab has just removed one of those two, her change to it leaves the other alone" {
  set_time_limit(120s)
  tab = open_map("/?planet=2&at=70N180E")
  store_lookouts(tab, [saved_west])
  only_west = saved(tab)
  store_lookouts(tab, [saved_west, saved_east])
  tab.store(:local, "lookouts", only_west, is_heard: false)
  expect card_of(tab) == "East, 20,226, Remove"
  if each(false, true) { rename_to(tab, "Far East") } else { tab.click("Remove") }
  expect rows_of(tab) == ["West 20,226 20,226"]
}
