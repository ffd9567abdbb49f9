import test_tabs { BrowserTab, css, wait }
import ./helpers {
  card_of, center_of, click_and_settle, find_by_hint, keep_crossings, kept_at, number_in, open_map,
  rename_to, rows_of, store_lookouts,
}
import ./globe/planet
import ./globe/sphere

with test_tabs

fn census_of(tab: BrowserTab) -> Text { tab.texts(css(".census")).join("") }

const census_of_three = "Together they see 253,721 of 361,939 hawks, in 14 of 24 flocks."

test "with nothing kept, it only says how to begin" {
  tab = open_map()
  tab.press_in(css(".surface"), "enter")
  tab.click("Lookouts")
  expect tab.count(css(".leaf > *")) == 1 and tab.has_text(css(".leaf"), "choose Keep on its card")
}

test "three crossings are compared, and one that's only posted plays no part" {
  set_time_limit(120s)
  tab = open_map()
  keep_crossings(tab, [3, 1, 7])
  expect rows_of(tab) == [
    "Eskava Strait 133,886 62,670",
    "Galene Strait 133,606 62,390",
    "Pelmere Narrows 57,445 57,445",
  ]
  expect census_of(tab) == census_of_three
  (names, sizes) = (tab.texts(css(".unseen button")), tab.texts(css(".unseen .number")))
  expect names.size == 10 and sizes.sum(size => number_in(size)) == 361_939.0 - 253_721.0
  expect "{names[0]} {sizes[0]}, {names[9]} {sizes[9]}"
    == "Dusky buzzards 25,111, Night buzzards 1,898"

  before = tab.texts(css(".leaf"))
  tab.click("Crossings")
  find_by_hint(tab, 5)
  tab.click("Lookouts")
  expect card_of(tab) == "Halosk Strait, 79,442, Keep" and tab.texts(css(".leaf")) == before
}

test "every figure follows the dial and a removal, and ties go in the order kept" {
  set_time_limit(120s)
  tab = open_map()
  keep_crossings(tab, [3, 1, 7, 2])
  expect rows_of(tab)[..2] == ["Eskava Strait 133,886 0", "Selene Strait 133,886 0"]
  expect census_of(tab) == census_of_three

  tab.type("Cost of water", "3")
  expect census_of(tab) == "Together they see 239,529 of 361,939 hawks, in 12 of 24 flocks."
  expect rows_of(tab) == [
    "Selene Strait 142,188 3,809",
    "Eskava Strait 138,379 0",
    "Galene Strait 111,112 39,896",
    "Pelmere Narrows 57,445 57,445",
  ]

  tab.type("Cost of water", "1")
  expect census_of(tab) == "Together they see 19,332 of 361,939 hawks, in 1 of 24 flocks."
  expect rows_of(tab) == [
    "Eskava Strait 19,332 19,332",
    "Galene Strait 0 0",
    "Pelmere Narrows 0 0",
    "Selene Strait 0 0",
  ]

  tab.type("Cost of water", "10")
  tab.click("Eskava Strait")
  tab.click("Remove")
  expect rows_of(tab)[0] == "Selene Strait 133,886 62,670" and census_of(tab) == census_of_three
  tab.click("Crossings")
  expect tab.texts(css(".found button")).has("Eskava Strait")
}

test "a flock is followed, and a row posts and centers its own lookout, though names repeat" {
  set_time_limit(120s)
  tab = open_map()
  for number in [7, 1] {
    keep_crossings(tab, [number])
    rename_to(tab, "Home")
  }

  tab.reload()
  expect rows_of(tab) == ["Home 133,886 133,886", "Home 57,445 57,445"]
  for (row, count, center) in [(2, "57,445", "37.5°N 80.6°E"), (1, "133,886", "23.0°N 117.7°W")] {
    tab.click("Dusky buzzards")
    expect tab.texts(css("#card h3")) == ["Dusky buzzards"] and tab.count(css(".ink-followed")) == 1
    click_and_settle(tab, css("tbody tr:nth-child({row}) button"))
    expect card_of(tab) == "Home, {count}, Remove" and center_of(tab) == center
  }

  tab.visit("/?planet=7")
  expect rows_of(tab).is_empty()
}

test "she's congratulated just while no flock is unseen" {
  set_time_limit(120s)
  world = planet.invent(2)
  flights = world.flights(10)
  var places: List<sphere.Point> = [0, 2, 6].map(i => world.crossings[i].shore)
  while Census(places, flights).unseen.first() is some(i) {
    places.push(flights[i].stops[flights[i].stops.size / 2])
  }

  tab = open_map()
  tab.click("Lookouts")
  store_lookouts(tab, kept_at(places))
  praise = "Well done! Every flock on Norava is in sight."
  expect census_of(tab) == "Together they see 361,939 of 361,939 hawks, in 24 of 24 flocks."
  expect tab.is_visible(praise) and tab.count(css(".unseen")) == 0
  tab.type("Cost of water", "1")
  expect not tab.is_visible(praise) and tab.count(css(".unseen")) == 1
}

test "the list follows another tab, until that has removed the last lookout" {
  set_time_limit(120s)
  (first, second) = (open_map(), open_map())
  keep_crossings(first, [7, 1])
  for left, name in reverse ["Eskava Strait", "Pelmere Narrows"] {
    expect rows_of(second).size == left + 1
    first.click(name)
    first.click("Remove")
    wait(1s)
  }

  expect second.has_text(css(".leaf"), "choose Keep on its card")
}
