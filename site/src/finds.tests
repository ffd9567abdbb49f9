import test_tabs { css, open_blank_tab, wait }
import ./helpers { click_and_settle, find_by_hint, load_map, open_map }
import ./globe/samples { crossings_of_planet_2 }

with test_tabs

// The page runs as JavaScript, and planet.tests doesn't.
test "the page gives the same crossings, and knows the finds that were saved earlier" {
  set_time_limit(120s)
  names = crossings_of_planet_2.map(line => Text(line.cut(',').0))
  finds = names.map(name => "\{\"planet\":2,\"crossing\":\"{name}\"}")
  tab = open_blank_tab()
  tab.store(:local, "finds", "[{finds.join(",")}]")
  load_map(tab, "/?planet=2")
  expect tab.is_visible("Norava") and tab.is_visible("7 of 7")

  for i, name in names {
    click_and_settle(tab, name)
    card =
      [".lookout h3", ".lookout hgroup p", ".count strong"].flat_map(part => tab.texts(css(part)))
    expect card.join(", ") == crossings_of_planet_2[i]
    expect tab.texts(css(".center span")) == [card[1]]
  }
}

// Planet 845 still has a Falene Narrows, and planet 82 has a Yarava Strait but no Yarava Narrows.
test "a saved find opens by its name, and is ignored if its planet has no such name" {
  set_time_limit(120s)
  tab = open_blank_tab()
  tab.store(
    :local,
    "finds",
    `[{"planet":845,"crossing":"Falene Narrows"},{"planet":82,"crossing":"Yarava Narrows"}]`,
  )
  load_map(tab, "/?planet=845")
  expect tab.is_visible("1 of 7") and tab.texts(css(".found button")) == ["Falene Narrows"]
  tab.visit("/?planet=82")
  expect tab.is_visible("0 of 7") and tab.count(css(".pin")) == 0
}

test "a find counts once, outlasts a reload, and stays on its own planet" {
  set_time_limit(120s)
  tab = open_map()
  find_by_hint(tab, 1)
  tab.press("enter")
  expect tab.is_visible("1 of 7")

  tab.click("New planet")
  expect tab.count(css(".found")) == 0 and tab.count(css(".flag")) == 0
  tab.back()
  tab.reload()
  expect tab.is_visible("1 of 7")
}

test "two tabs add to the same finds" {
  set_time_limit(120s)
  (first, second) = (open_map(), open_map())
  find_by_hint(first, 1)
  find_by_hint(second, 2)
  wait(1s)
  expect first.is_visible("2 of 7") and second.is_visible("2 of 7")
}
